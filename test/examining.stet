// Examines large formulas. Each that's timed has to get its answer within ten seconds.
import convexity { Formula, Goal, Verdict, between, constant, sum, variable }
import ./helpers/checks { confirm, timed }

fn time_examining(what: Str, formula: Formula, goal: Goal, is_right: fn(Verdict) -> Bool) {
  timed(what, _ => is_right(formula.examine(goal)))
}

fn is_shown(verdict: Verdict) -> Bool { verdict is :shown(_) }
fn is_refuted(verdict: Verdict) -> Bool { verdict is :refuted(_) }

fn variables(count: Int, low: F64, high: F64) -> List<Formula> {
  List.filled_by(count, index => variable("x{index}", between(low, high)))
}

fn correlated(count: Int, correlation: F64) -> Formula {
  xs = variables(count, 0.0, 1.0)
  var terms = List<Formula>()
  for i, a in xs {
    for j, b in xs {
      terms.push(constant(correlation.powi((i - j).abs())).times(a).times(b))
    }
  }

  sum(terms)
}

fn cubic_cost(x: Formula) -> Formula {
  x.power(3.0).minus(constant(6.0).times(x.square())).plus(constant(15.0).times(x))
}

fn cubic_costs(count: Int, low: F64) -> Formula { sum(variables(count, low, 10.0).map(cubic_cost)) }

fn priced_costs(count: Int) -> Formula {
  xs = variables(count, 2.0, 10.0)
  sum(List.filled_by(count, at => constant(F64(at + 1) / 100.0).times(cubic_cost(xs[at]))))
}

// It's zero wherever the variables are all equal, so it's only just convex.
fn spread(count: Int) -> Formula {
  xs = variables(count, 0.0, 1.0)
  total = sum(xs)
  sum(xs.map(x => x.times(x))).minus(total.times(total).over(constant(F64(count))))
}

fn chain(count: Int) -> Formula {
  xs = variables(count, 0.0, 1.0)
  sum(List.filled_by(count - 2, at => {
    bend = xs[at].minus(constant(1.9).times(xs[at + 1])).plus(xs[at + 2])
    bend.times(bend).plus(constant(0.01).times(xs[at].exp()))
  }))
}

// `discount` gives the factor for a period.
fn discounted<E>(periods: Int, discount: fn(Int) -> Formula fails E) -> Formula {
  xs = variables(periods + 1, 0.0, 1.0)
  sum(List.filled_by(periods, at => {
    (now, before) = (xs[at + 1], xs[at])
    gap = now.square().minus(constant(2.0).times(now).times(before)).plus(before.square())
    discount(at + 1).times(gap)
  }))
}

fn as_power(period: Int) -> Formula { constant(0.95).power(F64(period)) }

fn as_factors(period: Int) -> Formula {
  var product = constant(0.95)
  for _ in 1..period { product = product.times(constant(0.95)) }
  product
}

fn deep_nest(depth: Int) -> Formula {
  x = variable("x", between(0.1, 0.9))
  var nest = x.times(x)
  for _ in 0..depth { nest = nest.negated().exp() }
  nest
}

// README.md gives this as a formula that needs more than the usual effort.
fn confirm_likelihood() {
  p = variable("p", between(0.01, 0.99))
  likelihood = p.power(70.0).times(constant(1.0).minus(p).power(130.0)).log()
  confirm("the usual effort", likelihood.examine(:concave) is :undecided(_))
  confirm("ten times the effort", is_shown(likelihood.examine(:concave, effort: 10.0)))
}

fn main() {
  time_examining("100 correlated variables", correlated(100, 0.5), :convex, is_shown)
  time_examining("100 that are too correlated", correlated(100, 1.001), :convex, is_refuted)
  time_examining("1,000 cubic costs", cubic_costs(1000, 2.0), :convex, is_shown)
  time_examining("1,000 that start too low", cubic_costs(1000, 1.9), :convex, is_refuted)
  time_examining("10,000 with a price each", priced_costs(10_000), :convex, is_shown)
  time_examining("the spread of 100", spread(100), :convex, is_shown)
  time_examining("a chain of 10,000", chain(10_000), :convex, is_shown)
  time_examining("360 discounted periods", discounted(360, as_power), :convex, is_shown)
  time_examining("360 that repeat the factor", discounted(360, as_factors), :convex, is_shown)
  confirm_likelihood()

  // This uses up all of its effort, and a pass that recursed would overflow the stack.
  if deep_nest(100_000).examine(:convex, effort: 0.1) is not :undecided(_) {
    panic("it's all but flat")
  }
}
