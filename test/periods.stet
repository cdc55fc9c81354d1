// Feeds an examined curve's result back into it, period after period. Each model has to be built
// and asked about within ten seconds.
import convexity { Formula, between, constant, variable }
import ./helpers/checks { timed }

fn time_periods<E>(
  what: Str,
  periods: Int,
  first: Formula,
  next: fn(take Formula, Int) -> Formula fails E,
  is_right: fn(Formula) -> Bool fails E,
) {
  timed(what, stopwatch => {
    var stock = first
    for period in 0..periods {
      stock = next(stock, period)
      stopwatch.confirm_in_time()
    }

    is_right(stock)
  })
}

fn growth() -> Formula {
  q = variable("q", between(0.0, 2.0))
  plain = constant(0.5).times(q).over(constant(1.0).plus(q))
  :shown(concave) = plain.examine(:concave) else panic("it's concave")
  :shown(rising) = concave.examine(:increasing("q")) else panic("it rises")
  rising
}

fn input(period: Int) -> Formula { variable("u{period}", between(0.0, 1.0)) }

fn is_concave_with(f: Formula, count: Int, direction: convexity.Direction) -> Bool {
  f.curvature() == :concave and f.directions().count((_, found) => found == direction) == count
}

// The ways that a model can use its past. The first two have a new variable for each period.
table Habit        | periods: Int | is_rising: Bool {
  keeps_a_share    | 1000         | true
  uses_two_curves  | 700          | true
  has_no_direction | 50_000       | false
  leaves_the_range | 50_000       | false
}

fn stepped(habit: Habit, g: Formula, take s: Formula, period: Int) -> Formula {
  match habit {
    :keeps_a_share => s.plus(g.substituted("q", s.plus(input(period)))).over(constant(2.0))
    :uses_two_curves => {
      larger = g.substituted("q", g.substituted("q", s)).sqrt().sqrt()
      larger.plus(g.substituted("q", s.plus(input(period)))).over(constant(2.0))
    }
    :has_no_direction => g.substituted("q", s.minus(constant(0.1)).abs())
    :leaves_the_range =>
      g.substituted("q", convexity.minimum([s, constant(1.0)]).plus(constant(2.0)))
  }
}

// However a model uses its past, a period costs no more than copying what it uses.
fn time_habits(g: Formula) {
  for habit in Habit.all {
    time_periods(
      habit.name,
      habit.periods,
      input(0),
      (s, t) => stepped(habit, g, s, t),
      f => if habit.is_rising {
        is_concave_with(f, habit.periods, :increasing)
      } else {
        f.is_defined()
      },
    )
  }
}

fn main() {
  g = growth()
  time_habits(g)
  ones = Map.of(List.filled_by(2000, period => "u{period}"), name => (name, 1.0))
  time_periods(
    "2,000 inputs",
    2000,
    constant(0.0),
    (s, t) => g.substituted("q", s.plus(input(t))),
    f => is_concave_with(f, 2000, :increasing) and (f.value_at(ones) - 0.280776).abs() < 1e-6,
  )
  time_periods(
    "2,000 withdrawals",
    2000,
    constant(0.0),
    (s, t) => g.substituted("q", s.plus(constant(1.0).minus(input(t)))),
    f => is_concave_with(f, 2000, :decreasing),
  )
  time_periods(
    "100,000 periods of one variable",
    100_000,
    variable("x", between(0.0, 2.0)),
    (s, _) => g.substituted("q", s),
    f => is_concave_with(f, 1, :increasing),
  )
}
