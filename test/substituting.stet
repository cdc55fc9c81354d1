// Uses one examined curve all over large models. Each has to be built and asked about within ten
// seconds.
import convexity { Formula, between, constant, sum, variable }
import ./helpers/checks { timed }

fn time_model<E>(what: Str, count: Int, model: fn([Formula]) -> Formula fails E) {
  timed(what, _ => {
    f = model(List.filled_by(count, index => variable("x{index}", between(1.0, 5.0))))
    f.is_convex() and f.directions().count((_, found) => found is :increasing) == count
  })
}

fn cost() -> Formula {
  q = variable("q", between(2.0, 10.0))
  plain = q.power(3.0).minus(constant(6.0).times(q.square())).plus(constant(15.0).times(q))
  :shown(convex) = plain.examine(:convex) else panic("it's convex")
  :shown(rising) = convex.examine(:increasing("q")) else panic("it rises")
  rising
}

fn neighbors(curve: Formula, xs: [Formula]) -> Formula {
  sum(List.filled_by(xs.size - 1, at => curve.substituted("q", xs[at].plus(xs[at + 1]))))
}

fn of_mean(curve: Formula, xs: [Formula]) -> Formula {
  curve.substituted("q", sum(copy xs).over(constant(F64(xs.size) / 2.0)))
}

fn main() {
  curve = cost()
  time_model("1,000 totals", 1001, xs => neighbors(curve, xs))
  time_model("30,000 totals", 30_001, xs => neighbors(curve, xs))
  time_model("a total of 100,000", 100_000, xs => of_mean(curve, xs))
  time_model("one of 30,000 rescaled", 30_000, xs => {
    neighbors(curve, xs).substituted("x7", variable("x7", between(0.0, 1.0)).exp())
  })
}
