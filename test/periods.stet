// Feeds an examined curve's result back into it, period after period. Each model has to be built
// and asked about within ten seconds.
import convexity { Formula, between, constant, variable }

fn confirm(what: Str, holds: Bool) {
  if not holds { panic("wrong or slow: {what}") }
}

fn timed<E>(
  what: Str,
  periods: Int,
  take first: Formula,
  next: fn(take Formula, Int) -> Formula fails E,
  is_right: fn(Formula) -> Bool fails E,
) {
  start = Clock.monotonic()
  var stock = first
  for period in 0..periods {
    stock = next(stock, period)
    confirm(what, Clock.monotonic() - start < 10s)
  }

  confirm(what, is_right(stock) and Clock.monotonic() - start < 10s)
  Console.print("{what}: {(Clock.monotonic() - start).ms()} ms")
}

fn growth() -> Formula {
  q = variable("q", between(0.0, 2.0))
  plain = constant(0.5).times(q).over(constant(1.0).plus(q))
  :shown(concave) = plain.examine(:concave) else panic("it's concave")
  :shown(rising) = concave.examine(:increasing("q")) else panic("it rises")
  rising
}

fn input(period: Int) -> Formula { variable("u{period}", between(0.0, 1.0)) }

fn is_concave_with(f: Formula, count: Int, direction: convexity.Direction) -> Bool {
  f.curvature() == :concave and f.directions().count((_, found) => found == direction) == count
}

fn main() {
  g = growth()
  ones = Map.of(List.filled_by(2000, period => "u{period}"), name => (name, 1.0))
  timed(
    "2,000 inputs",
    2000,
    constant(0.0),
    (s, t) => g.substituted("q", s.plus(input(t))),
    f => is_concave_with(f, 2000, :increasing) and (f.value_at(ones) - 0.280776).abs() < 1e-6,
  )
  timed(
    "2,000 withdrawals",
    2000,
    constant(0.0),
    (s, t) => g.substituted("q", s.plus(constant(1.0).minus(input(t)))),
    f => is_concave_with(f, 2000, :decreasing),
  )
  timed(
    "100,000 periods of one variable",
    100_000,
    variable("x", between(0.0, 2.0)),
    (s, _) => g.substituted("q", s),
    f => is_concave_with(f, 1, :increasing),
  )
}
