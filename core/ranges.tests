test "a range has to hold a number" {
  expect between(2.0, 1.0) fails EmptyRange { .. }
  expect between(F64.nan(), 1.0) fails EmptyRange { .. }
  expect between(1.0, F64.nan()) fails EmptyRange { .. }
  expect between(infinity, infinity) fails EmptyRange { .. }
  expect between(-infinity, -infinity) fails EmptyRange { .. }
}

test "a range knows its sign" {
  expect between(1.0, 2.0).sign() == :positive
  expect positive.sign() == :positive
  expect between(-0.0, 2.0).sign() == :nonnegative
  expect between(0.0, 0.0).sign() == :zero
  expect between(-2.0, 0.0).sign() == :nonpositive
  expect positive.negated().sign() == :negative
  expect between(-1.0, 1.0).sign() == :unknown
}

test "a range prints which ends it includes" {
  expect "{between(-0.0, 2.5)}" == "[0, 2.5]"
  expect "{positive}" == "(0, Infinity)"
  expect "{nonnegative.negated()}" == "(-Infinity, 0]"
}

test "exact ends stay exact, and others are rounded outward" {
  expect between(-1.0, 2.0).times(between(-3.0, 4.0)) == between(-6.0, 8.0)
  expect between(1.0, 2.0).over(between(-4.0, -2.0)) == between(-1.0, -0.25)
  expect between(0.1, 0.1).plus(between(0.2, 0.2)) == between(0.3, 0.30000000000000004)
}

test "a product that underflows is still positive" {
  tiny = between(1e-200, 1e-200)
  expect tiny.times(tiny).low == 0.0
  expect tiny.times(tiny).sign() == :positive
}

test "ranges that only meet at an excluded zero don't overlap" {
  expect positive.overlap(between(-1.0, 0.0)) is none
  expect nonnegative.overlap(between(-1.0, 0.0)) == between(0.0, 0.0)
}

// Arithmetic on these is exact, so a float's answer is the true one.
const samples = [-4.0, -1.0, -0.25, 0.0, 0.25, 1.0, 4.0]

fn small_world() -> List<Range> {
  ends = [-infinity, -1.0, 0.0, 1.0, infinity]
  var all = List<Range>()
  for low in ends {
    for high in ends {
      range = between(low, high) catch _ { continue }
      all.push(range)
      if (low == 0.0) != (high == 0.0) { all.push(spanning(low, high, excludes_zero: true)) }
    }
  }

  all
}

test "every answer is in the result's range" {
  a = each(small_world())
  for b in small_world() {
    for x in samples.filter(x => a.has(x)) {
      expect a.negated().has(-x) and a.abs().has(x.abs())
      for y in samples.filter(y => b.has(y)) {
        expect a.plus(b).has(x + y) and a.times(b).has(x * y) and a.larger(b).has(max(x, y))
        if b.excludes_zero { expect a.over(b).has(x / y) }
      }
    }
  }
}

test "a narrower operand never gives a wider result" {
  wide = each(small_world())
  for narrow in small_world().filter(range => range.is_within(wide)) {
    expect narrow.abs().is_within(wide.abs())
    for other in small_world() {
      expect narrow.plus(other).is_within(wide.plus(other))
      expect narrow.times(other).is_within(wide.times(other))
      expect narrow.larger(other).is_within(wide.larger(other))
      if other.excludes_zero { expect narrow.over(other).is_within(wide.over(other)) }
      if wide.excludes_zero { expect other.over(narrow).is_within(other.over(wide)) }
    }
  }
}
