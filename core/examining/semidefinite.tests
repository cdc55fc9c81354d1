import random
import ../ranges { between }
import ./reals { real_of, real_within }

fn downhill_of(form: Form) -> Map<Id, F64>? {
  var effort = Effort { left: 100_000_000 }
  downhill(form, edit effort)
}

fn of_two(xx: Real, xy: Real, yy: Real) -> Form {
  Map.of_pairs([((Id(0), Id(0)), xx), ((Id(0), Id(1)), xy), ((Id(1), Id(1)), yy)])
}

fn value_along(form: Form, direction: Map<Id, F64>) -> Real {
  var total = real_of(0.0)
  for (a, b), coefficient in form {
    product = real_of(direction.get(a) else 0.0).times(real_of(direction.get(b) else 0.0))
    total = total.plus(coefficient.times(product))
  }

  total
}

test "a borderline form is decided exactly" {
  ninth = real_of(1.0).over(real_of(9.0)) else panic("9 isn't zero")
  square = of_two(real_of(1.0), ninth.times(real_of(-6.0)), ninth)
  expect downhill_of(square) is none

  dented = of_two(real_of(1.0), ninth.times(real_of(-6.0)), ninth.minus(real_of(1e-300)))
  expect downhill_of(dented).map(direction => direction[1] / direction[0]) == 3.0
}

test "a coefficient that's only known within a range has to pass at its worst" {
  one = real_of(1.0)
  expect downhill_of(of_two(one, real_within(between(-1.1, -1.0)), one)) is none
  expect downhill_of(of_two(one, real_within(between(1.9, 2.1)), one)) is not none
  expect downhill_of(of_two(one, real_within(between(-2.1, 0.0)), one)) is not none
  expect downhill_of(of_two(real_within(between(0.9, 9.0)), real_of(2.0), one)) is not none
}

// Adds `weight * (line · x)^2`.
fn add_square(edit form: Form, weight: F64, line: [F64]) {
  for a in 0..line.size {
    for b in 0..line.size {
      term = real_of(weight).times(real_of(line[a])).times(real_of(line[b]))
      edit total = form.get_or_insert((min(a, b), max(a, b)), real_of(0.0))
      total = total.plus(term)
    }
  }
}

// Squares of independent lines have as many negative directions as they have negative weights.
test "a sum of squares is semidefinite just when no weight is negative, however slightly" {
  var rng = random.new(each(0..4))
  for _ in 0..300 {
    size = rng.between(1, 7)
    var order = List.filled_by(size, at => at), form = Form(), has_dent = false
    rng.shuffle(edit order)
    scales = List.filled_by(size, _ => F64(1).ldexp(rng.between(-40, 40)))
    for first in 0..size {
      weight = [0.0, 0.0, 1.0, 1.0, 0.1, 3.0, 1e-17, 1e-40, -1e-17, -1e-40, -1.0][rng.below(11)]
      var line = List.filled(size, 0.0)
      for at in order[first..] { line[at] = F64(rng.between(-2, 2)) * scales[at] }
      line[order[first]] = scales[order[first]]
      add_square(edit form, weight, line)
      has_dent = has_dent or weight < 0.0
    }

    found = downhill_of(form)
    expect (found is not none) == has_dent
    if found is some(direction) {
      expect direction.any((_, step) => step != 0.0)
        and direction.all((_, step) => step.abs() <= 1.0)
    }
  }
}

test "the direction leads down, for any form with small whole coefficients" {
  var rng = random.new(0), refused = 0
  for _ in 0..2000 {
    var form = Form()
    for _ in 0..rng.between(1, 12) {
      (a, b) = (rng.below(4), rng.below(4))
      form[(min(a, b), max(a, b))] = real_of(F64(rng.between(if a == b { 0 } else { -3 }, 3)))
    }

    direction = downhill_of(form) else continue
    expect value_along(form, direction).is_negative()
    refused += 1
  }

  expect refused > 1000
}
