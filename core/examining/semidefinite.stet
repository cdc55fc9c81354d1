// Decides whether a quadratic form is never negative, which is whether its matrix is semidefinite.
//
// Elimination in floats settles most forms quickly. A borderline one is eliminated in integers.
import big { Integer, Nat }
import ../parts { Id }
import ../rounding
import ./effort { Effort, OutOfEffort }
import ./ratios { Ratio, divided_exactly, ratio_of }
import ./reals { Real, real_of }

// The coefficient of each product of two variables, with the smaller id first.
pub type Form = Map<(Id, Id), Real>

// The upper triangle of a symmetric matrix, by row and then by column. Every row has its diagonal.
type Rows<T> = List<Map<Int, T>>

// Returns none if the form is surely never negative. Otherwise it returns a direction, with no
// coordinate larger than 1, along which the form is negative as nearly as can be told.
pub fn downhill(form: Form, edit effort: Effort) -> Map<Id, F64>? fails OutOfEffort {
  for _, coefficient in form { effort.spend(coefficient.cost()) }
  variables = elimination_order(form)
  rows = matrix_below(form, variables) else return Map()
  direction = try direction_for(rows, edit effort)
  Map.of(direction.keys(), at => (variables[at], direction[at]))
}

// Eliminating the variables with the fewest products first keeps a sparse matrix sparse.
fn elimination_order(form: Form) -> List<Id> {
  var products = Map<Id, Int>()
  for (a, b), _ in form {
    products.increment(a)
    products.increment(b)
  }

  products.keys().sorted_by(id => (products[id], id))
}

// Returns the matrix of a form that's nowhere above this one, and is the same if this one is exact.
// An error of e in the coefficient of x * y is made up for by taking e / 2 from x^2 and from y^2.
fn matrix_below(form: Form, variables: [Id]) -> Rows<Ratio>? {
  var positions = Map<Id, Int>(), rows = Rows<Ratio>()
  for at, id in variables {
    positions[id] = at
    rows.push(Map.of_pairs([(at, ratio_of(0.0))]))
  }

  for (a, b), coefficient in form {
    (i, j) = (min(positions[a], positions[b]), max(positions[a], positions[b]))
    value = match coefficient {
      :exact(ratio) => ratio
      :within(range) => {
        if not range.low.is_finite() or (i != j and not range.high.is_finite()) { return none }
        if i != j {
          shortfall = ratio_of(range.low).plus(ratio_of(-range.high)).scaled(-1)
          for at in [i, j] { rows[at][at] = rows[at][at].plus(shortfall) }
        }

        ratio_of(range.low)
      }
    }

    rows[i][j] = if i == j { rows[i][i].plus(value) } else { value.scaled(-1) }
  }

  rows
}

fn direction_for(rows: Rows<Ratio>, edit effort: Effort) -> Map<Int, F64>? fails OutOfEffort {
  for at, row in rows {
    if row[at].sign() < 0 { return Map.of_pairs([(at, 1.0)]) }
  }

  if is_diagonally_dominant(rows, edit effort) { return none }
  for guess in try in_floats(rows, edit effort) {
    if is_negative_along(rows, guess, edit effort) { return guess }
  }

  in_integers(rows, edit effort)
}

fn is_diagonally_dominant(rows: Rows<Ratio>, edit effort: Effort) -> Bool fails OutOfEffort {
  var margins = List.filled_by(rows.size, at => Real.exact(rows[at][at]))
  for i, row in rows {
    for j, entry in row {
      if i == j { continue }
      loss = Real.exact(if entry.sign() > 0 { entry.negated() } else { entry })
      for at in [i, j] { margins[at].add(loss, edit effort) }
    }

    if not margins[i].is_nonnegative() { return false }
  }

  true
}

fn is_negative_along(rows: Rows<Ratio>, direction: Map<Int, F64>, edit effort: Effort) -> Bool
    fails OutOfEffort {
  var total = real_of(0.0)
  for i, first in direction {
    for j, entry in rows[i] {
      second = direction.get(j) else continue
      term = entry.times(ratio_of(first)).times(ratio_of(second))
      total.add(:exact(if i == j { term } else { term.scaled(1) }), edit effort)
    }
  }

  total.is_negative()
}

// In a matrix of low rank whose entries have been rounded, each guess is about as likely as not to
// lead down.
const most_guesses = 8

// Returns none if the matrix is surely semidefinite, and otherwise some guesses at a direction.
//
// Each rounding error is added to the slack of its row and its column, and a pivot gives up its
// slack before it's used. So what's left to eliminate is never above what exact arithmetic would
// leave.
fn in_floats(exact: Rows<Ratio>, edit effort: Effort) -> List<Map<Int, F64>>? fails OutOfEffort {
  // This brings the diagonal near 1, so that each row can afford the same errors.
  shifts = List.filled_by(exact.size, at => -exact[at][at].magnitude() / 2)
  var rows = Rows<F64>(), slack = List.filled(exact.size, 0.0)
  for i, row in exact {
    rows.push(Map())
    for j, entry in row {
      rows[i][j] = entry.scaled(shifts[i] + shifts[j]).nearest() else return []
      for at in [i, j] { slack[at] += error_bound(rows[i][j].abs()) }
    }
  }

  for k in 0..rows.size {
    pivot = rounding.sum(rows[k][k], -slack[k]).down
    if not (pivot > 0.0) {
      return List.filled_by(
        min(rows.size - k, most_guesses),
        at => float_direction(rows[..k], k + at, shifts),
      )
    }

    others = rows[k]
      .map((at, entry) => (at, entry))
      .filter(((at, _)) => at != k)
      .sorted_by(((at, _)) => at)
    effort.spend(1 + others.size * others.size / 8)
    for position, (i, first) in others {
      factor = first / pivot
      for (j, second) in others[position..] {
        edit entry = rows[i].get_or_insert(j, 0.0)
        entry -= factor * second
        error = error_bound(entry.abs() + (factor * second).abs())
        slack[i] += error
        slack[j] += error
      }
    }
  }

  none
}

// A quotient, a product and a difference are each off by at most half of epsilon, relative to
// numbers no larger than `size`. The rest covers underflow, and the rounding of the slack itself.
fn error_bound(size: F64) -> F64 { 2.0 * F64.epsilon() * size + 1e-300 }

// Moves one variable by one, and each eliminated one to where it makes the form least.
fn float_direction(eliminated: [Map<Int, F64>], moved: Int, shifts: [Int]) -> Map<Int, F64> {
  var direction = Map.of_pairs([(moved, 1.0)])
  for k, row in reverse eliminated {
    pull = row.map((at, entry) => entry * (direction.get(at) else 0.0)).sum()
    if not (pull / row[k]).is_finite() { return Map() }
    if pull != 0.0 { direction[k] = -pull / row[k] }
  }

  top = direction.map((at, size) => size.frexp().1 + shifts[at]).max() else panic("it has `moved`")
  Map.of(direction.keys(), at => (at, direction[at].ldexp(shifts[at] - top)))
}

// In Bareiss's elimination, an entry stands for `value / pivots[level]`, and every division is
// exact. An entry is only brought up to the latest pivot when it's used, which keeps a sparse
// matrix quick.
data Entry { value: Integer, level: Int = 0 }

fn Entry.current(self, pivots: [Integer]) -> Integer {
  if @level == pivots.size - 1 { return @value }
  divided_exactly(@value.mul(pivots[pivots.size - 1]), pivots[@level])
}

fn in_integers(exact: Rows<Ratio>, edit effort: Effort) -> Map<Int, F64>? fails OutOfEffort {
  var rows = whole_multiple(exact, edit effort)
  var pivots: List<Integer> = [Integer.from_int(1)]
  for k in 0..rows.size {
    previous = copy pivots[pivots.size - 1]
    words = 1 + max(previous.magnitude.limbs.size, rows[k][k].value.magnitude.limbs.size)
    effort.spend(rows[k].size * rows[k].size * (3 + words / 4 + words * words / 50))
    for _, edit entry in rows[k] {
      entry = Entry { value: entry.current(pivots), level: pivots.size - 1 }
    }

    pivot = copy rows[k][k].value
    others = rows[k]
      .map((at, entry) => (at, entry.value))
      .filter(((at, value)) => at != k and not value.is_zero())
      .sorted_by(((at, _)) => at)
    if pivot.sign() < 0 {
      return whole_direction(rows[..k], Map.of_pairs([(k, previous)]))
    }

    if pivot.is_zero() {
      // The form is 2 * b * u * v + c * v^2 in these two variables, so a large enough u takes it
      // down.
      (j, b) = others.first() else continue
      u = rows[j][j].current(pivots).abs().add(b.abs()).mul_int(-b.sign())
      return whole_direction(rows[..k], Map.of_pairs([
        (k, u.mul(previous)),
        (j, b.abs().mul(previous)),
      ]))
    }

    for position, (i, first) in others {
      for (j, second) in others[position..] {
        edit entry = rows[i].get_or_insert(j, Entry { value: Integer.from_int(0) })
        minor = entry.current(pivots).mul(pivot).sub(first.mul(second))
        entry = Entry { value: divided_exactly(minor, previous), level: pivots.size }
      }
    }

    pivots.push(pivot)
  }

  none
}

// Multiplies a matrix by a positive number that makes every entry whole.
fn whole_multiple(rows: Rows<Ratio>, edit effort: Effort) -> Rows<Entry> fails OutOfEffort {
  var multiple = Nat.from_u64(1), exponent = 0
  for row in rows {
    for _, entry in row {
      effort.spend(multiple.limbs.size * entry.divisor.limbs.size)
      common = multiple.gcd(entry.divisor).to_integer()
      multiple = multiple.mul(divided_exactly(entry.divisor.to_integer(), common).magnitude)
      exponent = min(exponent, entry.exponent)
    }
  }

  effort.spend(rows.sum(row => row.size) * multiple.limbs.size)
  whole = multiple.to_integer()
  rows.map(row => Map.of(row.keys(), at => {
    share = divided_exactly(whole, row[at].divisor.to_integer())
    (at, Entry { value: row[at].digits.mul(share).shl(row[at].exponent - exponent) })
  }))
}

// Does what `float_direction` does, from a start that's a multiple of the last pivot. It's put in
// lowest terms, so that it stays exact as floats if it can.
fn whole_direction(eliminated: [Map<Int, Entry>], take start: Map<Int, Integer>) -> Map<Int, F64> {
  var direction = start
  for k, row in reverse eliminated {
    var pull = Integer.from_int(0)
    for at, entry in row {
      if direction.get(at) is some(size) { pull = pull.sub(entry.value.mul(size)) }
    }

    if not pull.is_zero() { direction[k] = divided_exactly(pull, row[k].value) }
  }

  var common = Nat.zero(), bits = 0
  for _, size in direction {
    common = common.gcd(size.magnitude)
    bits = max(bits, size.magnitude.bit_length())
  }

  scale = common.shl(bits - common.bit_length() + 1).to_integer()
  Map.of(
    direction.keys(),
    at => (at, direction[at].divide_to_float(scale) else panic("it's at most 1")),
  )
}
