// Taylor series with ranges for coefficients. Coefficient k holds the kth derivative over k!, at
// every point of some interval.
import ../operations { Operation }
import ./scaled { Scaled, number }

// The coefficients that are left off the end are zero, unless there are `most_coefficients`.
pub type Series = List<Scaled>

// Only the first three are asked for. The others make their ranges tighter.
pub const most_coefficients = 9

pub fn coefficient(series: Series, k: Int) -> Scaled { series.get(k) else number(0.0) }

pub fn plus(a: Series, b: Series) -> Series {
  List.filled_by(max(a.size, b.size), k => coefficient(a, k).plus(coefficient(b, k)))
}

pub fn times(a: Series, b: Series) -> Series {
  var product = List.filled(min(a.size + b.size - 1, most_coefficients), number(0.0))
  for i, first in a {
    if first.is_zero() { continue }
    for j, second in b.first_items(product.size - i) {
      product[i + j] = product[i + j].plus(first.times(second))
    }
  }

  product
}

fn negated(a: Series) -> Series { a.map(item => item.negated()) }

// `outer` is a function's own series, over the values of `inner`.
fn composed(outer: Series, inner: Series) -> Series {
  var change = copy inner
  change[0] = number(0.0)
  var total: Series = [outer[0]], changes: Series = [number(1.0)]
  for item in outer[1..] {
    changes = times(changes, change)
    total = plus(total, times([item], changes))
  }

  total
}

fn power(base: Series, exponent: F64) -> Series? {
  var own = Series(), binomial = number(1.0)
  while own.size < most_coefficients and not binomial.is_zero() {
    k = own.size
    own.push(binomial.times(try base[0].power(exponent, k)))
    binomial = binomial.times(number(exponent).plus(number(F64(-k)))).over(k + 1)
  }

  composed(own, base)
}

fn exp(operand: Series) -> Series {
  var own: Series = [operand[0].exp()]
  for k in 1..most_coefficients { own.push(own[k - 1].over(k)) }
  composed(own, operand)
}

fn log(operand: Series) -> Series? {
  var own: Series = [try operand[0].log()]
  for k in 1..most_coefficients {
    size = (try operand[0].power(0.0, k)).over(k)
    own.push(if k % 2 == 1 { size } else { size.negated() })
  }

  composed(own, operand)
}

// Says whether an operation is made of arithmetic, powers, exponentials and logarithms.
pub fn has_series(operation: Operation, x_log_x: Operation) -> Bool {
  operation is not :abs | :maximum | :minimum | :declared(_) or operation == x_log_x
}

// Returns none unless the operation is smooth wherever its operands may be.
pub fn applied(operation: Operation, operands: [Series]) -> Series? {
  a = operands[0]
  match operation {
    :negate => negated(a)
    :add => plus(a, operands[1])
    :subtract => plus(a, negated(operands[1]))
    :multiply => times(a, operands[1])
    :divide
        if operands[1] is [divisor]
          and divisor.order == 0
          and divisor.shift == 0
          and divisor.range.excludes_zero => {
      a.map(item => Scaled { ..item, range: item.range.over(divisor.range) })
    }
    :divide => times(a, try power(operands[1], -1.0))
    :power(exponent) => power(a, exponent)
    :exp => exp(a)
    :log => log(a)
    :norm => power(try total(operands, operand => power(operand, 2.0)), 0.5)
    :log_sum_exp => log(try total(operands, operand => exp(operand)))
    :geometric_mean => power(times(a, operands[1]), 0.5)
    :square_over => times(try power(a, 2.0), try power(operands[1], -1.0))
    :declared(_) => times(a, try log(a))
    :constant(_) | :variable(_, _) | :abs | :maximum | :minimum =>
      panic("callers don't ask for these")
  }
}

fn total(operands: [Series], term: fn(Series) -> Series?) -> Series? {
  var sum: Series = [number(0.0)]
  for operand in operands { sum = plus(sum, try term(operand)) }
  sum
}
