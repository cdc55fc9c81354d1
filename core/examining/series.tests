import ../entropy
import ../ranges { between }
import ./scaled { first_order }

fn x_in(low: F64, high: F64) -> Series { [Scaled { range: between(low, high) }, number(1.0)] }

fn of(operation: Operation, operands: [Series]) -> Series {
  applied(operation, operands) else panic("{operation.symbol()} is smooth there")
}

// Says whether the series is tightly around these coefficients, which have been rounded.
fn begins(series: Series, expected: [F64]) -> Bool {
  for k, value in expected {
    range = coefficient(series, k).plain()
    if (range.low - value).abs() > 1e-13 or (range.high - value).abs() > 1e-13 { return false }
  }

  true
}

test "each function has its textbook series" {
  (zero, one) = (x_in(0.0, 0.0), x_in(1.0, 1.0))
  expect begins(of(:exp, [zero]), [1.0, 1.0, 0.5, 1.0 / 6.0, 1.0 / 24.0, 1.0 / 120.0, 1.0 / 720.0])
  expect begins(of(:log, [one]), [0.0, 1.0, -0.5, 1.0 / 3.0, -0.25, 0.2, -1.0 / 6.0])
  expect begins(of(:power(0.5), [one]), [1.0, 0.5, -0.125, 0.0625, -0.0390625])
  expect begins(of(:power(3.0), [x_in(-2.0, -2.0)]), [-8.0, 12.0, -6.0, 1.0, 0.0])
  expect begins(of(:divide, [zero, one]), [0.0, 1.0, -1.0, 1.0, -1.0, 1.0, -1.0])
  expect begins(of(:divide, [one, [number(-4.0)]]), [-0.25, -0.25, 0.0])
  expect begins(of(:square_over, [zero, one]), [0.0, 0.0, 1.0, -1.0, 1.0])
  expect begins(of(:geometric_mean, [one, one]), [1.0, 1.0, 0.0, 0.0])
  expect begins(of(:norm, [zero, [number(1.0)]]), [1.0, 0.0, 0.5, 0.0, -0.125])
  expect begins(of(:log_sum_exp, [zero, [number(0.0)]]), [
    F64(2).ln(),
    0.5,
    0.125,
    0.0,
    -1.0 / 192.0,
  ])
  expect begins(of(entropy.x_log_x(), [one]), [0.0, 1.0, 0.5, -1.0 / 6.0, 1.0 / 12.0])
  expect begins(of(:exp, [of(:negate, [of(:power(2.0), [zero])])]), [
    1.0,
    0.0,
    -1.0,
    0.0,
    0.5,
    0.0,
    -1.0 / 6.0,
  ])
}

test "there's no series where a function may have a corner or a pole" {
  expect applied(each(Operation.power(0.5), :power(1.5), :power(-2.0), :log), [x_in(0.0, 1.0)])
    is none
  expect applied(:norm, [x_in(-1.0, 0.0)]) is none
  expect applied(:power(1e300), [x_in(-2.0, -1.0)]) is none
}

test "terms that grow at the same rate can cancel" {
  x: Series = [Scaled { range: between(1.0, 1.0), order: first_order }, number(1.0)]
  product = times(of(:power(0.3), [x]), of(:power(1.1), [x]))
  expect product[2].plain().low > 0.279 and product[2].plain().high == F64.infinity()
  expect product[0].plain().sign() == :positive and product[0].plain().high < 1.001
}
