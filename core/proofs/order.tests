import ../rounding { infinity }

const magnitudes = [
  0.0,
  5e-324,
  1.5e-323,
  2.2250738585072014e-308,
  3e-162,
  1e-17,
  0.1,
  0.5,
  1.0,
  1.0000000000000002,
  3.0,
  1e16,
  1.4e154,
  F64.max_value(),
  infinity,
]

test "rounding keeps order for zeros, infinities and numbers of every size" {
  numbers = magnitudes.flat_map(x => [x, -x, x.nextafter(0.0), -x.nextafter(0.0)]) + [F64.nan()]
  for low in numbers {
    for high in numbers { expect numbers.all(other => keeps_order(low, high, other)) }
  }
}

test "and for any floats, however close" (a_bits: u64, b_bits: u64, other_bits: u64) {
  (a, b, other) = (F64.from_bits(a_bits), F64.from_bits(b_bits), F64.from_bits(other_bits))
  expect keeps_order(min(a, b), max(a, b), other)
  expect keeps_order(a, a.nextafter(infinity), other)
}
