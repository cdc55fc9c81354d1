// Random formulas as plain trees, with values that owe nothing to the package's reasoning.
import convexity { Formula, Range, between, constant, variable }
import random { Rng }
import ./sample_functions { Declared, Functions }

pub type Unary = negate | abs | exp | log | x_log_x | power(F64)

pub type Binary = add | subtract | multiply | divide | geometric_mean | square_over
pub type OfList = sum | maximum | minimum | norm | log_sum_exp

pub type Tree =
  | x
  | y
  | number(F64)
  | unary(Unary, Tree)
  | binary(Binary, Tree, Tree)
  | of_list(OfList, List<Tree>)
  | declared(Declared, List<Tree>)

pub data Domain { x: Range, y: Range }
pub data Point { x: F64, y: F64 }

pub fn pick<T: Copy>(edit rng: Rng, choices: [T]) -> T {
  rng.choice(choices) else panic("there's a choice")
}

const exponents = [
  2.0, 2.0, 0.5, 0.5, 3.0, 4.0, 1.0, 0.0, -1.0, -2.0, -3.0, 1.5, 0.3, -0.5, 65.0, -66.0,
]

pub fn random_tree(edit rng: Rng, depth: Int) -> Tree {
  if depth == 0 or rng.chance(0.15) {
    number = pick(edit rng, [-2.0, -1.0, 0.0, 0.1, 0.5, 1.0, 3.0])
    return pick(edit rng, [Tree.x, Tree.x, Tree.y, Tree.number(number)])
  }

  first = random_tree(edit rng, depth - 1)
  if rng.chance(0.45) {
    power = Unary.power(pick(edit rng, exponents))
    return :unary(
      pick(edit rng, [Unary.negate, :abs, :exp, :log, :x_log_x, power, power, power]),
      first,
    )
  }

  if rng.chance(0.3) {
    count = pick(edit rng, [1, 2, 2, 2, 3, 3, 4, 5, 9])
    return :of_list(pick(edit rng, OfList.all), random_list(edit rng, first, count, depth - 1))
  }

  if rng.chance(0.2) {
    function = pick(edit rng, Declared.all)
    return :declared(function, random_list(edit rng, first, function.operand_count, depth - 1))
  }

  arithmetic = [Binary.add, :subtract, :multiply, :divide]
  binary = if rng.chance(0.5) { pick(edit rng, arithmetic) } else { pick(edit rng, Binary.all) }
  :binary(binary, first, random_tree(edit rng, depth - 1))
}

// Returns operands that have `first` somewhere among them. The others are shallow, or a long list
// would seldom have a label to try.
fn random_list(edit rng: Rng, take first: Tree, count: Int, depth: Int) -> List<Tree> {
  var operands: List<Tree> = [first]
  for _ in 1..count {
    operands.push(random_tree(edit rng, min(depth, rng.between(0, 2))))
  }

  rng.shuffle(edit operands)
  operands
}

// Arithmetic, powers, exponentials and logarithms, which is where most is shown.
pub fn smooth_tree(edit rng: Rng, depth: Int, leaves: [Tree]) -> Tree {
  if depth == 0 {
    return if rng.chance(0.7) {
      pick(edit rng, leaves)
    } else {
      :number(pick(edit rng, [-2.0, 0.1, 0.5, 1.0, 3.0, 7.0]))
    }
  }

  first = smooth_tree(edit rng, depth - 1, leaves)
  if rng.chance(0.3) {
    power = Unary.power(pick(edit rng, [2.0, 2.0, 3.0, 4.0, 0.5, 1.5, 0.3, -1.0, -2.0]))
    return :unary(pick(edit rng, [Unary.exp, :log, power, power, power]), first)
  }

  joiner = pick(edit rng, [Binary.add, :add, :subtract, :subtract, :multiply, :multiply, :divide])
  :binary(joiner, first, smooth_tree(edit rng, rng.below(depth), leaves))
}

// Writes a tree out again, with `replacement` wherever it had x.
pub fn written_out(tree: Tree, replacement: Tree) -> Tree {
  match tree {
    :x => replacement
    :y | :number(_) => tree
    :unary(unary, a) => :unary(unary, written_out(a, replacement))
    :binary(binary, a, b) =>
      :binary(binary, written_out(a, replacement), written_out(b, replacement))
    :of_list(function, trees) => :of_list(function, trees.map(a => written_out(a, replacement)))
    :declared(function, trees) => :declared(function, trees.map(a => written_out(a, replacement)))
  }
}

pub const modest_ends = [-3.0, -1.0, -0.5, 0.0, 0.0, 0.25, 1.0, 1.0, 2.0, 4.0]

pub const extreme_ends = [
  -F64.infinity(),
  -1e308,
  -800.0,
  -1.0,
  -1e-200,
  0.0,
  5e-324,
  1e-17,
  0.1,
  0.9999999999999999,
  1.0,
  1.0000000000000002,
  709.8,
  1e200,
  F64.max_value(),
  F64.infinity(),
]

// Returns a part of `whole`, which has to reach one of `ends`.
pub fn random_range(edit rng: Rng, ends: [F64], whole: Range = convexity.anything) -> Range {
  loop {
    drawn = between(pick(edit rng, ends), pick(edit rng, ends)) catch _ { continue }
    side = pick(edit rng, [drawn, drawn, drawn, convexity.positive, convexity.negative])
    if drawn.overlap(side)?.overlap(whole) is some(range) { return range }
  }
}

pub fn random_domain(edit rng: Rng, ends: [F64]) -> Domain {
  Domain { x: random_range(edit rng, ends), y: random_range(edit rng, ends) }
}

// The ends and zero are where rules tend to go wrong.
fn random_number(edit rng: Rng, range: Range) -> F64 {
  width = range.high - range.low
  loop {
    inside = if width.is_finite() {
      range.low + width * rng.float()
    } else {
      pick(edit rng, extreme_ends)
    }

    number = pick(edit rng, [range.low, range.high, 0.0, inside, inside, inside])
    if range.has(number) { return number }
  }
}

pub fn random_point(edit rng: Rng, domain: Domain) -> Point {
  Point { x: random_number(edit rng, domain.x), y: random_number(edit rng, domain.y) }
}

pub fn built(tree: Tree, domain: Domain, functions: Functions) -> Formula {
  match tree {
    :x => variable("x", domain.x)
    :y => variable("y", domain.y)
    :number(number) => constant(number)
    :unary(unary, operand) => {
      a = built(operand, domain, functions)
      match unary {
        :negate => a.negated()
        :abs => a.abs()
        :exp => a.exp()
        :log => a.log()
        :x_log_x => a.x_log_x()
        :power(exponent) => a.power(exponent)
      }
    }
    :binary(binary, first, second) => {
      a = built(first, domain, functions)
      b = built(second, domain, functions)
      match binary {
        :add => a.plus(b)
        :subtract => a.minus(b)
        :multiply => a.times(b)
        :divide => a.over(b)
        :geometric_mean => convexity.geometric_mean(a, b)
        :square_over => convexity.square_over(a, b)
      }
    }
    :of_list(function, trees) => {
      operands = trees.map(operand => built(operand, domain, functions))
      match function {
        :sum => convexity.sum(operands)
        :maximum => convexity.maximum(operands)
        :minimum => convexity.minimum(operands)
        :norm => convexity.norm(operands)
        :log_sum_exp => convexity.log_sum_exp(operands)
      }
    }
    :declared(function, trees) =>
      functions[function].of(trees.map(operand => built(operand, domain, functions)))
  }
}

// Returns NaN where the formula is undefined. Returns none where some step is so large or so small
// that floats can't be trusted.
pub fn value_of(tree: Tree, point: Point) -> F64? {
  undefined = F64.nan()
  value = match tree {
    :x => point.x
    :y => point.y
    :number(number) => number
    :unary(unary, operand) => {
      a = try value_of(operand, point)
      if a.is_nan() { return undefined }
      match unary {
        :negate => -a
        :abs => a.abs()
        :exp => if a > -700.0 { a.exp() } else { return none }
        :log => if a > 0.0 { a.ln() } else { undefined }
        :x_log_x => if a == 0.0 { 0.0 } else { a * a.ln() }
        :power(exponent) => if a == 0.0 and exponent < 0.0 { undefined } else { a.pow(exponent) }
      }
    }
    :binary(binary, first, second) => {
      a = try value_of(first, point)
      b = try value_of(second, point)
      if a.is_nan() or b.is_nan() { return undefined }
      match binary {
        :add => a + b
        :subtract => a - b
        :multiply => a * b
        :divide => if b != 0.0 { a / b } else { undefined }
        :geometric_mean => if a >= 0.0 and b >= 0.0 { (a * b).sqrt() } else { undefined }
        :square_over => if b > 0.0 { a * a / b } else { undefined }
      }
    }
    :of_list(function, trees) => {
      operands = try values_of(trees, point)
      if operands.any(a => a.is_nan()) { return undefined }
      match function {
        :sum => operands.sum()
        :maximum => try operands.max()
        :minimum => try operands.min()
        :norm => operands.sum(a => a * a).sqrt()
        :log_sum_exp => operands.sum(a => a.exp()).ln()
      }
    }
    :declared(function, trees) => {
      operands = try values_of(trees, point)
      if operands.any(a => a.is_nan()) { undefined } else { function.value_at(operands) }
    }
  }

  if value.abs() > 1e4 or 0.0 < value.abs() < 1e-4 { none } else { value }
}

fn values_of(trees: [Tree], point: Point) -> List<F64>? {
  var values = List<F64>()
  for tree in trees { values.push(try value_of(tree, point)) }
  values
}

// Says whether a is at most b, apart from the rounding in `value_of`.
pub fn is_at_most(a: F64, b: F64) -> Bool { a <= b + 1e-9 * (1.0 + a.abs() + b.abs()) }
