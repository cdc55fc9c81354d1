// What each operation does by itself, before the shapes of its operands are taken into account.
import ./labels { Curvature, Direction, curvature_of }
import ./ranges { Range, spanning }

pub type Operation =
  | constant(F64)
  | variable(Text, Range)
  | negate
  | add
  | subtract
  | multiply
  | divide

pub fn Operation.symbol(self) -> Str {
  match self {
    :constant(_) => ""
    :variable(name, _) => name
    :negate | :subtract => "-"
    :add => "+"
    :multiply => "*"
    :divide => "/"
  }
}

pub data Operand { range: Range, is_constant: Bool }

// What holds of an operation while each operand moves freely in its range. `slopes` has its
// direction in each operand.
pub data Behavior { range: Range, curvature: Curvature, slopes: List<Direction> }

// Returns none if the operands' ranges reach outside the operation's domain.
pub fn Operation.behavior(self, operands: [Operand]) -> Behavior? {
  match self {
    :constant(value) => Behavior { range: spanning(value, value), curvature: :constant, slopes: [] }
    :variable(_, range) => Behavior { range, curvature: :affine, slopes: [] }
    :negate => affine(operands[0].range.negated(), [:decreasing])
    :add => affine(operands[0].range.plus(operands[1].range), [:increasing, :increasing])
    :subtract => {
      affine(operands[0].range.plus(operands[1].range.negated()), [:increasing, :decreasing])
    }
    :multiply => product(operands[0], operands[1])
    :divide => quotient(operands[0], operands[1])
  }
}

fn affine(range: Range, take slopes: List<Direction>) -> Behavior {
  Behavior { range, curvature: :affine, slopes }
}

fn product(a: Operand, b: Operand) -> Behavior {
  Behavior {
    range: a.range.times(b.range),
    curvature: if a.is_constant or b.is_constant { :affine } else { :unknown },
    slopes: [b.range.as_slope(), a.range.as_slope()],
  }
}

fn quotient(top: Operand, bottom: Operand) -> Behavior? {
  if not bottom.range.excludes_zero { return none }
  range = top.range.over(bottom.range)

  // The second derivative of c / x has the sign of c / x.
  curvature: Curvature = if bottom.is_constant {
    :affine
  } else if top.is_constant {
    curvature_of(range.low >= 0.0, range.high <= 0.0)
  } else {
    :unknown
  }

  Behavior { range, curvature, slopes: [bottom.range.as_slope(), top.range.as_slope().negated()] }
}
