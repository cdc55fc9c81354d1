// x * log(x), which is built in, but is declared by its facts as a user's function would be.
import ./declared { Definition, Fact }
import ./operations { Operation }
import ./ranges { nonnegative, spanning }
import ./rounding { infinity }

// The function turns at 1/e, where its value is -1/e. These are the floats on each side of 1/e.
const before_turn = 0.3678794411714423
const after_turn = 0.36787944117144233

fn evaluate(x: F64) -> F64 {
  if x == 0.0 { 0.0 } else { x * x.ln() }
}

fn definition() -> Definition {
  facts = [
    Fact { curvature: :convex, values: spanning(-after_turn, infinity) },
    Fact { over: spanning(0.0, before_turn), direction: :decreasing },
    Fact { over: spanning(before_turn, after_turn), values: spanning(-after_turn, -before_turn) },
    Fact { over: spanning(after_turn, infinity), direction: :increasing },
    Fact { over: spanning(0.0, 1.0), values: nonnegative.negated() },
    Fact { over: spanning(1.0, infinity), values: nonnegative },
  ].map(fact => fact.as_joint())

  declared.defined("x_log_x", [nonnegative], :of_one(evaluate), facts, 1e-15) catch _ {
    panic("the facts are well formed")
  }
}

pub fn x_log_x() -> Operation { :declared(Frozen.of(definition())) }
