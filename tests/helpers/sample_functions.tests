// Declared functions for the random formulas. Most of their facts are false outside the ranges that
// they're stated for, so one that's applied too widely gives a false label.
import convexity {
  Fact, Function, JointFact, anything, between, declare, declare_joint, nonnegative, nonpositive,
  positive,
}

pub table Declared | operand_count: Int {
  cubic            | 1
  clipped          | 1
  harmonic_mean    | 2
  gated            | 3
}

// Returns NaN outside the function's domain.
pub fn Declared.value_at(self, point: [F64]) -> F64 {
  match self {
    :cubic => cubic(point[0])
    :clipped => clipped(point[0])
    :harmonic_mean => if point.all(a => a > 0.0) { harmonic_mean(point) } else { F64.nan() }
    :gated => gated(point)
  }
}

pub type Functions = Map<Declared, Function>

// Declaring a function tries its facts on many points, so a test only does this once.
pub fn declare_all() -> Functions {
  Map.of(Declared.all, declared => (declared, declaration_of(declared)))
}

fn cubic(a: F64) -> F64 { a * (a * a - 3.0) }
fn clipped(a: F64) -> F64 { a.clamp(0.0, 1.0) }
fn harmonic_mean(point: [F64]) -> F64 { 2.0 / (1.0 / point[0] + 1.0 / point[1]) }
fn gated(point: [F64]) -> F64 { max(point[0], 0.0) * point[1] + point[2].powi(3) }

fn declaration_of(declared: Declared) -> Function {
  infinity = F64.infinity()
  match declared {
    :cubic => declare("cubic", cubic, [
      Fact { over: between(-infinity, -1.0), direction: :increasing },
      Fact { over: between(-1.0, 1.0), direction: :decreasing },
      Fact { over: between(1.0, infinity), direction: :increasing },
      Fact { over: nonpositive, curvature: :concave, values: between(-infinity, 2.0) },
      Fact { over: nonnegative, curvature: :convex, values: between(-2.0, infinity) },
    ])
    :clipped => declare("clipped", clipped, [
      Fact { direction: :increasing, values: between(0.0, 1.0) },
      Fact { over: nonpositive, direction: :decreasing },
      Fact { over: between(1.0, infinity), curvature: :constant },
      Fact { over: between(-infinity, 1.0), curvature: :convex },
      Fact { over: nonnegative, curvature: :concave },
      Fact { over: between(0.0, 0.5), curvature: :affine },
      Fact { over: positive, values: positive },
    ])
    :harmonic_mean =>
      declare_joint("harmonic_mean", harmonic_mean, harmonic_mean_facts(), [positive, positive])
    :gated => declare_joint("gated", gated, gated_facts(), [anything, anything, anything])
  }
}

fn harmonic_mean_facts() -> List<JointFact> {
  everywhere = JointFact {
    over: [anything, anything],
    directions: [:increasing, :increasing],
    curvature: :concave,
    values: positive,
  }

  small = between(0.0, 1.0)
  [everywhere, JointFact { ..everywhere, over: [anything, small], values: between(0.0, 2.0) }]
}

fn gated_facts() -> List<JointFact> {
  everywhere = JointFact {
    over: [anything, anything, anything],
    directions: [:unknown, :increasing, :increasing],
  }

  closed = JointFact { ..everywhere, directions: [:constant, :constant, :unknown] }
  [
    everywhere,
    JointFact {
      over: [anything, nonnegative, anything],
      directions: [:increasing, :unknown, :unknown],
    },
    JointFact {
      over: [anything, nonpositive, anything],
      directions: [:decreasing, :unknown, :unknown],
    },
    JointFact { ..everywhere, over: [anything, nonnegative, nonnegative], values: nonnegative },
    JointFact { ..closed, over: [nonpositive, anything, nonnegative], curvature: :convex },
    JointFact { ..closed, over: [nonpositive, anything, nonpositive], curvature: :concave },
  ]
}
