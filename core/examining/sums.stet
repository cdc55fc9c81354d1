// Examines a sum's terms together, whatever their order and grouping.
//
// Each question is about one side only, such as whether the sum is convex. To ask about the other
// side, a caller negates the weights.
import ../graphs { Graph }
import ../parts { Id }
import ../ranges { Range }
import ../rounding { infinity }
import ./effort { Effort, OutOfEffort }
import ./evaluation { Point }
import ./points
import ./profiles { Aim, Floor, Measure, profile_of }
import ./quadratics { Quadratic, independent_forms }
import ./reals { Real, factor_for_floats, real_of, real_within }
import ./search { Lead }
import ./semidefinite { Form, downhill }
import ./terms { Survey, Term, Terms }

// The terms in one variable that aren't quadratic. Those in `lacking` don't have the label by
// themselves.
data Curve { all: List<Term> = [], lacking: List<Term> = [] }

fn Curve.times(self, factor: Real) -> Curve {
  Curve {
    all: @all.map(term => term.times(factor)),
    lacking: @lacking.map(term => term.times(factor)),
  }
}

// Each of `quadratic_terms` has its variables. `others` are the terms that can't be examined here,
// and are left to the rules.
pub type Sum {
  graph: read Graph,
  survey: read Survey,
  quadratic: Quadratic,
  quadratic_terms: List<(Term, List<Id>)> = [],
  curves: Map<Id, Curve> = Map(),
  pub readonly others: List<Term> = [],
}

pub fn sum_of(
  graph: Graph,
  survey: Survey,
  flat: Terms,
  has_label: fn(Term) -> Bool,
  edit effort: Effort,
) -> Sum fails OutOfEffort {
  var sum = Sum { graph, survey, quadratic: Quadratic { constant: flat.constant } }
  for term in flat.terms {
    if survey.is_quadratic(term.id) {
      sum.quadratic_terms.push((term, sum.quadratic.add(graph, survey, term, edit effort)))
    } else if survey.variable(term.id) is some(variable) {
      edit curve = sum.curves.get_or_insert(variable, Curve {})
      curve.all.push(term)
      if not has_label(term) { curve.lacking.push(term) }
    } else {
      sum.others.push(term)
    }
  }

  sum
}

fn Sum.name(self, variable: Id) -> Text { @graph.parts[variable].operation.symbol() }

// The coefficient of a variable's square.
fn Sum.square(self, variable: Id) -> Real {
  @quadratic.form.get((variable, variable)) else real_of(0.0)
}

// Bounds the slope or the bend of a curve plus a multiple of its variable's square. The terms that
// have the label can only help, and may be hard to bound, so it's first tried without them.
fn Sum.floor(
  self,
  variable: Id,
  curve: Curve,
  square: Real,
  measure: Measure,
  aim: Aim,
  edit effort: Effort,
) -> Floor fails OutOfEffort {
  without = profile_of(@graph, @survey, variable, curve.lacking, square.range(), edit effort)
    .floor(measure, aim, edit effort)
  is_enough = aim is :within(wanted) and without.bound.is_within(wanted)
  if is_enough or curve.lacking.size == curve.all.size { return without }

  whole = profile_of(@graph, @survey, variable, curve.all, square.range(), edit effort)
    .floor(measure, aim, edit effort)
  Floor { ..whole, bound: ranges.spanning(max(whole.bound.low, without.bound.low), infinity) }
}

// Returns none if that slope or bend is surely at least `least`, and otherwise where it's lowest.
//
// A profile rounds each weight by itself, which would spoil a curve that only just gets there. So
// a factor that they share, such as a price, is taken out first.
fn Sum.shortfall(
  self,
  variable: Id,
  square: Real,
  measure: Measure,
  least: Real,
  edit effort: Effort,
) -> F64? fails OutOfEffort {
  curve = @curves[variable]
  factor = factor_for_floats(curve.all.map(term => term.weight) + [square, least], edit effort)
  wanted = ranges.spanning(least.times(factor).range().high, infinity)
  floor = @floor(
    variable,
    curve.times(factor),
    square.times(factor),
    measure,
    :within(wanted),
    edit effort,
  )
  if floor.bound.is_within(wanted) { none } else { floor.at }
}

// The variables in which the terms that were examined may lack the label, and where to look.
pub data Faults { variables: Set<Id> = Set(), leads: List<Lead> = [] }

// Returns the terms that weren't shown to be sound.
pub fn Sum.suspects(self, faults: Faults) -> List<Term> {
  var terms = copy @others
  for (term, variables) in @quadratic_terms {
    if variables.any(id => faults.variables.has(id)) { terms.push(term) }
  }

  for variable, curve in @curves {
    if faults.variables.has(variable) { terms.extend(curve.all) }
  }

  terms
}

// Finds where the terms that were examined may not be convex.
//
// A curve only adds to the bend in its own variable. So the sum is convex just when the quadratic
// is, once each curve's least bend has been added to its variable's square.
pub fn Sum.bend_faults(self, edit effort: Effort) -> Faults fails OutOfEffort {
  var form = copy @quadratic.form, faults = Faults {}
  for variable, _ in @curves { form[(variable, variable)] = @square(variable) }
  for block in independent_forms(form) {
    faults.leads.push(@bend_fault(block, edit effort) else continue)
    for (a, b), _ in block { faults.variables.extend([a, b]) }
  }

  faults
}

fn Sum.bend_fault(self, block: Form, edit effort: Effort) -> Lead? fails OutOfEffort {
  curved = block.keys().filter(((a, b)) => a == b and @curves.has(a)).map(((a, _)) => a)

  // A variable that's in no product only has to bend the right way, and it doesn't matter how much.
  if block.size == 1 and curved is [variable] {
    at = try @shortfall(variable, @square(variable), :bend, real_of(0.0), edit effort)
    return Lead { center: Map.of_pairs([(@name(variable), at)]), step: @along(variable) }
  }

  var floors = Floors()
  for variable in curved {
    floors[variable] = @least_bend(variable, edit effort) catch out_of_effort {
      // A fault that's been found already is still worth a look.
      lead = @unbounded_bend(floors) else fail out_of_effort
      return lead
    }
  }

  lead = try (@unbounded_bend(floors) else @fault_at_least_bends(block, floors, edit effort))
  is_convex = @bends_enough(block, floors, edit effort) catch _ { false }
  if is_convex { none } else { lead }
}

// The least bend of each curve, by its variable.
type Floors = Map<Id, Floor>

fn Sum.least_bend(self, variable: Id, edit effort: Effort) -> Floor fails OutOfEffort {
  @floor(variable, @curves[variable], real_of(0.0), :bend, :tight, edit effort)
}

// Finds the first curve whose bend has no bound. The curves before it are put where they bend
// least.
fn Sum.unbounded_bend(self, floors: Floors) -> Lead? {
  variables = floors.keys()
  at = try variables.find_where(id => not floors[id].bound.low.is_finite())
  Lead { center: @least_bent_point(variables[..=at], floors), step: @along(variables[at]) }
}

// Finds a way in which the quadratic may bend down, even with each curve's least bend added to it.
fn Sum.fault_at_least_bends(self, block: Form, floors: Floors, edit effort: Effort) -> Lead?
    fails OutOfEffort {
  bends = Map.of(floors.keys(), id => (id, floors[id].bound.low))
  direction = try downhill(with_bends(block, bends, edit effort), edit effort)
  Lead {
    center: @least_bent_point(floors.keys(), floors),
    step: Map.of(direction.keys(), id => (@name(id), direction[id])),
  }
}

fn Sum.least_bent_point(self, variables: [Id], floors: Floors) -> Point {
  Map.of(variables, id => (@name(id), floors[id].at))
}

fn with_bends(block: Form, bends: Map<Id, F64>, edit effort: Effort) -> Form fails OutOfEffort {
  var form = block
  for variable, bend in bends { form[(variable, variable)].add(real_of(bend), edit effort) }
  form
}

// What a curve is asked for, in place of its least bend. `all_but` lets go of a share of all the
// bend that's been seen in its variable, and `zero` asks only that the curve be convex.
type Demand = all_but(F64) | zero

// Any of these will do, so their order only decides how much effort is spent. The less bend that
// one lets go of, the more finely a range has to be split, so the easiest come first. `zero` goes
// ahead of the two that are nearly as hard to show as the least bend itself.
const demands: List<Demand> = [
  :all_but(0.5),
  :all_but(0.05),
  :all_but(1e-3),
  :zero,
  :all_but(1e-6),
  :all_but(1e-9),
]

// A least bend may be lost in rounding, as that of log(1 + exp(x)) is. So this looks for smaller
// bends that are enough for the quadratic, and are easier to show.
fn Sum.bends_enough(self, block: Form, floors: Floors, edit effort: Effort) -> Bool
    fails OutOfEffort {
  demands.any(demand => {
    bends = Map.of(floors.keys(), id => (id, demand.bend(floors[id], @square(id))))
    unshown = bends.filter((id, bend) => bend > floors[id].bound.low)
    not unshown.is_empty()
      and bends.all((_, bend) => bend.is_finite())
      and downhill(with_bends(block, bends, edit effort), edit effort) is none
      and unshown.all(
        (id, bend) => @shortfall(id, real_of(0.0), :bend, real_of(bend), edit effort) is none
      )
  })
}

// It's never less than what's been shown already.
fn Demand.bend(self, floor: Floor, square: Real) -> F64 {
  seen = floor.lowest.high
  asked = match self {
    :all_but(share) => seen - share * (seen + square.range().high).abs()
    :zero => if seen >= 0.0 { 0.0 } else { -infinity }
  }

  if asked > floor.bound.low { asked } else { floor.bound.low }
}

fn Sum.along(self, variable: Id) -> Point { Map.of_pairs([(@name(variable), 1.0)]) }

// Finds where the terms that were examined may fall as this variable rises.
pub fn Sum.slope_faults(self, variable: Id, edit effort: Effort) -> Faults fails OutOfEffort {
  lead = @slope_fault(variable, edit effort) else return Faults {}
  Faults { variables: Set.of([variable]), leads: [lead] }
}

fn Sum.slope_fault(self, variable: Id, edit effort: Effort) -> Lead? fails OutOfEffort {
  // A quadratic's slope is a line, so it's least at a corner.
  base = @quadratic.linear.get(variable) else real_of(0.0)
  var line = Map<Id, Real>()
  for (a, b), coefficient in @quadratic.form {
    if a == variable and b != variable { line[b] = coefficient }
    if b == variable and a != variable { line[a] = coefficient }
  }

  var from_others = copy base
  for id, coefficient in line {
    from_others.add(least_multiple(coefficient, @graph.range_of(id)), edit effort)
  }

  own = @square(variable).times(real_of(2.0))
  least = from_others.plus(least_multiple(own, @graph.range_of(variable)))
  if least.is_nonnegative() and (@curves.get(variable)?.lacking.is_empty() else true) {
    return none
  }

  line[variable] = own
  var lead = Lead { center: @corner_below_zero(base, line, edit effort), step: @along(variable) }
  if @curves.has(variable) and from_others.range().low.is_finite() {
    at = try @shortfall(variable, @square(variable), :slope, from_others.negated(), edit effort)
    lead.center[@name(variable)] = at
  }

  lead
}

// Returns a number that's at most `coefficient` times any number in the range.
fn least_multiple(coefficient: Real, range: Range) -> Real {
  end = if coefficient.is_negative() { range.high } else { range.low }
  if coefficient is :exact(_) and end.is_finite() { return coefficient.times(real_of(end)) }
  real_within(coefficient.range().times(range))
}

// Goes toward the corner where a line is least, as far as it takes for the line to be negative.
fn Sum.corner_below_zero(self, base: Real, line: Map<Id, Real>, edit effort: Effort) -> Point
    fails OutOfEffort {
  var corner = Point(), reach = 0
  while reach <= points.furthest_reach {
    before = copy corner
    var total = copy base
    for id, coefficient in line {
      number = points.toward_end(@graph.range_of(id), coefficient.is_negative(), reach)
      corner[@name(id)] = number
      total.add(coefficient.times(real_of(number)), edit effort)
    }

    if total.is_negative() or corner == before { break }
    reach += 1 + reach / 32
  }

  corner
}
