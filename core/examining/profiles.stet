// Bounds the value, the slope or the bend of a sum of terms in one variable, by splitting the
// variable's range until the bound on each piece is good enough.
import ../graphs { Graph }
import ../operations { Operation }
import ../parts { Id }
import ../ranges { Range, anything, spanning }
import ../rounding { infinity }
import ./effort { Effort, OutOfEffort }
import ./points
import ./scaled { Scaled, first_order, number }
import ./series { Series, coefficient }
import ./terms { Survey, Term }

// `apply` has the positions of earlier steps.
type Step = variable | constant(Range) | apply(Operation, List<Int>)

// The last step is the whole sum.
pub type Profile { domain: Range, steps: List<Step> }

// Returns the sum of some terms whose only variable is `variable`, and `square` times its square.
pub fn profile_of(
  graph: Graph,
  survey: Survey,
  variable: Id,
  terms: [Term],
  square: Range,
  edit effort: Effort,
) -> Profile fails OutOfEffort {
  var pending = terms.map(term => term.id), used = Set.of([variable])
  while pending.pop() is some(id) {
    effort.spend(2)
    if used.has(id) { continue }
    used.add(id)
    if survey.value(id) is none { pending.extend(graph.parts[id].operands) }
  }

  var profile = Profile { domain: graph.range_of(variable), steps: [] }, positions = Map<Id, Int>()
  for id in used.keys().sorted() {
    part = graph.parts[id]
    positions[id] = profile.push(
      if id == variable {
        :variable
      } else if survey.value(id) is some(value) {
        :constant(value.range())
      } else {
        :apply(part.operation, part.operands.map(operand => positions[operand]))
      }
    )
  }

  var total = profile.scale(profile.push(:apply(:power(2.0), [positions[variable]])), square)
  for term in terms {
    total =
      profile.push(:apply(:add, [total, profile.scale(positions[term.id], term.weight.range())]))
  }

  profile
}

pub fn Profile.add(edit self, offset: Range) {
  total = @steps.size - 1
  _ = @push(:apply(:add, [total, @push(:constant(offset))]))
}

fn Profile.push(edit self, take step: Step) -> Int {
  @steps.push(step)
  @steps.size - 1
}

fn Profile.scale(edit self, position: Int, weight: Range) -> Int {
  @push(:apply(:multiply, [@push(:constant(weight)), position]))
}

// One end of a piece, with each step's series there. `span` holds the other end minus this one. If
// the end `is_origin`, it's an end of the domain too, and it's where the s of a `Scaled` goes to 0.
data End { at: F64, series: Frozen<List<Series?>>, span: Range, is_origin: Bool }

// Returns each step's series over a piece, or none for one that may not be smooth there. The piece
// is taken to leave out its origin, where a step needn't be smooth.
fn Profile.series_over(self, piece: Range, ends: [End], edit effort: Effort) -> List<Series?>
    fails OutOfEffort {
  var all = List<Series?>()
  for position, step in @steps {
    var found: Series? = match step {
      :variable => [Scaled { range: piece }, number(1.0)]
      :constant(range) => [Scaled { range }]
      :apply(operation, positions) => {
        operands = positions.filter_map(at => all[at])
        effort.spend(cost_of(operation, operands))
        if operands.size == positions.size { series.applied(operation, operands) } else { none }
      }
    }

    for end in ends {
      if edit found is some(over_piece) and end.series.value[position] is some(at_end) {
        effort.spend(2 * over_piece.size)
        tighten(edit over_piece, at_end, end)
      }
    }

    all.push(found)
  }

  all
}

fn cost_of(operation: Operation, operands: [Series]) -> Int {
  each_coefficient = match operation {
    :negate | :add | :subtract => 1
    :multiply => 2
    :power(exponent) if exponent == 2.0 => 6
    else => 35
  }

  3 + each_coefficient * operands.sum(operand => operand.size)
}

// By the mean value theorem, each coefficient is its value at an end, plus the offset times its
// slope.
fn tighten(edit over_piece: Series, at_end: Series, end: End) {
  for k in reverse 0..over_piece.size - 1 {
    if over_piece[k].order != 0 { continue }
    steep = over_piece[k + 1].times(number(F64(k + 1)))
    slope = Scaled { range: steep.range_at(0, steep.shift), shift: steep.shift }
    start = coefficient(at_end, k)
    if k == 0 and end.is_origin and start.is_zero() and slope.range.excludes_zero {
      over_piece[k] = slope.times(Scaled { range: end.span, order: first_order })
    } else {
      offsets = Scaled { range: end.span.joined_with(number(0.0).range) }
      bound = start.plus(slope.times(offsets)).range_at(0, over_piece[k].shift)
      over_piece[k].range = over_piece[k].range.overlap(bound) else panic("both hold its values")
    }
  }
}

// A part of the domain, with the series at its low end and its high end, unless that's infinite.
// Its neighbors share those. `rank` has the bound on the piece that it was split from, and that
// one's turn.
data Piece { range: Range, at_ends: [Frozen<List<Series?>>?; 2], rank: (F64, Int) }

fn is_more_doubtful(a: Piece, b: Piece) -> Bool { a.rank < b.rank }

fn Profile.series_at(self, x: F64, edit effort: Effort) -> Frozen<List<Series?>>?
    fails OutOfEffort {
  if x.is_finite() { Frozen.of(@series_over(number(x).range, [], edit effort)) } else { none }
}

fn Profile.ends_of(self, piece: Piece) -> List<End> {
  (low, high) = (piece.range.low, piece.range.high)
  var ends = List<End>()
  for side, (at, other) in [(low, high), (high, low)] {
    span = rounding.sum(other, -at)
    ends.push(End {
      at,
      series: piece.at_ends[side] else continue,
      span: if other.is_finite() {
        spanning(span.down, span.up)
      } else {
        spanning(min(other, 0.0), max(other, 0.0))
      },
      is_origin: @is_outer(at) and other.is_finite() and not ends.any(end => end.is_origin),
    })
  }

  ends
}

fn Profile.is_outer(self, x: F64) -> Bool { x == @domain.low or x == @domain.high }

// What a profile can bound. Each is read from coefficient k of a series, so a `bend` is half of the
// second derivative, as the coefficient of a square is.
pub table Measure | k: Int {
  value           | 0
  slope           | 1
  bend            | 2
}

// Returns a measure of the whole sum, from each step's series.
fn measured(all: [Series?], measure: Measure) -> Range? {
  coefficient(try all[all.size - 1], measure.k).plain()
}

// `within` asks only that a measure stay in a range, which has no upper end. `tight` asks for
// the best lower bound.
pub type Aim = within(Range) | tight

// `bound` holds the measure throughout the domain. `lowest` is its least value that was seen,
// at the point `at`.
pub data Floor { bound: Range, at: F64, lowest: Range }

// Once there can be no bound, this many more pieces are searched for a point that's surely too low.
const pieces_after_doubt = 200

// Bounds a measure from below. There's only a bound if the sum is smooth all the way between the
// domain's ends, so no corner is missed.
pub fn Profile.floor(self, measure: Measure, aim: Aim, edit effort: Effort) -> Floor
    fails OutOfEffort {
  var floor = Floor { bound: anything, at: points.inside(@domain), lowest: anything }
  var pieces = Heap<Piece>(), bound: Range? = none, done = 0, limit = Int.max_value()
  at_ends = [@series_at(@domain.low, edit effort), @series_at(@domain.high, edit effort)]
  pieces.push(Piece { range: @domain, at_ends, rank: (-infinity, 0) }, is_more_doubtful)

  // One hard sum mustn't use up the effort that's meant for the rest of a formula.
  reserved = effort.left / 3
  while pieces.pop(is_more_doubtful) is some(piece) {
    if done > limit or effort.left < reserved { return floor }
    done += 1

    ends = @ends_of(piece)
    for end in ends {
      if not @domain.has(end.at) { continue }
      smooth = measured(end.series.value, measure)
      if smooth is none and @is_outer(end.at) { continue }
      here = smooth else anything
      if here.high < floor.lowest.high { floor = Floor { ..floor, at: end.at, lowest: here } }
      if here.overlap(wanted(aim, floor)) is none { return floor }
      if not here.is_within(wanted(aim, floor)) { limit = min(limit, done + pieces_after_doubt) }
    }

    var found = measured(@series_over(piece.range, ends, edit effort), measure) else anything

    // The series leave out the origin, where the value may be the zero that it tends to.
    if ends.any(end => end.is_origin and @domain.has(end.at)) {
      found = spanning(found.low, found.high)
    }

    if not found.is_within(wanted(aim, floor)) and points.split(piece.range) is some(at) {
      between = @series_at(at, edit effort)
      for side, range in points.halves(piece.range, at) {
        var half = Piece { range, at_ends: piece.at_ends, rank: (found.low, done) }
        half.at_ends[1 - side] = between
        pieces.push(half, is_more_doubtful)
      }
    } else {
      bound = bound?.joined_with(found) else found
    }
  }

  Floor { ..floor, bound: bound else panic("the last piece isn't split") }
}

// A tight bound may be under the lowest value that's been seen by a little more than its rounding.
fn wanted(aim: Aim, floor: Floor) -> Range {
  if aim is :within(range) { return range }
  (low, high) = (floor.lowest.low, floor.lowest.high)
  if high == infinity { return spanning(F64.max_value(), infinity) }
  spanning(low - 1e-12 * low.abs() - 4.0 * (high - low), infinity)
}
