// A formula's parts, and the shape of each.
//
// The parts are a flat list in which operands come before what uses them, and equal parts are
// stored once. So no pass recurses, and none repeats its work on a part that's used many times.
import ./labels { Curvature, Direction, composed }
import ./operations { Operand, Operation }
import ./ranges { Range }

// A part's position in its graph.
pub type Id = Size

// What's known of a part. `own_curvature` and `slopes` describe its operation alone.
pub type Shape {
  pub readonly range: Range,
  pub readonly curvature: Curvature,
  pub readonly own_curvature: Curvature,
  pub readonly slopes: List<Direction>,
}
  claim if @range.is_point() { @curvature is :constant }

// `shape` is none if the part isn't known to have a value throughout the variables' ranges.
pub data Part { operation: Operation, operands: List<Id>, shape: Shape? }

pub fn Part.curvature(self) -> Curvature { @shape?.curvature else :unknown }

// An operation can't be a key, since it may hold floats, so a key only says where to look. Parts
// that would have the same key are told apart by `serial`.
data Key { symbol: Text, bits: u64, operands: List<Id>, serial: Int = 0 }

fn key_of(part: Part) -> Key {
  bits = if part.operation is :constant(number) | :power(number) { number.bits() } else { 0 }
  Key { symbol: part.operation.symbol(), bits, operands: part.operands }
}

// The last part is the whole formula. `variables` may have some that no part uses.
pub type Graph {
  pub readonly parts: List<Part> = [],
  pub readonly variables: Map<Text, Range> = Map(),
  ids: Map<Key, Id> = Map(),
}

// One formula had the same variable with two different ranges.
pub data ConflictingRanges { name: Text, first: Range, second: Range }

pub ConflictingRanges is Shown {
  fn text(self) -> Text { "{@name} is declared both in {@first} and in {@second}" }
}

pub fn leaf(take operation: Operation) -> Graph {
  var graph = Graph {}
  _ = graph.add(operation, [])
  graph
}

pub spec fn negates(after: Graph, before: Graph) -> Bool {
  size = before.parts.size
  size > 0
    and after.parts.size == size + 1
    and identical(after.parts[..size], before.parts[..])
    and identical(after.variables, before.variables)
    and after.parts[size].operation is :negate
    and after.parts[size].operands == [size - 1]
    and is_negation(after.parts[size].shape, before.parts[size - 1].shape)
}

pub fn Graph.wrapped(take self, take operation: Operation) -> Graph {
  claim if old operation is :negate { negates(result, old self) }

  var graph = self
  operands: List<Id> = [graph.root()]
  shape = graph.shape_of(operation, operands)

  // Nothing uses the root yet, so this part is new.
  part = Part { operation, operands, shape }
  graph.append(key_of(part), part)
  graph
}

// The other operands are merged into the largest, so a long sum takes linear time to build.
pub fn combined(take operation: Operation, take operands: List<Graph>) -> Graph
    fails ConflictingRanges {
  largest = operands.find_max_by(operand => operand.parts.size) else panic("there's an operand")
  var others = operands
  var graph = others.remove(largest)
  largest_root = graph.root()

  var ids = List<Id>()
  for other in others { ids.push(graph.absorb(other)) }
  ids.insert(largest, largest_root)
  _ = graph.add(operation, ids)
  graph
}

pub fn Graph.root(self) -> Id { @parts.size - 1 }

pub fn Graph.range_of(self, id: Id) -> Range {
  @parts[id].shape?.range else panic("callers only ask about parts that are defined")
}

// Returns one part as a formula of its own.
pub fn Graph.extracted(self, root: Id) -> Graph {
  var is_used = List.filled(root + 1, false)
  is_used[root] = true
  for id in reverse 0..=root {
    if not is_used[id] { continue }
    for operand in @parts[id].operands { is_used[operand] = true }
  }

  var graph = Graph {}, ids = Map<Id, Id>()
  for id, part in @parts[..=root] {
    if not is_used[id] { continue }
    ids[id] = graph.store(Part { ..part, operands: part.operands.map(operand => ids[operand]) })
  }

  graph
}

// The same, but it keeps every variable, so that it can stand in for the whole formula.
pub fn Graph.rerooted(self, root: Id) -> Graph {
  Graph { ..@extracted(root), variables: @variables }
}

// Returns the id of this operation on these operands, and adds that part if it's new.
pub fn Graph.add(edit self, take operation: Operation, take operands: List<Id>) -> Id {
  shape = @shape_of(operation, operands)
  @store(Part { operation, operands, shape })
}

fn Graph.store(edit self, take part: Part) -> Id {
  var key = key_of(part)
  while @ids.get(key) is some(id) {
    if @parts[id].operation == part.operation { return id }
    key.serial += 1
  }

  @append(key, part)
  @root()
}

fn Graph.append(edit self, take key: Key, take part: Part) {
  if part.operation is :variable(name, range) { @variables[name] = range }
  @ids[key] = @parts.size
  @parts.push(part)
}

// Adds another graph's parts, and returns the id that its root has here.
fn Graph.absorb(edit self, other: Graph) -> Id fails ConflictingRanges {
  for name, second in other.variables {
    if @variables.get(name) is some(first) and first != second {
      fail ConflictingRanges { name, first, second }
    }

    @variables[name] = second
  }

  var ids = List<Id>()
  for part in other.parts {
    ids.push(@store(Part { ..part, operands: part.operands.map(id => ids[id]) }))
  }

  ids[other.root()]
}

pub spec fn is_negation(negation: Shape?, original: Shape?) -> Bool {
  before = original else return negation is none
  after = negation else return false
  after.range.low == -before.range.high
    and after.range.high == -before.range.low
    and after.range.excludes_zero == before.range.excludes_zero
    and after.curvature == before.curvature.negated()
    and after.slopes == [:decreasing]
}

fn Graph.shape_of(self, operation: Operation, ids: [Id]) -> Shape? {
  claim if operation is :negate and ids.size == 1 and ids[0] < @parts.size {
    is_negation(result, @parts[ids[0]].shape)
  }

  var operands = List<Operand>()
  for at, id in ids {
    invariant operands.size == at
    invariant if at > 0 {
      @parts[ids[0]].shape is some(first) and operands[0].range == first.range
    }

    shape = try @parts[id].shape
    operands.push(Operand { range: shape.range, is_constant: shape.curvature is :constant })
  }

  behavior = try operation.behavior(operands)
  var inner: Curvature = if operation is :variable(_, _) { :affine } else { :constant }
  for at, id in ids {
    invariant if operation is :negate and ids.size == 1 {
      inner == if at == 0 { :constant } else { @parts[ids[0]].curvature().negated() }
    }

    inner = inner.shared_with(@parts[id].curvature().through(behavior.slopes[at]))
  }

  own_curvature: Curvature = if behavior.range.is_point() { :constant } else { behavior.curvature }
  Shape {
    range: behavior.range,
    curvature: composed(own_curvature, inner),
    own_curvature,
    slopes: behavior.slopes,
  }
}

// Returns the same formula with another range for one variable, and every shape worked out again.
pub fn Graph.with_range(self, variable: Str, range: Range) -> Graph {
  var graph = Graph { variables: @variables }
  graph.variables[variable] = range
  for part in @parts {
    is_changed = part.operation is :variable(name, _) and name == variable
    _ = graph.add(
      if is_changed { :variable(variable, range) } else { part.operation },
      part.operands,
    )
  }

  graph
}

// Adds a version of `root` that has `replacement` wherever it had `original`, and returns its id.
pub fn Graph.substitute(edit self, root: Id, original: Id, replacement: Id) -> Id {
  var changed = Map.of_pairs([(original, replacement)])
  for id in original + 1..=root {
    if not @parts[id].operands.any(operand => changed.has(operand)) { continue }
    operands = @parts[id].operands.map(operand => changed.get(operand) else operand)
    changed[id] = @add(@parts[id].operation, operands)
  }

  changed[root]
}

// Returns each part's direction in one variable.
pub fn Graph.directions_in(self, variable: Str) -> List<Direction> {
  claim result == directions_of(@parts, variable)

  var directions = List<Direction>()
  for part in @parts { directions.push(part.direction_in(variable, directions)) }
  directions
}

// Says that a part's direction depends only on the parts before it.
pub spec fn directions_of(parts: [Part], variable: Str) -> [Direction] {
  require parts.size <= Size.max_items()

  claim result.size == parts.size

  last = parts.last() else return []
  earlier = directions_of(parts[..parts.size - 1], variable)
  earlier + [last.direction_in(variable, earlier)]
}

fn Part.direction_in(self, variable: Str, earlier: [Direction]) -> Direction {
  shape = @shape else return :unknown
  if shape.curvature is :constant { return :constant }
  if @operation is :variable(name, _) and name == variable { return :increasing }

  var direction = Direction.constant
  for at, id in @operands {
    direction = direction.shared_with(earlier[id].through(shape.slopes[at]))
  }

  direction
}

// Returns the whole formula's direction in every variable, in one pass from the root down.
pub fn Graph.directions(self) -> Map<Text, Direction> {
  if @parts[@root()].shape is none {
    return Map.of(@variables.keys(), name => (name, Direction.unknown))
  }

  // How the whole formula moves as each part rises.
  var influences = List.filled(@parts.size, Direction.constant)
  influences[@root()] = :increasing

  var directions = Map.of(@variables.keys(), name => (name, Direction.constant))
  for id, part in reverse @parts {
    shape = part.shape else panic("every part of a defined formula is defined")
    influence: Direction = if shape.curvature is :constant { :constant } else { influences[id] }
    if part.operation is :variable(name, _) { directions[name] = influence }
    for at, operand in part.operands {
      influences[operand] = influences[operand].shared_with(shape.slopes[at].through(influence))
    }
  }

  directions
}
