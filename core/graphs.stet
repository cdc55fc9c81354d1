// Stores a formula's parts.
//
// The parts are a flat list in which operands come before what uses them, and equal parts are
// stored once. So no pass recurses, and none repeats its work on a part that's used many times.
import ./findings { Finding, is_same_finding }
import ./labels { Directions }
import ./losses { Losses, add_moved }
import ./operations { Operation }
import ./parts { Id, Part, adds_to, is_excused, rests_on }
import ./ranges { Range }
import ./shapes { is_negation }

part graphs/narrowing, graphs/replacing, graphs/revising

// An operation can't be a key, since it may hold floats, so a key only says where to look. Parts
// that would have the same key are told apart by `serial`.
data Key { symbol: Text, bits: u64, operands: List<Id>, serial: Int = 0 }

fn key_of(part: Part) -> Key {
  bits = if part.operation is :constant(number) | :power(number) { number.bits() } else { 0 }
  Key { symbol: part.operation.symbol(), bits, operands: part.operands }
}

// The last part is the whole formula. `variables` may have some that no part uses.
// `remembered` has some parts' directions, so that they aren't worked out again. They depend on
// the shapes inside those parts, so a graph whose shapes are worked out again starts without any.
//
// `losses` are kept beside the parts, so that they don't keep equal parts from being stored once.
pub type Graph {
  pub readonly parts: List<Part> = [],
  pub readonly variables: Map<Text, Range> = Map(),
  pub readonly remembered: Map<Id, Frozen<Directions>> = Map(),
  pub readonly losses: Losses = Map(),
  ids: Map<Key, Id> = Map(),
}
  // No shape is out of date, however its part was merged, copied or narrowed.
  claim every id, part in @parts { rests_on(part, @parts, id) }
  // A variable has one range.
  claim every part in @parts { is_declared_in(part.operation, @variables) }

spec fn is_declared_in(operation: Operation, variables: Map<Text, Range>) -> Bool {
  :variable(name, range) = operation else return true
  variables.get(name) == range
}

// One formula had the same variable with two different ranges.
pub data ConflictingRanges { name: Text, first: Range, second: Range }

pub ConflictingRanges is Shown {
  fn text(self) -> Text { "{@name} is declared both in {@first} and in {@second}" }
}

pub fn leaf(take operation: Operation) -> Graph {
  var graph = Graph {}
  _ = graph.add(operation, [])
  graph
}

pub spec fn negates(after: Graph, before: Graph) -> Bool {
  size = before.parts.size
  size > 0
    and after.parts.size == size + 1
    and identical(after.parts[..size], before.parts[..])
    and identical(after.variables, before.variables)
    and after.parts[size].operation is :negate
    and after.parts[size].operands == [size - 1]
    and is_negation(after.parts[size].shape, before.parts[size - 1].shape)
}

pub fn Graph.wrapped(take self, take operation: Operation) -> Graph {
  claim if old operation is :negate { negates(result, old self) }

  var graph = self

  // Nothing uses the root yet, so this part is new.
  part = Part(graph.parts, operation, [graph.root()])
  graph.append(key_of(part), part)
  graph
}

// The other operands are merged into the largest, so a long sum takes linear time to build.
pub fn combined(take operation: Operation, take operands: List<Graph>) -> Graph
    fails ConflictingRanges {
  largest = operands.find_max_by(operand => operand.parts.size) else panic("there's an operand")
  var others = operands
  var graph = others.remove(largest)
  largest_root = graph.root()

  var ids = List<Id>()
  for other in others { ids.push(graph.absorb(other)) }
  ids.insert(largest, largest_root)
  _ = graph.add(operation, ids)
  graph
}

pub fn Graph.root(self) -> Id { @parts.size - 1 }

pub fn Graph.is_defined(self) -> Bool { @parts[@root()].shape is not none }

pub fn Graph.range_of(self, id: Id) -> Range {
  @parts[id].shape?.range else panic("callers only ask about parts that are defined")
}

// Returns one part as a formula of its own.
pub fn Graph.extracted(self, root: Id) -> Graph { @copied_into(Graph {}, root) }

// The same, but it keeps every variable, so that it can stand in for the whole formula.
pub fn Graph.rerooted(self, root: Id) -> Graph {
  @copied_into(Graph { variables: @variables }, root)
}

spec fn is_copy(parts: [Part], id: Id, originals: [Part], original: Id) -> Bool {
  id < parts.size and original < originals.size and parts[id].shape == originals[original].shape
}

fn Graph.copied_into(self, take empty: Graph, root: Id) -> Graph {
  var is_used = List.filled(root + 1, false)
  is_used[root] = true
  for id in reverse 0..=root {
    if not is_used[id] { continue }
    for operand in @parts[id].operands { is_used[operand] = true }
  }

  var graph = empty, ids = Map<Id, Id>()
  for id, part in @parts[..=root] {
    invariant every from, to in ids { is_copy(graph.parts, to, @parts, from) }

    if not is_used[id] { continue }
    ids[id] = graph.store(part.moved(part.operands.map(operand => ids[operand])))
  }

  add_moved(edit graph.losses, @losses, id => ids.get(id))
  graph
}

// Returns the id of this operation on these operands, and adds that part if it's new.
pub fn Graph.add(edit self, take operation: Operation, take operands: List<Id>) -> Id {
  @store(Part(@parts, operation, operands))
}

// Adds a version of `root` that has `equal_form` wherever it had `original`, and returns its id.
// This is for suggestions. The two have the same values, so the parts around keep their findings.
pub fn Graph.add_rewritten(edit self, root: Id, original: Id, equal_form: Id) -> Id {
  var changed = Map.of_pairs([(original, equal_form)])
  for id in original + 1..=root {
    if not @parts[id].operands.any(operand => changed.has(operand)) { continue }
    operands = @parts[id].operands.map(operand => changed.get(operand) else operand)
    changed[id] = @store(Part(@parts, @parts[id].operation, operands, @parts[id].finding))
  }

  moved = @losses.filter((id, _) => changed.has(id))
  add_moved(edit @losses, moved, id => changed.get(id) else id)
  changed[root]
}

spec fn is_same_operation(a: Operation, b: Operation) -> Bool { identical(a, b) or a == b }

fn Graph.store(edit self, take part: Part) -> Id {
  proved require rests_on(part, @parts, @parts.size)

  claim result < @parts.size and @parts[result].shape == part.shape
  claim is_same_operation(@parts[result].operation, (old part).operation)
  claim @parts[result].operands == (old part).operands
  claim @parts.size >= old @parts.size
  claim every id, before in old @parts { identical(@parts[id], before) }

  var key = key_of(part)
  while @ids.get(key) is some(id) {
    is_equal = @parts[id].operation == part.operation
      and @parts[id].operands == part.operands
      and @parts[id].shape == part.shape
      and is_same_finding(@parts[id].finding, part.finding)
    if is_equal { return id }
    key.serial += 1
  }

  @append(key, part)
  @root()
}

fn Graph.append(edit self, take key: Key, take part: Part) {
  proved require rests_on(part, @parts, @parts.size)

  if part.operation is :variable(name, range) {
    if @variables.get_or_insert(name, range) != range { panic("callers refuse a second range") }
  }

  @ids[key] = @parts.size
  @parts.push(part)
}

// Adds another graph's parts, and returns the id that its root has here.
fn Graph.absorb(edit self, other: Graph) -> Id fails ConflictingRanges {
  for name, second in other.variables {
    if @variables.get(name) is some(first) and first != second {
      fail ConflictingRanges { name, first, second }
    }

    @variables[name] = second
  }

  var ids = List<Id>()
  for part in other.parts {
    invariant every from, to in ids { is_copy(@parts, to, other.parts, from) }

    ids.push(@store(part.moved(part.operands.map(id => ids[id]))))
  }

  for id, directions in other.remembered { @remembered[ids[id]] = directions }
  add_moved(edit @losses, other.losses, id => ids[id])
  ids[other.root()]
}

// Keeps a part's directions, for the formulas that are built on this one.
pub fn Graph.remember(edit self, id: Id, take directions: Directions) {
  claim identical(@parts, old @parts) and identical(@variables, old @variables)

  @remembered[id] = Frozen.of(directions)
}
