// Stores a formula's parts.
//
// The parts are a flat list in which operands come before what uses them, and equal parts are
// stored once. So no pass recurses, and none repeats its work on a part that's used many times.
import ./labels { Directions }
import ./losses { Losses, add_moved }
import ./operations { Operation }
import ./parts { Id, Part, adds_to, is_excused, rests_on }
import ./ranges { Range }
import ./shapes { Finding, is_negation, is_same_finding }

// An operation can't be a key, since it may hold floats, so a key only says where to look. Parts
// that would have the same key are told apart by `serial`.
data Key { symbol: Text, bits: u64, operands: List<Id>, serial: Int = 0 }

fn key_of(part: Part) -> Key {
  bits = if part.operation is :constant(number) | :power(number) { number.bits() } else { 0 }
  Key { symbol: part.operation.symbol(), bits, operands: part.operands }
}

// The last part is the whole formula. `variables` may have some that no part uses.
// `remembered` has some parts' directions, so that they aren't worked out again. They depend on
// the shapes inside those parts, so a graph whose shapes are worked out again starts without any.
//
// `losses` are kept beside the parts, so that they don't keep equal parts from being stored once.
pub type Graph {
  pub readonly parts: List<Part> = [],
  pub readonly variables: Map<Text, Range> = Map(),
  pub readonly remembered: Map<Id, Frozen<Directions>> = Map(),
  pub readonly losses: Losses = Map(),
  ids: Map<Key, Id> = Map(),
}
  // No shape is out of date, however its part was merged, copied or narrowed.
  claim every id, part in @parts { rests_on(part, @parts, id) }
  // A variable has one range.
  claim every part in @parts { is_declared_in(part.operation, @variables) }

spec fn is_declared_in(operation: Operation, variables: Map<Text, Range>) -> Bool {
  :variable(name, range) = operation else return true
  variables.get(name) == range
}

// One formula had the same variable with two different ranges.
pub data ConflictingRanges { name: Text, first: Range, second: Range }

pub ConflictingRanges is Shown {
  fn text(self) -> Text { "{@name} is declared both in {@first} and in {@second}" }
}

pub fn leaf(take operation: Operation) -> Graph {
  var graph = Graph {}
  _ = graph.add(operation, [])
  graph
}

pub spec fn negates(after: Graph, before: Graph) -> Bool {
  size = before.parts.size
  size > 0
    and after.parts.size == size + 1
    and identical(after.parts[..size], before.parts[..])
    and identical(after.variables, before.variables)
    and after.parts[size].operation is :negate
    and after.parts[size].operands == [size - 1]
    and is_negation(after.parts[size].shape, before.parts[size - 1].shape)
}

pub fn Graph.wrapped(take self, take operation: Operation) -> Graph {
  claim if old operation is :negate { negates(result, old self) }

  var graph = self

  // Nothing uses the root yet, so this part is new.
  part = Part(graph.parts, operation, [graph.root()])
  graph.append(key_of(part), part)
  graph
}

// The other operands are merged into the largest, so a long sum takes linear time to build.
pub fn combined(take operation: Operation, take operands: List<Graph>) -> Graph
    fails ConflictingRanges {
  largest = operands.find_max_by(operand => operand.parts.size) else panic("there's an operand")
  var others = operands
  var graph = others.remove(largest)
  largest_root = graph.root()

  var ids = List<Id>()
  for other in others { ids.push(graph.absorb(other)) }
  ids.insert(largest, largest_root)
  _ = graph.add(operation, ids)
  graph
}

pub fn Graph.root(self) -> Id { @parts.size - 1 }

pub fn Graph.is_defined(self) -> Bool { @parts[@root()].shape is not none }

pub fn Graph.range_of(self, id: Id) -> Range {
  @parts[id].shape?.range else panic("callers only ask about parts that are defined")
}

// Returns one part as a formula of its own.
pub fn Graph.extracted(self, root: Id) -> Graph { @copied_into(Graph {}, root) }

// The same, but it keeps every variable, so that it can stand in for the whole formula.
pub fn Graph.rerooted(self, root: Id) -> Graph {
  @copied_into(Graph { variables: @variables }, root)
}

spec fn is_copy(parts: [Part], id: Id, originals: [Part], original: Id) -> Bool {
  id < parts.size and original < originals.size and parts[id].shape == originals[original].shape
}

fn Graph.copied_into(self, take empty: Graph, root: Id) -> Graph {
  var is_used = List.filled(root + 1, false)
  is_used[root] = true
  for id in reverse 0..=root {
    if not is_used[id] { continue }
    for operand in @parts[id].operands { is_used[operand] = true }
  }

  var graph = empty, ids = Map<Id, Id>()
  for id, part in @parts[..=root] {
    invariant every from, to in ids { is_copy(graph.parts, to, @parts, from) }

    if not is_used[id] { continue }
    ids[id] = graph.store(part.moved(part.operands.map(operand => ids[operand])))
  }

  add_moved(edit graph.losses, @losses, id => ids.get(id))
  graph
}

// Returns the id of this operation on these operands, and adds that part if it's new.
pub fn Graph.add(edit self, take operation: Operation, take operands: List<Id>) -> Id {
  @store(Part(@parts, operation, operands))
}

fn Graph.store(edit self, take part: Part) -> Id {
  proved require rests_on(part, @parts, @parts.size)

  claim result < @parts.size and @parts[result].shape == part.shape
  claim is_same_operation(@parts[result].operation, (old part).operation)
  claim @parts[result].operands == (old part).operands
  claim @parts.size >= old @parts.size
  claim every id, before in old @parts { identical(@parts[id], before) }

  var key = key_of(part)
  while @ids.get(key) is some(id) {
    is_equal = @parts[id].operation == part.operation
      and @parts[id].operands == part.operands
      and @parts[id].shape == part.shape
      and is_same_finding(@parts[id].finding, part.finding)
    if is_equal { return id }
    key.serial += 1
  }

  @append(key, part)
  @root()
}

fn Graph.append(edit self, take key: Key, take part: Part) {
  proved require rests_on(part, @parts, @parts.size)

  if part.operation is :variable(name, range) {
    if @variables.get_or_insert(name, range) != range { panic("callers refuse a second range") }
  }

  @ids[key] = @parts.size
  @parts.push(part)
}

// Adds another graph's parts, and returns the id that its root has here.
fn Graph.absorb(edit self, other: Graph) -> Id fails ConflictingRanges {
  for name, second in other.variables {
    if @variables.get(name) is some(first) and first != second {
      fail ConflictingRanges { name, first, second }
    }

    @variables[name] = second
  }

  var ids = List<Id>()
  for part in other.parts {
    invariant every from, to in ids { is_copy(@parts, to, other.parts, from) }

    ids.push(@store(part.moved(part.operands.map(id => ids[id]))))
  }

  for id, directions in other.remembered { @remembered[ids[id]] = directions }
  add_moved(edit @losses, other.losses, id => ids[id])
  ids[other.root()]
}

// Says that two graphs have the same parts and variables, and no variable is wider in the first.
pub spec fn is_narrowing(narrow: Graph, wide: Graph) -> Bool {
  narrow.parts.size == wide.parts.size
    and (every name, _ in wide.variables { narrow.variables.has(name) })
    and every id, part in narrow.parts {
      is_same_part(part, wide.parts[id]) and is_excused(part, narrow.parts, id)
    }
}

pub spec fn is_same_part(narrow: Part, wide: Part) -> Bool {
  narrow.operands == wide.operands
    and identical(narrow.finding, wide.finding)
    and match (narrow.operation, wide.operation) {
      (:variable(name, range), :variable(wide_name, wide_range)) =>
        name == wide_name and range.is_within(wide_range)
      else => identical(narrow.operation, wide.operation)
    }
}

// Says that one variable has this range, and that every other has the range that it had.
pub spec fn is_redeclared(after: Graph, before: Graph, variable: Str, range: Range) -> Bool {
  after.variables.get(variable) == range and every name, declared in before.variables {
    name == variable or after.variables.get(name) == declared
  }
}

// Returns the same formula with another range for one variable, and every shape worked out again.
pub fn Graph.with_range(self, variable: Str, range: Range) -> Graph {
  claim if @variables.get(variable) is some(declared) and range.is_within(declared) {
    is_narrowing(result, self)
  }

  claim is_redeclared(result, self, variable, range)

  var graph = Graph { variables: @variables, losses: @losses }
  graph.variables[variable] = range
  for done, part in @parts {
    invariant graph.parts.size == done
    invariant if @variables.get(variable) is some(declared) and range.is_within(declared) {
      every id, narrow in graph.parts {
        is_same_part(narrow, @parts[id]) and is_excused(narrow, graph.parts, id)
      }
    }

    is_changed = part.is_variable(variable)
    operation: Operation = if is_changed { :variable(variable, range) } else { part.operation }
    graph.parts.push(Part(graph.parts, operation, part.operands, part.finding))
  }

  // Every part keeps its place and its key.
  graph.ids = @ids
  graph
}

type Variables = Map<Text, Range>

// Says that no variable but the one that's replaced has another range in the replacement.
pub spec fn ranges_agree(outer: Variables, variable: Str, inner: Variables) -> Bool {
  every name, range in outer {
    name == variable or not inner.has(name) or inner.get(name) == range
  }
}

// Says that `after` has just the replacement's variables and those that stay, with their ranges.
pub spec fn are_joined(
  after: Variables,
  outer: Variables,
  variable: Str,
  inner: Variables,
) -> Bool {
  every name: Text {
    after.get(name)
      == if inner.has(name) or name == variable { inner.get(name) } else { outer.get(name) }
  }
}

fn joined(outer: Variables, variable: Str, inner: Variables) -> Variables fails ConflictingRanges {
  claim succeeds == ranges_agree(outer, variable, inner)
  claim if succeeds { are_joined(result, outer, variable, inner) }

  var variables = copy inner
  for name, first in outer {
    invariant every other: Text {
      variables.get(other)
        == if inner.has(other) or other == variable or _rest.has(other) {
          inner.get(other)
        } else {
          outer.get(other)
        }
    }

    if name == variable { continue }
    if inner.get(name) is some(second) and second != first {
      fail ConflictingRanges { name, first, second }
    }

    variables[name] = first
  }

  variables
}

// Says that `after` is `outer`, with all of `inner` in place of a variable. `ids` has the place in
// `after` of each part of `outer`.
pub spec fn is_written_out(
  after: [Part],
  ids: [Id],
  outer: [Part],
  variable: Str,
  inner: [Part],
) -> Bool {
  ids.size == outer.size and every id, part in outer {
    if part.operation is :variable(name, _) and name == variable {
      ids[id] == inner.size - 1
        and inner.size <= after.size
        and every at, same in inner { identical(after[at], same) }
    } else {
      ids[id] < after.size
        and is_same_operation(after[ids[id]].operation, part.operation)
        and after[ids[id]].operands.size == part.operands.size
        and every at, operand in part.operands {
          operand < id and after[ids[id]].operands[at] == ids[operand]
        }
    }
  }
}

spec fn is_same_operation(a: Operation, b: Operation) -> Bool { identical(a, b) or a == b }

// Returns the formula with `replacement` wherever it had a variable, and every shape worked out
// again. `findings` has what's known of each part once that's done, and `lost` what no longer is.
pub fn Graph.with_replacement(
  self,
  variable: Str,
  take replacement: Graph,
  findings: [Frozen<Finding>?],
  lost: Losses,
) -> Graph fails ConflictingRanges {
  claim succeeds == ranges_agree(@variables, variable, (old replacement).variables)
  claim if succeeds {
    are_joined(result.variables, @variables, variable, (old replacement).variables)
  }

  claim if succeeds {
    any ids: List<Id> {
      is_written_out(result.parts, ids, @parts, variable, (old replacement).parts)
        and ids.last() == result.parts.size - 1
    }
  }

  variables = joined(@variables, variable, replacement.variables)
  inner = replacement.root()

  // If no part uses the variable, then none will use the replacement.
  is_used = @parts.any(part => part.is_variable(variable))
  var graph = if is_used { replacement } else { Graph {} }
  graph.variables = variables

  var ids = List<Id>()
  for id, part in @parts {
    invariant are_joined(graph.variables, @variables, variable, (old replacement).variables)
    invariant is_written_out(graph.parts, ids, @parts[..id], variable, (old replacement).parts)
    invariant if is_used {
      inner < graph.parts.size
        and every at, same in (old replacement).parts { identical(graph.parts[at], same) }
    }

    if part.is_variable(variable) {
      ids.push(inner)
    } else {
      operands = part.operands.map(operand => ids[operand])
      ids.push(graph.store(Part(graph.parts, part.operation, operands, findings[id])))
    }
  }

  if ids.last() != graph.root() {
    panic("the whole formula contains each other part, so it's the last")
  }

  add_moved(edit graph.losses, @losses, id => ids[id])
  add_moved(edit graph.losses, lost, id => ids[id])
  graph
}

// Returns the same formula with every shape worked out again. `learn` is given each part as the
// last of a graph, and may return a finding to add to it.
pub fn Graph.revised(self, learn: fn(Graph) -> Finding?) -> Graph {
  var graph = Graph { variables: @variables, losses: @losses, ids: @ids }
  for part in @parts {
    invariant identical(graph.variables, @variables)

    graph.parts.push(Part(graph.parts, part.operation, part.operands, part.finding))
    if learn(graph) is some(finding) { graph.record(finding) }
  }

  graph
}

// Says that two graphs differ only in what's known of the root, and that the first knows no less.
pub spec fn knows_more(after: Graph, before: Graph) -> Bool {
  size = before.parts.size
  size > 0
    and after.parts.size == size
    and identical(after.variables, before.variables)
    and identical(after.parts[..size - 1], before.parts[..size - 1])
    and adds_to(after.parts[size - 1], before.parts[size - 1])
}

// Adds to what's known of the root.
pub fn Graph.record(edit self, finding: Finding) {
  claim knows_more(self, old self)

  root = @parts.pop() else panic("a graph has a root")
  @parts.push(root.knowing(finding))
}

// Adds a version of `root` that has `replacement` wherever it had `original`, and returns its id.
pub fn Graph.substitute(edit self, root: Id, original: Id, replacement: Id) -> Id {
  var changed = Map.of_pairs([(original, replacement)])
  for id in original + 1..=root {
    if not @parts[id].operands.any(operand => changed.has(operand)) { continue }
    operands = @parts[id].operands.map(operand => changed.get(operand) else operand)
    changed[id] = @store(Part(@parts, @parts[id].operation, operands, @parts[id].finding))
  }

  moved = @losses.filter((id, _) => changed.has(id))
  add_moved(edit @losses, moved, id => changed.get(id) else id)
  changed[root]
}

// Keeps a part's directions, for the formulas that are built on this one.
pub fn Graph.remember(edit self, id: Id, take directions: Directions) {
  claim identical(@parts, old @parts) and identical(@variables, old @variables)

  @remembered[id] = Frozen.of(directions)
}
