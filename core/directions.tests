import random { Rng }
import ./findings { Finding }
import ./graphs { combined, leaf }
import ./operations { Operation }
import ./ranges { between }

// Its parts are shared, and its findings needn't be true, since they're taken on trust. `keeping`
// is the chance that a part's directions are remembered, perhaps before it has its findings.
fn random_graph(edit rng: Rng, names: [Text], keeping: F64 = 0.0) -> Graph {
  operations = [Operation.add, :add, :subtract, :multiply, :maximum]
  var pool = names.map(name => leaf(:variable(name, between(-1.0, 2.0))))
  pool.push(leaf(:constant(0.0)))
  for _ in 0..rng.between(1, 3 * names.size) {
    operands = List.filled_by(2, _ => copy pool[rng.below(pool.size)])
    var next = combined(operations[rng.below(operations.size)], operands)
    is_kept = keeping > 0.0 and rng.chance(keeping)
    if is_kept and rng.chance(0.3) { remember_directions(edit next) }
    for name in names {
      directions = Map.of_pairs([(name, Direction.all[rng.below(4)])])
      if rng.chance(0.3) { next.record(Finding(directions: directions)) }
    }

    if is_kept and rng.chance(0.7) { remember_directions(edit next) }
    pool.push(next)
  }

  pool[pool.size - 1]
}

test "all the directions at once agree with each one alone, wherever some were shown" {
  names = List.filled_by(each(3, 12), at => "x{at}")
  var rng = random.new(0), known = 0
  for _ in 0..2000 {
    graph = random_graph(edit rng, names)
    (of_parts, whole) = (directions_of_shown_parts(graph), all_directions(graph))
    for name, _ in graph.variables {
      alone = directions_in(graph, name)
      expect whole[name] == alone[graph.root()]
      for id, directions in of_parts { expect (directions.get(name) else :constant) == alone[id] }
      if whole[name] is :increasing | :decreasing { known += 1 }
    }
  }

  expect known > 1000
}

test "the directions that are remembered agree with each direction alone, whatever is built on them" {
  names = List.filled_by(each(3, 12), at => "x{at}")
  var rng = random.new(0), known = 0
  for _ in 0..2000 {
    built = random_graph(edit rng, names, keeping: 0.5)
    for graph in [built, built.with_range("x0", between(0.0, 1.0))] {
      for name, direction in all_directions(graph) {
        expect direction == directions_in(graph, name)[graph.root()]
        if direction is :increasing | :decreasing and built.remembered.size > 1 { known += 1 }
      }
    }
  }

  expect known > 500
}
