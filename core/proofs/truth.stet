// Every label of every part is true, if the ranges are, and the findings, and what's stated of exp,
// log and their kin.
import ../directions { direction_from, directions_of }
import ../graphs { Graph }
import ../labels { Direction }
import ../parts { Part, rests_on }
import ../shapes { Shape }
import ./meaning { Place, Trace, bends, is_chord, moves }
import ./own_facts { has_own_facts, is_arithmetic, is_computed, is_level, arithmetic_has_its_facts }

// Says that `traces` has the values of each defined part along one line segment. It takes for
// granted that those are in the parts' ranges, that they bend as any finding says, and that an
// operation that isn't arithmetic has its own facts.
pub spec fn are_traces(traces: [Trace], graph: Graph, place: Place) -> Bool {
  traces.size == graph.parts.size
    and every id, part in graph.parts { is_trace(traces, id, part, place) }
}

spec fn is_trace(traces: [Trace], id: Int, part: Part, place: Place) -> Bool {
  require 0 <= id < traces.size

  known = part.shape else return true
  shape = part.ruled else return true
  trace = traces[id]
  trace.has_operands(part.operands.size)
    and (every at, operand in part.operands {
      operand < traces.size and trace.operand(at) == traces[operand].heights()
    })
    and is_chord(trace.chord, place, trace.start.output, trace.end.output)
    and (not known.range.is_point() or is_level(trace))
    and bends(part.finding?.curvature else :unknown, trace.heights())
    and if part.operation is :variable(_, _) {
      trace.graph.output == trace.chord
    } else if is_arithmetic(part.operation) {
      is_computed(part.operation, part.inputs, shape.range, trace)
    } else {
      has_own_facts(shape, trace)
    }
}

proof fn a_part_has_its_facts(graph: Graph, traces: [Trace], place: Place, id: Int) {
  require are_traces(traces, graph, place), 0 <= id < graph.parts.size
  require every earlier in 0..id {
    bends(graph.parts[earlier].curvature(), traces[earlier].heights())
  }

  spec part = graph.parts[id]
  claim if part.shape is not none
      and part.ruled is some(shape)
      and part.operation is not :variable(_, _) {
    has_own_facts(shape, traces[id])
  }

  if part.shape is not none and part.ruled is some(shape) and is_arithmetic(part.operation) {
    arithmetic_has_its_facts(part.operation, part.inputs, shape, traces[id], place)
  }
}

// Says that from the segment's start to its end, one variable doesn't fall and the rest are held.
pub spec fn only_rises(variable: Str, traces: [Trace], graph: Graph) -> Bool {
  traces.size == graph.parts.size and every id, part in graph.parts {
    if part.operation is :variable(name, _) {
      moves(
        if name == variable { :increasing } else { :constant },
        traces[id].start.output,
        traces[id].end.output,
      )
    }
  }
}

// Takes for granted that on such a segment, each part moves as any finding says.
pub spec fn moves_as_shown(variable: Str, traces: [Trace], graph: Graph) -> Bool {
  traces.size == graph.parts.size and every id, part in graph.parts {
    moves(part.shown_direction(variable), traces[id].start.output, traces[id].end.output)
  }
}

proof fn one_curvature_is_true(part: Part, shape: Shape, trace: Trace) {
  require part.ruled is some(found) and identical(found, shape),
    trace.has_operands(part.operands.size)
  require every at, input in part.inputs { bends(input.curvature, trace.operand(at)) }
  require trace.start.output != trace.end.output or trace.chord == trace.start.output
  require has_own_facts(shape, trace), part.operation is not :variable(_, _)

  claim bends(shape.curvature, trace.heights())
}

pub proof fn curvatures_are_true(graph: Graph, traces: [Trace], place: Place, count: Int) {
  require are_traces(traces, graph, place), 0 <= count <= graph.parts.size
  decreases count

  claim every id in 0..count { bends(graph.parts[id].curvature(), traces[id].heights()) }

  if count == 0 { return }
  curvatures_are_true(graph, traces, place, count - 1)
  a_part_has_its_facts(graph, traces, place, count - 1)
  part = graph.parts[count - 1]
  trace = traces[count - 1]
  if part.shape is not none and part.ruled is some(shape) {
    if part.operation is not :variable(_, _) { one_curvature_is_true(part, shape, trace) }
  }
}

// Says that each part's direction follows from those of its operands.
pub spec fn are_directions(directions: [Direction], parts: [Part], variable: Str) -> Bool {
  directions.size == parts.size
    and every id, part in parts { directions[id] == direction_from(part, variable, directions) }
}

pub proof fn directions_follow(parts: [Part], variable: Str) {
  require parts.size <= Size.max_items(),
    every id, part in parts {
      part.shape is none or every operand in part.operands { operand < id }
    }

  decreases parts.size

  claim are_directions(directions_of(parts, variable), parts, variable)

  if parts.size > 0 { directions_follow(parts[..parts.size - 1], variable) }
}

pub proof fn directions_are_true(
  graph: Graph,
  traces: [Trace],
  place: Place,
  variable: Str,
  directions: [Direction],
  count: Int,
) {
  require are_traces(traces, graph, place), only_rises(variable, traces, graph)
  require moves_as_shown(variable, traces, graph)
  require are_directions(directions, graph.parts, variable), 0 <= count <= graph.parts.size
  decreases count

  claim every id in 0..count {
    moves(directions[id], traces[id].start.output, traces[id].end.output)
  }

  if count == 0 { return }
  directions_are_true(graph, traces, place, variable, directions, count - 1)
  curvatures_are_true(graph, traces, place, count)
  a_part_has_its_facts(graph, traces, place, count - 1)
  part = graph.parts[count - 1]
  trace = traces[count - 1]
  prove is_trace(traces, count - 1, part, place) and rests_on(part, graph.parts, count - 1)
  if part.shape is some(shape) {
    prove moves(direction_from(part, variable, directions), trace.start.output, trace.end.output)
  }
}
