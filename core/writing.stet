// Writes a formula in the usual notation, with only the parentheses that its structure needs.
import ./graphs { Graph }
import ./parts { Id, Part }

// From the loosest to the tightest.
type Binding = sum | product | prefix | power | atom

type Piece = words(Text) | operand(Id)

// How much of a formula a message quotes. Parts that are shared can make a small graph
// astronomically long to write out.
const quoted_bytes = 120

pub fn in_full(graph: Graph) -> Text { written(graph, graph.root(), Int.max_value()) }

pub fn quoted(graph: Graph, id: Id) -> Text { written(graph, id, quoted_bytes) }

fn written(graph: Graph, id: Id, limit: Int) -> Text {
  var text = ""
  var pending: List<Piece> = [:operand(id)]
  while pending.pop() is some(piece) {
    if text.size >= limit { return text + "…" }
    match piece {
      :words(words) => text.add(words)
      :operand(operand) => pending.append(pieces_of(graph, graph.parts[operand]).reversed())
    }
  }

  text
}

fn binding_of(part: Part) -> Binding {
  match part.operation {
    :add | :subtract => :sum
    :multiply | :divide => :product
    :negate => :prefix
    :constant(value) if value < 0.0 => :prefix
    :power(exponent) if exponent != 0.5 => :power
    else => :atom
  }
}

fn pieces_of(graph: Graph, part: Part) -> List<Piece> {
  name = part.operation.symbol()
  match part.operation {
    :constant(value) => [:words("{value}")]
    :variable(_, _) => [:words(name)]
    :negate => [Piece.words(name)] + grouped(graph, part.operands[0], :power)
    :add | :subtract => infix(graph, part, :sum, :product)
    :multiply | :divide => infix(graph, part, :product, :prefix)
    :power(exponent) if exponent != 0.5 => {
      grouped(graph, part.operands[0], :atom) + [Piece.words("{name}{exponent}")]
    }
    else => call(name, part.operands)
  }
}

fn call(name: Str, operands: [Id]) -> List<Piece> {
  var pieces = List<Piece>()
  for at, id in operands {
    pieces.push(:words(if at == 0 { "{name}(" } else { ", " }))
    pieces.push(:operand(id))
  }

  pieces.push(:words(")"))
  pieces
}

fn infix(graph: Graph, part: Part, left: Binding, right: Binding) -> List<Piece> {
  var pieces = grouped(graph, part.operands[0], left)
  pieces.push(:words(" {part.operation.symbol()} "))
  pieces + grouped(graph, part.operands[1], right)
}

// Puts an operand in parentheses if it binds more loosely than its place needs.
fn grouped(graph: Graph, id: Id, needed: Binding) -> List<Piece> {
  if Int(binding_of(graph.parts[id])) >= Int(needed) { return [:operand(id)] }
  [:words("("), :operand(id), :words(")")]
}
