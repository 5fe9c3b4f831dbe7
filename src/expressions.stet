// Parsed expressions. They share one list of nodes, so reusing a term only takes its node's id.
import ./filters { Filter }
import ./tree { Step }

pub type NodeId = Size

pub type Node =
  | stay
  | step(Step)
  | sequence(NodeId, NodeId)
  | either(NodeId, NodeId)
  | except(NodeId, NodeId)
  | filtered(NodeId, Filter)

pub type Expressions { pub readonly nodes: List<Node>, shapes: List<Shape> }
  // No expression is part of itself.
  claim every id, node in @nodes { node.has_parts_before(id) }

pub fn Node.has_parts_before(self, id: NodeId) -> Bool {
  match self {
    :stay | :step(_) => true
    :filtered(inner, _) => inner < id
    :sequence(left, right) | :either(left, right) | :except(left, right) => left < id and right < id
  }
}

pub fn Expressions.new() -> Expressions { Expressions { nodes: [], shapes: [] } }

pub fn Expressions.add(edit self, node: Node) -> NodeId {
  require node.has_parts_before(@nodes.size)

  @shapes.push(@shape_of(node))
  @nodes.push(node)
  @nodes.size - 1
}

// Returns false if no path of the expression, in any tree, goes up to a parent and straight down.
pub fn Expressions.may_branch(self, id: NodeId) -> Bool { @shapes[id].may_branch }

// What an expression's paths may look like.
data Shape {
  may_stay: Bool = false,
  may_start_down: Bool = false,
  may_end_up: Bool = false,
  may_branch: Bool = false,
}

fn Expressions.shape_of(self, node: Node) -> Shape {
  match node {
    :stay => Shape { may_stay: true }
    :step(step) => Shape { may_start_down: step == :child, may_end_up: step == :parent }
    :sequence(left, right) => @shapes[left].then(@shapes[right])
    :either(left, right) => @shapes[left].either(@shapes[right])
    :except(inner, _) | :filtered(inner, _) => @shapes[inner]
  }
}

fn Shape.then(self, next: Shape) -> Shape {
  Shape {
    may_stay: @may_stay and next.may_stay,
    may_start_down: @may_start_down or (@may_stay and next.may_start_down),
    may_end_up: next.may_end_up or (next.may_stay and @may_end_up),
    may_branch: @may_branch or next.may_branch or (@may_end_up and next.may_start_down),
  }
}

fn Shape.either(self, other: Shape) -> Shape {
  Shape {
    may_stay: @may_stay or other.may_stay,
    may_start_down: @may_start_down or other.may_start_down,
    may_end_up: @may_end_up or other.may_end_up,
    may_branch: @may_branch or other.may_branch,
  }
}
