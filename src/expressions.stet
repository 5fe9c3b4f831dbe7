// Parsed expressions. They share one list of nodes, so reusing a term only takes its node's id.
import ./tree { Step }

pub type NodeId = Size

pub type Node =
  | stay
  | step(Step)
  | sequence(NodeId, NodeId)
  | either(NodeId, NodeId)
  | except(NodeId, NodeId)

pub type Expressions { pub readonly nodes: List<Node> }
  // No expression is part of itself.
  claim every id, node in @nodes { node.has_parts_before(id) }

pub fn Node.has_parts_before(self, id: NodeId) -> Bool {
  match self {
    :stay | :step(_) => true
    :sequence(left, right) | :either(left, right) | :except(left, right) => left < id and right < id
  }
}

pub fn Expressions.new() -> Expressions { Expressions { nodes: [] } }

pub fn Expressions.add(edit self, node: Node) -> NodeId {
  require node.has_parts_before(@nodes.size)

  @nodes.push(node)
  @nodes.size - 1
}
