// Parsed expressions. They share one list of nodes, so reusing a term only takes its node's id.
import ./filters { Filter }
import ./kin_path { KinPath }
import ./meaning { Turns, describes, has_degree, is_as_written_out, is_joined, repeats }
import ./spans { Counts }
import ./tree { Step, Tree }

pub type NodeId = Size

pub type Node =
  | stay
  | step(Step)
  | sequence(NodeId, NodeId)
  | either(NodeId, NodeId)
  | except(NodeId, NodeId)
  | filtered(NodeId, Filter)
  | repeated(NodeId, Counts)

pub type Expressions { pub readonly nodes: List<Node>, shapes: List<Shape> }
  // No expression is part of itself.
  claim every id, node in @nodes { node.has_parts_before(id) }
  claim @shapes.size == @nodes.size
  claim every id, node in @nodes { @shapes[id] == shape_of(node, @shapes) }

pub fn Node.has_parts_before(self, id: NodeId) -> Bool {
  match self {
    :stay | :step(_) => true
    :filtered(inner, _) | :repeated(inner, _) => inner < id
    :sequence(left, right) | :either(left, right) | :except(left, right) => left < id and right < id
  }
}

pub fn Expressions.new() -> Expressions { Expressions { nodes: [], shapes: [] } }

pub fn Expressions.add(edit self, node: Node) -> NodeId {
  require node.has_parts_before(@nodes.size)
  claim @nodes == old @nodes + [node] and result == (old @nodes).size

  @shapes.push(shape_of(node, @shapes))
  @nodes.push(node)
  @nodes.size - 1
}

// Returns false if no path of the expression, in any tree, goes up to a parent and straight down.
fn Expressions.may_branch(self, id: NodeId) -> Bool {
  claim every path: KinPath, tree: Tree {
    if describes(self, id, path, tree) and path.branches() { result }
  } by {
    shape_allows_its_paths(self, id, path, tree)
  }

  @shapes[id].may_branch
}

// Returns false if it's a mistake to put the filter after the expression.
pub fn Expressions.can_filter(self, id: NodeId, filter: Filter) -> Bool {
  // Nothing is refused that could find a path, in any tree.
  claim every path: KinPath, tree: Tree {
    if describes(self, id, path, tree) {
      result or (filter is :degree(degree) and not has_degree(path, degree, tree))
    }
  }

  filter is not :degree(_) or @may_branch(id)
}

// What an expression's paths may look like.
data Shape {
  may_stay: Bool = false,
  may_start_down: Bool = false,
  may_end_up: Bool = false,
  may_branch: Bool = false,
}

spec fn Shape.allows(self, path: KinPath) -> Bool {
  (if path.steps.size == 0 { @may_stay })
    and (if path.steps.first() == :child { @may_start_down })
    and (if path.steps.last() == :parent { @may_end_up })
    and (if path.branches() { @may_branch })
}

fn shape_of(node: Node, shapes: [Shape]) -> Shape {
  require node.has_parts_before(shapes.size)
  claim never panics

  match node {
    :stay => Shape { may_stay: true }
    :step(step) => Shape { may_start_down: step == :child, may_end_up: step == :parent }
    :sequence(left, right) => shapes[left].then(shapes[right])
    :either(left, right) => shapes[left].either(shapes[right])
    :except(inner, _) | :filtered(inner, _) => shapes[inner]
    :repeated(inner, counts) => shapes[inner].repeated(counts)
  }
}

fn Shape.then(self, next: Shape) -> Shape {
  Shape {
    may_stay: @may_stay and next.may_stay,
    may_start_down: @may_start_down or (@may_stay and next.may_start_down),
    may_end_up: next.may_end_up or (next.may_stay and @may_end_up),
    may_branch: @may_branch or next.may_branch or (@may_end_up and next.may_start_down),
  }
}

fn Shape.either(self, other: Shape) -> Shape {
  Shape {
    may_stay: @may_stay or other.may_stay,
    may_start_down: @may_start_down or other.may_start_down,
    may_end_up: @may_end_up or other.may_end_up,
    may_branch: @may_branch or other.may_branch,
  }
}

// A third turn adds no shape that two don't have.
fn Shape.repeated(self, counts: Counts) -> Shape {
  stay = Shape { may_stay: true }
  longest = match counts.high {
    some(0) => stay
    some(1) => self
    else => @then(self)
  }

  if counts.low == 0 { longest.either(stay) } else { longest }
}

proof fn shape_allows_its_paths(expressions: Expressions, id: NodeId, path: KinPath, tree: Tree) {
  require describes(expressions, id, path, tree)
  claim expressions.shapes[id].allows(path)
  decreases id

  match expressions.nodes[id] {
    :stay | :step(_) => {}
    :repeated(inner, counts) => {
      prove every turn: KinPath {
        if describes(expressions, inner, turn, tree) { expressions.shapes[inner].allows(turn) }
      } by {
        shape_allows_its_paths(expressions, inner, turn, tree)
      }

      prove every turns: Turns {
        if counts.has(turns.count) and repeats(expressions, inner, turns.count, path, tree) {
          expressions.shapes[inner].repeated(counts).allows(path)
        }
      } by {
        shape_allows_repeats(expressions, inner, turns.count, path, tree)
      }
    }
    :filtered(inner, _) | :except(inner, _) =>
      shape_allows_its_paths(expressions, inner, path, tree)
    :either(left, right) => if describes(expressions, left, path, tree) {
      shape_allows_its_paths(expressions, left, path, tree)
    } else {
      shape_allows_its_paths(expressions, right, path, tree)
    }
    :sequence(left, right) => prove every first: KinPath, rest: KinPath {
      if describes(expressions, left, first, tree)
          and describes(expressions, right, rest, tree)
          and is_joined(path, first, rest) {
        expressions.shapes[id].allows(path)
      }
    } by {
      shape_allows_its_paths(expressions, left, first, tree)
      shape_allows_its_paths(expressions, right, rest, tree)
      joined_shape_allows(expressions.shapes[left], expressions.shapes[right], path, first, rest)
    }
  }
}

spec fn Shape.times(self, count: Int) -> Shape {
  if count <= 0 { Shape { may_stay: true } } else if count == 1 { self } else { @then(self) }
}

proof fn shape_allows_repeats(
  expressions: Expressions,
  id: NodeId,
  count: Int,
  path: KinPath,
  tree: Tree,
) {
  require id < expressions.nodes.size, repeats(expressions, id, count, path, tree)
  require every turn: KinPath {
    if describes(expressions, id, turn, tree) { expressions.shapes[id].allows(turn) }
  }

  claim expressions.shapes[id].times(count).allows(path)
  decreases count

  if count <= 0 { return }
  shape = expressions.shapes[id]
  prove every first: KinPath, rest: KinPath {
    if repeats(expressions, id, count - 1, first, tree)
        and describes(expressions, id, rest, tree)
        and is_joined(path, first, rest) {
      shape.times(count).allows(path)
    }
  } by {
    shape_allows_repeats(expressions, id, count - 1, first, tree)
  }
}

proof fn joined_shape_allows(
  left: Shape,
  right: Shape,
  path: KinPath,
  first: KinPath,
  rest: KinPath,
) {
  require left.allows(first), right.allows(rest), is_joined(path, first, rest)
  claim left.then(right).allows(path)

  // A branching is in the first part, in the second, or where they meet.
  prove every at in 0..path.steps.size {
    if path.branches_at(at) {
      first.branches_at(at) or rest.branches_at(at - first.steps.size) or at == first.steps.size
    }
  }
}
