// Finds all the paths that an expression describes.
import ./expressions { Expressions, NodeId }
import ./kin_path { KinPath }
import ./tree { Id, Step, Tree }

// An expression, and the person whom its paths start from.
data Goal { node: NodeId, from: Id }

// Remembers what it has found, so that a term costs no more for being reused many times.
pub type Search {
  pub readonly tree: read Tree,
  pub readonly expressions: read Expressions,
  found: Map<Goal, Set<KinPath>>,
}

pub fn Search.new(tree: Tree, expressions: Expressions) -> Search {
  Search { tree, expressions, found: Map() }
}

// Returns each path from `from` that the expression describes, once.
pub fn Search.paths(edit self, node: NodeId, from: Id) -> List<KinPath> {
  // This is a stack and not a recursion, since terms can be built on each other to any depth.
  var pending: List<Goal> = [Goal { node, from }]
  while pending.pop() is some(goal) {
    if @found.has(goal) { continue }
    missing = @needs(goal).filter(needed => not @found.has(needed))
    if missing.is_empty() {
      @found[goal] = @solve(goal)
    } else {
      pending.push(goal)
      pending.append(missing)
    }
  }

  @found[Goal { node, from }].keys()
}

// Returns the goals that `solve` reads. Those for the second part of a sequence are only known once
// its first part has been found.
fn Search.needs(self, goal: Goal) -> List<Goal> {
  from = goal.from
  match @expressions.nodes[goal.node] {
    :stay | :step(_) => []
    :filtered(inner, _) => [Goal { node: inner, from }]
    :either(left, right) | :except(left, right) => [
      Goal { node: left, from },
      Goal { node: right, from },
    ]
    :sequence(left, right) => {
      first = Goal { node: left, from }
      beginnings = @found.get(first) else return [first]
      beginnings.map(path => Goal { node: right, from: path.end() })
    }
  }
}

fn Search.solve(self, goal: Goal) -> Set<KinPath> {
  from = goal.from
  match @expressions.nodes[goal.node] {
    :stay => Set.of([KinPath.at(from)])
    :step(step) => @single_steps(from, step)
    :filtered(inner, filter) =>
      @found[Goal { node: inner, from }].filter(path => filter.passes(path, @tree))
    :sequence(left, right) => @continued(@found[Goal { node: left, from }], right)
    :either(left, right) =>
      @found[Goal { node: left, from }].union(@found[Goal { node: right, from }])
    :except(left, right) =>
      without_people(@found[Goal { node: left, from }], @found[Goal { node: right, from }])
  }
}

fn Search.single_steps(self, from: Id, step: Step) -> Set<KinPath> {
  Set.of(@tree.neighbors(from, step).filter_map(to => KinPath.of_step(from, step, to)))
}

// Continues each of `beginnings` along each path of `node`.
fn Search.continued(self, beginnings: Set<KinPath>, node: NodeId) -> Set<KinPath> {
  var paths = Set<KinPath>()
  for beginning in beginnings {
    for rest in @found[Goal { node, from: beginning.end() }] {
      if beginning.then(rest) is some(path) { paths.put(path) }
    }
  }

  paths
}

// Exclusion removes people and not paths, so another path can't bring back someone who's excluded.
fn without_people(paths: Set<KinPath>, excluded: Set<KinPath>) -> Set<KinPath> {
  people = Set.of(excluded.map(path => path.end()))
  paths.filter(path => not people.has(path.end()))
}
