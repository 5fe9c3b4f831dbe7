// Finds all the paths that an expression describes.
import ./expressions { Expressions, NodeId }
import ./filters { Filter }
import ./kin_path { KinPath }
import ./meaning { describes, is_joined, is_one_step }
import ./tree { Id, Step, Tree }

// An expression, and the person whom its paths start from.
data Goal { node: NodeId, from: Id }

// Remembers what it has found, so that a term costs no more for being reused many times.
pub type Search {
  pub readonly tree: read Tree,
  pub readonly expressions: read Expressions,
  found: Map<Goal, Set<KinPath>>,
}
  claim every goal, paths in @found { solves(paths, goal, @expressions, @tree) }

spec fn solves(paths: Set<KinPath>, goal: Goal, expressions: Expressions, tree: Tree) -> Bool {
  every path: KinPath {
    paths.has(path) == (path.start() == goal.from and describes(expressions, goal.node, path, tree))
  }
}

pub fn Search.new(tree: Tree, expressions: Expressions) -> Search {
  Search { tree, expressions, found: Map() }
}

// Returns each path from `from` that the expression describes, once.
pub fn Search.paths(edit self, node: NodeId, from: Id) -> List<KinPath> {
  claim identical(@tree, old @tree) and identical(@expressions, old @expressions)
  claim result.all_distinct(path => path)
  claim every path: KinPath {
    result.has(path) == (path.start() == from and describes(@expressions, node, path, @tree))
  }

  // This is a stack and not a recursion, since terms can be built on each other to any depth.
  var pending: List<Goal> = [Goal { node, from }]
  while pending.pop() is some(goal) {
    if @found.has(goal) { continue }
    missing = @needs(goal).filter(needed => not @found.has(needed))
    if missing.is_empty() {
      @found[goal] = @solve(goal)
    } else {
      pending.push(goal)
      pending.append(missing)
    }
  }

  @found[Goal { node, from }].keys()
}

// Returns the goals that `solve` reads. Those for the second part of a sequence are only known once
// its first part has been found.
fn Search.needs(self, goal: Goal) -> List<Goal> {
  from = goal.from
  match @expressions.nodes[goal.node] {
    :stay | :step(_) => []
    :filtered(inner, _) => [Goal { node: inner, from }]
    :either(left, right) | :except(left, right) => [
      Goal { node: left, from },
      Goal { node: right, from },
    ]
    :sequence(left, right) => {
      first = Goal { node: left, from }
      beginnings = @found.get(first) else return [first]
      beginnings.map(path => Goal { node: right, from: path.end() })
    }
  }
}

fn Search.solve(self, goal: Goal) -> Set<KinPath> {
  claim solves(result, goal, @expressions, @tree)

  from = goal.from
  match @expressions.nodes[goal.node] {
    :stay => Set.of([KinPath.at(from)])
    :step(step) => @single_steps(from, step)
    :filtered(inner, filter) => @passing(@found[Goal { node: inner, from }], filter)
    :sequence(left, right) => @continued(@found[Goal { node: left, from }], right)
    :either(left, right) =>
      @found[Goal { node: left, from }].union(@found[Goal { node: right, from }])
    :except(left, right) =>
      without_people(@found[Goal { node: left, from }], @found[Goal { node: right, from }])
  }
}

fn Search.single_steps(self, from: Id, step: Step) -> Set<KinPath> {
  claim every path: KinPath {
    result.has(path) == (path.start() == from and is_one_step(path, step, @tree))
  }

  Set.of(@tree.neighbors(from, step).filter_map(to => KinPath.of_step(from, step, to)))
}

// Continues each of `beginnings` along each path of `node`.
fn Search.continued(self, beginnings: Set<KinPath>, node: NodeId) -> Set<KinPath> {
  claim every path: KinPath {
    result.has(path) == any first in beginnings {
      any rest: KinPath {
        describes(@expressions, node, rest, @tree) and is_joined(path, first, rest)
      }
    }
  }

  var paths = Set<KinPath>()
  for beginning in beginnings {
    invariant every path: KinPath {
      paths.has(path) == any first in beginnings {
        not _rest.has(first) and any rest: KinPath {
          describes(@expressions, node, rest, @tree) and is_joined(path, first, rest)
        }
      }
    }

    paths.extend(joined(beginning, @found[Goal { node, from: beginning.end() }]))
  }

  paths
}

fn joined(first: KinPath, rests: Set<KinPath>) -> List<KinPath> {
  claim every path: KinPath {
    result.has(path) == any rest in rests { is_joined(path, first, rest) }
  }

  var paths = List<KinPath>()
  for next in rests {
    invariant every path: KinPath {
      paths.has(path) == any rest in rests { not _rest.has(rest) and is_joined(path, first, rest) }
    }

    if first.then(next) is some(whole) { paths.push(whole) }
  }

  paths
}

fn Search.passing(self, paths: Set<KinPath>, filter: Filter) -> Set<KinPath> {
  claim every path: KinPath {
    result.has(path) == (paths.has(path) and filter.accepts(path, @tree))
  }

  var passed = Set<KinPath>()
  for next in paths {
    invariant every path: KinPath {
      passed.has(path) == (paths.has(path) and not _rest.has(path) and filter.accepts(path, @tree))
    }

    if filter.passes(next, @tree) { passed.add(next) }
  }

  passed
}

// Exclusion removes people and not paths, so another path can't bring back someone who's excluded.
fn without_people(paths: Set<KinPath>, excluded: Set<KinPath>) -> Set<KinPath> {
  claim every path: KinPath {
    result.has(path)
      == (paths.has(path) and not any other in excluded { other.end() == path.end() })
  }

  people = Set.of(excluded.map(path => path.end()))
  paths.filter(path => not people.has(path.end()))
}
