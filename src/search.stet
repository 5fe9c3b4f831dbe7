// Finds all the paths between two people that an expression describes. It's the last of three
// layers. Most expressions are worked out once from their parts, but a repetition uses its part
// again and again, so each layer has a second file for that.
//
//     layer                             most expressions  a repetition
//     which paths are right             meaning.stet      repetition_turns.stet
//     whom they may reach, and by whom  routes.stet       repetition_routes.stet
//     building them                     search.stet       repetition_search.stet
//
// The routes are worked out first, so that the search only builds paths that lead toward the person
// who's wanted. Both are proved against the first layer.
part repetition_search

import ./budget { Budget, list_cost, part_cost }
import ./expressions { Expressions, NodeId }
import ./filters { Filter, keep_degree, keep_generations, keep_shortest }
import ./kin_path { Degree, KinPath }
import ./meaning { Turns, closest_has_degree, describes, has_degree, is_joined, is_one_step }
import ./multimap { is_listed }
import ./repetition_turns {
  Arrival, Repetition, Stop, described_paths_are_made, last_turn, next_is_made, start_is_made,
}
import ./routes { Routes }
import ./spans { Counts }
import ./tree { Id, Step, Tree }

// An expression, and the people whom its paths start from and end at.
data Goal { node: NodeId, from: Id, to: Id }

// Remembers what it has found, so that a term costs no more for being reused many times. Its
// methods fail with a Mistake once they'd go over the budget that they share.
pub type Search {
  pub readonly routes: Routes,
  solved: Map<Goal, Set<KinPath>>,
  arrived: Map<(Repetition, Stop), Set<KinPath>>,  // the paths to a repetition's stops
  budget: Budget,
}
  claim every goal, paths in @solved { solves(paths, goal, @routes.expressions, @routes.tree) }
  claim every key, paths in @arrived {
    are_paths_to(paths, key.0, key.1, @routes.expressions, @routes.tree)
  }

spec fn solves(paths: Set<KinPath>, goal: Goal, expressions: Expressions, tree: Tree) -> Bool {
  every path: KinPath { paths.has(path) == goal.is_met_by(path, expressions, tree) }
}

spec fn Goal.is_met_by(self, path: KinPath, expressions: Expressions, tree: Tree) -> Bool {
  path.start() == @from and path.end() == @to and describes(expressions, @node, path, tree)
}

pub fn Search.new(tree: Tree, expressions: Expressions, limit: Int) -> Search {
  Search { routes: Routes(tree, expressions), solved: Map(), arrived: Map(), budget: Budget(limit) }
}

pub spec fn Search.is_over(self, expressions: Expressions, tree: Tree) -> Bool {
  identical(@routes.expressions, expressions) and identical(@routes.tree, tree)
}

// Returns everyone whom the expression reaches, and perhaps others, in the order of the tree file.
pub fn Search.candidates(edit self, node: NodeId, from: Id) -> List<Id> {
  claim @is_over(old @routes.expressions, old @routes.tree)
  claim if succeeds {
    every i in 0..result.size {
      every j in 0..i { result[j] < result[i] }
    }
  }

  claim if succeeds {
    every path: KinPath {
      if path.start() == from and describes(@routes.expressions, node, path, @routes.tree) {
        result.has(path.end())
      }
    }
  }

  @routes.explore(node, from, edit @budget)
  @routes.ends(node, from).keys().sorted()
}

// Returns each path from `from` to `to` that the expression describes, once.
pub fn Search.paths(edit self, node: NodeId, from: Id, to: Id) -> List<KinPath> {
  claim @is_over(old @routes.expressions, old @routes.tree)
  claim if succeeds { result.all_distinct(path => path) }
  claim if succeeds {
    every path: KinPath {
      result.has(path)
        == (path.start() == from
          and path.end() == to
          and describes(@routes.expressions, node, path, @routes.tree))
    }
  }

  @routes.explore(node, from, edit @budget)

  // This is a stack and not a recursion, since terms can be built on each other to any depth.
  var pending: List<Goal> = [Goal { node, from, to }]
  while pending.pop() is some(goal) {
    if @solved.has(goal) { continue }
    missing = @needs(goal).filter(needed => not @solved.has(needed))
    if missing.is_empty() {
      @budget.spend(part_cost + @cost(goal))
      @solved[goal] = @solve(goal)
    } else {
      pending.push(goal)
      pending.append(missing)
    }
  }

  paths = @solved[Goal { node, from, to }]
  @budget.spend(cost_of_copying(paths))
  paths.keys()
}

fn Search.has_route(self, goal: Goal) -> Bool { @routes.ends(goal.node, goal.from).has(goal.to) }

// Returns the goals that `solve` reads.
fn Search.needs(self, goal: Goal) -> List<Goal> {
  if not @has_route(goal) { return [] }
  match @routes.expressions.nodes[goal.node] {
    :stay | :step(_) => []
    :filtered(inner, _) => [Goal { ..goal, node: inner }]
    :either(left, right) => [Goal { ..goal, node: left }, Goal { ..goal, node: right }]
    :except(left, right) => [@next_of(Goal { ..goal, node: left }, Goal { ..goal, node: right })]
    :sequence(left, right) => @routes.middles(goal.node, goal.from, goal.to).map(middle => {
      @next_of(Goal { ..goal, node: left, to: middle }, Goal { ..goal, node: right, from: middle })
    })
    :repeated(inner, counts) =>
      @turns_needed(Repetition { inner, counts, from: goal.from }, goal.to)
  }
}

// The second goal is only needed once the first is known to have a path.
fn Search.next_of(self, first: Goal, second: Goal) -> Goal {
  if @solved.get(first) is some(paths) and not paths.is_empty() { second } else { first }
}

// Returns the cost of all the paths that `solve` will look at, whether or not it keeps them.
fn Search.cost(self, goal: Goal) -> Int {
  if not @has_route(goal) { return 0 }
  match @routes.expressions.nodes[goal.node] {
    :stay => list_cost
    :step(_) => list_cost + 1
    :filtered(inner, _) | :except(inner, _) =>
      cost_of_copying(@solved[Goal { ..goal, node: inner }])
    :either(left, right) => cost_of_copying(@solved[Goal { ..goal, node: left }])
      + cost_of_copying(@solved[Goal { ..goal, node: right }])
    :sequence(left, right) => @routes.middles(goal.node, goal.from, goal.to).sum(middle => {
      firsts = @solved[Goal { ..goal, node: left, to: middle }]
      if firsts.is_empty() { return 0 }
      cost_of_joining(firsts, @solved[Goal { ..goal, node: right, from: middle }])
    })
    :repeated(_, _) => 0  // This can't be known beforehand, so it's paid a turn at a time.
  }
}

fn cost_of_copying(paths: Set<KinPath>) -> Int { paths.size * list_cost + step_count(paths) }

fn cost_of_joining(firsts: Set<KinPath>, rests: Set<KinPath>) -> Int {
  if rests.is_empty() { return 0 }
  cost_of_copying(firsts) * rests.size + firsts.size * step_count(rests)
}

fn step_count(paths: Set<KinPath>) -> Int {
  var count = 0
  for path in paths { count += path.steps.size }
  count
}

fn Search.solve(edit self, goal: Goal) -> Set<KinPath> {
  claim @is_over(old @routes.expressions, old @routes.tree)
  claim if succeeds { solves(result, goal, @routes.expressions, @routes.tree) }

  if not @has_route(goal) { return Set() }
  match @routes.expressions.nodes[goal.node] {
    :stay => if goal.from == goal.to { Set.of([KinPath.at(goal.from)]) } else { Set() }
    :step(step) => @single_step(goal.from, step, goal.to)
    :filtered(inner, filter) => @filtered(goal, inner, filter)
    :sequence(left, right) => @in_sequence(goal, left, right)
    :repeated(inner, counts) => @repeated(goal, inner, counts)
    :either(left, right) =>
      @solved[Goal { ..goal, node: left }].union(@solved[Goal { ..goal, node: right }])

    // Exclusion removes a person, so another path can't bring back someone who's excluded.
    :except(left, right) => {
      paths = @solved[Goal { ..goal, node: left }]
      if paths.is_empty() or @solved[Goal { ..goal, node: right }].is_empty() {
        paths
      } else {
        Set()
      }
    }
  }
}

fn Search.single_step(self, from: Id, step: Step, to: Id) -> Set<KinPath> {
  claim every path: KinPath {
    result.has(path)
      == (path.start() == from and path.end() == to and is_one_step(path, step, @routes.tree))
  }

  if @routes.tree.has_link(from, step, to) and KinPath.of_step(from, step, to) is some(path) {
    Set.of([path])
  } else {
    Set()
  }
}

// Joins the paths of `left` to those of `right`, at each person where they may meet.
fn Search.in_sequence(self, goal: Goal, left: NodeId, right: NodeId) -> Set<KinPath> {
  require @routes.expressions.nodes[goal.node] == :sequence(left, right)
  claim solves(result, goal, @routes.expressions, @routes.tree)

  middles = @routes.middles(goal.node, goal.from, goal.to)
  var paths = Set<KinPath>()
  for at, middle in middles {
    invariant every path: KinPath {
      paths.has(path) == any done in middles[..at] {
        @is_joined_at(path, Goal { ..goal, node: left, to: done }, right, goal.to)
      }
    }

    paths.add_all(@continued(Goal { ..goal, node: left, to: middle }, right, goal.to))
  }

  paths
}

// `path` is one of the paths of `beginning`, followed by one of `node` that ends at `to`.
spec fn Search.is_joined_at(self, path: KinPath, beginning: Goal, node: NodeId, to: Id) -> Bool {
  any first: KinPath {
    beginning.is_met_by(first, @routes.expressions, @routes.tree) and any rest: KinPath {
      rest.end() == to
        and describes(@routes.expressions, node, rest, @routes.tree)
        and is_joined(path, first, rest)
    }
  }
}

// Continues each path of `beginning` along each path of `node` that ends at `to`.
fn Search.continued(self, beginning: Goal, node: NodeId, to: Id) -> Set<KinPath> {
  claim every path: KinPath { result.has(path) == @is_joined_at(path, beginning, node, to) }

  firsts = @solved[beginning]
  if firsts.is_empty() { return Set() }
  rests = @solved[Goal { node, from: beginning.to, to }]
  if rests.is_empty() { return Set() }  // This cost nothing, so it mustn't visit each first.

  var paths = Set<KinPath>()
  for next in firsts {
    invariant every path: KinPath {
      paths.has(path) == any first in firsts {
        not _rest.has(first) and any rest: KinPath {
          rest.end() == to
            and describes(@routes.expressions, node, rest, @routes.tree)
            and is_joined(path, first, rest)
        }
      }
    }

    paths.extend(joined(next, rests))
  }

  paths
}

fn joined(first: KinPath, rests: Set<KinPath>) -> List<KinPath> {
  claim every path: KinPath {
    result.has(path) == any rest in rests { is_joined(path, first, rest) }
  }

  var paths = List<KinPath>()
  for next in rests {
    invariant every path: KinPath {
      paths.has(path) == any rest in rests { not _rest.has(rest) and is_joined(path, first, rest) }
    }

    if first.then(next) is some(whole) { paths.push(whole) }
  }

  paths
}

fn Search.filtered(self, goal: Goal, inner: NodeId, filter: Filter) -> Set<KinPath> {
  require @routes.expressions.nodes[goal.node] == :filtered(inner, filter)
  claim solves(result, goal, @routes.expressions, @routes.tree)

  paths = @solved[Goal { ..goal, node: inner }]
  match filter {
    :people(test) => if test.keeps(goal.from, goal.to, @routes.tree) { paths } else { Set() }
    :generation(span) => keep_generations(paths, span)
    :degree(degree) => {
      proof closest_are_among(paths, goal, inner, degree, @routes.expressions, @routes.tree)
      keep_degree(paths, degree, @routes.tree)
    }
    :shortest => keep_shortest(paths)
  }
}

// A degree can be judged on just the paths between the same two people.
proof fn closest_are_among(
  paths: Set<KinPath>,
  goal: Goal,
  inner: NodeId,
  degree: Degree,
  expressions: Expressions,
  tree: Tree,
) {
  require expressions.nodes.get(goal.node) == :filtered(inner, :degree(degree))
  require solves(paths, Goal { ..goal, node: inner }, expressions, tree)
  claim every path: KinPath {
    goal.is_met_by(path, expressions, tree)
      == (paths.has(path)
        and has_degree(path, degree, tree)
        and closest_has_degree(paths, degree, tree))
  }
}
