// Works out whom an expression may reach, and by way of whom, without building any paths. When
// relatives marry, paths far outnumber people, so the search looks here before it builds any. A
// repetition's routes are kept as a Course, from repetition_routes.stet.
//
// This never misses anyone, but may include people whom no path turns out to reach. It doesn't know
// about `except`, degrees, generations, or that a path can't pass through someone twice.
import ./budget { Budget, entry_cost, list_cost, part_cost }
import ./expressions { Expressions, NodeId }
import ./kin_path { KinPath }
import ./meaning { describes }
import ./multimap { is_listed, list_under_each }
import ./repetition_routes { Course, misses_no_stop }
import ./repetition_turns { Arrival, Repetition, described_paths_are_made }
import ./spans { Counts }
import ./tree { Id, Tree }

// An expression, and the person whom its paths start from.
data Origin { node: NodeId, from: Id }

// For a sequence, `via` lists the people at whom its two parts may meet, on the way to each end.
data Reach { ends: Set<Id>, via: Map<Id, List<Id>> = Map() }

pub type Routes {
  pub readonly tree: read Tree,
  pub readonly expressions: read Expressions,
  explored: Map<Origin, Reach>,
  courses: Map<Repetition, Course>,
}
  claim every origin, reach in @explored { covers(reach, origin, @expressions, @tree) }
  claim every repetition, course in @courses { course.follows(repetition, @expressions, @tree) }

spec fn covers(reach: Reach, origin: Origin, expressions: Expressions, tree: Tree) -> Bool {
  (every path: KinPath {
    if path.start() == origin.from and describes(expressions, origin.node, path, tree) {
      reach.ends.has(path.end())
    }
  })
    and every first: KinPath, rest: KinPath {
      if first.start() == origin.from and are_parts(first, rest, origin.node, expressions, tree) {
        reach.goes_via(first.end(), rest.end())
      }
    }
}

spec fn Reach.goes_via(self, middle: Id, end: Id) -> Bool {
  @ends.has(end) and is_listed(@via, end, middle)
}

// `node` is a sequence, and its two parts describe `first` and `rest`, which meet.
pub spec fn are_parts(
  first: KinPath,
  rest: KinPath,
  node: NodeId,
  expressions: Expressions,
  tree: Tree,
) -> Bool {
  expressions.nodes.get(node) is some(:sequence(left, right))
    and describes(expressions, left, first, tree)
    and describes(expressions, right, rest, tree)
    and rest.start() == first.end()
}

pub fn Routes.new(tree: Tree, expressions: Expressions) -> Routes {
  Routes { tree, expressions, explored: Map(), courses: Map() }
}

// Works out the routes of an expression and of its parts, which the methods below then look up.
pub fn Routes.explore(edit self, node: NodeId, from: Id, edit budget: Budget) {
  claim identical(@tree, old @tree) and identical(@expressions, old @expressions)

  // This is a stack and not a recursion, since terms can be built on each other to any depth.
  var pending: List<Origin> = [Origin { node, from }]
  while pending.pop() is some(origin) {
    if @explored.has(origin) { continue }
    if @expressions.nodes[origin.node] is :repeated(inner, counts) {
      @extend_course(Repetition { inner, counts, from: origin.from }, edit budget)
    }

    missing = @needs(origin).filter(needed => not @explored.has(needed))
    if missing.is_empty() {
      budget.spend(part_cost + entry_cost * @route_count(origin))
      reach = @solve(origin)
      budget.spend(list_cost * reach.via.size)  // This can wait, as the tree's size limits it.
      @explored[origin] = reach
    } else {
      budget.spend(entry_cost * missing.size)
      pending.push(origin)
      pending.append(missing)
    }
  }
}

// Takes a repetition's course on, until it's complete or needs routes that haven't been explored.
fn Routes.extend_course(edit self, repetition: Repetition, edit budget: Budget) {
  claim identical(@tree, old @tree) and identical(@expressions, old @expressions)

  // The course is taken out, so that running out of budget can't leave half of a stop's ways in it.
  var course =
    @courses.swap_remove(repetition) else Course(repetition.counts, repetition.start(), edit budget)
  while course.pending.last() is some(stop) {
    invariant course.follows(repetition, @expressions, @tree)

    if not @explored.has(Origin { node: repetition.inner, from: stop.person }) { break }
    course.go_on(stop, @ends(repetition.inner, stop.person), edit budget)
  }

  @courses[repetition] = course
}

pub fn Routes.course(self, repetition: Repetition) -> read Course {
  claim result.follows(repetition, @expressions, @tree) and result.pending.is_empty()
  claim every arrival: Arrival {
    if repetition.makes(arrival, @expressions, @tree) { result.before.has(arrival.stop) }
  }

  course = @courses[repetition]
  if not course.pending.is_empty() { panic("a course is complete once it has been explored") }
  proof misses_no_stop(course, repetition, @expressions, @tree)
  course
}

// Returns everyone at whom a path of the expression may end.
pub fn Routes.ends(self, node: NodeId, from: Id) -> read Set<Id> {
  claim every path: KinPath {
    if path.start() == from and describes(@expressions, node, path, @tree) {
      result.has(path.end())
    }
  }

  @explored[Origin { node, from }].ends
}

// Returns everyone at whom the two parts of a sequence may meet, on the way to one of its ends.
pub fn Routes.middles(self, node: NodeId, from: Id, to: Id) -> [Id] {
  claim every first: KinPath, rest: KinPath {
    if first.start() == from
        and rest.end() == to
        and are_parts(first, rest, node, @expressions, @tree) {
      result.has(first.end())
    }
  }

  @explored[Origin { node, from }].via[to]
}

// Returns the origins that `solve` reads. Those for the second part of a sequence are only known
// once its first part has been explored, and a repetition's become known one at a time.
fn Routes.needs(self, origin: Origin) -> List<Origin> {
  from = origin.from
  match @expressions.nodes[origin.node] {
    :stay | :step(_) => []
    :filtered(inner, _) => [Origin { node: inner, from }]
    :either(left, right) | :except(left, right) => [
      Origin { node: left, from },
      Origin { node: right, from },
    ]
    :sequence(left, right) => {
      first = Origin { node: left, from }
      reach = @explored.get(first) else return [first]
      reach.ends.map(middle => Origin { node: right, from: middle })
    }
    :repeated(inner, counts) => {
      stop = @courses[Repetition { inner, counts, from }].pending.last() else return []
      [Origin { node: inner, from: stop.person }]
    }
  }
}

// Returns how many routes `solve` will look at.
fn Routes.route_count(self, origin: Origin) -> Int {
  match @expressions.nodes[origin.node] {
    :stay => 1
    :step(step) => @tree.neighbors(origin.from, step).size
    :repeated(inner, counts) =>
      @course(Repetition { inner, counts, from: origin.from }).last_stops.size
    else => @needs(origin).sum(needed => @explored[needed].ends.size)
  }
}

fn Routes.solve(self, origin: Origin) -> Reach {
  claim covers(result, origin, @expressions, @tree)

  from = origin.from
  match @expressions.nodes[origin.node] {
    :stay => Reach { ends: Set.of([from]) }
    :step(step) => Reach { ends: Set.of(@tree.neighbors(from, step)) }
    :filtered(inner, :people(filter)) => Reach {
      ends: @ends(inner, from).filter(to => filter.keeps(from, to, @tree)),
    }
    :sequence(left, right) => @continued(@ends(left, from).keys(), right)
    :either(left, right) => Reach { ends: @ends(left, from).union(@ends(right, from)) }
    :repeated(inner, counts) => @repeated(origin, inner, counts)

    // Only the paths can show whom these drop.
    :filtered(inner, :generation(_) | :degree(_) | :shortest) | :except(inner, _) => Reach {
      ends: @ends(inner, from),
    }
  }
}

fn Routes.repeated(self, origin: Origin, inner: NodeId, counts: Counts) -> Reach {
  require @expressions.nodes[origin.node] == :repeated(inner, counts)
  claim covers(result, origin, @expressions, @tree)

  repetition = Repetition { inner, counts, from: origin.from }
  ends = Set.of(@course(repetition).last_stops.keys())
  prove every path: KinPath {
    if path.start() == origin.from and describes(@expressions, origin.node, path, @tree) {
      ends.has(path.end())
    }
  } by {
    described_paths_are_made(repetition, origin.node, path, @expressions, @tree)
  }

  Reach { ends }
}

// Goes on from each of `middles` to everyone whom `node` may reach.
fn Routes.continued(self, middles: [Id], node: NodeId) -> Reach {
  claim every rest: KinPath {
    if middles.has(rest.start()) and describes(@expressions, node, rest, @tree) {
      result.goes_via(rest.start(), rest.end())
    }
  }

  var via = Map<Id, List<Id>>()
  for at, middle in middles {
    invariant every rest: KinPath {
      if middles[..at].has(rest.start()) and describes(@expressions, node, rest, @tree) {
        is_listed(via, rest.end(), rest.start())
      }
    }

    list_under_each(edit via, @ends(node, middle).keys(), middle)
  }

  Reach { ends: Set.of(via.keys()), via }
}
