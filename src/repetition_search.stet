// The part of the search that builds a repetition's paths. It follows the course from
// repetition_routes.stet a turn at a time, and search.stet finds each single turn's paths as it
// would any other expression's. It only visits the stops on the way to the person who's wanted, and
// keeps their paths for whoever is wanted next.
part of search

spec fn are_paths_to(
  paths: Set<KinPath>,
  repetition: Repetition,
  stop: Stop,
  expressions: Expressions,
  tree: Tree,
) -> Bool {
  every path: KinPath {
    paths.has(path) == repetition.makes(Arrival { stop, path }, expressions, tree)
  }
}

// Returns the goals that `repeated` reads, which are the single turns between stops.
fn Search.turns_needed(self, repetition: Repetition, to: Id) -> List<Goal> {
  course = @routes.course(repetition)
  @new_stops(repetition, to)
    .keys()
    .flat_map(stop => course.before[stop].map(earlier => turn(repetition, earlier, stop)))
}

fn turn(repetition: Repetition, from: Stop, to: Stop) -> Goal {
  Goal { node: repetition.inner, from: from.person, to: to.person }
}

// Returns the stops on the way to `to` whose paths haven't been found yet.
fn Search.new_stops(self, repetition: Repetition, to: Id) -> Set<Stop> {
  course = @routes.course(repetition)
  var stops = Set<Stop>(), pending = copy course.last_stops[to]
  while pending.pop() is some(stop) {
    if stops.has(stop) or @arrived.has((repetition, stop)) { continue }
    stops.add(stop)
    pending.extend(course.before[stop])
  }

  stops
}

fn Search.repeated(edit self, goal: Goal, inner: NodeId, counts: Counts) -> Set<KinPath> {
  require @routes.expressions.nodes[goal.node] == :repeated(inner, counts)
  claim @is_over(old @routes.expressions, old @routes.tree)
  claim if succeeds {
    every path: KinPath {
      result.has(path) == goal.is_met_by(path, @routes.expressions, @routes.tree)
    }
  }

  repetition = Repetition { inner, counts, from: goal.from }
  @arrive_at(repetition, @new_stops(repetition, goal.to))
  paths = @paths_ending_at(repetition, goal.to)
  prove every path: KinPath {
    paths.has(path) == goal.is_met_by(path, @routes.expressions, @routes.tree)
  } by {
    described_paths_are_made(repetition, goal.node, path, @routes.expressions, @routes.tree)
  }

  paths
}

// Finds and keeps the paths to each of `stops`.
fn Search.arrive_at(edit self, repetition: Repetition, stops: Set<Stop>) {
  claim @is_over(old @routes.expressions, old @routes.tree)

  var gathered = @paths_to_each(repetition, stops)
  for stop in stops {
    invariant every arrival: Arrival {
      if _rest.has(arrival.stop) {
        holds(gathered, arrival) == repetition.makes(arrival, @routes.expressions, @routes.tree)
      }
    }

    paths = gathered.swap_remove(stop) else Set()
    @arrived[(repetition, stop)] = paths
  }
}

// Returns the paths of the stops at which the repetition may end at `to`.
fn Search.paths_ending_at(edit self, repetition: Repetition, to: Id) -> Set<KinPath> {
  claim @is_over(old @routes.expressions, old @routes.tree)
  claim if succeeds {
    every path: KinPath {
      result.has(path) == repetition.may_end_at(to, path, @routes.expressions, @routes.tree)
    }
  }

  stops = copy @routes.course(repetition).last_stops[to]
  var paths = Set<KinPath>()
  for at, next in stops {
    invariant @is_over(old @routes.expressions, old @routes.tree)
    invariant every path: KinPath {
      paths.has(path) == any stop in stops[..at] {
        repetition.makes(Arrival { stop, path }, @routes.expressions, @routes.tree)
      }
    }

    more = @collect(repetition, next)
    if paths.is_empty() { paths = more } else { paths.add_all(more) }
  }

  paths
}

// Returns a stop's paths. If no turn can follow, they're moved, which costs nothing.
fn Search.collect(edit self, repetition: Repetition, stop: Stop) -> Set<KinPath> {
  claim @is_over(old @routes.expressions, old @routes.tree)
  claim if succeeds {
    are_paths_to(result, repetition, stop, @routes.expressions, @routes.tree)
  }

  key = (repetition, stop)
  if repetition.counts.next(stop.tally) is none {
    return @arrived.swap_remove(key) else panic("every stop on the way has its paths")
  }

  @budget.spend(cost_of_copying(@arrived[key]))
  @arrived[key]
}

spec fn holds(gathered: Map<Stop, Set<KinPath>>, arrival: Arrival) -> Bool {
  gathered.get(arrival.stop) is some(paths) and paths.has(arrival.path)
}

// Gathers every path to each of `stops`, by taking one more turn from each path that it comes to.
// This ends even if the course runs in a circle, since a tree has only so many paths, and none is
// followed twice from the same stop.
fn Search.paths_to_each(
  edit self,
  repetition: Repetition,
  stops: Set<Stop>,
) -> Map<Stop, Set<KinPath>> {
  claim @is_over(old @routes.expressions, old @routes.tree)
  claim if succeeds {
    every arrival: Arrival {
      if stops.has(arrival.stop) {
        holds(result, arrival) == repetition.makes(arrival, @routes.expressions, @routes.tree)
      }
    }
  }

  onward = @ways_into(repetition, stops)
  var pending = @first_arrivals(repetition, stops, onward), gathered = Map<Stop, Set<KinPath>>()
  spec firsts = pending
  while pending.pop() is some(next) {
    invariant @is_over(old @routes.expressions, old @routes.tree)
    invariant every arrival: Arrival {
      if pending.has(arrival) or holds(gathered, arrival) {
        repetition.makes(arrival, @routes.expressions, @routes.tree)
      }
    }

    invariant every arrival: Arrival {
      if firsts.has(arrival) { pending.has(arrival) or holds(gathered, arrival) }
    }

    invariant every earlier: Arrival, later: Arrival {
      if holds(gathered, earlier)
          and stops.has(later.stop)
          and repetition.is_turn(earlier, later, @routes.expressions, @routes.tree) {
        pending.has(later) or holds(gathered, later)
      }
    }

    if gathered.get(next.stop) is some(paths) and paths.has(next.path) { continue }
    @take_turn(edit pending, repetition, next, onward)
    keep(edit gathered, next)
  }

  prove every arrival: Arrival, turns: Turns {
    if stops.has(arrival.stop)
        and repetition.makes_in(turns.count, arrival, @routes.expressions, @routes.tree) {
      holds(gathered, arrival)
    }
  } by {
    is_gathered(
      gathered, firsts, stops, repetition, turns.count, arrival, @routes.expressions, @routes.tree,
    )
  }

  gathered
}

fn keep(edit gathered: Map<Stop, Set<KinPath>>, take arrival: Arrival) {
  claim every other: Arrival {
    holds(gathered, other) == (holds(old gathered, other) or other == old arrival)
  }

  Arrival { stop, path } = take arrival
  gathered.get_or_insert(stop, Set()).put(path)
}

fn Search.ways_into(self, repetition: Repetition, stops: Set<Stop>) -> Map<Stop, List<Stop>> {
  claim keeps_tally(result, repetition)
  claim lists_ways_into(result, stops, repetition, @routes.expressions, @routes.tree)

  @routes.course(repetition).ways_into(stops)
}

spec fn keeps_tally(onward: Map<Stop, List<Stop>>, repetition: Repetition) -> Bool {
  every stop: Stop, next: Stop {
    if is_listed(onward, stop, next) { repetition.counts.next(stop.tally) == next.tally }
  }
}

spec fn lists_ways_into(
  onward: Map<Stop, List<Stop>>,
  stops: Set<Stop>,
  repetition: Repetition,
  expressions: Expressions,
  tree: Tree,
) -> Bool {
  every earlier: Arrival, later: Arrival {
    if repetition.makes(earlier, expressions, tree)
        and stops.has(later.stop)
        and repetition.is_turn(earlier, later, expressions, tree) {
      is_listed(onward, earlier.stop, later.stop)
    }
  }
}

// Returns the paths by which the repetition first comes to any of `stops`.
fn Search.first_arrivals(
  edit self,
  repetition: Repetition,
  stops: Set<Stop>,
  onward: Map<Stop, List<Stop>>,
) -> List<Arrival> {
  proved require keeps_tally(onward, repetition)
  proved require lists_ways_into(onward, stops, repetition, @routes.expressions, @routes.tree)
  claim @is_over(old @routes.expressions, old @routes.tree)
  claim if succeeds {
    are_made(result, repetition, @routes.expressions, @routes.tree)
  }

  claim if succeeds {
    has_ways_in(result, stops, repetition, @routes.expressions, @routes.tree)
  }

  var arrivals = List<Arrival>()
  for stop, _ in onward {
    invariant @is_over(old @routes.expressions, old @routes.tree)
    invariant are_made(arrivals, repetition, @routes.expressions, @routes.tree)
    invariant every earlier: Arrival, later: Arrival {
      if not _rest.has(earlier.stop)
          and enters(earlier, later, stops, repetition, @routes.expressions, @routes.tree) {
        arrivals.has(later)
      }
    }

    if not stops.has(stop) { @take_turns_from(edit arrivals, repetition, stop, onward) }
  }

  if stops.has(repetition.start()) {
    start = Arrival { stop: repetition.start(), path: KinPath.at(repetition.from) }
    proof start_is_made(repetition, start, @routes.expressions, @routes.tree)
    arrivals.push(start)
  }

  arrivals
}

spec fn are_made(
  arrivals: [Arrival],
  repetition: Repetition,
  expressions: Expressions,
  tree: Tree,
) -> Bool {
  every arrival: Arrival {
    if arrivals.has(arrival) { repetition.makes(arrival, expressions, tree) }
  }
}

// The repetition takes a turn from outside `stops` to inside them.
spec fn enters(
  earlier: Arrival,
  later: Arrival,
  stops: Set<Stop>,
  repetition: Repetition,
  expressions: Expressions,
  tree: Tree,
) -> Bool {
  not stops.has(earlier.stop)
    and stops.has(later.stop)
    and repetition.makes(earlier, expressions, tree)
    and repetition.is_turn(earlier, later, expressions, tree)
}

spec fn has_ways_in(
  arrivals: [Arrival],
  stops: Set<Stop>,
  repetition: Repetition,
  expressions: Expressions,
  tree: Tree,
) -> Bool {
  (every start: Arrival {
    if stops.has(start.stop)
        and start.stop == repetition.start()
        and start.path.people == [repetition.from] {
      arrivals.has(start)
    }
  })
    and every earlier: Arrival, later: Arrival {
      if enters(earlier, later, stops, repetition, expressions, tree) { arrivals.has(later) }
    }
}

// Takes a turn from each of the paths that were kept for `stop`.
fn Search.take_turns_from(
  edit self,
  edit pending: List<Arrival>,
  repetition: Repetition,
  stop: Stop,
  onward: Map<Stop, List<Stop>>,
) {
  proved require keeps_tally(onward, repetition),
    are_made(pending, repetition, @routes.expressions, @routes.tree)
  claim @is_over(old @routes.expressions, old @routes.tree)
  claim if succeeds {
    are_made(pending, repetition, @routes.expressions, @routes.tree)
  }

  claim if succeeds {
    every arrival: Arrival {
      if (old pending).has(arrival) { pending.has(arrival) }
    }
  }

  claim if succeeds {
    every earlier: Arrival, later: Arrival {
      if earlier.stop == stop
          and repetition.makes(earlier, @routes.expressions, @routes.tree)
          and is_listed(onward, stop, later.stop)
          and repetition.is_turn(earlier, later, @routes.expressions, @routes.tree) {
        pending.has(later)
      }
    }
  }

  @budget.spend(list_cost)
  paths = @arrived[(repetition, stop)].keys()
  for at, path in paths {
    invariant @is_over(old @routes.expressions, old @routes.tree)
    invariant are_made(pending, repetition, @routes.expressions, @routes.tree)
    invariant every arrival: Arrival {
      if (old pending).has(arrival) { pending.has(arrival) }
    }

    invariant every earlier: Arrival, later: Arrival {
      if earlier.stop == stop
          and paths[..at].has(earlier.path)
          and is_listed(onward, stop, later.stop)
          and repetition.is_turn(earlier, later, @routes.expressions, @routes.tree) {
        pending.has(later)
      }
    }

    @take_turn(edit pending, repetition, Arrival { stop, path }, onward)
  }
}

// Adds each way in which one more turn leads from `earlier` to a stop that `onward` lists.
fn Search.take_turn(
  edit self,
  edit pending: List<Arrival>,
  repetition: Repetition,
  earlier: Arrival,
  onward: Map<Stop, List<Stop>>,
) {
  proved require keeps_tally(onward, repetition),
    are_made(pending, repetition, @routes.expressions, @routes.tree)
  proved require repetition.makes(earlier, @routes.expressions, @routes.tree)
  claim @is_over(old @routes.expressions, old @routes.tree)
  claim if succeeds {
    are_made(pending, repetition, @routes.expressions, @routes.tree)
  }

  claim if succeeds {
    every later: Arrival {
      if (old pending).has(later)
          or (is_listed(onward, earlier.stop, later.stop)
            and repetition.is_turn(earlier, later, @routes.expressions, @routes.tree)) {
        pending.has(later)
      }
    }
  }

  nexts = onward.get(earlier.stop) else return
  for at, stop in nexts {
    invariant every later: Arrival {
      if (old pending).has(later)
          or (nexts[..at].has(later.stop)
            and repetition.is_turn(earlier, later, @routes.expressions, @routes.tree)) {
        pending.has(later)
      }
    }

    rests = @solved[turn(repetition, earlier.stop, stop)]
    tries = max(rests.size, 1)  // Even a turn that has no paths costs one try.
    @budget.spend(tries * (list_cost + earlier.path.steps.size) + step_count(rests))
    pending.append(@turns_to(repetition, earlier, stop))
  }
}

fn Search.turns_to(self, repetition: Repetition, earlier: Arrival, stop: Stop) -> List<Arrival> {
  proved require repetition.counts.next(earlier.stop.tally) == stop.tally
  proved require repetition.makes(earlier, @routes.expressions, @routes.tree)
  claim every later: Arrival {
    result.has(later)
      == (later.stop == stop
        and repetition.is_turn(earlier, later, @routes.expressions, @routes.tree))
  }

  claim every later: Arrival {
    if result.has(later) { repetition.makes(later, @routes.expressions, @routes.tree) }
  } by {
    next_is_made(repetition, earlier, later, @routes.expressions, @routes.tree)
  }

  joined(earlier.path, @solved[turn(repetition, earlier.stop, stop)])
    .map(path => Arrival { stop, path })
}

// If `gathered` has each way into `stops`, and each turn between them, it has every path to them.
proof fn is_gathered(
  gathered: Map<Stop, Set<KinPath>>,
  firsts: [Arrival],
  stops: Set<Stop>,
  repetition: Repetition,
  count: Int,
  arrival: Arrival,
  expressions: Expressions,
  tree: Tree,
) {
  require has_ways_in(firsts, stops, repetition, expressions, tree)
  require every first: Arrival {
    if firsts.has(first) { holds(gathered, first) }
  }

  require every earlier: Arrival, later: Arrival {
    if holds(gathered, earlier)
        and stops.has(later.stop)
        and repetition.is_turn(earlier, later, expressions, tree) {
      holds(gathered, later)
    }
  }

  require stops.has(arrival.stop), repetition.makes_in(count, arrival, expressions, tree)
  claim holds(gathered, arrival)
  decreases count

  last_turn(repetition, count, arrival, expressions, tree)
  if count <= 0 { return }
  prove every earlier: Arrival {
    if repetition.makes_in(count - 1, earlier, expressions, tree)
        and repetition.is_turn(earlier, arrival, expressions, tree) {
      holds(gathered, arrival)
    }
  } by {
    if stops.has(earlier.stop) {
      is_gathered(gathered, firsts, stops, repetition, count - 1, earlier, expressions, tree)
    }
  }
}
