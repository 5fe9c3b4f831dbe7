// Finds a repetition's paths, by following its course a turn at a time. It only visits the stops on
// the way to the person who's wanted, and keeps their paths for whoever is wanted next.
part of search

data Arrival { stop: Stop, path: KinPath }

// Returns the goals that `repeated` reads, which are the single turns between stops.
fn Search.turns_needed(self, repetition: Repetition, to: Id) -> List<Goal> {
  course = @routes.course(repetition)
  @new_stops(repetition, to)
    .keys()
    .flat_map(stop => course.before[stop].map(earlier => turn(repetition, earlier, stop)))
}

fn turn(repetition: Repetition, from: Stop, to: Stop) -> Goal {
  Goal { node: repetition.inner, from: from.person, to: to.person }
}

// Returns the stops on the way to `to` whose paths haven't been found yet.
fn Search.new_stops(self, repetition: Repetition, to: Id) -> Set<Stop> {
  course = @routes.course(repetition)
  var stops = Set<Stop>(), pending = copy course.finishes[to]
  while pending.pop() is some(stop) {
    if stops.has(stop) or @arrived.has((repetition, stop)) { continue }
    stops.add(stop)
    pending.extend(course.before[stop])
  }

  stops
}

fn Search.repeated(edit self, repetition: Repetition, to: Id) -> Set<KinPath> {
  stops = @new_stops(repetition, to)
  var found = @paths_to_each(repetition, stops)
  for stop in stops {
    @arrived[(repetition, stop)] = found.swap_remove(stop) else Set()
  }

  @finished(repetition, to)
}

// Gathers the paths of the stops at which the repetition may end at `to`.
fn Search.finished(edit self, repetition: Repetition, to: Id) -> Set<KinPath> {
  var paths = Set<KinPath>()
  for stop in @routes.course(repetition).finishes[to] {
    key = (repetition, stop)
    if repetition.counts.next(stop.tally) is none {
      // Nothing goes on from here, so these paths can be moved, which costs nothing.
      last = @arrived.swap_remove(key) else panic("every stop on the way has its paths")
      paths = last.union(paths)
    } else {
      @budget.spend(cost_of_copying(@arrived[key]))
      paths.add_all(@arrived[key])
    }
  }

  paths
}

// This ends even if the course runs in a circle, since a tree has only so many paths, and none is
// followed twice from the same stop.
fn Search.paths_to_each(
  edit self,
  repetition: Repetition,
  stops: Set<Stop>,
) -> Map<Stop, Set<KinPath>> {
  onward = @routes.course(repetition).ways_into(stops)
  var pending = List<Arrival>(), found = Map<Stop, Set<KinPath>>()
  start = Stop { tally: 0, person: repetition.from }
  if stops.has(start) {
    pending.push(Arrival { stop: start, path: KinPath.at(repetition.from) })
  }

  for stop, nexts in onward {
    if stops.has(stop) { continue }
    for path in @arrived[(repetition, stop)] {
      take_turn(edit pending, repetition, stop, path, nexts, @found, edit @budget)
    }
  }

  while pending.pop() is some(arrival) {
    Arrival { stop, path } = take arrival
    edit paths = found.get_or_insert(stop, Set())
    if paths.has(path) { continue }
    if onward.get(stop) is some(nexts) {
      take_turn(edit pending, repetition, stop, path, nexts, @found, edit @budget)
    }

    paths.put(path)
  }

  found
}

// Adds each way in which `path`, which is at `stop`, can go on to one of `nexts`.
fn take_turn(
  edit pending: List<Arrival>,
  repetition: Repetition,
  stop: Stop,
  path: KinPath,
  nexts: [Stop],
  found: Map<Goal, Set<KinPath>>,
  edit budget: Budget,
) {
  for next in nexts {
    rests = found[turn(repetition, stop, next)]
    budget.spend(entry_cost + rests.size * path.steps.size + cost_of_copying(rests))
    for longer in take joined(path, rests) { pending.push(Arrival { stop: next, path: longer }) }
  }
}
