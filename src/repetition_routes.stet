// A repetition's routes, called its course: the stops that it may reach from one person, and which
// lead to which. routes.stet extends a course as it explores the repeated part, and
// repetition_search.stet then builds paths along it.
//
// Like the other routes, this never misses anyone, and builds no paths. It may run in a circle, as
// for `spouse+`.
import ./budget { Budget, list_cost, stop_cost }
import ./expressions { Expressions }
import ./meaning { Turns }
import ./multimap { is_listed, list_under_each }
import ./repetition_turns { Arrival, Repetition, Stop, last_turn }
import ./spans { Counts }
import ./tree { Id, Tree }

pub type Course {
  pub readonly counts: Counts,
  pub readonly before: Map<Stop, List<Stop>>,    // each stop, and those that lead straight to it
  pub readonly pending: List<Stop>,              // the stops whose ways on aren't listed yet
  pub readonly last_stops: Map<Id, List<Stop>>,  // the stops at which the repetition may end
}
  claim every person: Id, stop: Stop {
    (@last_stops.get(person) is some(stops) and stops.has(stop))
      == (@before.has(stop) and stop.person == person and stop.tally >= @counts.low)
  }
  claim every stop: Stop, next: Stop {
    if is_listed(@before, next, stop) { @counts.next(stop.tally) == next.tally }
  }

// The course has the repetition's start, and each turn from a stop that isn't pending.
pub spec fn Course.follows(
  self,
  repetition: Repetition,
  expressions: Expressions,
  tree: Tree,
) -> Bool {
  @counts == repetition.counts
    and @before.has(repetition.start())
    and every earlier: Arrival, later: Arrival {
      if @is_done_with(earlier.stop) and repetition.is_turn(earlier, later, expressions, tree) {
        is_listed(@before, later.stop, earlier.stop)
      }
    }
}

// The stop has a turn left, and its ways on have been listed.
pub spec fn Course.is_done_with(self, stop: Stop) -> Bool {
  @before.has(stop) and @counts.next(stop.tally) is not none and not @pending.has(stop)
}

pub fn Course.new(counts: Counts, start: Stop, edit budget: Budget) -> Course {
  claim if succeeds {
    result.counts == counts
      and result.before.has(start)
      and every stop: Stop { not result.is_done_with(stop) }
  }

  budget.spend(stop_cost)
  var course = Course { counts, before: Map(), pending: [], last_stops: Map() }
  course.add(start, edit budget)
  course
}

// Lists the ways on from the last pending stop. One more turn may lead from there to any of `ends`.
pub fn Course.go_on(edit self, stop: Stop, ends: Set<Id>, edit budget: Budget) {
  require @pending.last() == stop
  claim @extends(old self)
  claim if succeeds {
    every other: Stop {
      if @is_done_with(other) { other == stop or (old self).is_done_with(other) }
    }
  }

  claim if succeeds {
    every next: Stop {
      if ends.has(next.person) and @counts.next(stop.tally) == next.tally {
        is_listed(@before, next, stop)
      }
    }
  }

  budget.spend(list_cost * ends.size)
  _ = @pending.pop()
  tally = @counts.next(stop.tally) else panic("a stop is only pending if it has a turn left")
  for person in ends {
    invariant every done in ends {
      _rest.has(done) or is_listed(@before, Stop { tally, person: done }, stop)
    }

    next = Stop { tally, person }
    @add(next, edit budget)
    @link(stop, next)
  }
}

pub spec fn Course.extends(self, earlier: Course) -> Bool {
  @counts == earlier.counts
    and (every stop: Stop {
      if earlier.before.has(stop) { @before.has(stop) }
    })
    and every stop: Stop, next: Stop {
      if is_listed(earlier.before, next, stop) { is_listed(@before, next, stop) }
    }
}

fn Course.add(edit self, stop: Stop, edit budget: Budget) {
  claim @extends(old self) and (fails or @before.has(stop))
  claim every other: Stop { @is_done_with(other) == (old self).is_done_with(other) }

  if @before.has(stop) { return }
  budget.spend(stop_cost)
  @before[stop] = []
  if @counts.next(stop.tally) is not none { @pending.push(stop) }
  if stop.tally >= @counts.low { @last_stops.get_or_insert(stop.person, []).push(stop) }
}

fn Course.link(edit self, stop: Stop, next: Stop) {
  require @counts.next(stop.tally) == next.tally
  claim @extends(old self) and is_listed(@before, next, stop)
  claim every other: Stop { @is_done_with(other) == (old self).is_done_with(other) }

  @before[next].push(stop)
}

// Returns each stop that leads straight to some of `stops`, with those that it leads to.
pub fn Course.ways_into(self, stops: Set<Stop>) -> Map<Stop, List<Stop>> {
  claim every from: Stop, to: Stop {
    is_listed(result, from, to) == (stops.has(to) and is_listed(@before, to, from))
  }

  var onward = Map<Stop, List<Stop>>()
  for next in stops {
    invariant every from: Stop, to: Stop {
      is_listed(onward, from, to)
        == (stops.has(to) and not _rest.has(to) and is_listed(@before, to, from))
    }

    list_under_each(edit onward, @before[next], next)
  }

  onward
}

// Once nothing is pending, a course has every stop that its repetition really makes.
pub proof fn misses_no_stop(
  course: Course,
  repetition: Repetition,
  expressions: Expressions,
  tree: Tree,
) {
  require course.follows(repetition, expressions, tree), course.pending.is_empty()
  claim every arrival: Arrival {
    if repetition.makes(arrival, expressions, tree) { course.before.has(arrival.stop) }
  }

  prove every arrival: Arrival, turns: Turns {
    if repetition.makes_in(turns.count, arrival, expressions, tree) {
      course.before.has(arrival.stop)
    }
  } by {
    has_stop(course, repetition, turns.count, arrival, expressions, tree)
  }
}

proof fn has_stop(
  course: Course,
  repetition: Repetition,
  count: Int,
  arrival: Arrival,
  expressions: Expressions,
  tree: Tree,
) {
  require course.follows(repetition, expressions, tree), course.pending.is_empty()
  require repetition.makes_in(count, arrival, expressions, tree)
  claim course.before.has(arrival.stop)
  decreases count

  last_turn(repetition, count, arrival, expressions, tree)
  if count <= 0 { return }
  prove every earlier: Arrival {
    if repetition.makes_in(count - 1, earlier, expressions, tree) {
      course.before.has(earlier.stop)
    }
  } by {
    has_stop(course, repetition, count - 1, earlier, expressions, tree)
  }
}
