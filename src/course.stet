// Whom a repetition may reach from one person, and by way of whom. Like the other routes, this
// never misses anyone, and builds no paths. It may run in a circle, as for `spouse+`.
import ./budget { Budget, list_cost, stop_cost }
import ./spans { Counts }
import ./tree { Id }

// A person whom a repetition may have reached, and its tally by then (see `Counts.next`).
pub data Stop { tally: Int, person: Id }

pub type Course {
  pub readonly counts: Counts,
  pub readonly before: Map<Stop, List<Stop>>,  // each stop, and those that lead straight to it
  pub readonly pending: List<Stop>,            // the stops whose ways on aren't listed yet
  pub readonly finishes: Map<Id, List<Stop>>,  // the stops at which the repetition may end
}
  claim every stop, _ in @before {
    if stop.tally >= @counts.low {
      @finishes.get(stop.person) is some(stops) and stops.has(stop)
    }
  }
  claim every person, stops in @finishes {
    every stop in stops { stop.person == person and stop.tally >= @counts.low }
  }

pub fn Course.new(counts: Counts, from: Id, edit budget: Budget) -> Course {
  budget.spend(stop_cost)
  var course = Course { counts, before: Map(), pending: [], finishes: Map() }
  course.add(Stop { tally: 0, person: from }, edit budget)
  course
}

// Lists the ways on from the last pending stop. One more turn may lead from there to any of `ends`.
pub fn Course.go_on(edit self, ends: Set<Id>, edit budget: Budget) {
  budget.spend(list_cost * ends.size)
  at = @pending.size - 1
  stop = @pending[at]
  tally = @counts.next(stop.tally) else panic("a stop is only pending if it has a turn left")
  for person in ends {
    next = Stop { tally, person }
    @add(next, edit budget)
    @before[next].push(stop)
  }

  _ = @pending.swap_remove(at)
}

fn Course.add(edit self, stop: Stop, edit budget: Budget) {
  if @before.has(stop) { return }
  budget.spend(stop_cost)
  @before[stop] = []
  if @counts.next(stop.tally) is not none { @pending.push(stop) }
  if stop.tally >= @counts.low { @finishes.get_or_insert(stop.person, []).push(stop) }
}

// Returns each stop that leads straight to some of `stops`, with those that it leads to.
pub fn Course.ways_into(self, stops: Set<Stop>) -> Map<Stop, List<Stop>> {
  var onward = Map<Stop, List<Stop>>()
  for next in stops {
    for stop in @before[next] { onward.get_or_insert(stop, []).push(next) }
  }

  onward
}
