// Describes a repetition a turn at a time, where a turn is one use of the repeated part. Its lemmas
// show that this gives just the paths that writing it out would, as meaning.stet does.
// repetition_routes.stet and repetition_search.stet both rest on them (see the top of search.stet).
import ./expressions { Expressions, NodeId }
import ./kin_path { KinPath }
import ./meaning { Turns, describes, is_as_written_out, is_joined, repeats }
import ./spans { Counts }
import ./tree { Id, Tree }

// The expression `inner`, taken some number of times from one person.
pub data Repetition { inner: NodeId, counts: Counts, from: Id }

// A person whom a repetition may have reached, and its tally by then (see `Counts.next`).
pub data Stop { tally: Int, person: Id }

// A stop, and one path by which the repetition comes to it.
pub data Arrival { stop: Stop, path: KinPath }

pub fn Repetition.start(self) -> Stop { Stop { tally: 0, person: @from } }

// Some number of turns gives that path and that stop.
pub spec fn Repetition.makes(self, arrival: Arrival, expressions: Expressions, tree: Tree) -> Bool {
  opaque
  any turns: Turns { @makes_in(turns.count, arrival, expressions, tree) }
}

pub spec fn Repetition.makes_in(
  self,
  count: Int,
  arrival: Arrival,
  expressions: Expressions,
  tree: Tree,
) -> Bool {
  opaque
  arrival.path.start() == @from
    and arrival.path.end() == arrival.stop.person
    and count >= 0
    and (if @counts.high is some(high) {
      arrival.stop.tally == count and count <= high
    } else {
      arrival.stop.tally == min(count, Int(@counts.low))
    })
    and repeats(expressions, @inner, count, arrival.path, tree)
}

// One more turn leads from `earlier` to `later`.
pub spec fn Repetition.is_turn(
  self,
  earlier: Arrival,
  later: Arrival,
  expressions: Expressions,
  tree: Tree,
) -> Bool {
  opaque
  @counts.next(earlier.stop.tally) == later.stop.tally and any rest: KinPath {
    rest.start() == earlier.stop.person
      and rest.end() == later.stop.person
      and describes(expressions, @inner, rest, tree)
      and is_joined(later.path, earlier.path, rest)
  }
}

pub proof fn start_is_made(
  repetition: Repetition,
  arrival: Arrival,
  expressions: Expressions,
  tree: Tree,
) {
  require arrival.stop == repetition.start(), arrival.path.people == [repetition.from]
  claim repetition.makes(arrival, expressions, tree)
}

pub proof fn next_is_made(
  repetition: Repetition,
  earlier: Arrival,
  later: Arrival,
  expressions: Expressions,
  tree: Tree,
) {
  require repetition.makes(earlier, expressions, tree)
  require repetition.is_turn(earlier, later, expressions, tree)
  claim repetition.makes(later, expressions, tree)

  prove every turns: Turns {
    if repetition.makes_in(turns.count, earlier, expressions, tree) {
      one_more = Turns { count: turns.count + 1 }  // This is the `turns` that `makes` asks for.
      repetition.makes_in(one_more.count, later, expressions, tree)
    }
  }
}

// Whatever is made is the start, or is one turn on from something that's made sooner.
pub proof fn last_turn(
  repetition: Repetition,
  count: Int,
  arrival: Arrival,
  expressions: Expressions,
  tree: Tree,
) {
  require repetition.makes_in(count, arrival, expressions, tree)
  claim if count <= 0 {
    arrival.stop == repetition.start() and arrival.path.people == [repetition.from]
  } else {
    any earlier: Arrival {
      repetition.makes_in(count - 1, earlier, expressions, tree)
        and repetition.is_turn(earlier, arrival, expressions, tree)
    }
  }

  if count <= 0 { return }
  tally = if count == arrival.stop.tally { count - 1 } else { arrival.stop.tally }
  prove every first: KinPath, rest: KinPath {
    if repeats(expressions, repetition.inner, count - 1, first, tree)
        and describes(expressions, repetition.inner, rest, tree)
        and is_joined(arrival.path, first, rest) {
      earlier = Arrival { stop: Stop { tally, person: first.end() }, path: first }
      repetition.makes_in(count - 1, earlier, expressions, tree)
        and repetition.is_turn(earlier, arrival, expressions, tree)
    }
  }
}

// A repetition's paths are just those that are made with a tally of at least its lowest count.
pub proof fn described_paths_are_made(
  repetition: Repetition,
  node: NodeId,
  path: KinPath,
  expressions: Expressions,
  tree: Tree,
) {
  require expressions.nodes.get(node) == :repeated(repetition.inner, repetition.counts)
  claim (path.start() == repetition.from and describes(expressions, node, path, tree))
    == repetition.may_end_at(path.end(), path, expressions, tree)

  is_as_written_out(expressions, node, repetition.inner, repetition.counts, path, tree)
  prove every turns: Turns {
    if path.start() == repetition.from
        and repetition.counts.has(turns.count)
        and repeats(expressions, repetition.inner, turns.count, path, tree) {
      repetition.may_end_at(path.end(), path, expressions, tree)
    }
  } by {
    tally = if repetition.counts.high is none { Int(repetition.counts.low) } else { turns.count }
    arrival = Arrival { stop: Stop { tally, person: path.end() }, path }
    prove repetition.makes_in(turns.count, arrival, expressions, tree)
    prove repetition.makes(arrival, expressions, tree)
  }
}

// The repetition may end at `to`, by that path.
pub spec fn Repetition.may_end_at(
  self,
  to: Id,
  path: KinPath,
  expressions: Expressions,
  tree: Tree,
) -> Bool {
  claim if result { path.end() == to }

  any stop: Stop {
    stop.person == to
      and stop.tally >= @counts.low
      and @makes(Arrival { stop, path }, expressions, tree)
  }
}
