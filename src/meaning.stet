// What an expression means. The search is proved to agree with this.
import ./expressions { Expressions, NodeId }
import ./filters { PeopleFilter }
import ./kin_path { Degree, KinPath }
import ./spans { Counts, Span }
import ./tree { Id, Step, Tree }

// Whether `path` is one of those that the expression `id` describes.
pub spec fn describes(expressions: Expressions, id: NodeId, path: KinPath, tree: Tree) -> Bool {
  decreases (id, 0)

  if id >= expressions.nodes.size { return false }
  match expressions.nodes[id] {
    :stay => path.steps.size == 0
    :step(step) => is_one_step(path, step, tree)
    :filtered(inner, :people(filter)) => describes(expressions, inner, path, tree)
      and is_true_of(filter, path.start(), path.end(), tree)
    :filtered(inner, :generation(span)) =>
      describes(expressions, inner, path, tree) and is_in_generations(path, span)

    // A degree also has to be that of a closest path between the same two people.
    :filtered(inner, :degree(degree)) => describes(expressions, inner, path, tree)
      and has_degree(path, degree, tree)
      and any closest: KinPath {
        describes(expressions, inner, closest, tree)
          and has_same_ends(closest, path)
          and has_degree(closest, degree, tree)
          and every other: KinPath {
            if describes(expressions, inner, other, tree) and has_same_ends(other, path) {
              not other.is_closer_than(closest)
            }
          }
      }
    :filtered(inner, :shortest) => describes(expressions, inner, path, tree)
      and every other: KinPath {
        if describes(expressions, inner, other, tree) and has_same_ends(other, path) {
          path.steps.size <= other.steps.size
        }
      }
    :either(left, right) =>
      describes(expressions, left, path, tree) or describes(expressions, right, path, tree)
    :sequence(left, right) => any first: KinPath {
      describes(expressions, left, first, tree) and any rest: KinPath {
        describes(expressions, right, rest, tree) and is_joined(path, first, rest)
      }
    }
    :except(left, right) => describes(expressions, left, path, tree) and not any other: KinPath {
      describes(expressions, right, other, tree) and has_same_ends(other, path)
    }

    // No larger count finds another path, as `is_as_written_out` proves.
    :repeated(inner, counts) => any count in 0..=counts.low + path.steps.size {
      counts.has(count) and repeats(expressions, inner, count, path, tree)
    }
  }
}

// A number of turns, however large. `any count: Int` would only cover 64 bits, so there might be no
// "one more turn". An Int in a spec type has no limit, and so claims say `any turns: Turns`.
pub spec data Turns { count: Int }

// Whether `path` is one of those of `self.A.A…`, with the expression `id` written out `count`
// times.
pub spec fn repeats(
  expressions: Expressions,
  id: NodeId,
  count: Int,
  path: KinPath,
  tree: Tree,
) -> Bool {
  decreases (id, count)

  if count <= 0 { return path.steps.size == 0 }
  any first: KinPath {
    repeats(expressions, id, count - 1, first, tree) and any rest: KinPath {
      describes(expressions, id, rest, tree) and is_joined(path, first, rest)
    }
  }
}

spec fn has_same_ends(first: KinPath, second: KinPath) -> Bool {
  first.start() == second.start() and first.end() == second.end()
}

pub spec fn is_one_step(path: KinPath, step: Step, tree: Tree) -> Bool {
  path.steps.size == 1 and path.steps[0] == step and tree.is_link(path.start(), step, path.end())
}

pub spec fn is_joined(path: KinPath, first: KinPath, rest: KinPath) -> Bool {
  rest.start() == first.end()
    and path.people == first.people + rest.people[1..]
    and path.steps == first.steps + rest.steps
}

// The filter is true of the person `to`, as seen from the person `from`.
pub spec fn is_true_of(filter: PeopleFilter, from: Id, to: Id, tree: Tree) -> Bool {
  if from >= tree.people.size or to >= tree.people.size { return false }
  first = tree.people[from]
  last = tree.people[to]
  are_sexes_known = first.sex is not none and last.sex is not none
  match filter {
    :female => last.sex is some(:female)
    :male => last.sex is some(:male)
    :same_sex => are_sexes_known and first.sex == last.sex
    :opposite_sex => are_sexes_known and first.sex != last.sex
    :older => first.born is some(year) and last.born is some(earlier) and earlier < year
    :younger => first.born is some(year) and last.born is some(later) and later > year
  }
}

pub spec fn is_in_generations(path: KinPath, span: Span) -> Bool {
  up = path.steps.count(step => step == :parent)
  down = path.steps.count(step => step == :child)
  (if span.low is some(low) { up >= down + low })
    and (if span.high is some(high) { up <= down + high })
}

pub spec fn has_degree(path: KinPath, degree: Degree, tree: Tree) -> Bool {
  match degree {
    :full => path.is_full(tree)
    :half => path.is_half(tree)
    :uncertain => path.is_uncertain(tree)
  }
}

// One of the closest of these paths has the degree.
pub spec fn closest_has_degree(paths: Set<KinPath>, degree: Degree, tree: Tree) -> Bool {
  any closest in paths {
    has_degree(closest, degree, tree) and every other in paths { not other.is_closer_than(closest) }
  }
}

// No degree filter keeps a parent or a child whom its expression reaches in one step.
pub proof fn degrees_drop_parents_and_children(
  expressions: Expressions,
  id: NodeId,
  inner: NodeId,
  direct: KinPath,
  path: KinPath,
  tree: Tree,
) {
  require expressions.nodes.get(id) is some(:filtered(node, :degree(_))) and node == inner
  require describes(expressions, inner, direct, tree)
  require direct.steps == [:parent] or direct.steps == [:child]
  claim if has_same_ends(direct, path) { not describes(expressions, id, path, tree) }
}

// No expression describes a path that isn't really in the tree.
pub proof fn described_paths_are_real(
  expressions: Expressions,
  id: NodeId,
  path: KinPath,
  tree: Tree,
) {
  require describes(expressions, id, path, tree)
  claim path.is_in(tree)
  decreases id

  match expressions.nodes[id] {
    :stay | :step(_) => {}
    :repeated(inner, counts) => {
      prove every turn: KinPath {
        if describes(expressions, inner, turn, tree) { turn.is_in(tree) }
      } by {
        described_paths_are_real(expressions, inner, turn, tree)
      }

      prove every turns: Turns {
        if repeats(expressions, inner, turns.count, path, tree) { path.is_in(tree) }
      } by {
        repeated_paths_are_real(expressions, inner, turns.count, path, tree)
      }
    }
    :filtered(inner, _) | :except(inner, _) =>
      described_paths_are_real(expressions, inner, path, tree)
    :either(left, right) => if describes(expressions, left, path, tree) {
      described_paths_are_real(expressions, left, path, tree)
    } else {
      described_paths_are_real(expressions, right, path, tree)
    }
    :sequence(left, right) => prove every first: KinPath, rest: KinPath {
      if describes(expressions, left, first, tree)
          and describes(expressions, right, rest, tree)
          and is_joined(path, first, rest) {
        path.is_in(tree)
      }
    } by {
      described_paths_are_real(expressions, left, first, tree)
      described_paths_are_real(expressions, right, rest, tree)
    }
  }
}

proof fn repeated_paths_are_real(
  expressions: Expressions,
  id: NodeId,
  count: Int,
  path: KinPath,
  tree: Tree,
) {
  require repeats(expressions, id, count, path, tree)
  require every turn: KinPath {
    if describes(expressions, id, turn, tree) { turn.is_in(tree) }
  }

  claim path.is_in(tree)
  decreases count

  if count <= 0 { return }
  prove every first: KinPath, rest: KinPath {
    if repeats(expressions, id, count - 1, first, tree)
        and describes(expressions, id, rest, tree)
        and is_joined(path, first, rest) {
      path.is_in(tree)
    }
  } by {
    repeated_paths_are_real(expressions, id, count - 1, first, tree)
  }
}

// A repetition describes just the paths that its part does when it's written out, for some count.
pub proof fn is_as_written_out(
  expressions: Expressions,
  id: NodeId,
  inner: NodeId,
  counts: Counts,
  path: KinPath,
  tree: Tree,
) {
  require expressions.nodes.get(id) == :repeated(inner, counts)
  claim describes(expressions, id, path, tree) == any turns: Turns {
    counts.has(turns.count) and repeats(expressions, inner, turns.count, path, tree)
  }

  most = counts.low + path.steps.size
  prove every turns: Turns {
    if counts.has(turns.count) and repeats(expressions, inner, turns.count, path, tree) {
      describes(expressions, id, path, tree)
    }
  } by {
    count = min(turns.count, most)
    fewer_turns_will_do(expressions, inner, turns.count, count, path, tree)
  }
}

// If there are more turns than steps, some turns take no step, and can be left out.
proof fn fewer_turns_will_do(
  expressions: Expressions,
  id: NodeId,
  count: Int,
  fewer: Int,
  path: KinPath,
  tree: Tree,
) {
  require repeats(expressions, id, count, path, tree), path.steps.size <= fewer <= count
  claim repeats(expressions, id, fewer, path, tree)
  decreases count

  if fewer == count { return }
  prove every first: KinPath, rest: KinPath {
    if repeats(expressions, id, count - 1, first, tree)
        and describes(expressions, id, rest, tree)
        and is_joined(path, first, rest) {
      repeats(expressions, id, fewer, path, tree)
    }
  } by {
    if rest.steps.size == 0 {
      fewer_turns_will_do(expressions, id, count - 1, fewer, first, tree)
    } else {
      fewer_turns_will_do(expressions, id, count - 1, fewer - 1, first, tree)
    }
  }
}
