// A relative, with the paths that lead to them.
import ./kin_path { Degree, KinPath }
import ./tree { Id, Tree }

pub data Relative { person: Id, paths: List<KinPath> }

// Takes an expression's paths to one person, and returns each degree that one of the closest has.
// Paths don't add up, so a double half cousin is still only half. A direct line has no degree.
pub fn closest_degrees(paths: [KinPath], tree: Tree) -> List<Degree> {
  claim result.has(:full) == any path in paths { path.is_full(tree) and is_closest(path, paths) }
  claim result.has(:half) == any path in paths { path.is_half(tree) and is_closest(path, paths) }
  claim result.has(:uncertain)
    == any path in paths { path.is_uncertain(tree) and is_closest(path, paths) }
  claim result.all_distinct(degree => degree)

  // A parent or a child has no label, however else they're related.
  claim every path in paths {
    if path.steps == [:parent] or path.steps == [:child] { result.is_empty() }
  }

  fewest = fewest_branching_steps(paths, tree) else return []
  if paths.any(path => path.steps.size < fewest and path.is_direct()) { return [] }
  Degree.all.filter(
    degree => paths.any(path => path.steps.size == fewest and path.degree(tree) == degree)
  )
}

spec fn is_closest(path: KinPath, paths: [KinPath]) -> Bool {
  every other in paths { not other.is_closer_than(path) }
}

// Returns the length of the shortest path that branches, or none if none does.
fn fewest_branching_steps(paths: [KinPath], tree: Tree) -> Int? {
  paths
    .filter_map(path => if path.degree(tree) is none { none } else { Int(path.steps.size) })
    .min()
}

// Adding a farther line, or a path that neither branches nor is direct, never changes which lines
// give the degrees.
pub proof fn farther_lines_change_nothing(paths: [KinPath], added: KinPath, line: KinPath) {
  require not (added.branches() or added.is_direct())
    or any path in paths { path.is_closer_than(added) }
  require line.branches()
  claim ((paths + [added]).has(line) and is_closest(line, paths + [added]))
    == (paths.has(line) and is_closest(line, paths))
}
