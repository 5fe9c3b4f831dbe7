// A relative, with the paths that lead to them.
import ./kin_path { Degree, KinPath }
import ./tree { Id, Tree }

pub data Relative { person: Id, paths: List<KinPath> }

// Returns each degree that one of the paths has. Paths don't add up, so a double half cousin is
// still only half.
pub fn Relative.degrees(self, tree: Tree) -> List<Degree> {
  claim result.has(:full) == any path in @paths { path.is_full(tree) and is_closest(path, @paths) }
  claim result.has(:half) == any path in @paths { path.is_half(tree) and is_closest(path, @paths) }
  claim result.has(:uncertain)
    == any path in @paths { path.is_uncertain(tree) and is_closest(path, @paths) }
  claim result.all_distinct(degree => degree)

  Degree.all.filter(degree => @paths.any(path => path.degree(tree) == degree))
}

spec fn is_closest(path: KinPath, paths: [KinPath]) -> Bool {
  every other in paths { not other.is_closer_than(path) }
}
