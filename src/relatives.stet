// Gathers paths by the person whom they lead to, so that each relative appears once.
import ./kin_path { Degree, KinPath }
import ./tree { Id, Tree }

pub data Relative { person: Id, paths: List<KinPath> }

// Returns the people whom the paths lead to, apart from `subject`, in the order of the tree file.
pub fn gather(paths: [KinPath], subject: Id) -> List<Relative> {
  var by_person = Map<Id, List<KinPath>>()
  for path in paths {
    if path.end() != subject { by_person.get_or_insert(path.end(), []).push(path) }
  }

  by_person.keys().sorted().map(person => Relative { person, paths: by_person[person] })
}

// Returns each degree that one of the paths has. Paths don't add up, so a double half cousin is
// still only half.
pub fn Relative.degrees(self, tree: Tree) -> List<Degree> {
  claim result.has(:full) == any path in @paths { path.is_full(tree) }
  claim result.has(:half) == any path in @paths { path.is_half(tree) }

  Degree.all.filter(degree => @paths.any(path => path.degree(tree) == degree))
}
