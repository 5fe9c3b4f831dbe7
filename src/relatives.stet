// Gathers paths by the person whom they lead to, so that each relative appears once.
import ./kin_path { Degree, KinPath }
import ./tree { Id, Tree }

pub data Relative { person: Id, paths: List<KinPath> }

// Returns the people whom the paths lead to, apart from `subject`, in the order of the tree file.
pub fn gather(paths: [KinPath], subject: Id) -> List<Relative> {
  // Nobody is listed twice, and nobody is their own relative.
  claim result.all_distinct(relative => relative.person)
  claim every relative in result { relative.person != subject }
  claim every i in 0..result.size {
    every j in 0..i { result[j].person < result[i].person }
  }

  // Everyone else whom a path leads to is listed, with just the paths that lead to them.
  claim every path in paths {
    path.end() == subject or any relative in result { relative.person == path.end() }
  }

  claim every relative in result { are_paths_to(relative.person, relative.paths, paths) }

  var by_person = Map<Id, List<KinPath>>()
  for at, path in paths {
    invariant not by_person.has(subject)
    invariant every done in paths[..at] { done.end() == subject or by_person.has(done.end()) }
    invariant every person, listed in by_person { are_paths_to(person, listed, paths[..at]) }

    if path.end() != subject { by_person.get_or_insert(path.end(), []).push(path) }
  }

  by_person.keys().sorted().map(person => Relative { person, paths: by_person[person] })
}

spec fn are_paths_to(person: Id, listed: [KinPath], paths: [KinPath]) -> Bool {
  listed.size > 0 and listed == paths.filter(path => path.end() == person)
}

// Returns each degree that one of the paths has. Paths don't add up, so a double half cousin is
// still only half.
pub fn Relative.degrees(self, tree: Tree) -> List<Degree> {
  claim result.has(:full) == any path in @paths { path.is_full(tree) }
  claim result.has(:half) == any path in @paths { path.is_half(tree) }
  claim result.has(:uncertain) == any path in @paths { path.is_uncertain(tree) }
  claim result.all_distinct(degree => degree)

  Degree.all.filter(degree => @paths.any(path => path.degree(tree) == degree))
}
