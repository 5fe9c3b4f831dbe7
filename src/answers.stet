// Works out the answer to each kind of question, and says what a right answer is.
import ./expressions { Expressions, NodeId }
import ./kin_path { KinPath }
import ./meaning { describes }
import ./relatives { Relative }
import ./search { Search }
import ./tree { Id, Tree }

// Answers "TERM of NAME".
pub fn relatives_of(
  subject: Id,
  root: NodeId,
  expressions: Expressions,
  tree: Tree,
) -> List<Relative> {
  claim are_relatives(result, subject, root, expressions, tree)

  var search = Search(tree, expressions)
  paths = search.paths(root, subject)
  found = relatives.gather(paths, subject)
  prove every relative in found {
    has_just_its_paths(relative, subject, root, expressions, tree)
  }

  prove every relative in found {
    paths.has(relative.paths[0]) and relative.paths[0].end() == relative.person
  }

  prove every relative in found { reaches(subject, relative.person, root, expressions, tree) }
  found
}

// `found` has everyone else whom the expression reaches from `subject`, and nobody more. Each is
// there once, in the order of the tree file, with just the paths that reach them.
pub spec fn are_relatives(
  found: [Relative],
  subject: Id,
  root: NodeId,
  expressions: Expressions,
  tree: Tree,
) -> Bool {
  (every person: Id {
    (any relative in found { relative.person == person })
      == (person != subject and reaches(subject, person, root, expressions, tree))
  })
    and (every i in 0..found.size {
      every j in 0..i { found[j].person < found[i].person }
    })
    and every relative in found {
      has_just_its_paths(relative, subject, root, expressions, tree)
    }
}

spec fn reaches(from: Id, to: Id, root: NodeId, expressions: Expressions, tree: Tree) -> Bool {
  any path: KinPath {
    path.start() == from and path.end() == to and describes(expressions, root, path, tree)
  }
}

spec fn has_just_its_paths(
  relative: Relative,
  subject: Id,
  root: NodeId,
  expressions: Expressions,
  tree: Tree,
) -> Bool {
  relative.paths.all_distinct(path => path) and every path: KinPath {
    relative.paths.has(path)
      == (path.start() == subject
        and path.end() == relative.person
        and describes(expressions, root, path, tree))
  }
}
