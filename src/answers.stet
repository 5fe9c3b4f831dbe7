// Works out the answer to each kind of question, and says what a right answer is. A question
// that needs more than `limit` steps fails with a Mistake, so an answer is never cut short.
import ./expressions { Expressions, NodeId }
import ./kin_path { KinPath, is_shortest_first }
import ./meaning { describes }
import ./relatives { Relative }
import ./search { Search }
import ./source { Mistake }
import ./terms { Terms }
import ./tree { Id, Tree }

// Answers "TERM of NAME".
pub fn relatives_of(
  subject: Id,
  root: NodeId,
  expressions: Expressions,
  tree: Tree,
  limit: Int,
) -> List<Relative> {
  claim if succeeds { are_relatives(result, subject, root, expressions, tree) }

  var search = Search(tree, expressions, limit), found = List<Relative>()
  candidates = search.candidates(root, subject)
  for at, person in candidates {
    invariant every relative in found {
      candidates[..at].has(relative.person)
        and relative.person != subject
        and reaches(subject, relative.person, root, expressions, tree)
        and has_just_its_paths(relative, subject, root, expressions, tree)
    }

    invariant every done in candidates[..at] {
      if done != subject and reaches(subject, done, root, expressions, tree) {
        any relative in found { relative.person == done }
      }
    }

    if person != subject and find_relative(edit search, root, subject, person) is some(relative) {
      found.push(relative)
    }
  }

  found
}

// `found` has everyone else whom the expression reaches from `subject`, and nobody more. Each is
// there once, in the order of the tree file, with just the paths that reach them.
pub spec fn are_relatives(
  found: [Relative],
  subject: Id,
  root: NodeId,
  expressions: Expressions,
  tree: Tree,
) -> Bool {
  (every person: Id {
    (any relative in found { relative.person == person })
      == (person != subject and reaches(subject, person, root, expressions, tree))
  })
    and (every i in 0..found.size {
      every j in 0..i { found[j].person < found[i].person }
    })
    and every relative in found {
      has_just_its_paths(relative, subject, root, expressions, tree)
    }
}

// A term, and the paths by which it reaches one relative.
pub data Link { term: Text, relative: Relative }

// Answers one way of "between A and B", with the terms that `subject` would use for `other`.
pub fn links(subject: Id, other: Id, terms: Terms, tree: Tree, limit: Int) -> List<Link> {
  require subject != other
  claim if succeeds { are_links(result, subject, other, terms, tree) }

  var search = Search(tree, terms.expressions, limit), found = List<Link>()
  defined = terms.by_name.entry_list()
  for at, entry in defined {
    invariant found.map(link => link.term)
      == defined[..at]
        .filter(done => reaches(subject, other, done.value.root, terms.expressions, tree))
        .map(done => done.key)

    reached = find_relative(edit search, entry.value.root, subject, other) catch e {
      fail Mistake { message: "{e.message}, and reached it at the term \"{entry.key}\"" }
    }

    if reached is some(relative) { found.push(Link { term: entry.key, relative }) }
  }

  found
}

// Returns none if the expression doesn't reach `other`.
fn find_relative(edit search: Search, root: NodeId, subject: Id, other: Id) -> Relative? {
  claim search.is_over(old search.routes.expressions, old search.routes.tree)
  claim if succeeds {
    (result is not none)
      == reaches(subject, other, root, search.routes.expressions, search.routes.tree)
  }

  claim if succeeds and result is some(relative) {
    relative.person == other
      and has_just_its_paths(relative, subject, root, search.routes.expressions, search.routes.tree)
  }

  paths = search.paths(root, subject, other).sorted_by(path => path.steps.size)
  if paths.is_empty() { none } else { Relative { person: other, paths } }
}

// `found` has every term that reaches `other` from `subject`, and no more. Each is there once, in
// the order of their definitions, with just its paths between the two.
pub spec fn are_links(found: [Link], subject: Id, other: Id, terms: Terms, tree: Tree) -> Bool {
  found.map(link => link.term)
      == terms.by_name.entry_list()
        .filter(entry => reaches(subject, other, entry.value.root, terms.expressions, tree))
        .map(entry => entry.key)
    and every link in found { is_link(link, subject, other, terms, tree) }
}

spec fn is_link(link: Link, subject: Id, other: Id, terms: Terms, tree: Tree) -> Bool {
  link.relative.person == other
    and terms.by_name.get(link.term) is some(term)
    and has_just_its_paths(link.relative, subject, term.root, terms.expressions, tree)
}

spec fn reaches(from: Id, to: Id, root: NodeId, expressions: Expressions, tree: Tree) -> Bool {
  any path: KinPath {
    path.start() == from and path.end() == to and describes(expressions, root, path, tree)
  }
}

// The relative has each path that reaches them, once, and the shortest come first.
spec fn has_just_its_paths(
  relative: Relative,
  subject: Id,
  root: NodeId,
  expressions: Expressions,
  tree: Tree,
) -> Bool {
  relative.paths.all_distinct(path => path)
    and is_shortest_first(relative.paths)
    and every path: KinPath {
      relative.paths.has(path)
        == (path.start() == subject
          and path.end() == relative.person
          and describes(expressions, root, path, tree))
    }
}
