// The filters that go in square brackets. Each judges a path of the expression that it follows, so
// those that compare two people compare that path's last person with its first.
import ./kin_path { KinPath }
import ./tree { Id, Tree }

pub table Filter | word: Str      | needs_branching: Bool {
  female         | "female"       | false
  male           | "male"         | false
  same_sex       | "same-sex"     | false
  opposite_sex   | "opposite-sex" | false
  older          | "older"        | false
  younger        | "younger"      | false
  full           | "full"         | true
  half           | "half"         | true
  uncertain      | "uncertain"    | true
}

pub fn Filter.passes(self, path: KinPath, tree: Tree) -> Bool {
  claim result == @accepts(path, tree)

  @allows_ends(path.start(), path.end(), tree) and match self {
    :full => path.degree(tree) == :full
    :half => path.degree(tree) == :half
    :uncertain => path.degree(tree) == :uncertain
    else => true
  }
}

// Returns false if no path between these two people can pass. A filter never passes on a sex or a
// birth year that's unknown.
pub fn Filter.allows_ends(self, from: Id, to: Id, tree: Tree) -> Bool {
  first = tree.people[from]
  last = tree.people[to]
  match self {
    :female => last.sex == :female
    :male => last.sex == :male
    :same_sex => (first.sex, last.sex) is (some(a), some(b)) and a == b
    :opposite_sex => (first.sex, last.sex) is (some(a), some(b)) and a != b
    :older => (first.born, last.born) is (some(a), some(b)) and b < a
    :younger => (first.born, last.born) is (some(a), some(b)) and b > a
    :full | :half | :uncertain => true
  }
}

pub spec fn Filter.accepts(self, path: KinPath, tree: Tree) -> Bool {
  if path.start() >= tree.people.size or path.end() >= tree.people.size { return false }
  first = tree.people[path.start()]
  last = tree.people[path.end()]
  are_sexes_known = first.sex is not none and last.sex is not none
  match self {
    :female => last.sex is some(:female)
    :male => last.sex is some(:male)
    :same_sex => are_sexes_known and first.sex == last.sex
    :opposite_sex => are_sexes_known and first.sex != last.sex
    :older => first.born is some(year) and last.born is some(earlier) and earlier < year
    :younger => first.born is some(year) and last.born is some(later) and later > year
    :full => path.is_full(tree)
    :half => path.is_half(tree)
    :uncertain => path.is_uncertain(tree)
  }
}
