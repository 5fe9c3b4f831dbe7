// The filters that go in square brackets. Each judges a path of the expression that it follows, so
// those that compare two people compare that path's last person with its first.
import ./kin_path { Degree, KinPath }
import ./relatives { closest_degrees }
import ./spans { Span }
import ./tree { Id, Tree }

pub type Filter =
  | female
  | male
  | same_sex
  | opposite_sex
  | older
  | younger
  | full
  | half
  | uncertain
  | shortest
  | generation(Span)

pub const one_word_filters: List<Filter> = [
  :female,
  :male,
  :same_sex,
  :opposite_sex,
  :older,
  :younger,
  :full,
  :half,
  :uncertain,
  :shortest,
]

pub table Filter.word(self) -> Str {
  :female        => "female"
  :male          => "male"
  :same_sex      => "same-sex"
  :opposite_sex  => "opposite-sex"
  :older         => "older"
  :younger       => "younger"
  :full          => "full"
  :half          => "half"
  :uncertain     => "uncertain"
  :shortest      => "shortest"
  :generation(_) => "generation"
}

pub table Filter.degree(self) -> Degree? {
  :full      => :full
  :half      => :half
  :uncertain => :uncertain
  else       => none
}

pub fn Filter.passes(self, path: KinPath, tree: Tree) -> Bool {
  claim result == @accepts(path, tree)

  @allows_ends(path.start(), path.end(), tree) and match self {
    :generation(span) => span.has(path.generation())
    else => @degree() is none or path.degree(tree) == @degree()
  }
}

// Takes an expression's paths to one person. Returns false if the filter asks for a degree that
// none of the closest has, and so drops that person whatever their farther paths are.
pub fn Filter.allows_closest(self, paths: Set<KinPath>, tree: Tree) -> Bool {
  claim result == @accepts_closest(paths, tree)

  degree = @degree() else return true
  closest_degrees(paths.keys(), tree).has(degree)
}

// Takes an expression's paths to one person, and returns all that have the fewest steps.
pub fn shortest_of(paths: Set<KinPath>) -> Set<KinPath> {
  claim every path: KinPath {
    result.has(path)
      == (paths.has(path) and every other in paths { path.steps.size <= other.steps.size })
  }

  // The person is never dropped.
  claim result.is_empty() == paths.is_empty()

  fewest = paths.map(path => path.steps.size).min() else return Set()
  paths.filter(path => path.steps.size == fewest)
}

// Returns false if no path between these two people can pass. A filter never passes on a sex or a
// birth year that's unknown.
pub fn Filter.allows_ends(self, from: Id, to: Id, tree: Tree) -> Bool {
  first = tree.people[from]
  last = tree.people[to]
  match self {
    :female => last.sex == :female
    :male => last.sex == :male
    :same_sex => (first.sex, last.sex) is (some(a), some(b)) and a == b
    :opposite_sex => (first.sex, last.sex) is (some(a), some(b)) and a != b
    :older => (first.born, last.born) is (some(a), some(b)) and b < a
    :younger => (first.born, last.born) is (some(a), some(b)) and b > a
    :full | :half | :uncertain | :shortest | :generation(_) => true
  }
}

pub spec fn Filter.accepts(self, path: KinPath, tree: Tree) -> Bool {
  if path.start() >= tree.people.size or path.end() >= tree.people.size { return false }
  first = tree.people[path.start()]
  last = tree.people[path.end()]
  are_sexes_known = first.sex is not none and last.sex is not none
  match self {
    :female => last.sex is some(:female)
    :male => last.sex is some(:male)
    :same_sex => are_sexes_known and first.sex == last.sex
    :opposite_sex => are_sexes_known and first.sex != last.sex
    :older => first.born is some(year) and last.born is some(earlier) and earlier < year
    :younger => first.born is some(year) and last.born is some(later) and later > year
    :full | :half | :uncertain => @accepts_degree(path, tree)
    :shortest => true  // It can't be judged on one path alone.
    :generation(span) => {
      up = path.steps.count(step => step == :parent)
      down = path.steps.count(step => step == :child)
      (if span.low is some(low) { up >= down + low })
        and (if span.high is some(high) { up <= down + high })
    }
  }
}

pub spec fn Filter.accepts_degree(self, path: KinPath, tree: Tree) -> Bool {
  match self {
    :full => path.is_full(tree)
    :half => path.is_half(tree)
    :uncertain => path.is_uncertain(tree)
    else => true
  }
}

pub spec fn Filter.accepts_closest(self, paths: Set<KinPath>, tree: Tree) -> Bool {
  if self is :full | :half | :uncertain {
    any closest in paths {
      @accepts_degree(closest, tree) and every other in paths { not other.is_closer_than(closest) }
    }
  }
}
