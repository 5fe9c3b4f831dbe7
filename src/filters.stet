// The filters that go in square brackets. There are three kinds, by how much each has to see:
//
// - Two people. `[female]` to `[younger]` only look at whom a path starts from and whom it reaches,
//   so the routes can apply them before any path is built.
// - One path. `[generation]` judges each path alone.
// - All the paths to a person. `[shortest]` and the degrees compare those paths with each other.
//
// Every function here runs. What each filter means is specified in meaning.stet, which their claims
// refer to.
import ./kin_path { Degree, KinPath }
import ./meaning { closest_has_degree, has_degree, is_in_generations, is_true_of }
import ./relatives { closest_degrees }
import ./spans { Span }
import ./tree { Id, Tree }

pub type Filter =
  | people(PeopleFilter)  // judges two people
  | generation(Span)      // judges one path
  | degree(Degree)        // judges all the paths to a person
  | shortest              // judges all the paths to a person

pub table PeopleFilter | word: Str {
  female               | "female"
  male                 | "male"
  same_sex             | "same-sex"
  opposite_sex         | "opposite-sex"
  older                | "older"
  younger              | "younger"
}

pub const one_word_filters: List<Filter> = PeopleFilter.all.map(filter => Filter.people(filter))
  + Degree.all.map(degree => Filter.degree(degree))
  + [:shortest]

pub fn Filter.word(self) -> Str {
  match self {
    :people(filter) => filter.word
    :generation(_) => "generation"
    :degree(degree) => degree.name
    :shortest => "shortest"
  }
}

// Returns whether to keep the paths from one person to the other. A filter never passes on a sex or
// a birth year that's unknown.
pub fn PeopleFilter.keeps(self, from: Id, to: Id, tree: Tree) -> Bool {
  claim result == is_true_of(self, from, to, tree)

  first = tree.people[from]
  last = tree.people[to]
  match self {
    :female => last.sex == :female
    :male => last.sex == :male
    :same_sex => (first.sex, last.sex) is (some(a), some(b)) and a == b
    :opposite_sex => (first.sex, last.sex) is (some(a), some(b)) and a != b
    :older => (first.born, last.born) is (some(a), some(b)) and b < a
    :younger => (first.born, last.born) is (some(a), some(b)) and b > a
  }
}

pub fn keep_generations(paths: Set<KinPath>, span: Span) -> Set<KinPath> {
  claim every path: KinPath {
    result.has(path) == (paths.has(path) and is_in_generations(path, span))
  }

  paths.filter(path => span.has(path.generation()))
}

// Takes an expression's paths to one person, and returns those that have the degree. If none of the
// closest has it, the person is dropped, whatever their farther paths are.
pub fn keep_degree(paths: Set<KinPath>, degree: Degree, tree: Tree) -> Set<KinPath> {
  claim every path: KinPath {
    result.has(path)
      == (paths.has(path)
        and has_degree(path, degree, tree)
        and closest_has_degree(paths, degree, tree))
  }

  if not closest_degrees(paths.keys(), tree).has(degree) { return Set() }
  paths.filter(path => path.degree(tree) == degree)
}

// Takes an expression's paths to one person, and returns all that have the fewest steps.
pub fn keep_shortest(paths: Set<KinPath>) -> Set<KinPath> {
  claim every path: KinPath {
    result.has(path)
      == (paths.has(path) and every other in paths { path.steps.size <= other.steps.size })
  }

  // The person is never dropped.
  claim result.is_empty() == paths.is_empty()

  fewest = paths.map(path => path.steps.size).min() else return Set()
  paths.filter(path => path.steps.size == fewest)
}
