// A path through a tree, and whether the relation that it traces is full or half.
import ./tree { Id, Parents, Step, Tree }

// `uncertain` means that it depends on a parent who is unknown.
pub type Degree = full | half | uncertain

// `steps[i]` leads from `people[i]` to `people[i + 1]`.
pub type KinPath { pub readonly people: List<Id>, pub readonly steps: List<Step> }
  where people.size == steps.size + 1
  // No path passes through anyone twice.
  claim every i in 0..@people.size {
    every j in 0..i { @people[j] != @people[i] }
  }

// Returns the path of no steps.
pub fn KinPath.at(person: Id) -> KinPath {
  claim result.people == [person]

  KinPath { people: [person], steps: [] }
}

// Returns none if the step leads from someone to themselves.
pub fn KinPath.of_step(from: Id, step: Step, to: Id) -> KinPath? {
  claim (result is none) == (from == to)
  claim if result is some(path) { path.people == [from, to] and path.steps == [step] }

  if from == to { return none }
  KinPath { people: [from, to], steps: [step] }
}

pub fn KinPath.start(self) -> Id { @people[0] }
pub fn KinPath.end(self) -> Id { @people[@steps.size] }

// Returns how many generations the path ends above its start.
pub fn KinPath.generation(self) -> Int {
  @steps.count(step => step == :parent) - @steps.count(step => step == :child)
}

// Returns this path followed by `rest`, or none if that would pass through someone twice.
pub fn KinPath.then(self, rest: KinPath) -> KinPath? {
  require rest.start() == @end()
  claim (result is none) == any person in rest.people[1..] { @people.has(person) }
  claim if result is some(path) {
    path.people == @people + rest.people[1..] and path.steps == @steps + rest.steps
  }

  if share_anyone(@people, rest.people[1..]) { return none }
  KinPath {
    people: exactly_joined(@people, rest.people[1..]),
    steps: exactly_joined(@steps, rest.steps),
  }
}

// `+` would leave spare room in the list, which the budget doesn't count.
fn exactly_joined<T: Equal + Copy>(first: [T], second: [T]) -> List<T> {
  var both = List<T>()
  both.reserve(first.size + second.size)
  both.extend(first)
  both.extend(second)
  both
}

// Up to this many people, comparing each pair is quicker than making a set.
const few_people = 32

// This takes linear time, since the budget only counts a join's steps.
fn share_anyone(first: [Id], second: [Id]) -> Bool {
  claim result == any person in second { first.has(person) }

  if min(first.size, second.size) <= few_people { return second.any(person => first.has(person)) }
  seconds = Set.of(second)
  first.any(person => seconds.has(person))
}

pub spec fn is_shortest_first(paths: [KinPath]) -> Bool {
  every i in 0..paths.size {
    every j in 0..i { paths[j].steps.size <= paths[i].steps.size }
  }
}

// Each step is one that the tree really has.
pub spec fn KinPath.is_in(self, tree: Tree) -> Bool {
  every i in 0..@steps.size { tree.is_link(@people[i], @steps[i], @people[i + 1]) }
}

// Whether the path goes up to `people[at]` and straight down again. Two lines branch there, from
// the children `people[at - 1]` and `people[at + 1]`.
pub fn KinPath.branches_at(self, at: Int) -> Bool {
  0 < at < @steps.size and @steps[at - 1] == :parent and @steps[at] == :child
}

// Returns the degree of the two lines that branch at `people[at]`.
pub fn KinPath.degree_at(self, at: Int, tree: Tree) -> Degree {
  require @branches_at(at)
  claim (result == :full) == @branches_from_couple(at, tree)
  claim (result == :half) == @branches_into_halves(at, tree)

  sibling_degree(tree.people[@people[at - 1]].parents, tree.people[@people[at + 1]].parents)
}

// Takes the parents of two people who share at least one. The degree comes from those parents
// alone, and never from how many paths there are, so marriages between relatives can't change it.
fn sibling_degree(first: Parents, second: Parents) -> Degree {
  if first.size < 2 or second.size < 2 { return :uncertain }
  if first.all(parent => second.has(parent)) { :full } else { :half }
}

// Returns none for a path that doesn't branch, such as the one to a grandmother or a husband.
pub fn KinPath.degree(self, tree: Tree) -> Degree? {
  claim (result is none) == not @branches()
  claim (result == :full) == @is_full(tree)
  claim (result == :half) == @is_half(tree)
  claim (result == :uncertain) == @is_uncertain(tree)

  var degree: Degree? = none
  for at in 0..@steps.size {
    invariant degree != :half
    invariant every done in 0..at { not @branches_into_halves(done, tree) }
    invariant (degree == :uncertain)
      == any done in 0..at { @branches_at(done) and not @branches_from_couple(done, tree) }

    if not @branches_at(at) { continue }
    match @degree_at(at, tree) {
      :half => return :half
      :uncertain => degree = :uncertain
      :full => if degree is none { degree = :full }
    }
  }

  degree
}

pub spec fn KinPath.branches(self) -> Bool {
  any at in 0..@steps.size { @branches_at(at) }
}

// A direct line has only parent steps, or only child steps.
pub fn KinPath.is_direct(self) -> Bool {
  @steps.all(step => step == :parent) or @steps.all(step => step == :child)
}

// Only a path that branches, or a direct line, can be closer than another.
pub spec fn KinPath.is_closer_than(self, other: KinPath) -> Bool {
  (@branches() or @is_direct()) and @steps.size < other.steps.size
}

// The path branches, and always from children of the same two parents.
pub spec fn KinPath.is_full(self, tree: Tree) -> Bool {
  @branches() and every at in 0..@steps.size {
    if @branches_at(at) { @branches_from_couple(at, tree) }
  }
}

// The path branches somewhere from children who are known not to have the same two parents.
pub spec fn KinPath.is_half(self, tree: Tree) -> Bool {
  any at in 0..@steps.size { @branches_into_halves(at, tree) }
}

// The path branches somewhere from a child with an unknown parent, and isn't known to be half.
pub spec fn KinPath.is_uncertain(self, tree: Tree) -> Bool {
  not @is_half(tree) and any at in 0..@steps.size {
    @branches_at(at)
      and (parents_of(tree, @people[at - 1]).size < 2 or parents_of(tree, @people[at + 1]).size < 2)
  }
}

spec fn KinPath.branches_from_couple(self, at: Int, tree: Tree) -> Bool {
  @branches_at(at)
    and shared_count(parents_of(tree, @people[at - 1]), parents_of(tree, @people[at + 1])) == 2
}

spec fn KinPath.branches_into_halves(self, at: Int, tree: Tree) -> Bool {
  if not @branches_at(at) { return false }
  first = parents_of(tree, @people[at - 1])
  second = parents_of(tree, @people[at + 1])
  first.size == 2 and second.size == 2 and shared_count(first, second) < 2
}

spec fn parents_of(tree: Tree, id: Id) -> [Id] {
  if id < tree.people.size { tree.people[id].parents } else { [] }
}

spec fn shared_count(first: [Id], second: [Id]) -> Int { first.count(parent => second.has(parent)) }

// Where a path of the tree branches, two different children share the parent that it goes through.
// If the branching is half, that's the only parent whom they share.
pub proof fn half_siblings_share_just_one_parent(path: KinPath, at: Int, tree: Tree) {
  require path.is_in(tree), path.branches_into_halves(at, tree)
  claim path.people[at - 1] != path.people[at + 1]
  claim every parent: Id {
    (parents_of(tree, path.people[at - 1]).has(parent)
        and parents_of(tree, path.people[at + 1]).has(parent))
      == (parent == path.people[at])
  }
}
