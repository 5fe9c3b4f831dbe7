// A family tree in which nobody is their own ancestor, and the steps between its people.
import graph

// A person's position in the tree's list of people.
pub type Id = Size

pub type Sex = female | male
pub type Step = parent | child | spouse

// The parents who are known. Everyone has two, so a shorter list means that some are unknown.
pub type Parents = List<Id> where it.size < 2 or (it.size == 2 and it[0] != it[1])

pub data Person { name: Text, sex: Sex? = none, born: Int? = none, parents: Parents = [] }

// Each person in `line` is a child of the next, and the last is a child of the first.
pub data OwnAncestor { line: List<Id> }

pub type Tree {
  pub readonly people: List<Person>,
  children: List<List<Id>>,
  spouses: List<List<Id>>,
  marriages: ProofOnly<List<(Id, Id)>>,
  parents_first: ProofOnly<List<u32>>,
}
  claim @children.size == @people.size and @spouses.size == @people.size
  claim has_parents_first(@people, @parents_first)
  claim lists_children(@children, @people, @people.size)
  claim lists_spouses(@spouses, @marriages)

// `children` has every child among the first `count` people, and nobody else.
spec fn lists_children(children: [List<Id>], people: [Person], count: Int) -> Bool {
  every parent, listed in children {
    every child: Id {
      listed.has(child)
        == (child < count and child < people.size and people[child].parents.has(parent))
    }
  }
}

// `spouses` has each marriage under both of its people, and nothing else.
spec fn lists_spouses(spouses: [List<Id>], marriages: [(Id, Id)]) -> Bool {
  every person, listed in spouses {
    every other: Id { listed.has(other) == are_married(marriages, person, other) }
  }
}

// A marriage may be given either way around.
pub spec fn are_married(marriages: [(Id, Id)], first: Id, second: Id) -> Bool {
  marriages.has((first, second)) or marriages.has((second, first))
}

// Everyone comes after their parents in `order`, which is only possible without a cycle.
spec fn has_parents_first(people: [Person], order: [u32]) -> Bool {
  every id, person in people {
    every parent in person.parents { place_in(order, parent) < place_in(order, id) }
  }
}

spec fn place_in(order: [u32], id: Int) -> Int {
  order.find_where(other => other == id) else order.size
}

// Fails with OwnAncestor if the parents form a cycle.
pub fn Tree.new(take people: List<Person>, marriages: [(Id, Id)]) -> Tree {
  claim if succeeds { result.people == old people }

  // The spouse steps are just the marriages that were given, both ways.
  claim if succeeds {
    every from: Id, to: Id {
      result.is_link(from, :spouse, to) == are_married(marriages, from, to)
    }
  }

  order = parents_first(people)
  children = children_of_each(people)
  spouses = spouses_of_each(people.size, marriages)
  Tree {
    people,
    children,
    spouses,
    marriages: proof_only(copy marriages),
    parents_first: proof_only(order),
  }
}

fn spouses_of_each(count: Size, marriages: [(Id, Id)]) -> List<List<Id>> {
  claim result.size == count and lists_spouses(result, marriages)
  claim every (first, second) in marriages { first < count and second < count }

  var spouses = List.filled(count, List<Id>())
  for at, (first, second) in marriages {
    invariant spouses.size == count and lists_spouses(spouses, marriages[..at])

    spouses[first].push_unique(second)
    spouses[second].push_unique(first)
  }

  spouses
}

fn children_of_each(people: [Person]) -> List<List<Id>> {
  claim result.size == people.size and lists_children(result, people, people.size)

  var children = List.filled(people.size, List<Id>())
  for id, person in people {
    // Everyone before `id` has been listed under their parents.
    invariant children.size == people.size and lists_children(children, people, id)

    if person.parents.get(0) is some(first) { children[first].push(id) }
    if person.parents.get(1) is some(second) { children[second].push(id) }
  }

  children
}

fn parents_first(people: [Person]) -> List<u32> {
  claim if succeeds { has_parents_first(people, result) }

  links = parent_links(people)
  ancestry = graph.Graph.from_edges(people.size, links) else panic("every parent is in the tree")
  ancestry.reverse_toposort() catch cycle {
    fail OwnAncestor { line: cycle.nodes.map(node => Id(node)) }
  }
}

fn parent_links(people: [Person]) -> List<(Int, Int)> {
  claim every id, person in people {
    every parent in person.parents { result.has((id, parent)) }
  }

  var links = List<(Int, Int)>()
  for id, person in people {
    links.append(person.parents.map(parent => (id, Int(parent))))
  }

  links
}

pub spec fn Tree.is_link(self, from: Id, step: Step, to: Id) -> Bool {
  from < @people.size and match step {
    :parent => @people[from].parents.has(to)
    :child => to < @people.size and @people[to].parents.has(from)
    :spouse => are_married(@marriages, from, to)
  }
}

// Returns the people who are one step away from `from`.
pub fn Tree.neighbors(self, from: Id, step: Step) -> [Id] {
  claim every to: Id { result.has(to) == @is_link(from, step, to) }

  match step {
    :parent => @people[from].parents
    :child => @children[from]
    :spouse => @spouses[from]
  }
}

pub fn Tree.has_link(self, from: Id, step: Step, to: Id) -> Bool {
  require from < @people.size
  claim result == @is_link(from, step, to)

  // Someone may have any number of children, but has only two parents to look through.
  if step == :child { @neighbors(to, :parent).has(from) } else { @neighbors(from, step).has(to) }
}

// However far a line of parents is followed, it never comes back to the person it began with.
pub proof fn nobody_is_their_own_ancestor(tree: Tree, line: [Id]) {
  require line.size >= 2, every id in line { id < tree.people.size }
  require every i in 1..line.size { tree.people[line[i - 1]].parents.has(line[i]) }
  claim line[0] != line[line.size - 1]

  prove every i in 1..line.size {
    place_in(tree.parents_first, line[i]) < place_in(tree.parents_first, line[0])
  }
}
