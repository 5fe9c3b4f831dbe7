// A family tree in which nobody is their own ancestor, and the steps between its people.
import graph

// A person's position in the tree's list of people.
pub type Id = Size

pub type Sex = female | male
pub type Step = parent | child | spouse

// The parents who are known. Everyone has two, so a shorter list means that some are unknown.
pub type Parents = List<Id> where it.size < 2 or (it.size == 2 and it[0] != it[1])

pub data Person { name: Text, sex: Sex? = none, born: Int? = none, parents: Parents = [] }

// Each person in `line` is a child of the next, and the last is a child of the first.
pub data OwnAncestor { line: List<Id> }

pub type Tree {
  pub readonly people: List<Person>,
  children: List<List<Id>>,
  spouses: List<List<Id>>,
  parents_first: ProofOnly<List<u32>>,
}
  claim @children.size == @people.size and @spouses.size == @people.size
  claim has_parents_first(@people, @parents_first)
  claim lists_children(@children, @people, @people.size)

// `children` has every child among the first `count` people, and nobody else.
spec fn lists_children(children: [List<Id>], people: [Person], count: Int) -> Bool {
  every parent, listed in children {
    every child: Id {
      listed.has(child)
        == (child < count and child < people.size and people[child].parents.has(parent))
    }
  }
}

// Everyone comes after their parents in `order`, which is only possible without a cycle.
spec fn has_parents_first(people: [Person], order: [u32]) -> Bool {
  every id, person in people {
    every parent in person.parents { place_in(order, parent) < place_in(order, id) }
  }
}

spec fn place_in(order: [u32], id: Int) -> Int {
  order.find_where(other => other == id) else order.size
}

// Fails with OwnAncestor if the parents form a cycle.
pub fn Tree.new(take people: List<Person>, marriages: [(Id, Id)]) -> Tree {
  claim if succeeds { result.people == old people }

  order = parents_first(people)
  children = children_of_each(people)
  var spouses = List.filled(people.size, List<Id>())
  for (first, second) in marriages {
    spouses[first].push_unique(second)
    spouses[second].push_unique(first)
  }

  Tree { people, children, spouses, parents_first: proof_only(order) }
}

fn children_of_each(people: [Person]) -> List<List<Id>> {
  claim result.size == people.size and lists_children(result, people, people.size)

  var children = List.filled(people.size, List<Id>())
  for id, person in people {
    // Everyone before `id` has been listed under their parents.
    invariant children.size == people.size and lists_children(children, people, id)

    if person.parents.get(0) is some(first) { children[first].push(id) }
    if person.parents.get(1) is some(second) { children[second].push(id) }
  }

  children
}

fn parents_first(people: [Person]) -> List<u32> {
  claim if succeeds { has_parents_first(people, result) }

  links = parent_links(people)
  ancestry = graph.Graph.from_edges(people.size, links) else panic("every parent is in the tree")
  ancestry.reverse_toposort() catch cycle {
    fail OwnAncestor { line: cycle.nodes.map(node => Id(node)) }
  }
}

fn parent_links(people: [Person]) -> List<(Int, Int)> {
  claim every id, person in people {
    every parent in person.parents { result.has((id, parent)) }
  }

  var links = List<(Int, Int)>()
  for id, person in people {
    links.append(person.parents.map(parent => (id, Int(parent))))
  }

  links
}

pub spec fn Tree.is_link(self, from: Id, step: Step, to: Id) -> Bool {
  from < @people.size and match step {
    :parent => @people[from].parents.has(to)
    :child => to < @people.size and @people[to].parents.has(from)
    :spouse => from < @spouses.size and @spouses[from].has(to)
  }
}

// Returns the people who are one step away from `from`.
pub fn Tree.neighbors(self, from: Id, step: Step) -> [Id] {
  claim every to: Id { result.has(to) == @is_link(from, step, to) }

  match step {
    :parent => @people[from].parents
    :child => @children[from]
    :spouse => @spouses[from]
  }
}

// However far a line of parents is followed, it never comes back to the person it began with.
pub proof fn nobody_is_their_own_ancestor(tree: Tree, line: [Id]) {
  require line.size >= 2, every id in line { id < tree.people.size }
  require every i in 1..line.size { tree.people[line[i - 1]].parents.has(line[i]) }
  claim line[0] != line[line.size - 1]

  prove every i in 1..line.size {
    place_in(tree.parents_first, line[i]) < place_in(tree.parents_first, line[0])
  }
}
