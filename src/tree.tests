fn people_with(parents: [List<Id>]) -> List<Person> {
  parents.map(each_parents => Person { name: "someone", parents: each_parents })
}

test "steps lead to parents, children and spouses" {
  tree = Tree(people_with([[1, 2], [], [], [1]]), [(1, 2), (2, 1)])
  expect tree.neighbors(0, :parent) == [1, 2]
  expect tree.neighbors(1, :child) == [0, 3]
  expect tree.neighbors(1, :spouse) == [2] and tree.neighbors(2, :spouse) == [1]
  expect tree.neighbors(0, :spouse).is_empty()
}

test "someone can't be their own parent or great-grandparent" {
  expect Tree(people_with([[0]]), []) fails OwnAncestor { line: [0] }
  expect Tree(people_with([[1], [2], [3], [1]]), []) fails OwnAncestor { line: [1, 2, 3] }
}

fn has_ancestor(parents: [List<Id>], id: Id, ancestor: Id, generations: Int) -> Bool {
  generations > 0
    and parents[id].any(
      up => up == ancestor or has_ancestor(parents, up, ancestor, generations - 1)
    )
}

test "of all trees of four people, just those with a cycle are rejected" {
  var choices: List<List<Id>> = [[]]
  for first in 0..4 {
    choices.push([first])
    for second in 0..first { choices.push([first, second]) }
  }

  for number in 0..choices.size.pow(4) {
    parents = List.filled_by(4, id => choices[number / choices.size.pow(id) % choices.size])
    var cycle = List<Id>()
    _ = Tree(people_with(parents), []) catch e { cycle = e.line }

    expect cycle.is_empty() == not [0, 1, 2, 3].any(id => has_ancestor(parents, id, id, 4))
    for i, id in cycle { expect parents[id].has(cycle[(i + 1) % cycle.size]) }
  }
}
