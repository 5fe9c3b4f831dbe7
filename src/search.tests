import random
import ./budget { max_steps }
import ./family
import ./model { Pattern, World }
import ./terms { Terms }

const household = """
  Gran
  Mother: female, child of Gran, married to Father and Stepfather
  Aunt: female, child of Gran
  Father: male
  Stepfather
  Ann: female, born 1990, child of Mother and Father
  Bob: male, born 1988, child of Mother and Father
  Cousin: child of Aunt
  """

fn Search.paths_to_anyone(edit self, node: NodeId, from: Id) -> List<KinPath> {
  var paths = List<KinPath>()
  for to in 0..@routes.tree.people.size { paths.append(@paths(node, from, to)) }
  paths
}

// Returns the names along each of Ann's paths for the last term.
fn paths_from_ann(definitions: Str) -> List<Text> {
  people = family.parse(household)
  var terms = Terms()
  terms.load(definitions)
  term = terms.by_name.values().last() else panic("no terms")
  var search = Search(people.tree, terms.expressions, max_steps)
  search.paths_to_anyone(term.root, people.find("Ann"))
    .map(path => path.people[1..].map(id => people.tree.people[id].name).join(" "))
}

test "a sequence follows each step in turn, and never turns back" {
  expect paths_from_ann("x = parent.child") == ["Mother Bob", "Father Bob"]
  expect paths_from_ann("x = parent.parent.child.child") == ["Mother Gran Aunt Cousin"]
}

test "a path that fits two alternatives is found once" {
  expect paths_from_ann("x = parent or parent.self or parent.parent")
    == ["Mother Gran", "Mother", "Father"]
}

test "exclusion removes a person, whichever path reached them" {
  expect paths_from_ann("x = parent.spouse except parent") == ["Mother Stepfather"]
}

test "a filter compares the ends of the part that it follows" {
  expect paths_from_ann("x = parent[female].child[opposite-sex]") == ["Mother Bob"]
  expect paths_from_ann("x = (parent[male].child)[older, full]") == ["Father Bob"]
  expect paths_from_ann("x = (parent.child)[younger]").is_empty()
  expect paths_from_ann("x = parent.(parent.child)[same-sex].child") == ["Mother Gran Aunt Cousin"]
  expect paths_from_ann("x = self[male].parent").is_empty()
}

test "an unknown sex passes no filter about sex" {
  expect paths_from_ann("x = parent.parent[{each("female", "male", "same-sex", "opposite-sex")}]")
    .is_empty()
}

test "terms can be built on each other thousands deep, and each used twice" {
  var definitions = "t0 = parent\n"
  for n in 1..=5000 { definitions += "t{n} = t{n - 1} or t{n - 1}\n" }
  expect paths_from_ann(definitions) == ["Mother", "Father"]
}

test "finds just the paths that the model does" (seed: u32) {
  var rng = random.new(seed)
  world = World.draw(edit rng)
  pattern = Pattern.draw(edit rng, rng.between(1, 3))
  people = family.parse(world.tree_file())
  var terms = Terms()
  root = terms.parse(pattern.written())

  var search = Search(people.tree, terms.expressions, max_steps)
  for start in 0..model.population {
    found = search.paths_to_anyone(root, start)
      .map(path => "{path.people} {path.steps.map(step => step.name).join(" ")}")
    expected =
      world.matching_walks(pattern, start).map(walk => "{walk.people} {walk.moves.join(" ")}")
    expect found.sorted() == expected.sorted()
  }
}

test "finished or refused, no more steps are held than were paid for" (seed: u32) {
  var rng = random.new(seed)

  // The long line of single parents makes long paths, so it isn't enough to count them.
  line = List.filled_by(100, i => "L{i + 1}: child of L{i}\n").join("")
  people = family.parse("{World.draw(edit rng).tree_file()}L0: child of P5 and P6\n{line}")
  var terms = Terms()
  terms.define("t0 = {"parent.".repeat(101)}{Pattern.draw(edit rng, 2).written()}")
  for n in 0..30 {
    ways = [
      "t{n}",
      "t{n} or self",
      "t{n} except self",
      "t{n}.self",
      "self.t{n}",
      "t{n}[male]",
      "t{n}[shortest]",
      "t{n}[generation 1..]",
      "t{n}+",
      "t{n}\{1}",
      "t{n}\{0..9}",
    ]
    terms.define("t{n + 1} = {ways[Int(seed) % ways.size]}")
  }

  limit = 10.pow(rng.between(3, 7))
  var search = Search(people.tree, terms.expressions, limit), held = List<KinPath>()
  for _, term in terms.by_name {
    for to in 0..model.population {
      held += search.paths(term.root, people.find("L100"), to) catch e {
        expect e.message.contains("too many paths")
        []
      }
    }
  }

  for _, paths in search.solved { held += paths.keys() }
  for _, paths in search.arrived { held += paths.keys() }
  expect search.solved.size + held.sum(path => path.steps.size) <= search.budget.spent <= limit
}
