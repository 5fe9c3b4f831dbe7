import random
import server/scenarios { CommandResult, becomes_true, run_command, start_command }
import ./families { twice_married_dan }
import ./helpers { session_in, session_over, sorted_answer }
import ./kin_path { KinPath }
import ./main { run_on, with_tool }
import ./model { Pattern, World }
import ./tree { Id, Step }

// Each route is a path's steps, such as "parent child". It doesn't matter whom they pass through.
fn reached_by(person: Id, routes: [Str]) -> Relative {
  Relative { person, paths: routes.map(route => path_along(route)) }
}

fn path_along(route: Str) -> KinPath {
  var path = KinPath.at(0)
  for word in route.words() {
    step = Step.from_name(word) else panic("not a step")
    next = KinPath.of_step(path.end(), step, Id(path.end() + 1)) else panic("not a new person")
    path = path.then(next) else panic("not a new person")
  }

  path
}

test "the highest row comes first, none is empty, and each keeps its relatives in order" {
  daughter = reached_by(1, ["child"])
  brother = reached_by(2, ["parent child"])
  grandfather = reached_by(3, ["parent parent"])
  wife = reached_by(4, ["spouse"])
  expect into_rows([daughter, brother, grandfather, wife]) == [
    Row { generation: 2, relatives: [grandfather] },
    Row { generation: 0, relatives: [brother, wife] },
    Row { generation: -1, relatives: [daughter] },
  ]

  expect into_rows([]).is_empty()
}

test "a relative in several generations goes by their shortest path, and keeps the others" {
  (short, long, generation) = each(
    ("parent child", "parent parent child", 0),
    ("parent child", "parent child child", 0),
    ("spouse", "parent parent child", 0),
    ("child", "spouse parent", -1),
  )

  relative = reached_by(1, each([short, long], [long, short]))
  expect into_rows([relative]) == [Row { generation, relatives: [relative] }]
}

test "of equally short paths, the highest decides, whichever comes first" {
  (high, low) = ("parent spouse", "parent child")
  relative = reached_by(1, each([high, low], [low, high]))
  expect into_rows([relative]) == [Row { generation: 1, relatives: [relative] }]
}

const four_generations = """
  Tess: female, child of Ann
  Cora: female, child of Gus
  Ann: female, child of Cora
  Gus: male
  """

test "relatives are grouped by generation with --by-generation, and not without it" with scenarios {
  with_tool(() => {
    scenarios.write_file("f.tree", four_generations)
    expect run_command("f.tree --by-generation -q 'parent+ or child of Ann'") == CommandResult {
      stdout: """
        parent+ or child of Ann: 3 people
          generation 2: 1 person
            Gus
              Ann > mother Cora > father Gus
          generation 1: 1 person
            Cora
              Ann > mother Cora
          generation -1: 1 person
            Tess
              Ann > daughter Tess

        """,
    }

    expect run_command("f.tree -q 'parent+ or child of Ann'") == CommandResult {
      stdout: """
        parent+ or child of Ann: 3 people
          Tess
            Ann > daughter Tess
          Cora
            Ann > mother Cora
          Gus
            Ann > mother Cora > father Gus

        """,
    }

    expect run_command("--help").stdout.contains("--by-generation")
  })
}

test "--by-generation groups the answers at the prompt" with scenarios {
  with_tool(() => {
    process = start_command("tree base --by-generation", has_terminal: true)
    expect becomes_true(1s, () => process.terminal_output().contains("> "))
    process.type_text("mother of Cy\r")
    expect becomes_true(1s, () => process.terminal_output().contains("  generation 1: 1 person"))
    process.type_text("quit\r")
    expect process.wait_for_exit(1s) == 0
  })
}

test "--by-generation changes nothing but a list of relatives" with scenarios {
  terms = "ancestor = parent+\ndescendant = child+\n"
  questions = "between Tess and Gus\nancestor of Zed\nancestor of Ann\n"
  expect run_on(four_generations, terms, input: questions, options: "--by-generation")
    == CommandResult {
      exit_code: 1,
      stdout: """
        what Gus is to Tess: 1 term
          ancestor
            Tess > mother Ann > mother Cora > father Gus
        what Tess is to Gus: 1 term
          descendant
            Gus > daughter Cora > daughter Ann > daughter Tess
        ancestor of Ann: 2 people
          generation 2: 1 person
            Gus
              Ann > mother Cora > father Gus
          generation 1: 1 person
            Cora
              Ann > mother Cora

        """,
      stderr: "kin: line 2: nobody in the tree is named Zed\n",
    }

  others = "people\nterms\nhelp\n"
  expect run_on(four_generations, terms, input: others, options: "--by-generation")
    == run_on(four_generations, terms, input: others)
}

test "under a heading, relatives keep their order, labels and notes" with scenarios {
  with_tool(() => {
    scenarios.write_file(
      "f.tree",
      """
        Ivy: female, child of Cora and ?
        Tess: female, child of Bob
        Hugh: male, child of Gus and Hazel
        Ann: female, child of Cora and Dan
        Bob: male, child of Cora and Dan
        Max: male, child of Hugh
        Cora: female, child of Gus and Gwen
        Dan: male
        Gus: male
        Gwen: female
        Hazel: female
        """,
    )
    scenarios.write_file("t.kin", "mothers-kin = parent[female].parent*.child*\n")

    expect run_command("--by-generation f.tree t.kin -q 'mothers-kin of Ann'") == CommandResult {
      stdout: """
        mothers-kin of Ann: 8 people
          generation 2: 2 people
            Gus
              Ann > mother Cora > father Gus
            Gwen
              Ann > mother Cora > mother Gwen
          generation 1: 2 people
            Hugh (half)
              Ann > mother Cora > father Gus > son Hugh  [Cora and Hugh are half siblings]
            Cora
              Ann > mother Cora
          generation 0: 3 people
            Ivy (uncertain)
              Ann > mother Cora > daughter Ivy  [Ann and Ivy may be full or half siblings]
            Bob (full)
              Ann > mother Cora > son Bob  [Ann and Bob are full siblings]
            Max (half)
              Ann > mother Cora > father Gus > son Hugh > son Max  [Cora and Hugh are half siblings]
          generation -1: 1 person
            Tess (full)
              Ann > mother Cora > son Bob > daughter Tess  [Ann and Bob are full siblings]

        """,
    }
  })
}

test "a spouse is in my generation, a lone generation has a heading, and an empty answer has none"
    with scenarios {
  tree = """
    Ann: female, married to Leo
    Kim: child of Leo
    Leo: male, child of Pia
    Pia: female, married to Sam
    Sam: male
    """

  questions = """
    spouse.(self or parent.spouse\{0..1} or child) of Ann
    spouse of Ann
    parent of Ann
    """

  expect run_on(tree, input: questions, options: "--by-generation") == CommandResult {
    stdout: """
      spouse.(self or parent.spouse\{0..1} or child) of Ann: 4 people
        generation 1: 2 people
          Pia
            Ann > husband Leo > mother Pia
          Sam
            Ann > husband Leo > mother Pia > husband Sam
        generation 0: 1 person
          Leo
            Ann > husband Leo
        generation -1: 1 person
          Kim
            Ann > husband Leo > child Kim
      spouse of Ann: 1 person
        generation 0: 1 person
          Leo
            Ann > husband Leo
      parent of Ann: nobody

      """,
  }
}

test "generations are in the order of their numbers, not of their digits" with scenarios {
  descendants = List.filled_by(20, i => "P{i + 1}: child of P{i}\n").join("")
  tree = "P0\n{descendants}"
  question = "parent\{9..10} or parent\{2} or child\{2} or child\{9..10} of P10"
  expect run_on(tree, options: "--by-generation -q '{question}'") == CommandResult {
    stdout: """
      parent\{9..10} or parent\{2} or child\{2} or child\{9..10} of P10: 6 people
        generation 10: 1 person
          P0
            P10 > parent P9 > parent P8 > parent P7 > parent P6 > parent P5 > parent P4 > parent P3 > parent P2 > parent P1 > parent P0
        generation 9: 1 person
          P1
            P10 > parent P9 > parent P8 > parent P7 > parent P6 > parent P5 > parent P4 > parent P3 > parent P2 > parent P1
        generation 2: 1 person
          P8
            P10 > parent P9 > parent P8
        generation -2: 1 person
          P12
            P10 > child P11 > child P12
        generation -9: 1 person
          P19
            P10 > child P11 > child P12 > child P13 > child P14 > child P15 > child P16 > child P17 > child P18 > child P19
        generation -10: 1 person
          P20
            P10 > child P11 > child P12 > child P13 > child P14 > child P15 > child P16 > child P17 > child P18 > child P19 > child P20

      """,
  }
}

test "someone in two generations is under one heading, with their usual label and every path" {
  terms = "kin = (parent or parent.parent)[male].child+"
  var session = session_over(twice_married_dan, terms, is_by_generation: true)
  expect session.answer("kin[male] of Ann") == """
    kin[male] of Ann: 1 person
      generation 0: 1 person
        Bob (half)
          Ann > father Dan > son Bob  [Ann and Bob are half siblings]
          Ann > mother Cora > father Gus > daughter Edith > daughter Kate > son Bob  [Cora and Edith are full siblings]

    """
}

test "a filter that drops someone's shortest path changes their heading and label" with scenarios {
  tree = """
    Gus: male
    Gwen: female
    Cora: female, child of Gus and Gwen
    Edith: female, child of Gus and Gwen
    Kate: female, child of Edith
    Dan: male
    Ann: female, child of Cora and Dan
    Bob: male, child of Kate and Dan
    """

  terms = "kin = parent+[male].child+\n"
  questions = """
    kin of Ann
    kin[generation -1] of Ann
    """

  expect run_on(tree, terms, questions, "--by-generation") == CommandResult {
    stdout: """
      kin of Ann: 3 people
        generation 1: 1 person
          Edith (full)
            Ann > mother Cora > father Gus > daughter Edith  [Cora and Edith are full siblings]
        generation 0: 2 people
          Kate (full)
            Ann > mother Cora > father Gus > daughter Edith > daughter Kate  [Cora and Edith are full siblings]
          Bob (half)
            Ann > father Dan > son Bob  [Ann and Bob are half siblings]
            Ann > mother Cora > father Gus > daughter Edith > daughter Kate > son Bob  [Cora and Edith are full siblings]
      kin[generation -1] of Ann: 1 person
        generation -1: 1 person
          Bob (full)
            Ann > mother Cora > father Gus > daughter Edith > daughter Kate > son Bob  [Cora and Edith are full siblings]

      """,
  }
}

// Reaches most people by several paths, which often differ in their generation.
fn draw_wide_pattern(edit rng: random.Rng) -> Pattern {
  any_move: Pattern = :either(:move("parent"), :either(:move("child"), :move("spouse")))
  :either(Pattern.draw(edit rng, 1), :repeat(any_move, rng.between(1, 2), rng.between(2, 3)))
}

test "a grouped answer has the model's headings, with the same relatives under each" (seed: u32) {
  var rng = random.new(seed)
  world = World.draw(edit rng)
  subject = rng.below(model.population)
  var session = session_over(world.tree_file(), is_by_generation: true)
  for pattern in [Pattern.draw(edit rng, 2), draw_wide_pattern(edit rng)] {
    expect sorted_answer(edit session, "{pattern.written()} of P{subject}")
      == world.grouped_answer(pattern, subject)
  }
}

// This needs no model, and doesn't care which heading anyone is under.
test "grouping adds headings, and never adds, drops or repeats another line" (seed: u32) {
  var rng = random.new(seed)
  world = World.draw(edit rng)
  question = "{draw_wide_pattern(edit rng).written()} of P{rng.below(model.population)}"
  var plain_session = session_in(world)
  var grouping_session = session_over(world.tree_file(), is_by_generation: true)
  plain = plain_session.answer(question)
  grouped = grouping_session.answer(question)

  kept = grouped.lines().filter(line => not line.starts_with("  generation "))
  expect kept.map(line => line.trim_prefix("  ")).sorted() == plain.lines().sorted()
}
