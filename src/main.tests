// These tests run the real main on a simulated machine.
import server/scenarios { CommandResult, becomes_true, run_command, start_command }

// Runs the scene on a machine that has these files, and no others.
pub fn with_files(files: [(Str, [u8])], scene: fn()) {
  scenarios.run(main, autostart: false, files: files, scene)
}

// Runs the scene on a machine that has a small tree, some terms and two faulty files.
pub fn with_tool(scene: fn()) {
  with_files(
    [
      (
        "tree",
        "Ada: female\nBen: male\nCy: male, child of Ada and Ben\nDi: female, child of Ada\n",
      ),
      ("base", "mother = parent[female]\n"),
      ("more", "sister = mother.child[female]\n"),
      ("loop", "A: child of B\nB: child of A\n"),
      ("latin", [0xe9]),
    ],
    scene,
  )
}

// Runs main on the files f.tree and t.kin, with `input` as its standard input.
pub fn run_on(tree: Str, terms: Str = "", input: Str = "", options: Str = "") -> CommandResult {
  var ran = CommandResult {}
  with_files([("f.tree", tree), ("t.kin", terms)], () => {
    ran = run_command("f.tree t.kin {options}", input)
  })

  ran
}

pub const mother_of_cy = "mother of Cy: 1 person\n  Ada\n    Cy > mother Ada\n"

test "questions come from the command line, or else from standard input" with scenarios {
  with_tool(() => {
    expect run_command("tree base -q 'mother of Cy'", input: "ignored")
      == CommandResult { stdout: mother_of_cy }
    expect run_command("tree", input: "mother = parent[female]\r\n\r\nmother of Cy")
      == CommandResult { stdout: mother_of_cy }
    expect run_command("tree base") == CommandResult {}
    expect run_command("--help").stdout.contains("usage")
  })
}

test "a file of terms can build on an earlier one, but not a later one" with scenarios {
  with_tool(() => {
    expect run_command("tree base more -q 'sister of Cy'").stdout.contains("Di (uncertain)")
    expect run_command("tree more base") == CommandResult {
      exit_code: 1,
      stderr: "kin: more:1: \"mother\" isn't a step or an earlier term\n",
    }
  })
}

test "a wrong question is reported, and the next is still answered" with scenarios {
  with_tool(() => {
    mistake = "nobody in the tree is named Zed\n"
    expect run_command("tree base", input: "mother of Zed\nmother of Cy\n")
      == CommandResult { exit_code: 1, stdout: mother_of_cy, stderr: "kin: line 1: {mistake}" }
    expect run_command("tree base -q 'mother of Zed' -q 'mother of Cy'")
      == CommandResult { exit_code: 1, stdout: mother_of_cy, stderr: "kin: question 1: {mistake}" }
  })
}

test "input that can't be read, or a wrong command line, exits with 2" with scenarios {
  with_tool(() => {
    expect run_command(each("x", "tree x"))
      == CommandResult { exit_code: 2, stderr: "kin: \"x\": no such file or folder\n" }
    expect run_command("latin").exit_code == 2
    expect run_command("tree", input: [0xe9]).exit_code == 2
    expect run_command("").exit_code == 2
  })
}

test "nothing is answered after quit" with scenarios {
  with_tool(() => {
    expect run_command("tree base", input: "quit\nmother of Cy\n") == CommandResult {}
    expect run_command("tree base -q quit -q 'mother of Cy'") == CommandResult {}
  })
}

test "at a terminal, it prompts, survives a mistake and recalls an earlier line" with scenarios {
  with_tool(() => {
    process = start_command("tree", has_terminal: true)
    for (keys, shown) in [
      ("", "> "),
      ("mother of Cy\r", "\"mother\" isn't a step or an earlier term"),
      ("mother = parent[female]\r", "[female]"),
      ("\u{1b}[A\u{1b}[A\r", "Cy > mother Ada"),
    ] {
      process.type_text(keys)
      expect becomes_true(1s, () => process.terminal_output().contains(shown))
    }

    process.type_text(each("quit\r", "\u{4}"))
    expect process.wait_for_exit(1s) == 0
  })
}

test "a terminal that can't edit lines still gets answers" with scenarios {
  with_tool(() => {
    process = start_command("TERM=dumb tree base", has_terminal: true)
    process.type_text("mother of Cy\rquit\r")
    expect process.wait_for_exit(1s) == 0
    expect process.terminal_output().contains("Cy > mother Ada")
  })
}

test "a reader that goes away ends the tool with 141" with scenarios {
  with_tool(() => {
    process = start_command("tree -q 'parent of Cy'")
    process.close_output()
    expect process.wait_for_exit(1m) == 141
  })
}

const four_generations = """
  Tess: female, child of Ann
  Cora: female, child of Gus
  Ann: female, child of Cora
  Gus: male
  """

test "relatives are grouped by generation, but only with the option" with scenarios {
  with_tool(() => {
    scenarios.write_file("f.tree", four_generations)
    expect run_command("f.tree --by-generation -q 'parent+ or child of Ann'") == CommandResult {
      stdout: """
        parent+ or child of Ann: 3 people
          generation 2: 1 person
            Gus
              Ann > mother Cora > father Gus
          generation 1: 1 person
            Cora
              Ann > mother Cora
          generation -1: 1 person
            Tess
              Ann > daughter Tess

        """,
    }

    expect run_command("f.tree -q 'parent+ or child of Ann'") == CommandResult {
      stdout: """
        parent+ or child of Ann: 3 people
          Tess
            Ann > daughter Tess
          Cora
            Ann > mother Cora
          Gus
            Ann > mother Cora > father Gus

        """,
    }

    expect run_command("--help").stdout.contains("--by-generation")
  })
}

test "under a heading, relatives keep their order, labels and notes" with scenarios {
  with_tool(() => {
    scenarios.write_file(
      "f.tree",
      """
        Ivy: female, child of Cora and ?
        Tess: female, child of Bob
        Hugh: male, child of Gus and Hazel
        Ann: female, child of Cora and Dan
        Bob: male, child of Cora and Dan
        Max: male, child of Hugh
        Cora: female, child of Gus and Gwen
        Dan: male
        Gus: male
        Gwen: female
        Hazel: female
        """,
    )
    scenarios.write_file("t.kin", "mothers-kin = parent[female].parent*.child*\n")

    expect run_command("--by-generation f.tree t.kin -q 'mothers-kin of Ann'") == CommandResult {
      stdout: """
        mothers-kin of Ann: 8 people
          generation 2: 2 people
            Gus
              Ann > mother Cora > father Gus
            Gwen
              Ann > mother Cora > mother Gwen
          generation 1: 2 people
            Hugh (half)
              Ann > mother Cora > father Gus > son Hugh  [Cora and Hugh are half siblings]
            Cora
              Ann > mother Cora
          generation 0: 3 people
            Ivy (uncertain)
              Ann > mother Cora > daughter Ivy  [Ann and Ivy may be full or half siblings]
            Bob (full)
              Ann > mother Cora > son Bob  [Ann and Bob are full siblings]
            Max (half)
              Ann > mother Cora > father Gus > son Hugh > son Max  [Cora and Hugh are half siblings]
          generation -1: 1 person
            Tess (full)
              Ann > mother Cora > son Bob > daughter Tess  [Ann and Bob are full siblings]

        """,
    }
  })
}

test "a spouse step counts nothing, a lone generation has a heading, and nobody has none"
    with scenarios {
  tree = """
    Ann: female, married to Leo
    Kim: child of Leo
    Leo: male, child of Pia
    Pia: female, married to Sam
    Sam: male
    """

  questions = """
    spouse.(self or parent.spouse\{0..1} or child) of Ann
    spouse of Ann
    parent of Ann
    """

  expect run_on(tree, input: questions, options: "--by-generation") == CommandResult {
    stdout: """
      spouse.(self or parent.spouse\{0..1} or child) of Ann: 4 people
        generation 1: 2 people
          Pia
            Ann > husband Leo > mother Pia
          Sam
            Ann > husband Leo > mother Pia > husband Sam
        generation 0: 1 person
          Leo
            Ann > husband Leo
        generation -1: 1 person
          Kim
            Ann > husband Leo > child Kim
      spouse of Ann: 1 person
        generation 0: 1 person
          Leo
            Ann > husband Leo
      parent of Ann: nobody

      """,
  }
}

test "generations are in the order of their numbers, not of their digits" with scenarios {
  descendants = List.filled_by(20, i => "P{i + 1}: child of P{i}\n").join("")
  tree = "P0\n{descendants}"
  question = "parent\{9..10} or parent\{2} or child\{2} or child\{9..10} of P10"
  expect run_on(tree, options: "--by-generation -q '{question}'") == CommandResult {
    stdout: """
      parent\{9..10} or parent\{2} or child\{2} or child\{9..10} of P10: 6 people
        generation 10: 1 person
          P0
            P10 > parent P9 > parent P8 > parent P7 > parent P6 > parent P5 > parent P4 > parent P3 > parent P2 > parent P1 > parent P0
        generation 9: 1 person
          P1
            P10 > parent P9 > parent P8 > parent P7 > parent P6 > parent P5 > parent P4 > parent P3 > parent P2 > parent P1
        generation 2: 1 person
          P8
            P10 > parent P9 > parent P8
        generation -2: 1 person
          P12
            P10 > child P11 > child P12
        generation -9: 1 person
          P19
            P10 > child P11 > child P12 > child P13 > child P14 > child P15 > child P16 > child P17 > child P18 > child P19
        generation -10: 1 person
          P20
            P10 > child P11 > child P12 > child P13 > child P14 > child P15 > child P16 > child P17 > child P18 > child P19 > child P20

      """,
  }
}

test "only a list of relatives is grouped" with scenarios {
  terms = "ancestor = parent+\ndescendant = child+\n"
  questions = "between Tess and Gus\nancestor of Zed\nancestor of Ann\n"
  expect run_on(four_generations, terms, input: questions, options: "--by-generation")
    == CommandResult {
      exit_code: 1,
      stdout: """
        what Gus is to Tess: 1 term
          ancestor
            Tess > mother Ann > mother Cora > father Gus
        what Tess is to Gus: 1 term
          descendant
            Gus > daughter Cora > daughter Ann > daughter Tess
        ancestor of Ann: 2 people
          generation 2: 1 person
            Gus
              Ann > mother Cora > father Gus
          generation 1: 1 person
            Cora
              Ann > mother Cora

        """,
      stderr: "kin: line 2: nobody in the tree is named Zed\n",
    }

  others = "people\nterms\nhelp\n"
  expect run_on(four_generations, terms, input: others, options: "--by-generation")
    == run_on(four_generations, terms, input: others)
}

test "answers at the prompt are grouped too" with scenarios {
  with_tool(() => {
    process = start_command("tree base --by-generation", has_terminal: true)
    expect becomes_true(1s, () => process.terminal_output().contains("> "))
    process.type_text("mother of Cy\r")
    expect becomes_true(1s, () => process.terminal_output().contains("  generation 1: 1 person"))
    process.type_text("quit\r")
    expect process.wait_for_exit(1s) == 0
  })
}
