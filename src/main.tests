// The command line, standard input, the prompt and the exit codes. These tests, and others that
// use the helpers here, run the real main on a simulated machine.
import server/scenarios { CommandResult, becomes_true, run_command, start_command }

// Runs the scene on a machine that has these files, and no others.
pub fn with_files(files: [(Str, [u8])], scene: fn()) {
  scenarios.run(main, autostart: false, files: files, scene)
}

// Runs the scene on a machine that has a small tree, some terms and two faulty files.
pub fn with_tool(scene: fn()) {
  with_files(
    [
      (
        "tree",
        "Ada: female\nBen: male\nCy: male, child of Ada and Ben\nDi: female, child of Ada\n",
      ),
      ("base", "mother = parent[female]\n"),
      ("more", "sister = mother.child[female]\n"),
      ("loop", "A: child of B\nB: child of A\n"),
      ("latin", [0xe9]),
    ],
    scene,
  )
}

// Runs main on the files f.tree and t.kin, with `input` as its standard input.
pub fn run_on(tree: Str, terms: Str = "", input: Str = "", options: Str = "") -> CommandResult {
  var ran = CommandResult {}
  with_files([("f.tree", tree), ("t.kin", terms)], () => {
    ran = run_command("f.tree t.kin {options}", input)
  })

  ran
}

pub const mother_of_cy = "mother of Cy: 1 person\n  Ada\n    Cy > mother Ada\n"

test "questions come from the command line, or else from standard input" with scenarios {
  with_tool(() => {
    expect run_command("tree base -q 'mother of Cy'", input: "ignored")
      == CommandResult { stdout: mother_of_cy }
    expect run_command("tree", input: "mother = parent[female]\r\n\r\nmother of Cy")
      == CommandResult { stdout: mother_of_cy }
    expect run_command("tree base") == CommandResult {}
    expect run_command("--help").stdout.contains("usage")
  })
}

test "a file of terms can build on an earlier one, but not a later one" with scenarios {
  with_tool(() => {
    expect run_command("tree base more -q 'sister of Cy'").stdout.contains("Di (uncertain)")
    expect run_command("tree more base") == CommandResult {
      exit_code: 1,
      stderr: "kin: more:1: \"mother\" isn't a step or an earlier term\n",
    }
  })
}

test "a wrong question is reported, and the next is still answered" with scenarios {
  with_tool(() => {
    mistake = "nobody in the tree is named Zed\n"
    expect run_command("tree base", input: "mother of Zed\nmother of Cy\n")
      == CommandResult { exit_code: 1, stdout: mother_of_cy, stderr: "kin: line 1: {mistake}" }
    expect run_command("tree base -q 'mother of Zed' -q 'mother of Cy'")
      == CommandResult { exit_code: 1, stdout: mother_of_cy, stderr: "kin: question 1: {mistake}" }
  })
}

test "nothing is answered after quit" with scenarios {
  with_tool(() => {
    expect run_command("tree base", input: "quit\nmother of Cy\n") == CommandResult {}
    expect run_command("tree base -q quit -q 'mother of Cy'") == CommandResult {}
  })
}

const mothers_line = "Gwen: female\nCora: female, child of Gwen\nAnn: female, child of Cora\n"

test "a definition on standard input follows the files' terms, and can't replace one"
    with scenarios {
  with_files(
    [
      ("f.tree", mothers_line),
      ("a.kin", "mother = parent[female]  # by birth\n"),
      ("b.kin", "granny = mother.mother\n"),
    ],
    () => {
      questions = """
        kid = child
        mother = child
        terms
        between Ann and Cora
        granny of Ann
        quit
        kid of Gwen
        """

      expect run_command("f.tree a.kin b.kin", input: questions) == CommandResult {
        exit_code: 1,
        stdout: """
          mother = parent[female]
          granny = mother.mother
          kid = child
          what Cora is to Ann: 1 term
            mother
              Ann > mother Cora
          what Ann is to Cora: 1 term
            kid
              Cora > daughter Ann
          granny of Ann: 1 person
            Gwen
              Ann > mother Cora > mother Gwen

          """,
        stderr: "kin: line 2: \"mother\" is already defined\n",
      }
    },
  )
}

test "each --ask is read a line at a time, until any line says quit" with scenarios {
  options = "-q 'kid = child # hers\nkid of Gwen' --ask 'between Ann and ann\nkid of Cora' "
    + "-q 'quit\nkid of Ann' -q people"
  expect run_on(mothers_line, input: "parent of Ann\n", options: options) == CommandResult {
    exit_code: 1,
    stdout: """
      kid of Gwen: 1 person
        Cora
          Gwen > daughter Cora
      kid of Cora: 1 person
        Ann
          Cora > daughter Ann

      """,
    stderr: "kin: question 2: expected two different people\n",
  }
}

test "nothing is answered if a file of terms is missing" with scenarios {
  with_files([("f.tree", mothers_line)], () => {
    expect run_command("f.tree missing.kin -q people")
      == CommandResult { exit_code: 2, stderr: "kin: \"missing.kin\": no such file or folder\n" }
  })
}

test "input that can't be read, or a wrong command line, exits with 2" with scenarios {
  with_tool(() => {
    expect run_command(each("x", "tree x"))
      == CommandResult { exit_code: 2, stderr: "kin: \"x\": no such file or folder\n" }
    expect run_command("latin").exit_code == 2
    expect run_command("tree", input: [0xe9]).exit_code == 2
    expect run_command("").exit_code == 2
  })
}

test "at a terminal, it prompts, survives a mistake and recalls an earlier line" with scenarios {
  with_tool(() => {
    process = start_command("tree", has_terminal: true)
    for (keys, shown) in [
      ("", "> "),
      ("mother of Cy\r", "\"mother\" isn't a step or an earlier term"),
      ("mother = parent[female]\r", "[female]"),
      ("\u{1b}[A\u{1b}[A\r", "Cy > mother Ada"),
    ] {
      process.type_text(keys)
      expect becomes_true(1s, () => process.terminal_output().contains(shown))
    }

    process.type_text(each("quit\r", "\u{4}"))
    expect process.wait_for_exit(1s) == 0
  })
}

test "a terminal that can't edit lines still gets answers" with scenarios {
  with_tool(() => {
    process = start_command("TERM=dumb tree base", has_terminal: true)
    process.type_text("mother of Cy\rquit\r")
    expect process.wait_for_exit(1s) == 0
    expect process.terminal_output().contains("Cy > mother Ada")
  })
}

test "a reader that goes away ends the tool with 141" with scenarios {
  with_tool(() => {
    process = start_command("tree -q 'parent of Cy'")
    process.close_output()
    expect process.wait_for_exit(1m) == 141
  })
}
