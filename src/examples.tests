// Runs main on the files in examples/, and on README.md's first example. omaha.tests tries the
// Omaha terms more thoroughly.
import server/scenarios { CommandResult, run_command }
import ./helpers { listed }
import ./main { with_files }

const examples: [(Str, [u8])] = embed "../examples/"

// Returns whom a question finds in the example family, on one line.
fn ask_reeds(terms_file: Str, question: Str) -> Text {
  ran = run_command("reed.tree {terms_file} -q '{question}'")
  expect ran.exit_code == 0
  listed(ran.stdout).join(", ")
}

test "the example cultures group the same family differently" with scenarios {
  with_files(examples, () => {
    expect ask_reeds("english.kin", "cousin of Ann") == "Kate (full), Leo (full), Max (half)"
    expect ask_reeds("english.kin", "second-cousin of Tess") == "Una (half)"
    expect ask_reeds("english.kin", "step-parent of Hugh") == "Gwen"
    expect ask_reeds("iroquois.kin", "cousin of Ann") == "Leo (full), Max (half)"
    expect ask_reeds("iroquois.kin", "mother of Ann") == "Cora, Edith (full)"
    expect ask_reeds("iroquois.kin", "younger-sister of Ann") == "Kate (full)"
  })
}

test "the example terms span any number of generations" with scenarios {
  with_files(examples, () => {
    expect ask_reeds("english.kin", "between Tess and Gus")
      == "ancestor, what Tess is to Gus: 1 term, descendant"
    expect ask_reeds("hawaiian.kin", "brother of Ann") == "Bob (full), Leo (full), Max (half)"
    expect ask_reeds("hawaiian.kin", "father of Ann") == "Frank (full), Hugh (half), Dan"
    expect ask_reeds("hawaiian.kin", "grandchild of Hazel") == "Max, Una"
    expect ask_reeds("omaha.kin", "uncle of Bob")
      == "Frank (full), Hugh (half), Leo (full), Max (half)"
    expect ask_reeds("omaha.kin", "mother of Bob") == "Cora, Edith (full), Tess (full), Una (half)"
    expect ask_reeds("omaha.kin", "nephew of Max") == "Bob (half)"
    expect ask_reeds("omaha.kin", "lineage of Ann") == "Dan, Bob (full)"
  })
}

test "in the Omaha example, Tess is Kate's daughter, and Kate is her mother" with scenarios {
  with_files(examples, () => {
    expect ask_reeds("omaha.kin", "daughter of Kate").contains("Tess (full)")
    expect ask_reeds("omaha.kin", "mother of Tess").contains("Kate (full)")
  })
}

test "a half brother by my mother's sister is a half sibling and a full cousin in the examples"
    with scenarios {
  with_files(examples, () => {
    reeds = scenarios.read_file("reed.tree") else panic("it's one of the examples")
    scenarios.write_file("reed.tree", "{reeds}Ned: male, child of Edith and Dan\n")
    expect ask_reeds("iroquois.kin", "sibling of Ann")
      == "Ivy (uncertain), Bob (full), Kate (full), Ned (half)"
    expect ask_reeds("iroquois.kin", "sibling[full] of Ann") == "Bob (full), Kate (full)"
    expect ask_reeds("english.kin", "cousin of Ann")
      == "Kate (full), Leo (full), Max (half), Ned (full)"
  })
}

test "A.B leaves out whom it could only reach by passing through someone twice" with scenarios {
  with_files(examples, () => {
    // Each of these would have to pass through Cora again.
    expect ask_reeds("english.kin", "sibling.mother of Ivy") == ""
    expect ask_reeds("english.kin", "cousin.sibling of Max") == "Ann (half), Bob (half)"
    expect ask_reeds("english.kin", "grandparent.grandchild of Ann")
      == "Kate (full), Leo (full), Max (half)"
    expect ask_reeds("english.kin", "mother except sibling.mother of Ivy") == "Cora"

    // Naming the shorter way brings them back, with everyone else whom that reaches.
    expect ask_reeds("english.kin", "mother or sibling.mother of Ivy") == "Cora"
    expect ask_reeds("english.kin", "cousin or cousin.sibling of Max")
      == "Ivy (half), Ann (half), Bob (half), Kate (half), Leo (half)"
    expect ask_reeds("english.kin", "sibling or grandparent.grandchild of Ann")
      == "Ivy (uncertain), Bob (full), Kate (full), Leo (full), Max (half)"
  })
}

const readme: [u8] = embed "../README.md"

test "the first example in README.md runs as shown" with scenarios {
  text = readme.utf8() else panic("README.md is text")
  [_, _build, _, tree, _, terms, _, asked, _, printed, ..] =
    text.split_text("```\n") else panic("the example has five blocks")

  files = [tree, terms].map(block => {
    (command, rest) = block.cut('\n')
    (
      command.trim_prefix("cat > ").trim_suffix(" <<'END'"),
      (rest else "").trim_suffix("END\n").bytes,
    )
  })

  with_files(files, () => {
    expect run_command(asked.trim_prefix("tmp/main ").trim()) == CommandResult { stdout: printed }
  })
}
