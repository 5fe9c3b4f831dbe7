// Runs main, to see how lines end in each kind of input, and that messages are safe to print.
import server/scenarios { CommandResult, run_command }
import ./main { mother_of_cy, run_on, with_tool }

table Ending          | text: Str {
  lf                  | "\n"
  cr                  | "\r"
  cr_lf               | "\r\n"
  vertical_tab        | "\u{b}"
  form_feed           | "\u{c}"
  next_line           | "\u{85}"
  line_separator      | "\u{2028}"
  paragraph_separator | "\u{2029}"
}

fn with_endings(lines: [Str], endings: [Ending]) -> Text {
  var text = ""
  for i, line in lines { text += "{line}{endings[i].text}" }
  text
}

test "every line of every input is read, however it ends" (endings: [Ending; 4]) with scenarios {
  with_tool(() => {
    people = ["# A family", "Ada: female # a mother", " ", "Cy: child of Ada"]
    terms = ["# English", "up = parent # either", " ", "mother = up[female]"]
    questions = with_endings(["# Who?", "x = mother # hers", "x of Zed", "mother of Cy"], endings)
    scenarios.write_file("people", with_endings(people, endings))
    scenarios.write_file("terms", with_endings(terms, endings))

    mistake = "nobody in the tree is named Zed\n"
    expect run_command("people terms", input: questions)
      == CommandResult { exit_code: 1, stdout: mother_of_cy, stderr: "kin: line 3: {mistake}" }
    expect run_command("people terms -q '{questions}'")
      == CommandResult { exit_code: 1, stdout: mother_of_cy, stderr: "kin: question 1: {mistake}" }
    expect run_command("people terms terms").stderr == "kin: terms:2: \"up\" is already defined\n"
  })
}

test "an empty line counts in a message's line number, whatever ends it and the line before"
    with scenarios {
  with_tool(() => {
    mistake = "nobody in the tree is named Zed\n"
    for first in Ending.all {
      for second in Ending.all {
        breaks = "{first.text}{second.text}"
        line = if breaks == "\r\n" { 2 } else { 3 }
        scenarios.write_file("people", "Ada{breaks}Cy: child of Zed")
        expect run_command("people").stderr == "kin: people:{line}: {mistake}"
        expect run_command("tree", input: "# Who?{breaks}parent of Zed").stderr
          == "kin: line {line}: {mistake}"
      }
    }
  })
}

test "a comment ends at a carriage return, and at a line break in --ask" with scenarios {
  with_tool(() => {
    scenarios.write_file("mac", "# English\rmother = parent[female]\r")
    expect run_command("tree mac -q 'between Cy and Ada'").stdout
      .starts_with("what Ada is to Cy: 1 term\n")
    expect run_command("tree base -q '# Who?\nmother of Cy'")
      == CommandResult { stdout: mother_of_cy }
  })
}

test "a soft line break ends a line and its comment" with scenarios {
  tree = "Cora: female # the eldest\u{2028}Ann: child of Cora\nDan\u{b}Ivy: child of Cora\u{2029}"
    + "Eve: child of Cora\u{c}Bob: child of Cora\u{85}Max\n"
  terms = "# terms\u{2028}kid = child\u{b}mum = parent[female]\n"
  questions = "kid of Cora # all\u{2028}mum of Ivy\u{b}people\n"
  expect run_on(tree, terms, input: questions) == CommandResult {
    stdout: """
      kid of Cora: 4 people
        Ann
          Cora > child Ann
        Ivy
          Cora > child Ivy
        Eve
          Cora > child Eve
        Bob
          Cora > child Bob
      mum of Ivy: 1 person
        Cora
          Ivy > mother Cora
      Cora
      Ann
      Dan
      Ivy
      Eve
      Bob
      Max

      """,
  }
}

test "a soft line break counts in a message's line number" with scenarios {
  tree = "Cora\r\nDan\u{2028}Ivy: child of Zed\n"
  expect run_on(tree, input: "people\n")
    == CommandResult { exit_code: 1, stderr: "kin: f.tree:3: nobody in the tree is named Zed\n" }
}

const expected_fact = "expected female, male, born YEAR, child of NAMES or married to NAMES"

test "a mistake shows an escape by its code, and doesn't turn the terminal red" with scenarios {
  with_tool(() => {
    scenarios.write_file("year", "Ann: born \u{1b}[31m\n")
    expect run_command("year", input: "people\n")
      == CommandResult { exit_code: 1, stderr: "kin: year:1: \"U+001B[31m\" isn't a year\n" }

    scenarios.write_file("fact", "Ann: \u{1b}[31mfemale\n")
    expect run_command("fact").stderr == "kin: fact:1: {expected_fact}, not \"U+001B[31mfemale\"\n"
  })
}

test "an escape in a file's name is shown harmlessly, whether the file has a mistake or is missing"
    with scenarios {
  with_tool(() => {
    scenarios.write_file("\u{1b}[31m", "?")
    expect run_command("'\u{1b}[31m'").stderr == "kin: \\x1b[31m:1: expected a name\n"
    expect run_command("'\u{1b}[32m'").stderr == "kin: \"\\x1b[32m\": no such file or folder\n"
  })
}

// Returns what's printed for a tree, a file of terms and questions that each have `stray` at `at`.
fn mistakes_with(stray: Char, at: Int) -> List<Text> {
  damaged = [
    "Ann: female, born 1970, child of ? and ?, married to Bob # a note\nBob",
    "kid = (child or self)\{1..2}[male, generation -1] except spouse",
    "child[male] of Ada\nbetween Ada and Cy\nkid = child+",
  ].map(text => "{text[..at % text.size]}{stray}{text[at % text.size..]}")

  scenarios.write_file("people", damaged[0])
  scenarios.write_file("terms", damaged[1])
  [
    run_command("people").stderr,
    run_command("tree terms").stderr,
    run_command("tree", input: damaged[2]).stderr,
  ]
}

test "wherever a control character is, a message shows it by its code or leaves it out" (
  choice: u8,
  at: u8,
) with scenarios {
  controls = List
    .filled_by(0x2100, code => Char.of(u32(code)) else panic("it's a character"))
    .filter(c => c.is_unsafe_to_print() and not c.is_space())
  stray = controls[Int(choice) % controls.size]
  with_tool(() => {
    for message in mistakes_with(stray, at) {
      expect not message.trim_suffix("\n").chars.any(c => c.is_unsafe_to_print())
      expect message.is_empty()
        or message.contains("U+{Int(stray).hex(4).upper_ascii()}")
        or message.contains("a name can't have a control character in it")
        or message.contains("expected a question")
        or message.contains("expected two names")
        or message == "kin: terms:1: an expression can't have \"-\" in it\n"  // It split "-1".
    }
  })
}
