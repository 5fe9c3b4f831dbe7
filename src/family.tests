import random
import server/scenarios { CommandResult, run_command }
import ./main { run_on, with_tool }

// Returns the first mistake in a tree, after its line number.
pub fn mistake_in(text: Str) -> Text {
  _ = parse(text) catch e { return "{e.line}: {e.message}" }
  "no mistake"
}

test "a line gives a person's facts, and may name people who come later" {
  family = parse("""
    # The Reeds
    Cora  Reed: born -40, child of Ada and Ben, female  # the eldest

    Ada: married to Ben and Dan
    Ben: male, married to Ada
    Dan
    """)

  expect family.tree.people == [
    Person { name: "Cora Reed", sex: :female, born: -40, parents: [1, 2] },
    Person { name: "Ada" },
    Person { name: "Ben", sex: :male },
    Person { name: "Dan" },
  ]
  expect family.tree.neighbors(1, :spouse) == [2, 3] and family.tree.neighbors(3, :spouse) == [1]
}

test "an unknown parent is left out, or written as a question mark" {
  people = parse("A\nB: child of A\nC: child of ? and A\nD: child of ? and ?").tree.people
  expect people.map(person => person.parents) == [[], [0], [0], []]
}

test "a marriage can be written on either line or both, and a child doesn't make one" {
  tree = parse("A: married to B, married to C\nB\nC: married to A\nD: child of B and C").tree
  expect [0, 1, 2, 3].map(id => copy tree.neighbors(id, :spouse)) == [[1, 2], [0], [0], []]
}

test "parents can have any sex, and be born after their child" {
  expect parse("A: male, born 2000\nB: male\nC: born 1900, child of A and B").tree.people[2]
    == Person { name: "C", born: 1900, parents: [0, 1] }
}

test "a file from Windows is read like any other" {
  expect parse("\u{feff}A\r\nB: child of A\r\n").tree.people
    == parse("A\nB: child of A").tree.people
}

test "a tree that makes someone their own ancestor is rejected, with the line that does it" {
  expect mistake_in("A: child of A") == "1: A is their own ancestor: A is a child of A"
  expect mistake_in("Z: child of A\n\nA: child of B\nB: child of Y and A\nY")
    == "3: A is their own ancestor: A is a child of B, who is a child of A"
}

test "a tree with a cycle is rejected before anything is answered" with scenarios {
  with_tool(() => {
    expect run_command("loop -q 'parent of A'") == CommandResult {
      exit_code: 1,
      stderr: "kin: loop:1: A is their own ancestor: A is a child of B, who is a child of A\n",
    }
  })
}

test "a cycle is rejected though the first person only descends from it" with scenarios {
  tree = "Zed: child of Ann\nAnn: child of Bob\nBob: child of Cy and ?\nCy: child of Ann\n"
  expect run_on(tree, options: "-q people") == CommandResult {
    exit_code: 1,
    stderr: "kin: f.tree:2: Ann is their own ancestor: Ann is a child of Bob, who is a child of Cy, who is a child of Ann\n",
  }
}

test "each mistake is reported with its line" {
  expect mistake_in("Ada\nADA") == "2: ADA is already on line 1"
  expect mistake_in("A: child of B") == "1: nobody in the tree is named B"
  expect mistake_in("A\nB\nC\nD: child of A and B and C")
    == "4: nobody can have more than two parents"
  expect mistake_in("A\nB: child of A and a") == "2: the two parents are the same person"
  expect mistake_in("A\nB: child of A and") == "2: expected a name"
  expect mistake_in("A\nB\nC: child of A, child of B") == "3: C's \"child of\" is given twice"
  expect mistake_in("A: male, female") == "1: A's sex is given twice"
  expect mistake_in("A: born 1, born 2") == "1: A's birth year is given twice"
  expect mistake_in("A: born 99999999999999999999") == "1: \"99999999999999999999\" isn't a year"
  expect mistake_in("A: married to A") == "1: A can't be their own spouse"
  expect mistake_in("A: tall")
    == "1: expected female, male, born YEAR, child of NAMES or married to NAMES, not \"tall\""
  expect mistake_in(each(": male", "?")) == "1: expected a name"
  expect mistake_in("A and B")
    == "1: \"A and B\" isn't a name, since it has a comma or the word \"and\""
  expect mistake_in("A, B") == "1: \"A, B\" isn't a name, since it has a comma or the word \"and\""
  expect mistake_in("A\u{1b}[2J") == "1: a name can't have a control character in it"
}

test "a fact is its words alone, or its words, a space and what it takes" {
  wrong = each("born", "born1900", "child of", "married toA", "females", "male A", "Female")
  expect mistake_in("A\nB: {wrong}")
    == "2: expected female, male, born YEAR, child of NAMES or married to NAMES, not \"{wrong}\""
}

pub const missing_colon = "put a colon after the name, as in \"Ivy: female, child of Cora\""

test "a forgotten colon is a mistake, and doesn't turn a child into a name" {
  expect mistake_in("Cora: female\nAnn: child of Cora\nIvy child of Cora\n") == "3: {missing_colon}"
}

test "a line that has a fact's words needs a colon, even if they're part of the name"
    with scenarios {
  with_tool(() => {
    scenarios.write_file("slip", "Cora: female\nAnn: child of Cora\nIvy child of Cora\n")
    expect run_command("slip", input: "child of Cora\n") == CommandResult {
      exit_code: 1,
      stderr: "kin: slip:3: put a colon after the name, as in \"Ivy: female, child of Cora\"\n",
    }

    scenarios.write_file(
      "names",
      "Cora Osborn\nTom Male\nFirst child of Cora:\nZed: child of First child of Cora\n",
    )
    expect run_command("names", input: "people\nparent of Zed\n") == CommandResult {
      stdout: """
        Cora Osborn
        Tom Male
        First child of Cora
        Zed
        parent of Zed: 1 person
          First child of Cora
            Zed > parent First child of Cora

        """,
    }
  })
}

test "no facts are taken for part of a name, whatever stands in for the colon" (seed: u32) {
  var rng = random.new(seed)
  all_facts: List<Text> = [
    if rng.chance(0.5) { "female" } else { "male" },
    "born {rng.between(-99, 2000)}",
    if rng.chance(0.5) { "child of A" } else { "child of ? and A" },
    if rng.chance(0.5) { "married to B" } else { "married to A and B" },
  ]

  facts = rng.sample(all_facts, rng.between(1, 4)).join(if rng.chance(0.5) { "," } else { ", " })
  for space in [" ", "  ", "\t", "\u{a0}"] {
    rest = "{facts.replace(" ", space)}{if rng.chance(0.5) { " # source: a letter" } else { "" }}"
    expect mistake_in("A\nB\nIvy Reed: {rest}") == "no mistake"
    for slip in [space, ",", ", ", ";", "; ", ".", " - "] {
      expect mistake_in("A\nB\nIvy Reed{slip}{rest}") == "3: {missing_colon}"
    }
  }
}

test "a fact's words need a colon wherever they come in a name" {
  name = each("male", "born Ivy", "Ivy child of", "Bob (male)", "Ivy married to")
  expect mistake_in(name) == "1: {missing_colon}"
  expect parse("{name}:").tree.people == [Person { name }]
}

test "a name needs no colon if it only has part of a fact's words, or has them in capitals" {
  name = each(
    "Osborn",
    "Tom Male",
    "Tamale",
    "females",
    "First-born",
    "Stepchild of Cora",
    "Ivy child Of Cora",
    "A child often",
    "Just married",
    "married today",
  )
  expect parse(name).tree.people == [Person { name }]
}

test "a damaged tree is read or rejected, without a panic" (position: u8, inserted: Text) {
  text = "A: male, born 1\nB: child of A and ?, married to C # note\nC: child of A and B\n"
  at = Int(position) % text.size
  _ = mistake_in(text[..at] + inserted + text[at + 1..])
}
