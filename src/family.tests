import random
import server/scenarios { CommandResult, run_command }
import ./main { run_on, with_tool }

fn mistake_in(text: Str) -> Text {
  _ = parse(text) catch e { return "{e.line}: {e.message}" }
  "no mistake"
}

test "a line gives a person's facts, and may name people who come later" {
  family = parse("""
    # The Reeds
    Cora  Reed: born -40, child of Ada and Ben, female  # the eldest

    Ada: married to Ben and Dan
    Ben: male, married to Ada
    Dan
    """)

  expect family.tree.people == [
    Person { name: "Cora Reed", sex: :female, born: -40, parents: [1, 2] },
    Person { name: "Ada" },
    Person { name: "Ben", sex: :male },
    Person { name: "Dan" },
  ]
  expect family.tree.neighbors(1, :spouse) == [2, 3] and family.tree.neighbors(3, :spouse) == [1]
}

test "an unknown parent is left out, or written as a question mark" {
  people = parse("A\nB: child of A\nC: child of ? and A\nD: child of ? and ?").tree.people
  expect people.map(person => person.parents) == [[], [0], [0], []]
}

test "a marriage can be written on either line or both, and a child doesn't make one" {
  tree = parse("A: married to B, married to C\nB\nC: married to A\nD: child of B and C").tree
  expect [0, 1, 2, 3].map(id => copy tree.neighbors(id, :spouse)) == [[1, 2], [0], [0], []]
}

test "parents can have any sex, and be born after their child" {
  expect parse("A: male, born 2000\nB: male\nC: born 1900, child of A and B").tree.people[2]
    == Person { name: "C", born: 1900, parents: [0, 1] }
}

test "a file from Windows is read like any other" {
  expect parse("\u{feff}A\r\nB: child of A\r\n").tree.people
    == parse("A\nB: child of A").tree.people
}

test "names are found whatever their case, spacing and way of writing accents" {
  family = parse("Ada\nZoë of Arc")
  expect family.find(" zoe\u{308}  of ARC") == 1
  expect family.find("Zoe of Arc") fails Mistake {
    message: "nobody in the tree is named Zoe of Arc",
  }
}

test "every letter of every script is found in either case" {
  for code in 0..=0x10ffff {
    letter = Char.of(u32(code)) else continue
    if not unicode.is_lower(letter) and not unicode.is_upper(letter) { continue }
    name = "x{letter}x"
    family = parse(name)
    expect family.find(unicode.upper(name)) == 0 and family.find(unicode.lower(name)) == 0
  }
}

test "each kind of i is one letter, however it's typed, and every other accent counts" {
  kinds_of_i = ["I", "i", "İ", "ı", "I\u{307}", "i\u{307}"]
  letters = [kinds_of_i[..], ["z", "Z"][..], ["ż", "Z\u{307}"][..]]

  // Unicode puts the two that go underneath before a dot above.
  accents = ["", "\u{301}", "\u{308}", "\u{301}\u{307}", "\u{323}", "\u{328}"]
  var groups = List<List<Text>>()
  for ways in letters {
    for accent in accents {
      typed = ways.map(way => "{way}{accent}l{way}")
      groups.push(typed.flat_map(name => [name, unicode.nfc(name), unicode.nfd(name)]))
    }
  }

  family = parse(groups.map(names => names[0]).join("\n"))
  for id, names in groups {
    for name in names { expect (name, family.find(name)) == (name, id) }
  }
}

test "a Turkish name is found in another case, and prints as it was written" with scenarios {
  tree = "Ayşe Yıldız: female\nİpek: child of AYŞE YILDIZ\nÍpek\n"
  questions = "child of Ayşe YILDIZ\nparent of ipek\nparent of I\u{307}PEK\nparent of ípek\n"
  expect run_on(tree, input: questions) == CommandResult {
    stdout: """
      child of Ayşe Yıldız: 1 person
        İpek
          Ayşe Yıldız > child İpek
      parent of İpek: 1 person
        Ayşe Yıldız
          İpek > mother Ayşe Yıldız
      parent of İpek: 1 person
        Ayşe Yıldız
          İpek > mother Ayşe Yıldız
      parent of Ípek: nobody

      """,
  }
}

test "two names that only differ in case, or in the dot on an i, are the same name" {
  expect mistake_in("Yıldız: female\nYILDIZ: female\n") == "2: YILDIZ is already on line 1"
  expect mistake_in("Sıla\nSila") == "2: Sila is already on line 1"
  expect mistake_in("Weiß\nWeiss") == "2: Weiss is already on line 1"
}

test "a tree that makes someone their own ancestor is rejected, with the line that does it" {
  expect mistake_in("A: child of A") == "1: A is their own ancestor: A is a child of A"
  expect mistake_in("Z: child of A\n\nA: child of B\nB: child of Y and A\nY")
    == "3: A is their own ancestor: A is a child of B, who is a child of A"
}

test "a tree with a cycle is rejected before anything is answered" with scenarios {
  with_tool(() => {
    expect run_command("loop -q 'parent of A'") == CommandResult {
      exit_code: 1,
      stderr: "kin: loop:1: A is their own ancestor: A is a child of B, who is a child of A\n",
    }
  })
}

test "a cycle is rejected though the first person only descends from it" with scenarios {
  tree = "Zed: child of Ann\nAnn: child of Bob\nBob: child of Cy and ?\nCy: child of Ann\n"
  expect run_on(tree, options: "-q people") == CommandResult {
    exit_code: 1,
    stderr: "kin: f.tree:2: Ann is their own ancestor: Ann is a child of Bob, who is a child of Cy, who is a child of Ann\n",
  }
}

test "each mistake is reported with its line" {
  expect mistake_in("Ada\nADA") == "2: ADA is already on line 1"
  expect mistake_in("A: child of B") == "1: nobody in the tree is named B"
  expect mistake_in("A\nB\nC\nD: child of A and B and C")
    == "4: nobody can have more than two parents"
  expect mistake_in("A\nB: child of A and a") == "2: the two parents are the same person"
  expect mistake_in("A\nB: child of A and") == "2: expected a name"
  expect mistake_in("A\nB\nC: child of A, child of B") == "3: C's \"child of\" is given twice"
  expect mistake_in("A: male, female") == "1: A's sex is given twice"
  expect mistake_in("A: born 1, born 2") == "1: A's birth year is given twice"
  expect mistake_in("A: born 99999999999999999999") == "1: \"99999999999999999999\" isn't a year"
  expect mistake_in("A: married to A") == "1: A can't be their own spouse"
  expect mistake_in("A: tall")
    == "1: expected female, male, born YEAR, child of NAMES or married to NAMES, not \"tall\""
  expect mistake_in(each(": male", "?")) == "1: expected a name"
  expect mistake_in("A and B")
    == "1: \"A and B\" isn't a name, since it has a comma or the word \"and\""
  expect mistake_in("A, B") == "1: \"A, B\" isn't a name, since it has a comma or the word \"and\""
  expect mistake_in("A\u{1b}[2J") == "1: a name can't have a control character in it"
}

const missing_colon = "put a colon after the name, as in \"Ivy: female, child of Cora\""

test "a forgotten colon is a mistake, and doesn't turn a child into a name" {
  expect mistake_in("Cora: female\nAnn: child of Cora\nIvy child of Cora\n") == "3: {missing_colon}"
}

test "a line that has a fact's words needs a colon, even if they're part of the name"
    with scenarios {
  with_tool(() => {
    scenarios.write_file("slip", "Cora: female\nAnn: child of Cora\nIvy child of Cora\n")
    expect run_command("slip", input: "child of Cora\n") == CommandResult {
      exit_code: 1,
      stderr: "kin: slip:3: put a colon after the name, as in \"Ivy: female, child of Cora\"\n",
    }

    scenarios.write_file(
      "names",
      "Cora Osborn\nTom Male\nFirst child of Cora:\nZed: child of First child of Cora\n",
    )
    expect run_command("names", input: "people\nparent of Zed\n") == CommandResult {
      stdout: """
        Cora Osborn
        Tom Male
        First child of Cora
        Zed
        parent of Zed: 1 person
          First child of Cora
            Zed > parent First child of Cora

        """,
    }
  })
}

test "no facts are taken for part of a name, whatever stands in for the colon" (seed: u32) {
  var rng = random.new(seed)
  all_facts: List<Text> = [
    if rng.chance(0.5) { "female" } else { "male" },
    "born {rng.between(-99, 2000)}",
    if rng.chance(0.5) { "child of A" } else { "child of ? and A" },
    if rng.chance(0.5) { "married to B" } else { "married to A and B" },
  ]

  facts = rng.sample(all_facts, rng.between(1, 4)).join(if rng.chance(0.5) { "," } else { ", " })
  for space in [" ", "  ", "\t", "\u{a0}"] {
    rest = "{facts.replace(" ", space)}{if rng.chance(0.5) { " # source: a letter" } else { "" }}"
    expect mistake_in("A\nB\nIvy Reed: {rest}") == "no mistake"
    for slip in [space, ",", ", ", ";", "; ", ".", " - "] {
      expect mistake_in("A\nB\nIvy Reed{slip}{rest}") == "3: {missing_colon}"
    }
  }
}

test "a fact's words need a colon wherever they come in a name" {
  name = each("male", "born Ivy", "Ivy child of", "Bob (male)", "Ivy married to")
  expect mistake_in(name) == "1: {missing_colon}"
  expect parse("{name}:").tree.people == [Person { name }]
}

test "a name needs no colon if it only has part of a fact's words, or has them in capitals" {
  name = each(
    "Osborn",
    "Tom Male",
    "Tamale",
    "females",
    "First-born",
    "Stepchild of Cora",
    "Ivy child Of Cora",
    "A child often",
    "Just married",
    "married today",
  )
  expect parse(name).tree.people == [Person { name }]
}

// Puts one to three invisible characters anywhere in the text.
fn disguised(text: Str, edit rng: random.Rng) -> Text {
  unseen: List<Text> = ["\u{ad}", "\u{200b}", "\u{200c}", "\u{200d}", "\u{2060}", "\u{feff}"]
  var parts = text.char_list().map(c => "{c}")
  for _ in 0..rng.between(1, 3) {
    parts.insert(rng.below(parts.size + 1), unseen[rng.below(6)])
  }

  parts.join("")
}

test "invisible characters never change whom a name means, and it prints as on its own line" (
  seed: u32,
) {
  var rng = random.new(seed)
  spellings: List<Text> = ["Zoë Osborn", " zoe\u{308}  OSBORN "]
  own = disguised("Zoë Osborn", edit rng)
  other = disguised(spellings[rng.below(2)], edit rng)
  family = parse("A: child of {other} and {disguised("?", edit rng)}\nB: married to {other}\n{own}")

  expect family.tree.people
    == [Person { name: "A", parents: [2] }, Person { name: "B" }, Person { name: own }]
  expect family.tree.neighbors(1, :spouse) == [2] and family.find(other) == 2
  expect family.find(disguised("ZoëOsborn", edit rng)) fails Mistake { .. }
  expect mistake_in("A\n{own}\n{other}").ends_with(" is already on line 2")
}

test "a term may have a joiner in it, and a name matches without its invisible characters"
    with scenarios {
  with_tool(() => {
    cousin = "عمه\u{200c}زاده"
    scenarios.write_file("persian", "{cousin} = parent[male].parent.child[female].child\n")
    scenarios.write_file(
      "people",
      """
        Gus: male
        Dan: male, child of Gus
        Cora: female, child of Gus
        Ann: female, child of Dan
        Ali\u{200c}reza: male, child of Co\u{ad}ra
        """,
    )

    expect run_command("people persian", input: "{cousin} of An\u{200b}n\nparent of Alireza\n")
      == CommandResult {
        stdout: """
          {cousin} of Ann: 1 person
            Ali\u{200c}reza (uncertain)
              Ann > father Dan > father Gus > daughter Cora > son Ali\u{200c}reza  [Dan and Cora may be full or half siblings]
          parent of Ali\u{200c}reza: 1 person
            Cora
              Ali\u{200c}reza > mother Cora

          """,
      }
  })
}

test "two names that only differ invisibly are the same name" with scenarios {
  with_tool(() => {
    scenarios.write_file("twice", "Ann: female\n\u{feff}Ann: female\n")
    expect run_command("twice", input: "people\n")
      == CommandResult { exit_code: 1, stderr: "kin: twice:2: \u{feff}Ann is already on line 1\n" }
  })
}

test "invisible characters don't make a name, or hide a forgotten colon" (seed: u32) {
  var rng = random.new(seed)
  for blank in ["", " ", "?"] {
    name = disguised(blank, edit rng)
    expect mistake_in("A\n{name}") == "2: expected a name"
    expect mistake_in("A\n{name}: male") == "2: expected a name"
    expect parse("A").find(name) fails Mistake { message: "expected a name" }
  }

  for line in ["Bob male", "Ivy child of A"] {
    expect mistake_in("A\n{disguised(line, edit rng)}") == "2: {missing_colon}"
  }
}

test "a damaged tree is read or rejected, without a panic" (position: u8, inserted: Text) {
  text = "A: male, born 1\nB: child of A and ?, married to C # note\nC: child of A and B\n"
  at = Int(position) % text.size
  _ = mistake_in(text[..at] + inserted + text[at + 1..])
}
