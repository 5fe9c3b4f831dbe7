import random
import server/scenarios { CommandResult, run_command }
import ./family { missing_colon, mistake_in, parse }
import ./main { run_on, with_tool }
import ./tree { Person }

test "names are found whatever their case, spacing and way of writing accents" {
  family = parse("Ada\nZoë of Arc")
  expect family.find(" zoe\u{308}  of ARC") == 1
  expect family.find("Zoe of Arc") fails Mistake {
    message: "nobody in the tree is named Zoe of Arc",
  }
}

test "every letter of every script is found in either case" {
  for code in 0..=0x10ffff {
    letter = Char.of(u32(code)) else continue
    if not unicode.is_lower(letter) and not unicode.is_upper(letter) { continue }
    name = "x{letter}x"
    family = parse(name)
    expect family.find(unicode.upper(name)) == 0 and family.find(unicode.lower(name)) == 0
  }
}

test "each kind of i is one letter, however it's typed, and every other accent counts" {
  kinds_of_i = ["I", "i", "İ", "ı", "I\u{307}", "i\u{307}"]
  letters = [kinds_of_i[..], ["z", "Z"][..], ["ż", "Z\u{307}"][..]]

  // Unicode puts the two that go underneath before a dot above.
  accents = ["", "\u{301}", "\u{308}", "\u{301}\u{307}", "\u{323}", "\u{328}"]
  var groups = List<List<Text>>()
  for ways in letters {
    for accent in accents {
      typed = ways.map(way => "{way}{accent}l{way}")
      groups.push(typed.flat_map(name => [name, unicode.nfc(name), unicode.nfd(name)]))
    }
  }

  family = parse(groups.map(names => names[0]).join("\n"))
  for id, names in groups {
    for name in names { expect (name, family.find(name)) == (name, id) }
  }
}

test "a Turkish name is found in another case, and prints as it was written" with scenarios {
  tree = "Ayşe Yıldız: female\nİpek: child of AYŞE YILDIZ\nÍpek\n"
  questions = "child of Ayşe YILDIZ\nparent of ipek\nparent of I\u{307}PEK\nparent of ípek\n"
  expect run_on(tree, input: questions) == CommandResult {
    stdout: """
      child of Ayşe Yıldız: 1 person
        İpek
          Ayşe Yıldız > child İpek
      parent of İpek: 1 person
        Ayşe Yıldız
          İpek > mother Ayşe Yıldız
      parent of İpek: 1 person
        Ayşe Yıldız
          İpek > mother Ayşe Yıldız
      parent of Ípek: nobody

      """,
  }
}

test "two names that only differ in case, or in the dot on an i, are the same name" {
  expect mistake_in("Yıldız: female\nYILDIZ: female\n") == "2: YILDIZ is already on line 1"
  expect mistake_in("Sıla\nSila") == "2: Sila is already on line 1"
  expect mistake_in("Weiß\nWeiss") == "2: Weiss is already on line 1"
}

// Puts one to three invisible characters anywhere in the text.
fn disguised(text: Str, edit rng: random.Rng) -> Text {
  unseen: List<Text> = ["\u{ad}", "\u{200b}", "\u{200c}", "\u{200d}", "\u{2060}", "\u{feff}"]
  var parts = text.char_list().map(c => "{c}")
  for _ in 0..rng.between(1, 3) {
    parts.insert(rng.below(parts.size + 1), unseen[rng.below(6)])
  }

  parts.join("")
}

test "invisible characters never change whom a name means, and it prints as on its own line" (
  seed: u32,
) {
  var rng = random.new(seed)
  spellings: List<Text> = ["Zoë Osborn", " zoe\u{308}  OSBORN "]
  own = disguised("Zoë Osborn", edit rng)
  other = disguised(spellings[rng.below(2)], edit rng)
  family = parse("A: child of {other} and {disguised("?", edit rng)}\nB: married to {other}\n{own}")

  expect family.tree.people
    == [Person { name: "A", parents: [2] }, Person { name: "B" }, Person { name: own }]
  expect family.tree.neighbors(1, :spouse) == [2] and family.find(other) == 2
  expect family.find(disguised("ZoëOsborn", edit rng)) fails Mistake { .. }
  expect mistake_in("A\n{own}\n{other}").ends_with(" is already on line 2")
}

test "a term may have a joiner in it, and a name matches without its invisible characters"
    with scenarios {
  with_tool(() => {
    cousin = "عمه\u{200c}زاده"
    scenarios.write_file("persian", "{cousin} = parent[male].parent.child[female].child\n")
    scenarios.write_file(
      "people",
      """
        Gus: male
        Dan: male, child of Gus
        Cora: female, child of Gus
        Ann: female, child of Dan
        Ali\u{200c}reza: male, child of Co\u{ad}ra
        """,
    )

    expect run_command("people persian", input: "{cousin} of An\u{200b}n\nparent of Alireza\n")
      == CommandResult {
        stdout: """
          {cousin} of Ann: 1 person
            Ali\u{200c}reza (uncertain)
              Ann > father Dan > father Gus > daughter Cora > son Ali\u{200c}reza  [Dan and Cora may be full or half siblings]
          parent of Ali\u{200c}reza: 1 person
            Cora
              Ali\u{200c}reza > mother Cora

          """,
      }
  })
}

test "two names that only differ invisibly are the same name" with scenarios {
  with_tool(() => {
    scenarios.write_file("twice", "Ann: female\n\u{feff}Ann: female\n")
    expect run_command("twice", input: "people\n")
      == CommandResult { exit_code: 1, stderr: "kin: twice:2: \u{feff}Ann is already on line 1\n" }
  })
}

test "invisible characters don't make a name, or hide a forgotten colon" (seed: u32) {
  var rng = random.new(seed)
  for blank in ["", " ", "?"] {
    name = disguised(blank, edit rng)
    expect mistake_in("A\n{name}") == "2: expected a name"
    expect mistake_in("A\n{name}: male") == "2: expected a name"
    expect parse("A").find(name) fails Mistake { message: "expected a name" }
  }

  for line in ["Bob male", "Ivy child of A"] {
    expect mistake_in("A\n{disguised(line, edit rng)}") == "2: {missing_colon}"
  }
}
