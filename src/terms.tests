import server/scenarios
import ./families { abes_family }
import ./main { run_on }
import ./model { Pattern }

fn Terms.bracketed(self, id: NodeId) -> Text {
  match @expressions.nodes[id] {
    :stay => "self"
    :step(step) => step.name
    :sequence(left, right) => "({@bracketed(left)}.{@bracketed(right)})"
    :either(left, right) => "({@bracketed(left)} or {@bracketed(right)})"
    :except(left, right) => "({@bracketed(left)} except {@bracketed(right)})"
    :filtered(inner, :generation(span)) =>
      "{@bracketed(inner)}[generation {shown(span.low)}..{shown(span.high)}]"
    :filtered(inner, filter) => "{@bracketed(inner)}[{filter.word()}]"
    :repeated(inner, counts) => "{@bracketed(inner)}\{{counts.low}..{shown(counts.high)}}"
  }
}

fn shown(end: Int?) -> Text {
  if end is some(number) { "{number}" } else { "" }
}

// Returns the last definition with all its parentheses, or else the mistake.
fn parsed(definitions: Str) -> Text {
  var terms = Terms()
  terms.load(definitions) catch e { return "{e.line}: {e.message}" }
  terms.by_name.values().last().map(term => terms.bracketed(term.root)) else "no terms"
}

test "a dot binds tighter than or and except, which go from left to right" {
  expect parsed("a = parent.child or spouse except self")
    == "(((parent.child) or spouse) except self)"
  expect parsed("a=parent except child or spouse . child")
    == "((parent except child) or (spouse.child))"
  expect parsed("a = parent.(child or spouse)") == "(parent.(child or spouse))"
}

test "filters belong to the part just before them" {
  expect parsed("a = parent.child[male, same-sex][older]")
    == "(parent.child[male][same-sex][older])"
  expect parsed("a = (parent.child)[half]") == "(parent.child)[half]"
  expect parsed("a = (parent.self.(spouse or self.child))[full]").ends_with("[full]")
}

test "repetitions bind as tightly as filters, and the two apply from left to right" {
  expect parsed("a = child.parent[male]+") == `(child.parent[male]{1..})`
  expect parsed("a = parent+[male]*.child") == `(parent{1..}[male]{0..}.child)`
  expect parsed(`a = parent{0}{1000} { 1 .. 03 }{2..}`) == `parent{0..0}{1000..1000}{1..3}{2..}`
}

test "a wrong count's message says what's wrong" {
  for (written, message) in [
    (`{}`, `expected a number, but found "}"`),
    (`{..}`, `expected a number, but found "}"`),
    (`{..2}`, `expected a number before "..", as in {0..2}`),
    (`{1001}`, "1001 is out of bounds, since a count runs from 0 to 1000"),
    (`{-0}`, "-0 has a sign, but a count is just digits, from 0 to 1000"),
    (`{1..+2}`, "+2 has a sign, but a count is just digits, from 0 to 1000"),
    (`{3..2}`, "the range 3..2 is backward, so write 2..3"),
    (`{1,2}`, `expected "}", but found ","`),
    (`{1`, `expected "}", but nothing follows`),
  ] {
    expect parsed("a = child{written}") == "1: {message}"
  }
}

test "a generation is a number or a range, with or without signs and spaces" {
  (written, range) = each(
    (" 2", "2..2"),
    ("+002", "2..2"),
    (" -0", "0..0"),
    (" -1000..+1000", "-1000..1000"),
    ("  -2 .. -1 ", "-2..-1"),
    (" 2..", "2.."),
    ("..-2", "..-2"),
  )
  expect parsed("a = child[generation{written}, male]") == "child[generation {range}][male]"
}

test "a wrong generation's message says what's wrong" {
  bounds = "is out of bounds, since a generation runs from -1000 to 1000"
  mistakes: List<(Text, Text)> = [
    ("", "expected a number, but found \"]\""),
    ("..", "expected a number, but found \"]\""),
    ("two", "expected a number in the digits 0 to 9, but found \"two\""),
    ("٢", "expected a number in the digits 0 to 9, but found \"٢\""),
    ("-1-3", "expected a number in the digits 0 to 9, but found \"-1-3\""),
    ("1001", "1001 {bounds}"),
    ("..-1001", "-1001 {bounds}"),
    ("99999999999999999999", "99999999999999999999 {bounds}"),
    ("1..-1", "the range 1..-1 is backward, so write -1..1"),
    ("1. .2", "expected \"]\", but found \".\""),
  ]

  for (written, message) in mistakes {
    expect parsed("a = child[generation {written}]") == "1: {message}"
  }
}

test "each wrong number is reported, and the next question is still answered" with scenarios {
  ran = run_on(abes_family, input: """
    parent\{3..2} of Ann
    parent\{1001} of Ann
    parent\{} of Ann
    parent\{-1} of Ann
    parent\{..2} of Ann
    +parent of Ann
    parent[generation] of Ann
    parent[generation ..] of Ann
    parent[generation 1..-1] of Ann
    parent[generation 99999999999999999999] of Ann
    parent\{1..1000} of Gus
    """)

  expect ran.stdout == """
    parent\{1..1000} of Gus: 1 person
      Abe
        Gus > father Abe

    """
  expect ran.exit_code == 1 and ran.stderr.contains("line 10") and ran.stderr.lines().size == 10
}

test "a number or a filter's word can name a term, but a signed number can't" {
  name = each("2", "generation", "shortest")
  expect parsed("{name} = child\na = {name}.{name}[generation 2, shortest]")
    == "(child.child[generation 2..2][shortest])"
  token = each("-1", "+1", "..")
  expect parsed("{token} = child") == "1: expected the name of a term, but found \"{token}\""
}

test "terms called 2, generation and shortest aren't mistaken for a count or a filter"
    with scenarios {
  terms = """
    2 = parent[male]
    generation = 2\{2}
    shortest = 2.2.2
    """

  ran = run_on(abes_family, terms, input: """
    generation[generation 2] of Ann
    shortest[shortest] of Ann
    2 \{ 1 .. 2 } of Ann
    """)

  expect ran.stdout == """
    generation[generation 2] of Ann: 1 person
      Gus
        Ann > father Dan > father Gus
    shortest[shortest] of Ann: 1 person
      Abe
        Ann > father Dan > father Gus > father Abe
    2 \{ 1 .. 2 } of Ann: 2 people
      Gus
        Ann > father Dan > father Gus
      Dan
        Ann > father Dan

    """
  expect ran.exit_code == 0 and ran.stderr == ""
}

test "asking whether something is half is a mistake if it never branches" {
  expect parsed("a = {each("parent.child", "(child.parent)", "(parent.spouse.child)")}[half]")
    == "1: [half] has to follow something that goes up to a parent and down to a child, "
      + "as in (parent.child)[half]"
}

// Returns each way of combining one or two simple patterns.
fn small_patterns() -> List<Pattern> {
  simple: List<Pattern> = [
    :stay,
    :move("parent"),
    :move("child"),
    :move("spouse"),
    :then(:move("parent"), :move("child")),
    :then(:move("child"), :move("parent")),
  ]

  var patterns = copy simple
  for left in simple {
    patterns.push(:only(left, "female"))
    for right in simple {
      patterns.append([:then(left, right), :either(left, right), :except(left, right)])
    }
  }

  patterns
}

test "a degree may follow just the patterns that the model says can fork, and other filters any" {
  before: Pattern = each(Pattern.stay, :move("parent"))
  after: Pattern = each(Pattern.stay, :move("child"))
  for middle in small_patterns() {
    pattern: Pattern = :then(:then(before, middle), after)
    for word in model.degrees + model.traits {
      written = "{pattern.written()}[{word}]"
      expect parsed("a = {written}")
        == if model.traits.has(word) or pattern.has_fork() {
          written
        } else {
          "1: [{word}] has to follow something that goes up to a parent and down to a child, "
            + "as in (parent.child)[{word}]"
        }
    }
  }
}

test "a degree may follow a repetition just where it may follow the written-out form" {
  (before, after) =
    each(("self", "self"), ("parent", "self"), ("self", "child"), ("parent", "child"))
  for pattern in small_patterns() {
    for (short, long) in [
      (`a{0}`, "self"),
      (`a{1}`, "a"),
      (`a{0..1}`, "self or a"),
      (`a{2}`, "a.a"),
      (`a{3..}`, "a.a.a or a.a.a.a"),
      ("a+", "a or a.a or a.a.a"),
      ("a*", "self or a or a.a or a.a.a"),
    ] {
      is_refused = [short, long].map(middle => {
        parsed("a = {pattern.written()}\nb = ({before}.({middle}).{after})[half]")
          .starts_with("2: ")
      })

      expect is_refused[0] == is_refused[1]
    }
  }
}

test "earlier terms can be reused, in any script" {
  expect parsed("# terms\nsib = parent.child\n\nsib-in-law = spouse.sib  # one kind")
    == "(spouse.(parent.child))"
  expect parsed("माता = parent\nme\u{300}re = माता\nx = mère.माता") == "(parent.parent)"
}

test "a term can't use itself or a later one" {
  expect parsed("a = parent.a") == "1: \"a\" isn't a step or an earlier term"
  expect parsed("a = b\nb = parent") == "1: \"b\" isn't a step or an earlier term"
}

test "no word of the language can name a term, but case matters" {
  word = each(
    "parent",
    "child",
    "spouse",
    "self",
    "or",
    "except",
    "of",
    "between",
    "people",
    "terms",
    "help",
    "quit",
  )
  expect parsed("{word} = child") == "1: \"{word}\" is reserved, so it can't name a term"
  expect parsed("{word.upper_ascii()} = child") == "child"
}

test "a name has letters and digits, and a few marks after the first" {
  expect parsed("{each("2nd", "a-b", "a_b", "a'b", "a’b")} = child") == "child"
  first = each("-", "_", "'")
  expect parsed("{first}a = child") == "1: an expression can't have \"{first}\" in it"
}

test "a joiner counts as a letter anywhere in a name but the start" {
  joiner = each("\u{200c}", "\u{200d}")
  letters = each("عمهزاده", "ශ්රී", "child").char_list().map(c => "{c}")
  var terms = Terms()
  for at in 1..=letters.size {
    name = letters[..at].join("") + joiner + letters[at..].join("")
    expect terms.parse(name) fails Mistake { .. }
    terms.define("{name} = spouse")
    root = terms.parse("{name}.{name}[male]")
    expect terms.bracketed(root) == "(spouse.spouse[male])"
  }

  expect parsed("{joiner}a = child").starts_with("1: an expression can't have U+200")
}

test "a name can't have the other invisible characters" {
  expect parsed("a{each("\u{ad}", "\u{200b}", "\u{2060}", "\u{feff}")}b = child")
    .starts_with("1: an expression can't have U+")
}

test "parentheses can be nested 999 deep, and no more" {
  expect parsed("a = {"(".repeat(999)}child{")".repeat(999)}") == "child"
  expect parsed("a = {"(".repeat(1000)}child{")".repeat(1000)}")
    == "1: the parentheses are nested too deeply"
}

test "a term that never branches can't be half, and one that might is judged by its steps alone" {
  expect parsed("up = parent\ndown = child\na = (up.down)[half]") == "(parent.child)[half]"
  expect parsed("up = parent\na = up[half]").starts_with("2: [half] has to follow")
  expect parsed("s = parent.child\na = (s except s)[half]")
    == "((parent.child) except (parent.child))[half]"
}

test "each mistake is reported with its line" {
  expect parsed("a = parent\n\na = child") == "3: \"a\" is already defined"
  expect parsed("parent = child") == "1: \"parent\" is reserved, so it can't name a term"
  expect parsed("= child") == "1: expected the name of a term, but found \"=\""
  expect parsed("a child") == "1: expected \"=\", but found \"child\""
  expect parsed("a = child.") == "1: expected a step or a term, but nothing follows"
  expect parsed("a = (child") == "1: expected \")\", but nothing follows"
  expect parsed("a = child child") == "1: expected \".\", \"or\" or \"except\", but found \"child\""
  expect parsed("a = child[male") == "1: expected \"]\", but nothing follows"
  expect parsed("a = child[tall]")
    == "1: expected a filter (female, male, same-sex, opposite-sex, older, younger, full, half, "
      + "uncertain, shortest, generation), but found \"tall\""
  expect parsed("a = child - parent") == "1: an expression can't have \"-\" in it"
  expect parsed("a = \u{1b}") == "1: an expression can't have U+001B in it"
  expect parsed("a = {"(".repeat(100_000)}") == "1: the parentheses are nested too deeply"
}

test "a damaged definition is read or rejected, without a panic" (position: u8, inserted: Text) {
  text = "a = parent.child\nb = (a or self).spouse except a[half, male] # note\n"
  at = Int(position) % text.size
  _ = parsed(text[..at] + inserted + text[at + 1..])
}
