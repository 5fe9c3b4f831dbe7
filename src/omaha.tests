// Tries the Omaha example on every kind of blood relative, up to three generations below the
// ancestor whom two people share.
import ./family
import ./session { Session }
import ./terms { Terms }

const omaha: [u8] = embed "../examples/omaha.kin"

// Each of the ten terms, and what a woman and a man are called in return for using it.
table Term | for_woman: Str | for_man: Str {
  mother   | "daughter"     | "son"
  father   | "daughter"     | "son"
  daughter | "mother"       | "father"
  son      | "mother"       | "father"
  aunt     | "niece"        | "nephew"
  uncle    | "niece"        | "nephew"
  niece    | "aunt"         | "uncle"
  nephew   | "aunt"         | "uncle"
  sister   | "sister"       | "brother"
  brother  | "sister"       | "brother"
}

// The sexes of the people on a line from P0 up to the ancestor at `top`, and down to a relative.
// A sex of "" is unknown.
data Line { sexes: List<Text>, top: Int }

// Returns every line whose two ends have a known sex, and whose other people have one of `sexes`.
fn lines_through(sexes: [Text]) -> List<Line> {
  known: List<Text> = ["female", "male"]
  var lines = List<Line>(), beginnings: List<List<Text>> = [["female"], ["male"]]
  for steps in 1..=6 {
    for top in max(steps - 3, 0)..=min(steps, 3) {
      lines += beginnings.flat_map(first => known.map(sex => Line { sexes: first + [sex], top }))
    }

    beginnings = beginnings.flat_map(first => sexes.map(sex => first + [sex]))
  }

  lines
}

// With `is_couple`, the ancestor's children on the line have the same second parent too.
fn Line.tree_file(self, is_couple: Bool) -> Text {
  var text = "Partner: {if @sexes[@top] == "male" { "female" } else { "male" }}\n"
  for i, sex in @sexes {
    text += "P{i}: {sex}"
    parent = if i < @top { i + 1 } else { i - 1 }
    if i != @top { text += ", child of P{parent}" }
    if i != @top and parent == @top and is_couple { text += " and Partner" }
    text += "\n"
  }

  text
}

// Returns which of the ten terms P0 uses for the relative, and which the relative uses for P0.
fn Line.terms_used(self, terms: Terms, is_couple: Bool) -> List<List<Term>> {
  var session = Session(family.parse(@tree_file(is_couple)), terms)
  answer = session.answer("between P0 and P{@sexes.size - 1}")
  answer.split_text("\nwhat ")
    .map(way => way.lines().filter_map(line => Term.from_name(line.trim().cut(' ').0)))
}

fn omaha_terms() -> Terms {
  var terms = Terms()
  terms.load(omaha.utf8() else panic("the example is text"))
  terms
}

test "each Omaha term is answered by its counterpart, and nobody gets two" {
  terms = omaha_terms()
  is_couple = each(false, true)
  for line in lines_through(["female", "male", ""]) {
    used = line.terms_used(terms, is_couple)
    expect used[0].size <= 1
    replies =
      used[0].map(term => if line.sexes[0] == "female" { term.for_woman } else { term.for_man })
    expect (line, used[1].map(term => term.name)) == (line, replies)
  }
}

// Lounsbury's rules for the Omaha pattern, in the usual letters, where Z is a sister. A line begins
// with f or m, for the speaker's sex.
const same_kinds: [(Str, Str)] = [
  // A parent's child is a sibling.
  ("FS", "B"),
  ("FD", "Z"),
  ("MS", "B"),
  ("MD", "Z"),
  // Siblings of the same sex stand in for each other.
  ("FB", "F"),
  ("MZ", "M"),
  ("mBS", "mS"),
  ("mBD", "mD"),
  ("fZS", "fS"),
  ("fZD", "fD"),
  // A father's sister's children go down a generation, and a mother's brother's go up.
  ("FZS", "ZS"),
  ("FZD", "ZD"),
  ("MBS", "MB"),
  ("MBD", "MZ"),
]

// Returns the line in those letters, once no rule shortens it.
fn Line.kind(self) -> Text {
  var kind = "{@sexes[0][..1]}"
  for i in 1..@sexes.size {
    letters = if @sexes[i] == "female" { "MD" } else { "FS" }
    kind += if i <= @top { letters[..1] } else { letters[1..] }
  }

  while same_kinds.first_where(rule => kind.contains(rule.0)) is some((long, short)) {
    kind = kind.replace(long, short)
  }

  kind
}

table terms_for(kind: Str) -> List<Term> {
  "fM" or "mM"   => [:mother]
  "fF" or "mF"   => [:father]
  "fD" or "mD"   => [:daughter]
  "fS" or "mS"   => [:son]
  "fFZ" or "mFZ" => [:aunt]
  "fMB" or "mMB" => [:uncle]
  "fBD" or "mZD" => [:niece]
  "fBS" or "mZS" => [:nephew]
  "fZ" or "mZ"   => [:sister]
  "fB" or "mB"   => [:brother]
  else           => []
}

test "each relative has just the term that the Omaha rules give" {
  terms = omaha_terms()
  is_couple = each(false, true)
  for line in lines_through(["female", "male"]) {
    expect (line, line.terms_used(terms, is_couple)[0]) == (line, terms_for(line.kind()))
  }
}
