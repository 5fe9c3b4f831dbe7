// What a repetition finds, and that it ends. budget.tests has what it may cost.
import random
import server/scenarios
import ./families { abes_family }
import ./helpers { listed, session_over, sorted_answer }
import ./main { run_on }
import ./model { Pattern, World }

test "a repetition takes its part as often as its counts allow, and a filter inside it each time" {
  var session = session_over(abes_family)
  expect listed(session.answer("parent[male]+ of Ann")) == ["Abe", "Gus", "Dan"]
  expect listed(session.answer("parent+[male] of Ann")) == ["Abe", "Gus", "Otto", "Dan"]
  expect listed(session.answer(`parent{0} of Ann`)).is_empty()
  expect listed(session.answer(`parent{0..1} of Ann`)) == ["Dan", "Cora"]
  expect listed(session.answer(`parent{3} of Ann`)) == ["Abe"]
  expect listed(session.answer(`child{2..} of Abe`)) == ["Dan", "Ann"]
}

test "ancestors and descendants are printed with their paths, to any depth" with scenarios {
  terms = """
    ancestor = parent+
    descendant = child+
    """

  ran = run_on(abes_family, terms, input: """
    parent[male]+ of Ann
    parent+[male] of Ann
    parent\{3} of Ann
    parent\{0..1} of Ann
    child\{2..} of Abe
    parent\{0} of Ann
    between Ann and Abe
    """)

  expect ran.stdout == """
    parent[male]+ of Ann: 3 people
      Abe
        Ann > father Dan > father Gus > father Abe
      Gus
        Ann > father Dan > father Gus
      Dan
        Ann > father Dan
    parent+[male] of Ann: 4 people
      Abe
        Ann > father Dan > father Gus > father Abe
      Gus
        Ann > father Dan > father Gus
      Otto
        Ann > mother Cora > father Otto
      Dan
        Ann > father Dan
    parent\{3} of Ann: 1 person
      Abe
        Ann > father Dan > father Gus > father Abe
    parent\{0..1} of Ann: 2 people
      Dan
        Ann > father Dan
      Cora
        Ann > mother Cora
    child\{2..} of Abe: 2 people
      Dan
        Abe > son Gus > son Dan
      Ann
        Abe > son Gus > son Dan > daughter Ann
    parent\{0} of Ann: nobody
    what Abe is to Ann: 1 term
      ancestor
        Ann > father Dan > father Gus > father Abe
    what Ann is to Abe: 1 term
      descendant
        Abe > son Gus > son Dan > daughter Ann

    """
  expect ran.exit_code == 0 and ran.stderr == ""
}

test "a repetition's paths have the degree of the place where they branch" with scenarios {
  tree = """
    Otto: male
    Pia: female
    Cora: female, child of Otto and Pia
    Hugh: male, child of Otto and Pia
    Dan: male
    Bob: male, child of Cora and Dan
    Max: male, child of Hugh
    Kate: female, child of Hugh
    Tim: male, child of Max
    Ned: male, child of Kate
    """

  terms = """
    father = parent[male]
    son = child[male]
    uncle = parent[female].father.son+
    agnate = father*.son*.(self or child)
    """

  ran = run_on(tree, terms, input: """
    uncle of Bob
    agnate of Kate
    between Bob and Tim
    """)

  expect ran.stdout == """
    uncle of Bob: 3 people
      Hugh (full)
        Bob > mother Cora > father Otto > son Hugh  [Cora and Hugh are full siblings]
      Max (full)
        Bob > mother Cora > father Otto > son Hugh > son Max  [Cora and Hugh are full siblings]
      Tim (full)
        Bob > mother Cora > father Otto > son Hugh > son Max > son Tim  [Cora and Hugh are full siblings]
    agnate of Kate: 6 people
      Otto
        Kate > father Hugh > father Otto
      Cora (full)
        Kate > father Hugh > father Otto > daughter Cora  [Hugh and Cora are full siblings]
      Hugh
        Kate > father Hugh
      Max (uncertain)
        Kate > father Hugh > son Max  [Kate and Max may be full or half siblings]
      Tim (uncertain)
        Kate > father Hugh > son Max > son Tim  [Kate and Max may be full or half siblings]
      Ned
        Kate > son Ned
    what Tim is to Bob: 1 term
      uncle (full)
        Bob > mother Cora > father Otto > son Hugh > son Max > son Tim  [Cora and Hugh are full siblings]
    what Bob is to Tim: no terms

    """
  expect ran.exit_code == 0 and ran.stderr == ""
}

test "a filter inside a repetition is judged afresh each time" with scenarios {
  tree = """
    Cora: female
    Dan: male
    Rosa: female
    Otto: male
    Ann: female, born 1970, child of Cora and Dan
    Bob: male, born 1980, child of Rosa and Dan
    Kit: male, born 1975, child of Rosa and Otto
    """

  terms = "sibling = parent.child"

  ran = run_on(tree, terms, input: """
    sibling+ of Ann
    sibling[younger]+ of Ann
    sibling+[younger] of Ann
    (parent or child)\{2}[half] of Ann
    parent+[half] of Ann
    sibling+[full] of Ann
    """)

  expect ran.stdout == """
    sibling+ of Ann: 2 people
      Bob (half)
        Ann > father Dan > son Bob  [Ann and Bob are half siblings]
      Kit (half)
        Ann > father Dan > son Bob > mother Rosa > son Kit  [Ann and Bob are half siblings]  [Bob and Kit are half siblings]
    sibling[younger]+ of Ann: 1 person
      Bob (half)
        Ann > father Dan > son Bob  [Ann and Bob are half siblings]
    sibling+[younger] of Ann: 2 people
      Bob (half)
        Ann > father Dan > son Bob  [Ann and Bob are half siblings]
      Kit (half)
        Ann > father Dan > son Bob > mother Rosa > son Kit  [Ann and Bob are half siblings]  [Bob and Kit are half siblings]
    (parent or child)\{2}[half] of Ann: 1 person
      Bob (half)
        Ann > father Dan > son Bob  [Ann and Bob are half siblings]
    sibling+[full] of Ann: nobody

    """
  expect ran.exit_code == 1 and ran.stderr.contains("half") and ran.stderr.lines().size == 1
}

// This needs no model, so it can afford larger counts.
test "a repetition prints just what writing it out does" (seed: u32) {
  var rng = random.new(seed)
  var session = session_over(World.draw(edit rng).tree_file())
  low = rng.below(if rng.chance(0.8) { 3 } else { 12 })
  is_endless = rng.chance(0.5)
  high = low + if is_endless { model.population } else { rng.below(4) }
  _ = session.answer("a = {Pattern.draw_turn(edit rng).written()}")
  _ = session.answer("a0 = self")
  for n in 0..high { _ = session.answer("a{n + 1} = a.a{n}") }

  short = if is_endless { "a\{{low}..}" } else { "a\{{low}..{high}}" }
  long = List.filled_by(high - low + 1, i => "a{low + i}").join(" or ")
  for subject in 0..model.population {
    expect sorted_answer(edit session, "{short} of P{subject}").trim_prefix(short)
      == sorted_answer(edit session, "{long} of P{subject}").trim_prefix(long)
  }
}

test "a ring of marriages is followed both ways, and every repetition ends" with scenarios {
  tree = """
    Ann: female, married to Bob
    Bob: male, married to Cat
    Cat: female, married to Dov
    Dov: male, married to Eli
    Eli: married to Ann
    Tom: male, child of Ann
    """

  ran = run_on(tree, input: """
    spouse+ of Ann
    spouse\{5} of Ann
    self+ of Ann
    (parent*)* of Tom
    (self or parent)\{1000} of Tom
    parent\{1000}\{1000}\{1000} of Tom
    """)

  expect ran.stdout == """
    spouse+ of Ann: 4 people
      Bob
        Ann > husband Bob
        Ann > spouse Eli > husband Dov > wife Cat > husband Bob
      Cat
        Ann > husband Bob > wife Cat
        Ann > spouse Eli > husband Dov > wife Cat
      Dov
        Ann > spouse Eli > husband Dov
        Ann > husband Bob > wife Cat > husband Dov
      Eli
        Ann > spouse Eli
        Ann > husband Bob > wife Cat > husband Dov > spouse Eli
    spouse\{5} of Ann: nobody
    self+ of Ann: nobody
    (parent*)* of Tom: 1 person
      Ann
        Tom > mother Ann
    (self or parent)\{1000} of Tom: 1 person
      Ann
        Tom > mother Ann
    parent\{1000}\{1000}\{1000} of Tom: nobody

    """
  expect ran.exit_code == 0 and ran.stderr == ""
}

test "a repetition ends, though it stays where it is or goes round a ring" {
  tree = "Ann: married to Bob\nBob: married to Cat\nCat: married to Ann\nTom: child of Ann"
  var session = session_over(tree)
  expect session.answer("spouse+ of Ann").count("    Ann > ") == 4
  for nobody in ["self+", `spouse{3}`, `spouse{1000..}`, `child{1000}{1000}{1000}`] {
    expect listed(session.answer("{nobody} of Ann")).is_empty()
  }

  for parent in ["(parent*)*", `(self or parent){1000}{1000}{1000}`, "parent{"+".repeat(5000)}"] {
    expect listed(session.answer("{parent} of Tom")) == ["Ann"]
  }
}
