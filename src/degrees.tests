// Who counts as full, half or uncertain, however many paths lead to them. closest.tests has the
// cases where those paths differ in length.
import random
import server/scenarios { CommandResult }
import ./helpers {
  basic_terms, expect_links_as_in_model, expect_relatives_as_in_model, listed, session_in,
  session_over, session_with,
}
import ./main { run_on }
import ./model { Pattern, World }

test "siblings are listed once each, with every path and why it's full or half" {
  var session = session_with("M + F: Ann Bob\nM + G: Cy\nF: Di")
  expect session.answer("sibling  of  ann # who?") == """
    sibling of Ann: 3 people
      Bob (full)
        Ann > parent M > child Bob  [Ann and Bob are full siblings]
        Ann > parent F > child Bob  [Ann and Bob are full siblings]
      Cy (half)
        Ann > parent M > child Cy  [Ann and Cy are half siblings]
      Di (uncertain)
        Ann > parent F > child Di  [Ann and Di may be full or half siblings]

    """
}

test "nobody is their own sibling, even by a term that asks for it" {
  var session = session_with("M + F: Ann")
  expect session.answer("sibling of Ann") == "sibling of Ann: nobody\n"
  expect listed(session.answer("self or sibling or sibling.sibling of Ann")).is_empty()
}

test "a child of siblings isn't their own cousin" {
  var session = session_with("G + H: M F\nM + F: Ann Bob")
  expect listed(session.answer("cousin of Ann")) == ["Bob (full)"]
}

test "two half paths through two ancestors don't make a full cousin" {
  var session =
    session_with("G + A: M\nG + B: Aunt\nH + C: F\nH + D: Uncle\nM + F: Ann\nAunt + Uncle: Bob")
  expect listed(session.answer("cousin of Ann")) == ["Bob (half)"]
  expect listed(session.answer("cousin[full] of Ann")).is_empty()
}

test "a half cousin on both sides is half by each, and never full" with scenarios {
  tree = """
    Gus: male
    Gwen: female
    Hazel: female
    Otto: male
    Pia: female
    Rosa: female
    Cora: female, child of Gus and Gwen
    Edith: female, child of Gus and Hazel
    Dan: male, child of Otto and Pia
    Hugh: male, child of Otto and Rosa
    Ann: female, child of Cora and Dan
    Leo: male, child of Edith and Hugh
    """

  terms = "sibling = parent.child\ncousin = parent.sibling.child\n"
  questions = """
    cousin[full] of Ann
    cousin except cousin[half] of Ann
    parent[female].sibling.child of Ann
    parent[male].sibling.child of Ann
    self or sibling of Ann
    """

  expect run_on(tree, terms, questions) == CommandResult {
    stdout: """
      cousin[full] of Ann: nobody
      cousin except cousin[half] of Ann: nobody
      parent[female].sibling.child of Ann: 1 person
        Leo (half)
          Ann > mother Cora > father Gus > daughter Edith > son Leo  [Cora and Edith are half siblings]
      parent[male].sibling.child of Ann: 1 person
        Leo (half)
          Ann > father Dan > father Otto > son Hugh > son Leo  [Dan and Hugh are half siblings]
      self or sibling of Ann: nobody

      """,
  }
}

test "two paths to the same ancestor, after cousins marry, don't make a full second cousin" {
  // Ann's parents, M and F, are cousins. Their parents and Z are half siblings through G.
  var session =
    session_with("G + A: X Y\nG + B: Z\nX + P: M\nY + Q: F\nZ + R: W\nM + F: Ann\nW + S: Bob")
  expect listed(session.answer("second-cousin of Ann")) == ["Bob (half)"]
  expect session.answer("second-cousin of Ann").count("parent G > child Z") == 2
}

test "half siblings whose shared parent is a child of cousins aren't full anything" {
  var session =
    session_with("G + H: X Y\nX + P: M\nY + Q: F\nM + F: Dad\nDad + A: Ann\nDad + B: Bob")
  expect listed(session.answer("sibling or cousin or second-cousin or third-cousin of Ann"))
    == ["Bob (half)"]
}

test "half siblings whose other parents are sisters are full cousins, but still half siblings" {
  var session = session_with("G + H: A B\nDad + A: Ann\nDad + B: Bob")
  expect listed(session.answer("sibling of Ann")) == ["Bob (half)"]
  expect listed(session.answer("cousin of Ann")) == ["Bob (full)"]
}

test "a cousin may be full on one side and half on the other" {
  var session = session_with("G + A: M Aunt\nH + C: F\nH + D: Uncle\nM + F: Ann\nAunt + Uncle: Bob")
  expect listed(session.answer("cousin of Ann")) == ["Bob (full and half)"]
  expect listed(session.answer("cousin[half] of Ann")) == ["Bob (half)"]
}

test "a path that branches twice has a note for each, and is only full if both are" with scenarios {
  tree = """
    Cora: female
    Dan: male
    Pia: female
    Otto: male
    Sam: male
    Ann: female, child of Cora and Dan
    Bob: male, child of Cora and Dan, married to Eve
    Eve: female, child of Pia and Otto
    Fay: female, child of Pia and Otto
    Hal: male, child of Pia and Sam
    Ivy: female, child of Pia and ?
    """

  terms = "mother = parent[female]\nsib = mother.child\n"
  questions = """
    sib.spouse.sib of Ann
    sib.mother of Ann
    mother except sib.mother of Ann
    """

  expect run_on(tree, terms, questions) == CommandResult {
    stdout: """
      sib.spouse.sib of Ann: 3 people
        Fay (full)
          Ann > mother Cora > son Bob > wife Eve > mother Pia > daughter Fay  [Ann and Bob are full siblings]  [Eve and Fay are full siblings]
        Hal (half)
          Ann > mother Cora > son Bob > wife Eve > mother Pia > son Hal  [Ann and Bob are full siblings]  [Eve and Hal are half siblings]
        Ivy (uncertain)
          Ann > mother Cora > son Bob > wife Eve > mother Pia > daughter Ivy  [Ann and Bob are full siblings]  [Eve and Ivy may be full or half siblings]
      sib.mother of Ann: nobody
      mother except sib.mother of Ann: 1 person
        Cora
          Ann > mother Cora

      """,
  }
}

test "distant cousins are the model's, in a tree where cousins marry" (seed: u32) {
  var rng = random.new(seed)
  world = World.draw_generations(edit rng)
  cousin = Pattern.collateral(rng.between(2, 4), rng.between(2, 4))
  subject = world.draw_youngest(edit rng)
  filtered: Pattern = :only(cousin, model.degrees[rng.below(3)])
  expect_relatives_as_in_model(world, [cousin, filtered], [subject])

  cousins = List.filled_by(4, i => Pattern.collateral(i + 1, i + 1))
  expect_links_as_in_model(world, cousins, subject, [world.draw_youngest(edit rng)])
}

// This is the spec's own rule, and doesn't look at paths at all.
test "a cousin is only full or half if two of our ancestors are that kind of sibling" (seed: u32) {
  var rng = random.new(seed)
  world = World.draw_generations(edit rng)
  var session = session_in(world)
  subject = world.draw_youngest(edit rng)
  for up in 0..4 {
    for entry in listed(
      session.answer("{Pattern.collateral(up + 1, up + 1).written()} of P{subject}")
    ) {
      other = entry.cut(' ').0[1..].to_int() else panic("everyone is called P and a number")
      var shared_counts = Set<Int>()
      for mine in world.ancestors(subject, up) {
        for theirs in world.ancestors(other, up) {
          (first, second) = (world.parents[mine], world.parents[theirs])
          if mine != theirs and first.size == 2 and second.size == 2 {
            shared_counts.add(first.count(parent => second.has(parent)))
          }
        }
      }

      if entry.contains("full") { expect shared_counts.has(2) }
      if entry.contains("half") { expect shared_counts.has(1) }
    }
  }
}

// Never passing through anyone twice may leave someone out of one term, but not out of them all.
test "everyone who shares an ancestor with me is a sibling or a cousin" (seed: u32) {
  var rng = random.new(seed)
  world = World.draw_generations(edit rng)
  var session = session_over(world.tree_file(), basic_terms)
  subject = world.draw_youngest(edit rng)
  var expected = List<Text>()
  for other in 0..world.parents.size {
    is_related = [1, 2, 3, 4].any(
      up => Set.of(world.ancestors(subject, up)).has_any(Set.of(world.ancestors(other, up)))
    )
    if is_related and other != subject { expected.push("P{other}") }
  }

  entries =
    listed(session.answer("sibling or cousin or second-cousin or third-cousin of P{subject}"))
  expect entries.map(entry => "{entry.cut(' ').0}") == expected
}

// Otherwise the tests above could pass without meeting the cases that they're for.
test "the model's deep trees have second cousins of every kind, and half ones by several paths" {
  var labels = Set<Text>(), half_by_one_ancestor_twice = 0
  for seed in 0..50 {
    var rng = random.new(u32(seed))
    world = World.draw_generations(edit rng)
    subject = world.draw_youngest(edit rng)
    walks = world.matching_walks(Pattern.collateral(3, 3), subject)
    for _, reaching in walks.group_by(walk => walk.end()) {
      label = world.label(reaching)
      labels.add(label)
      if label == "half" and Set.of(reaching.map(walk => walk.people[3])).size < reaching.size {
        half_by_one_ancestor_twice += 1
      }
    }
  }

  expect labels.has_all(Set.of(["full", "half", "uncertain", "full and half"]))
  expect half_by_one_ancestor_twice >= 10
}
