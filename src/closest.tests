// Which paths give a relative's degree: the closest that branch, unless a direct line is shorter.
import random
import server/scenarios { CommandResult }
import ./families { two_sisters }
import ./helpers {
  basic_terms, expect_relatives_as_in_model, in_each_place, listed, session_in, session_over,
}
import ./main { run_on }
import ./model { Pattern, World }

test "a half brother is half, though the same term reaches him as a full cousin" {
  var session = session_over(
    two_sisters + """
      Dan: male
      Ann: female, child of Cora and Dan
      Bob: male, child of Edith and Dan
      Tim: male, child of Bob
      """,
    "cousin = parent.parent[male].child.child\nsibling = cousin or parent.child",
  )

  expect session.answer("sibling of Ann") == """
    sibling of Ann: 1 person
      Bob (half)
        Ann > father Dan > son Bob  [Ann and Bob are half siblings]
        Ann > mother Cora > father Gus > daughter Edith > son Bob  [Cora and Edith are full siblings]

    """

  expect session.answer("sibling[half] of Ann") == """
    sibling[half] of Ann: 1 person
      Bob (half)
        Ann > father Dan > son Bob  [Ann and Bob are half siblings]

    """

  for question in [
    "sibling[full] of Ann",
    "sibling[full].child of Ann",
    "parent.sibling[full] of Tim",
  ] {
    expect session.answer(question) == "{question}: nobody\n"
  }

  expect listed(session.answer("between Ann and Bob")) == [
    "cousin (full)",
    "sibling (half)",
    "what Ann is to Bob: 2 terms",
    "cousin (full)",
    "sibling (half)",
  ]
}

test "a half or uncertain sibling stays so, though my parents are cousins" {
  var session = session_over(
    two_sisters + """
      Dan: male, child of Cora
      Kate: female, child of Edith
      Rosa: female
      Ann: female, child of Dan and Kate
      Bob: male, child of Dan and Rosa
      Ivy: female, child of Dan and ?
      """,
    "second-cousin = parent.parent.parent[male].child.child.child\nsibling = second-cousin or parent.child",
  )

  expect listed(session.answer("sibling of Ann")) == ["Bob (half)", "Ivy (uncertain)"]
  expect listed(session.answer("sibling[full] of Ann")).is_empty()
  expect session.answer("sibling[uncertain] of Ann") == """
    sibling[uncertain] of Ann: 1 person
      Ivy (uncertain)
        Ann > father Dan > daughter Ivy  [Ann and Ivy may be full or half siblings]

    """
}

test "equally close lines each count, and a shorter path that doesn't branch hides neither" {
  var session = session_over(
    two_sisters + """
      Otto: male
      Pia: female
      Rosa: female
      Dan: male, child of Otto and Pia
      Hugh: male, child of Otto and Rosa
      Ann: female, child of Cora and Dan, married to Leo
      Leo: male, child of Edith and Hugh
      """,
    "cousin = parent.parent[male].child.child",
  )

  full = "    Ann > mother Cora > father Gus > daughter Edith > son Leo  [Cora and Edith are full siblings]\n"
  half =
    "    Ann > father Dan > father Otto > son Hugh > son Leo  [Dan and Hugh are half siblings]\n"
  for (expression, entry) in [
    ("cousin[full]", "Leo (full)\n{full}"),
    ("cousin[half]", "Leo (half)\n{half}"),
    ("cousin[half] or spouse", "Leo (half)\n    Ann > husband Leo\n{half}"),
    ("(spouse or cousin)[full]", "Leo (full)\n{full}"),
  ] {
    expect session.answer("{expression} of Ann") == "{expression} of Ann: 1 person\n  {entry}"
  }
}

test "terms that group near and far relatives are the model's, wherever a degree is asked for" (
  seed: u32,
) {
  var rng = random.new(seed)
  world = World.draw_generations(edit rng)
  subject = world.draw_youngest(edit rng)
  grouping = Pattern.draw_grouping(edit rng)
  filtered: Pattern = :only(grouping, model.degrees[rng.below(3)])
  expect_relatives_as_in_model(world, [grouping] + in_each_place(filtered), [subject])
}

// This goes by the two people's parents alone.
test "however else we're related, a sibling is as full or half as our parents make us" (seed: u32) {
  var rng = random.new(seed)
  world = World.draw_generations(edit rng)
  var session = session_over(
    world.tree_file(),
    "{basic_terms}\nkin = third-cousin or cousin or sibling or second-cousin or spouse",
  )
  subject = world.draw_youngest(edit rng)
  for other, theirs in world.parents {
    mine = world.parents[subject]
    shared = mine.count(parent => theirs.has(parent))
    if other == subject or shared == 0 { continue }

    degree = if shared == 2 {
      "full"
    } else if mine.size + theirs.size == 4 {
      "half"
    } else {
      "uncertain"
    }

    expect listed(session.answer("kin of P{subject}")).has("P{other} ({degree})")
    expect listed(session.answer("between P{subject} and P{other}"))
        .count(entry => entry == "kin ({degree})")
      == 2
    for asked in model.degrees {
      kept = listed(session.answer("kin[{asked}] of P{subject}"))
      expect kept.any(entry => entry.starts_with("P{other} ")) == (asked == degree)
    }
  }
}

test "the model's groupings have closest lines of each degree, with farther ones of each degree" {
  var pairs = Set<(Text, Text)>()
  for seed in 0..50 {
    var rng = random.new(u32(seed))
    world = World.draw_generations(edit rng)
    subject = world.draw_youngest(edit rng)
    walks = world.matching_walks(Pattern.draw_grouping(edit rng), subject)
    for near in walks {
      for far in walks.filter(
        walk => walk.end() == near.end() and walk.moves.size > near.moves.size
      ) {
        pairs.add((world.degree_of(near), world.degree_of(far)))
      }
    }
  }

  expect model.degrees.all(near => model.degrees.all(far => pairs.has((near, far))))
}

// Tess's parents, Ann and Max, are half cousins.
const married_half_cousins = """
  Gus: male
  Gwen: female
  Hazel: female
  Cora: female, child of Gus and Gwen
  Hugh: male, child of Gus and Hazel
  Ann: female, child of Cora, married to Max
  Max: male, child of Hugh
  Tess: female, child of Ann and Max
  """

test "a farther line doesn't label my own mother or father" with scenarios {
  terms = "blood-relative = parent*.child*\n"
  questions = """
    blood-relative[generation 1] of Tess
    blood-relative[half] of Tess
    between Tess and Ann
    """

  expect run_on(married_half_cousins, terms, input: questions) == CommandResult {
    stdout: """
      blood-relative[generation 1] of Tess: 2 people
        Ann
          Tess > mother Ann
          Tess > father Max > father Hugh > father Gus > daughter Cora > daughter Ann  [Hugh and Cora are half siblings]
        Max
          Tess > father Max
          Tess > mother Ann > mother Cora > father Gus > son Hugh > son Max  [Cora and Hugh are half siblings]
      blood-relative[half] of Tess: nobody
      what Ann is to Tess: 1 term
        blood-relative
          Tess > mother Ann
          Tess > father Max > father Hugh > father Gus > daughter Cora > daughter Ann  [Hugh and Cora are half siblings]
      what Tess is to Ann: 1 term
        blood-relative
          Ann > daughter Tess
          Ann > mother Cora > father Gus > son Hugh > son Max > daughter Tess  [Cora and Hugh are half siblings]

      """,
  }
}

test "a direct line only counts among an expression's own paths, and a marriage isn't one"
    with scenarios {
  terms = "cousin = parent.parent.child.child\n"
  questions = """
    parent.cousin[female] of Tess
    (parent or parent.cousin)[half] of Tess
    (parent or (parent.cousin)[half])[female] of Tess
    spouse or cousin of Ann
    (child.parent or cousin)[half] of Ann
    """

  expect run_on(married_half_cousins, terms, input: questions) == CommandResult {
    stdout: """
      parent.cousin[female] of Tess: 1 person
        Ann (half)
          Tess > father Max > father Hugh > father Gus > daughter Cora > daughter Ann  [Hugh and Cora are half siblings]
      (parent or parent.cousin)[half] of Tess: nobody
      (parent or (parent.cousin)[half])[female] of Tess: 1 person
        Ann
          Tess > mother Ann
          Tess > father Max > father Hugh > father Gus > daughter Cora > daughter Ann  [Hugh and Cora are half siblings]
      spouse or cousin of Ann: 1 person
        Max (half)
          Ann > husband Max
          Ann > mother Cora > father Gus > son Hugh > son Max  [Cora and Hugh are half siblings]
      (child.parent or cousin)[half] of Ann: 1 person
        Max (half)
          Ann > mother Cora > father Gus > son Hugh > son Max  [Cora and Hugh are half siblings]

      """,
  }
}

test "a branching path decides if it ties with a direct line, but not if it's longer"
    with scenarios {
  tree = """
    Gus: male
    Gwen: female
    Hazel: female
    Otto: male, child of Gus and Gwen
    Dan: male, child of Gus and Hazel
    Pia: female, child of Otto
    Cora: female, child of Pia
    Ann: female, child of Cora and Dan
    Bob: male, child of Pia and Dan
    """

  terms = "elder = parent+ or parent.parent.child\n"
  questions = """
    elder[half, male] of Ann
    elder[half, male] of Bob
    """

  expect run_on(tree, terms, input: questions) == CommandResult {
    stdout: """
      elder[half, male] of Ann: 1 person
        Otto (half)
          Ann > father Dan > father Gus > son Otto  [Dan and Otto are half siblings]
      elder[half, male] of Bob: nobody

      """,
  }
}

test "terms that have direct lines too are the model's, wherever a degree is asked for" (
  seed: u32,
) {
  var rng = random.new(seed)
  world = World.draw(edit rng)
  subject = rng.below(model.population)
  line: Pattern = :repeat(:move(each("parent", "child")), rng.between(1, 2), none)
  grouping: Pattern = :either(line, Pattern.collateral(rng.between(1, 3), rng.between(1, 3)))
  filtered: Pattern = :only(grouping, model.degrees[rng.below(3)])
  patterns = [grouping, grouping.draw_generation(edit rng)] + in_each_place(filtered)
  expect_relatives_as_in_model(world, patterns, [subject])
}

// This goes by the tree alone.
test "however else we're related, my parents and children have no degree" (seed: u32) {
  var rng = random.new(seed)
  world = World.draw(edit rng)
  var session = session_in(world)
  _ = session.answer("kin = parent*.child* or {Pattern.draw(edit rng, 1).written()}")
  for child, parents in world.parents {
    for parent in parents {
      for (subject, other) in [("P{child}", "P{parent}"), ("P{parent}", "P{child}")] {
        expect listed(session.answer("kin of {subject}")).has(other)
        expect listed(session.answer("between {subject} and {other}"))[0] == "kin"
        kept = listed(session.answer("kin[full] or kin[half] or kin[uncertain] of {subject}"))
        expect not kept.any(entry => entry.starts_with(other))
      }
    }
  }
}
