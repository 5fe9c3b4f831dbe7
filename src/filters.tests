// Which paths each filter keeps. The degree filters are in degrees.tests and closest.tests.
import random
import server/scenarios { CommandResult }
import ./families { twice_married_dan }
import ./helpers { expect_relatives_as_in_model, in_each_place, listed, session_in, session_over }
import ./main { run_on }
import ./model { Pattern, World }

test "an unknown sex or birth year passes no filter, and a twin is neither older nor younger"
    with scenarios {
  tree = """
    Cora: female
    Dan: male, married to Cora and Rosa
    Rosa: female
    Ann: female, born 1970, child of Cora and Dan
    Eve: female, born 1970, child of Cora and Dan
    Bob: male, born 1965, child of Cora and Dan
    Kit: child of Cora and Dan
    """

  terms = "sib = parent[female].child\n"
  questions = """
    sib[same-sex] of Ann
    sib[opposite-sex] of Ann
    sib[older] of Ann
    sib[younger] of Ann
    sib[same-sex] or sib[opposite-sex] or sib[older] of Kit
    sib except sib[female] except sib[male] of Ann
    parent.spouse except parent of Ann
    """

  expect run_on(tree, terms, questions) == CommandResult {
    stdout: """
      sib[same-sex] of Ann: 1 person
        Eve (full)
          Ann > mother Cora > daughter Eve  [Ann and Eve are full siblings]
      sib[opposite-sex] of Ann: 1 person
        Bob (full)
          Ann > mother Cora > son Bob  [Ann and Bob are full siblings]
      sib[older] of Ann: 1 person
        Bob (full)
          Ann > mother Cora > son Bob  [Ann and Bob are full siblings]
      sib[younger] of Ann: nobody
      sib[same-sex] or sib[opposite-sex] or sib[older] of Kit: nobody
      sib except sib[female] except sib[male] of Ann: 1 person
        Kit (full)
          Ann > mother Cora > child Kit  [Ann and Kit are full siblings]
      parent.spouse except parent of Ann: 1 person
        Rosa
          Ann > father Dan > wife Rosa

      """,
  }
}

test "one person may be in two generations, and each filter sees just what those before it kept" {
  var session = session_over(
    twice_married_dan,
    "kin = (parent or parent.parent)[male].child.(self or child or child.child)",
  )

  expect listed(session.answer("kin[generation 0] of Ann")) == ["Kate (full)", "Bob (half)"]
  expect listed(session.answer("kin[generation -1] of Ann")) == ["Bob (full)"]
  expect listed(session.answer("kin[generation -1, {each("full", "shortest")}] of Ann"))
    == ["Bob (full)"]
  expect listed(session.answer("kin[{each("full", "shortest")}, generation -1] of Ann")).is_empty()
  expect listed(session.answer("(parent[male].spouse)[generation 1] of Ann")) == ["Cora", "Kate"]
}

test "a label goes by the paths that [generation] leaves" with scenarios {
  terms = "kin = parent+[male].child*"

  ran = run_on(twice_married_dan, terms, input: """
    kin[generation 0] of Ann
    kin[generation -1] of Ann
    kin[generation +1.., female] of Ann
    kin[generation ..-1, full] of Ann
    kin[full, generation ..-1] of Ann
    (parent[male].spouse)[generation 1..2] of Ann
    """)

  expect ran.stdout == """
    kin[generation 0] of Ann: 2 people
      Kate (full)
        Ann > mother Cora > father Gus > daughter Edith > daughter Kate  [Cora and Edith are full siblings]
      Bob (half)
        Ann > father Dan > son Bob  [Ann and Bob are half siblings]
    kin[generation -1] of Ann: 1 person
      Bob (full)
        Ann > mother Cora > father Gus > daughter Edith > daughter Kate > son Bob  [Cora and Edith are full siblings]
    kin[generation +1.., female] of Ann: 1 person
      Edith (full)
        Ann > mother Cora > father Gus > daughter Edith  [Cora and Edith are full siblings]
    kin[generation ..-1, full] of Ann: 1 person
      Bob (full)
        Ann > mother Cora > father Gus > daughter Edith > daughter Kate > son Bob  [Cora and Edith are full siblings]
    kin[full, generation ..-1] of Ann: nobody
    (parent[male].spouse)[generation 1..2] of Ann: 2 people
      Cora
        Ann > father Dan > wife Cora
      Kate
        Ann > father Dan > wife Kate

    """
  expect ran.exit_code == 0 and ran.stderr == ""
}

test "[generation] keeps the model's paths, wherever it's asked for" (seed: u32) {
  var rng = random.new(seed)
  world = World.draw(edit rng)
  wide: Pattern = :either(Pattern.draw(edit rng, 1), Pattern.draw(edit rng, 1))
  filtered = wide.draw_generation(edit rng)
  pattern = each(filtered, :then(:move("parent"), filtered))
  expect_relatives_as_in_model(world, [pattern], world.everyone())
}

test "[shortest] keeps every tie, whether or not it branches" {
  var session = session_over(twice_married_dan, "cousin = parent.parent.child.child")
  expect listed(session.answer("cousin or parent.spouse[female] of Ann")) == ["Cora", "Kate (full)"]
  expect listed(session.answer("(cousin or parent.spouse[female])[shortest] of Ann"))
    == ["Cora", "Kate"]
  expect session.answer("cousin[shortest] of Ann").count("> daughter Kate") == 2
}

test "[shortest] chooses among the paths that earlier filters kept" with scenarios {
  terms = "kin = parent+[male].child+"

  ran = run_on(twice_married_dan, terms, input: """
    kin[male] of Ann
    kin[shortest] of Ann
    kin[shortest, generation -1] of Ann
    kin[generation -1, shortest] of Ann
    (kin or parent.spouse)[shortest, female] of Ann
    """)

  expect ran.stdout == """
    kin[male] of Ann: 1 person
      Bob (half)
        Ann > father Dan > son Bob  [Ann and Bob are half siblings]
        Ann > mother Cora > father Gus > daughter Edith > daughter Kate > son Bob  [Cora and Edith are full siblings]
    kin[shortest] of Ann: 3 people
      Edith (full)
        Ann > mother Cora > father Gus > daughter Edith  [Cora and Edith are full siblings]
      Kate (full)
        Ann > mother Cora > father Gus > daughter Edith > daughter Kate  [Cora and Edith are full siblings]
      Bob (half)
        Ann > father Dan > son Bob  [Ann and Bob are half siblings]
    kin[shortest, generation -1] of Ann: nobody
    kin[generation -1, shortest] of Ann: 1 person
      Bob (full)
        Ann > mother Cora > father Gus > daughter Edith > daughter Kate > son Bob  [Cora and Edith are full siblings]
    (kin or parent.spouse)[shortest, female] of Ann: 3 people
      Cora
        Ann > father Dan > wife Cora
      Edith (full)
        Ann > mother Cora > father Gus > daughter Edith  [Cora and Edith are full siblings]
      Kate
        Ann > father Dan > wife Kate

    """
  expect ran.exit_code == 0 and ran.stderr == ""
}

test "[shortest] keeps the model's paths, wherever it's asked for, and drops nobody" (seed: u32) {
  var rng = random.new(seed)
  world = World.draw_generations(edit rng)
  subject = world.draw_youngest(edit rng)
  grouping = Pattern.draw_grouping(edit rng)
  shortest: Pattern = :only(grouping, "shortest")
  expect_relatives_as_in_model(world, in_each_place(shortest), [subject])

  var session = session_in(world)
  expect listed(session.answer("{shortest.written()} of P{subject}")).size
    == listed(session.answer("{grouping.written()} of P{subject}")).size
}
