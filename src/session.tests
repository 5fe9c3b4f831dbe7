// Each kind of line that a session answers. The rules behind the answers have their own tests.
import random
import ./filters { one_word_filters }
import ./helpers {
  basic_terms, expect_links_as_in_model, expect_relatives_as_in_model, listed, session_with,
}
import ./model { Pattern, World }

// Lets other tests reach the limit on paths with a small tree.
pub fn set_limit(edit session: Session, limit: Int) { session.limit = limit }

test "a term can be defined between questions, and a wrong definition defines nothing" {
  var session = session_with("Joan of Arc + F: Ann\nF + M: Bob")
  expect session.answer("kid = child.nonsense") fails Mistake { .. }
  expect session.answer("kid = child of F") fails Mistake {
    message: "expected \".\", \"or\" or \"except\", but found \"of\"",
  }

  expect session.answer("kid=child") == "" and session.answer(" # nothing") == ""
  expect listed(session.answer("kid of Joan of Arc")) == ["Ann"]
  expect session.answer("kid of Zed") fails Mistake { message: "nobody in the tree is named Zed" }
  expect session.answer("kid of") fails Mistake { message: "expected a name" }
  expect session.answer("kid") fails Mistake { .. }
}

test "a term keeps its meaning through later questions, definitions and mistakes" {
  var session = session_with("G + H: M Aunt\nM + F: Ann\nAunt + Uncle: Bob")
  _ = session.answer(
    each("cousin = parent", "x = cousin.(", "cousin[half] of Ann", "x = cousin.child")
  ) catch _ {
    ""
  }

  expect listed(session.answer("cousin of Ann")) == ["Bob (full)"]
}

test "the terms that link two people are given both ways, with their paths" {
  var session = session_with("G + A: M\nG + B: Joan\nM + F: Ann")
  _ = session.answer("aunt = parent.sibling")
  _ = session.answer("elder = parent or aunt")
  expect session.answer("between ann and Joan") == """
    what Joan is to Ann: 2 terms
      aunt (half)
        Ann > parent M > parent G > child Joan  [M and Joan are half siblings]
      elder (half)
        Ann > parent M > parent G > child Joan  [M and Joan are half siblings]
    what Ann is to Joan: no terms

    """
}

test "asking what links people takes two different ones" {
  var session = session_with("Joan of Arc + F: Ann")
  expect session.answer("between Joan of Arc and Ann").starts_with("what Ann is to Joan of Arc")
  expect session.answer(each("between", "between Ann", "between Ann and F and F")) fails Mistake {
    message: "expected two names, as in \"between Ann and Bob\"",
  }

  expect session.answer("between Ann and ANN") fails Mistake {
    message: "expected two different people",
  }
}

test "people, terms and help say what can be asked" {
  var session = session_with("M + F: Ann")
  _ = session.answer("wife = spouse[female]  # or husband")
  expect session.answer("people") == "M\nF\nAnn\n"
  expect session.answer("terms") == "{basic_terms}\nwife = spouse[female]\n"
  expect session.answer("help").contains(each(one_word_filters).word())
  expect session.answer("help").contains("generation")
  expect session.answer("help").contains("can be refused with 25 intermarried people")
}

test "a list of relatives has the same people, degrees, paths and notes as the model's" (
  seed: u32,
) {
  var rng = random.new(seed)
  world = World.draw(edit rng)
  pattern = Pattern.draw(edit rng, 2)
  expect_relatives_as_in_model(world, [pattern], world.everyone())
}

test "between gives the same terms, paths and notes as the model, both ways" (seed: u32) {
  var rng = random.new(seed)
  world = World.draw(edit rng)
  patterns = List.filled_by(4, _ => Pattern.draw(edit rng, 1))
  expect_links_as_in_model(world, patterns, rng.below(model.population), world.everyone())
}
