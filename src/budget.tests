// The limit on paths: what counts toward it, and that it never cuts an answer short.
import random
import ./families { inbred_line }
import ./helpers { listed, session_in, session_over, sorted_answer }
import ./model { Pattern, World }
import ./session { Session, set_limit }

// Returns the answer, or none if the question needs too many paths.
fn Session.answer_within(edit self, limit: Int, question: Str) -> Text? {
  set_limit(edit self, limit)
  sorted_answer(edit self, question) catch e {
    expect e.message.contains("too many paths")
    return none
  }
}

// Raises the limit from nothing, by one part in `parts` each time, until each kind of question is
// answered. That first answer has to be the model's.
fn expect_whole_or_refused(world: World, pattern: Pattern, subject: Int, other: Int, parts: Int) {
  var session = session_in(world, [pattern])
  for (question, whole) in [
    ("{pattern.written()} of P{subject}", world.relatives_answer(pattern, subject)),
    ("between P{subject} and P{other}", world.between_answer([pattern], subject, other)),
  ] {
    var limit = 0
    while session.answer_within(limit, question) is none { limit += 1 + limit / parts }

    // Neither the refusals nor the first answer have used up any of this question's budget.
    expect limit > 0 and session.answer_within(limit, question) == whole
  }
}

test "whatever the limit, an answer is the model's whole answer or is refused" (seed: u32) {
  var rng = random.new(seed)
  world = World.draw(edit rng)
  pattern = Pattern.draw(edit rng, 2)
  expect_whole_or_refused(world, pattern, 5, 4, parts: 10)
}

test "whatever the limit, a repetition's answer is the model's whole answer or is refused" (
  seed: u32,
) {
  var rng = random.new(seed)
  world = World.draw(edit rng)
  pattern = Pattern.draw_spanning(edit rng)
  subject = rng.below(model.population)
  other = (subject + rng.between(1, model.population - 1)) % model.population
  expect_whole_or_refused(world, pattern, subject, other, parts: 2)
}

test "paths count toward the limit, shown or not" {
  var session = session_over("{inbred_line("G", "?")}Ann: child of G8a\n")
  _ = session.answer("up = parent{".parent".repeat(8)}")
  _ = session.answer("down = child{".child".repeat(7)}")
  expect session.answer_within(100_000, "up of Ann") is not none

  question = each(
    "up.down of Ann",
    "parent.parent.child except up.down of Ann",
    "(up.down)[half] of Ann",
    "parent except up.down of Ann",  // Each of these paths is dropped for meeting G8a again.
  )
  expect session.answer_within(100_000, question) is none
}

test "paths count toward the limit each time that they're tried on a turn that leads nowhere" {
  children = List.filled_by(200, i => "C{i}: female, child of G8a\n").join("")
  var session = session_over(inbred_line("G", "?") + children)
  question = "(child except child[female])+[female] of G0a"

  // Each of the 200 tries 128 paths of 8 steps.
  expect session.answer_within(400_000, question) is none
  expect session.answer_within(800_000, question) == "{question}: nobody\n"
}

test "the terms of between share a limit, and either way can have the whole question refused" {
  var session = session_over(inbred_line("G", "?"))
  question = each("between G12a and G0a", "between G0a and G12a")
  _ = session.answer("elder = parent{".parent".repeat(11)}")
  expect session.answer_within(250_000, question) is not none
  _ = session.answer("forebear = parent{".parent".repeat(11)}")
  expect session.answer_within(250_000, question) is none
}

test "between names the term at which it reached the limit" {
  var session = session_over(inbred_line("G", "?"), "near = parent\nwide = parent+\nlast = spouse")
  set_limit(edit session, 100_000)
  expect session.answer(each("between G40a and G0a", "between G0a and G40a")) fails Mistake {
    message: "the question needs too many paths (the limit is 100,000 steps), and reached it at the term \"wide\"",
  }
}

test "a term for ancestors doesn't hold up a question about a parent" {
  var session = session_over(inbred_line("G", "?"))
  _ = session.answer("up1 = parent")
  for n in 2..=40 { _ = session.answer("up{n} = parent or parent.up{n - 1}") }

  answer = session.answer("between G40a and G39a")
  expect answer.starts_with(
    "what G39a is to G40a: 40 terms\n  up1\n    G40a > parent G39a\n  up2\n"
  )
  expect answer.ends_with("what G40a is to G39a: no terms\n")
}

// Defines t0 to t40, each of which goes one `step` further than the last, in a drawn way.
fn Session.define_deep_terms(edit self, step: Str, edit rng: random.Rng) {
  _ = @answer("t0 = {step}")
  for n in 0..40 {
    ways = [
      "{step} or {step}.t{n}",
      "t{n} or t{n}.{step}",
      "(self or {step}).t{n}",
      "t{n}.(self or {step}) except spouse",
    ]

    _ = @answer("t{n + 1} = {ways[rng.below(ways.size)]}")
  }
}

// The added people have no sex and no spouse, so none of these answers has a path to one of them.
test "countless paths to people who aren't in an answer neither change it nor stall it" (
  seed: u32,
) {
  var rng = random.new(seed)
  small = World.draw(edit rng).tree_file()
  large = small.replace("P0: ", "P0: child of Old40a and Old40b, ")
    + inbred_line("Old", "?")
    + inbred_line("Young", "P6")

  var sessions = [small, large].map(text => session_over(text))
  step = each("parent", "child")
  for edit session in sessions {
    var same_rng = random.new(seed)
    session.define_deep_terms(step, edit same_rng)
  }

  people = rng.sample(List.filled_by(model.population, i => "P{i}"), 2)
  near = Pattern.draw(edit rng, 1).written()
  for question in [
    "between {people[0]} and {people[1]}",
    "t40[female] of {people[0]}",
    "t40.spouse of {people[0]}",
    "{near}[female] except t40 of {people[0]}",
  ] {
    expect sorted_answer(edit sessions[1], question) == sorted_answer(edit sessions[0], question)
  }
}

test "a repetition builds no paths that its counts or the person who's wanted rule out" {
  var session = session_over(inbred_line("G", "?"))
  for definition in ["up = parent+", "down = child+", `far = parent{30..}`] {
    _ = session.answer(definition)
  }

  set_limit(edit session, 100_000)
  expect listed(session.answer("between G40a and G37a"))
    == ["up", "what G40a is to G37a: 1 term", "down"]
  expect listed(session.answer("{each(`parent{41}`, `parent{41..}`, "parent+[male]")} of G40a"))
    .is_empty()
}
