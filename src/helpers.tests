// What the tests use to ask a question without running main, and to read its answer.
import ./family
import ./model { Pattern, World }
import ./session { Session }
import ./terms { Terms }

pub const basic_terms = """
  sibling = parent.child
  cousin = parent.sibling.child
  second-cousin = parent.cousin.child
  third-cousin = parent.second-cousin.child
  """

pub fn session_over(tree: Str, definitions: Str = "", is_by_generation: Bool = false) -> Session {
  var terms = Terms()
  terms.load(definitions)
  Session(family.parse(tree), terms, is_by_generation)
}

// Each of `families` is a line such as "Mother + Father: Ann Bob". It has the basic terms.
pub fn session_with(families: Str) -> Session {
  var facts = Map<Text, Text>()
  for line in families.lines() {
    (couple, children) = line.cut(':')
    parents = couple.split('+').map(name => "{name.trim()}")
    for name in parents { _ = facts.get_or_insert(name, "") }
    for name in (children else "").words() { facts[name] = "child of {parents.join(" and ")}" }
  }

  session_over(facts.map((name, fact) => "{name}: {fact}").join("\n"), basic_terms)
}

// Returns an answer's lines, without the first and without its paths.
pub fn listed(answer: Str) -> List<Text> {
  answer.lines()[1..].filter(line => not line.starts_with("    ")).map(line => "{line.trim()}")
}

// Returns the whole answer with each entry's paths sorted, since ties may come in any order. It
// first checks that they came shortest first.
pub fn sorted_answer(edit session: Session, question: Str) -> Text {
  answer = session.answer(question)
  var text = "", paths = List<Text>()
  for line in answer.split('\n') {
    if line.contains(" > ") {
      paths.push("\n{line}")
    } else {
      expect paths.map(path => path.count(" > ")).is_sorted()
      text += "{paths.sorted().join("")}\n{line}"
      paths.clear()
    }
  }

  (text + paths.join(""))[1..]
}

// Returns a session on the model's tree, in which the patterns are named t0, t1 and so on.
pub fn session_in(world: World, patterns: [Pattern] = []) -> Session {
  var session = session_over(world.tree_file())
  for i, pattern in patterns { _ = session.answer("t{i} = {pattern.written()}") }
  session
}

// Asks for each pattern of each subject, and expects the model's whole answer.
pub fn expect_relatives_as_in_model(world: World, patterns: [Pattern], subjects: [Int]) {
  var session = session_in(world)
  for pattern in patterns {
    for subject in subjects {
      expect sorted_answer(edit session, "{pattern.written()} of P{subject}")
        == world.relatives_answer(pattern, subject)
    }
  }
}

// Asks which of the patterns link `subject` to each of `others`, apart from themselves, and expects
// the model's whole answer.
pub fn expect_links_as_in_model(world: World, patterns: [Pattern], subject: Int, others: [Int]) {
  var session = session_in(world, patterns)
  for other in others.filter(person => person != subject) {
    expect sorted_answer(edit session, "between P{subject} and P{other}")
      == world.between_answer(patterns, subject, other)
  }
}

// Returns the pattern alone, after a parent step and before one.
pub fn in_each_place(pattern: Pattern) -> List<Pattern> {
  [pattern, :then(:move("parent"), pattern), :then(pattern, :move("parent"))]
}
