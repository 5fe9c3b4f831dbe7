import ./family

const household = """
  Mother
  Father
  Stepfather
  Ann: child of Mother and Father
  Full: child of Father and Mother, married to InLaw
  Half: child of Mother and Stepfather
  Maybe: child of Mother
  MaybeToo: child of Mother
  InLaw: child of P and Q
  HalfInLaw: child of P and R
  MaybeInLaw: child of P
  P
  Q
  R
  """

// Reads a path such as "Ann parent Mother child Full".
fn path_of(written: Str) -> KinPath? {
  people = family.parse(household)
  words = written.words().list()
  var path = KinPath.at(people.find(words[0]))
  for i in 1..words.size by 2 {
    step = Step.from_name(words[i]) else panic("not a step")
    path = try path.then(try KinPath.of_step(path.end(), step, people.find(words[i + 1])))
  }

  path
}

fn degree_of(written: Str) -> Degree? {
  path = path_of(written) else panic("not a path")
  path.degree(family.parse(household).tree)
}

test "a path never comes back to someone" {
  expect path_of("Ann parent Mother child Ann") is none
  expect path_of("Ann parent Mother child Full parent Mother") is none
  expect path_of("Ann parent Mother child Full parent Father") is not none
}

test "one shared person is noticed anywhere in a short path or a long one" {
  first = List.filled_by(each(few_people, few_people + 1), i => Id(i))
  others = first.map(person => Id(person + 100))
  expect not share_anyone(first, others)
  for person in first {
    expect share_anyone(first, others + [person]) and share_anyone([person] + others, first)
  }
}

test "children of the same two parents are full, and of just one are half" {
  expect degree_of("Ann parent Mother child Full") == :full
  expect degree_of("Ann parent Mother child Half") == :half
}

test "an unknown parent counts neither as shared nor as different" {
  expect degree_of("Ann parent Mother child Maybe") == :uncertain
  expect degree_of("Maybe parent Mother child Ann") == :uncertain
  expect degree_of("Maybe parent Mother child MaybeToo") == :uncertain
}

test "a path that doesn't branch is neither full nor half" {
  expect degree_of(each("Ann", "Ann parent Mother", "Mother child Ann parent Father")) is none
}

test "a path that branches twice is half if either branching is" {
  to_in_law = "Mother child Full spouse InLaw parent P child"
  expect degree_of("Ann parent {to_in_law} HalfInLaw") == :half
  expect degree_of("Maybe parent {to_in_law} HalfInLaw") == :half
  expect degree_of("Half parent {to_in_law} MaybeInLaw") == :half
  expect degree_of("Ann parent {to_in_law} MaybeInLaw") == :uncertain
  expect degree_of("Maybe parent Mother child Ann parent Father child Full") == :uncertain
  expect degree_of("Half parent Mother child Ann parent Father child Full") == :half
}
