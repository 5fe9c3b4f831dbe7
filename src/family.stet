// Reads a tree file, which has a line for each person, and finds people by name.
//
//     Cora Reed: female, born 1950, child of Ada and Ben, married to Dan
import unicode
import ./names { is_unknown, key_of, parse_name, split_names, visible }
import ./source { LineMistake, Mistake }
import ./tokens { is_word_part }
import ./tree { Id, Parents, Person, Sex, Tree }

pub type Family { pub readonly tree: Tree, ids: Map<Text, Id> }

// Fails with a LineMistake.
pub fn parse(text: Str) -> Family {
  // Everyone is numbered first, so that a line can name someone whose own line comes later.
  var ids = Map<Text, Id>(), lines = List<Int>()
  source.each_statement(text, (line, statement) => {
    if not statement.has(':') and has_fact_words(visible(statement)) {
      fail Mistake { message: "put a colon after the name, as in \"Ivy: female, child of Cora\"" }
    }

    name = parse_name(statement.cut(':').0)
    key = key_of(name)
    if ids.get(key) is some(id) {
      fail Mistake { message: "{name} is already on line {lines[id]}" }
    }

    ids[key] = lines.size
    lines.push(line)
  })

  var people = List<Person>(), marriages = List<(Id, Id)>()
  source.each_statement(text, (_, statement) => {
    entry = parse_entry(statement, people.size, ids)
    for spouse in entry.spouses { marriages.push((people.size, spouse)) }
    people.push(entry.person)
  })

  family_tree = Tree(people, marriages) catch cycle {
    fail LineMistake { line: lines[cycle.line[0]], message: describe_cycle(people, cycle.line) }
  }

  Family { tree: family_tree, ids }
}

// Fails with a Mistake if nobody has that name.
pub fn Family.find(self, name: Str) -> Id { find_in(@ids, name) }

fn find_in(ids: Map<Text, Id>, written: Str) -> Id {
  name = parse_name(written)
  ids.get(key_of(name)) else fail Mistake { message: "nobody in the tree is named {name}" }
}

// Each fact that may follow a name: the words that begin it, and what has to follow those, if
// anything.
table Fact   | words: Str   | takes: Str? {
  female     | "female"     | none
  male       | "male"       | none
  born       | "born"       | "YEAR"
  child_of   | "child of"   | "NAMES"
  married_to | "married to" | "NAMES"
}

// Takes a fact with one space between its words. Returns which it is, and what follows its own
// words.
fn split_fact(text: Str) -> (Fact, Str) {
  for fact in Fact.all {
    rest = text.strip_prefix(fact.words) else continue
    if fact.takes is none and rest.is_empty() { return (fact, rest) }
    if fact.takes is not none and rest.strip_prefix(" ") is some(value) { return (fact, value) }
  }

  forms = Fact.all.map(fact => if fact.takes is some(value) {
    "{fact.words} {value}"
  } else {
    "{fact.words}"
  })

  last = forms.size - 1
  fail Mistake { message: "expected {forms[..last].join(", ")} or {forms[last]}, not \"{text}\"" }
}

const spaced_fact_words: List<Text> = Fact.all.map(fact => " {fact.words} ")

// Whether the text has the words that begin a fact. Punctuation ends a word too, since it may have
// been typed in place of a colon.
fn has_fact_words(text: Str) -> Bool {
  words = unicode.split_where(text, c => not is_word_part(c)).filter(word => not word.is_empty())
  spaced = " {words.join(" ")} "
  spaced_fact_words.any(fact => spaced.contains(fact))
}

data Entry { person: Person, spouses: List<Id> }

fn parse_entry(statement: Str, id: Id, ids: Map<Text, Id>) -> Entry {
  (written_name, facts) = statement.cut(':')
  name = parse_name(written_name)
  var sex: Sex? = none, born: Int? = none, parents: Parents? = none, spouses = List<Id>()
  for written in (facts else "").split(',') {
    text = unicode.words(written).join(" ")
    if text.is_empty() { continue }

    (fact, value) = split_fact(text)
    match fact {
      :female | :male => {
        if sex is not none { fail given_twice(name, "sex") }
        sex = if fact == :female { :female } else { :male }
      }
      :born => {
        if born is not none { fail given_twice(name, "birth year") }
        born = value.to_int() else fail Mistake { message: "\"{value}\" isn't a year" }
      }
      :child_of => {
        if parents is not none { fail given_twice(name, "\"child of\"") }
        parents = parse_parents(value, ids)
      }
      :married_to => for spouse in split_names(value) { spouses.push(find_in(ids, spouse)) }
    }
  }

  if spouses.has(id) { fail Mistake { message: "{name} can't be their own spouse" } }
  Entry { person: Person { name, sex, born, parents: parents else [] }, spouses }
}

fn given_twice(name: Str, fact: Str) -> Mistake {
  Mistake { message: "{name}'s {fact} is given twice" }
}

fn parse_parents(written: Str, ids: Map<Text, Id>) -> Parents {
  names = split_names(written)
  if names.size > 2 {
    fail Mistake { message: "nobody can have more than two parents" }
  }

  known = names.filter(name => not is_unknown(name)).map(name => find_in(ids, name))
  Parents.of(known) else fail Mistake { message: "the two parents are the same person" }
}

fn describe_cycle(people: [Person], line: [Id]) -> Text {
  first = people[line[0]].name
  ancestors = line[1..].map(id => people[id].name) + [first]
  "{first} is their own ancestor: {first} is a child of {ancestors.join(", who is a child of ")}"
}
