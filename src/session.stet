// Answers the lines that a user types, about one tree.
import unicode
import ./answers { are_links, are_relatives }
import ./budget { max_steps }
import ./family { Family }
import ./generations { are_rows }
import ./names { split_names }
import ./relatives { Relative }
import ./report
import ./source { Mistake }
import ./terms { Terms }
import ./tree { Id, Tree }

// Each search may take `limit` steps.
pub type Session { family: Family, terms: Terms, limit: Int, is_by_generation: Bool }

pub fn Session.new(
  take family: Family,
  take terms: Terms,
  is_by_generation: Bool = false,
) -> Session {
  Session { family, terms, limit: max_steps, is_by_generation }
}

const help = """
  Questions
    cousin of Ann            lists Ann's cousins, for any term or expression
    between Ann and Bob      lists the terms that link two people
    aunt = parent.sister     defines a term
    people, terms, help, quit
  Expressions
    parent, child, spouse    one step
    self                     no step
    A.B                      A's B, by a path that passes through nobody twice
    A or B                   either
    A except B               the people whom A reaches and B doesn't
    A[female, half]          the paths of A that pass these filters
    A\{3}, A\{1..3}, A\{2..}    A three times, one to three times, or twice or more
    A+, A*                   A once or more, or any number of times, including none
  Filters
    female, male             the person whom A reaches
    same-sex, opposite-sex   that person, compared with the one whom A starts from
    older, younger           the same, by birth year
    full, half, uncertain    the siblings from whom A's closest lines branch
    generation 2             parent steps less child steps, or a range: -1..1, 2.., ..-2
    shortest                 A's paths to each person that have the fewest steps
  (parent or child or spouse)+ can be refused with 25 intermarried people, even with [shortest].

  """

pub fn is_quit(line: Str) -> Bool { source.without_comment(line) == "quit" }

// Returns the text to print, which may be empty. Fails with a Mistake.
pub fn Session.answer(edit self, line: Str) -> Text {
  words = unicode.words(source.without_comment(line))
  match words {
    [] => return ""
    ["help"] => return help
    ["people"] => return @family.tree.people.map(person => "{person.name}\n").join("")
    ["terms"] => return @terms.by_name.map((_, term) => "{term.text}\n").join("")
    else => {}
  }

  if words[0] == "between" { return @list_links(words[1..].join(" ")) }

  // No term is called "of", so the first one ends the expression, even in "son of Joan of Arc".
  at = words.find("of") else words.size
  if words[..at].any(word => word.has('=')) {
    @terms.define(words.join(" "))
    return ""
  }

  if at < words.size {
    return @list_relatives(words[..at].join(" "), words[at + 1..].join(" "))
  }

  fail Mistake {
    message: "expected a question such as \"cousin of Ann\", a definition or \"help\"",
  }
}

fn Session.list_relatives(edit self, expression: Str, name: Str) -> Text {
  // What's returned is the wording of the right answer, for this expression and this name.
  claim if succeeds {
    last Terms.parse(_, written) returned node
      and written == expression
      and @family.find(name) returns person
      and last answers.relatives_of returned listed
      and are_relatives(listed, person, node, @terms.expressions, @family.tree)
      and if old @is_by_generation {
        is_worded_in_rows(result, listed, @family.tree)
      } else {
        is_worded_as_list(result, listed, @family.tree)
      }
  }

  root = @terms.parse(expression)
  subject = @family.find(name)
  found = answers.relatives_of(subject, root, @terms.expressions, @family.tree, @limit)
  question = "{expression} of {@family.tree.people[subject].name}"
  if @is_by_generation {
    report.list_rows(question, generations.into_rows(found), @family.tree)
  } else {
    report.list_relatives(question, found, @family.tree)
  }
}

// `text` is what the report made of these relatives.
spec fn is_worded_as_list(text: Text, relatives: [Relative], tree: Tree) -> Bool {
  last report.list_relatives(_, listed, shown) returned worded
    and listed == relatives
    and identical(shown, tree)
    and text == worded
}

// `text` is what the report made of these relatives' rows.
spec fn is_worded_in_rows(text: Text, relatives: [Relative], tree: Tree) -> Bool {
  last report.list_rows(_, rows, shown) returned worded
    and are_rows(rows, relatives)
    and identical(shown, tree)
    and text == worded
}

// Most terms only go one way, so this answers for both people.
fn Session.list_links(self, names: Str) -> Text {
  claim if succeeds {
    split_names(names) is [one, another]
      and @family.find(one) returns a
      and @family.find(another) returns b
      and a != b
      and @links_from(a, b) returns forward
      and @links_from(b, a) returns backward
      and result == forward + backward
  }

  [first_name, second_name] = split_names(names)
    else fail Mistake { message: "expected two names, as in \"between Ann and Bob\"" }

  first = @family.find(first_name)
  second = @family.find(second_name)
  if first == second { fail Mistake { message: "expected two different people" } }
  @links_from(first, second) + @links_from(second, first)
}

fn Session.links_from(self, subject: Id, other: Id) -> Text {
  claim if succeeds {
    last report.list_links(from, to, listed, shown) returned text
      and from == subject
      and to == other
      and identical(shown, @family.tree)
      and result == text
      and are_links(listed, subject, other, @terms, @family.tree)
  }

  links = answers.links(subject, other, @terms, @family.tree, @limit)
  report.list_links(subject, other, links, @family.tree)
}
