// Answers the lines that a user types, about one tree.
import unicode
import ./family { Family }
import ./relatives
import ./report
import ./search { Search }
import ./source { Mistake }
import ./terms { Terms }

pub type Session { family: Family, terms: Terms }

pub fn Session.new(take family: Family, take terms: Terms) -> Session { Session { family, terms } }

// Returns the text to print, which may be empty. Fails with a Mistake.
pub fn Session.answer(edit self, line: Str) -> Text {
  words = unicode.words(source.without_comment(line))
  if words.is_empty() { return "" }

  // No term is called "of", so the first one ends the expression, even in "son of Joan of Arc".
  if words.find("of") is some(at) {
    return @list_relatives(words[..at].join(" "), words[at + 1..].join(" "))
  }

  if words.any(word => word.has('=')) {
    @terms.define(words.join(" "))
    return ""
  }

  fail Mistake { message: "expected a question such as \"cousin of Ann\", or a definition" }
}

fn Session.list_relatives(edit self, expression: Str, name: Str) -> Text {
  root = @terms.parse(expression)
  subject = @family.find(name)
  tree = @family.tree
  var search = Search(tree, @terms.expressions)
  found = relatives.gather(search.paths(root, subject), subject)
  report.list_relatives("{expression} of {tree.people[subject].name}", found, tree)
}
