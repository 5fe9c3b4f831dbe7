// The terms that have been defined so far, and the parser for definitions and expressions.
//
//     definition = NAME "=" expression
//     expression = sequence { ("or" | "except") sequence }
//     sequence   = filtered { "." filtered }
//     filtered   = part { "[" filter { "," filter } "]" | "{" span "}" | "+" | "*" }
//     filter     = "generation" span | WORD
//     part       = "parent" | "child" | "spouse" | "self" | NAME | "(" expression ")"
import ./expressions { Expressions, NodeId }
import ./filters { Filter, one_word_filters }
import ./source { Mistake }
import ./spans
import ./tokens { Tokens }
import ./tree { Step }

// `text` is the whole definition, as it was written.
pub data Term { root: NodeId, text: Text }

pub type Terms { pub readonly expressions: Expressions, pub readonly by_name: Map<Text, Term> }

// The words of expressions, and those that begin or divide a question.
const reserved: List<Text> = [
  "parent", "child", "spouse", "self", "or", "except",
  "of", "between", "people", "terms", "help", "quit",
]

const max_nesting = 1000  // This keeps the parser within its stack.

pub fn Terms.new() -> Terms { Terms { expressions: Expressions(), by_name: Map() } }

// Adds the definitions in a file. Fails with a LineMistake.
pub fn Terms.load(edit self, text: Str) {
  source.each_statement(text, (_, statement) => @define(statement))
}

// Adds a definition such as "sibling = parent.child". Fails with a Mistake.
pub fn Terms.define(edit self, text: Str) {
  var input = Tokens(text)
  name = input.eat_word() else fail input.expected("the name of a term")
  if reserved.has(name) {
    fail Mistake { message: "\"{name}\" is reserved, so it can't name a term" }
  }

  if @by_name.has(name) { fail Mistake { message: "\"{name}\" is already defined" } }
  if not input.eat("=") { fail input.expected("\"=\"") }

  root = @parse_to_end(edit input)
  @by_name[name] = Term { root, text }
}

// Parses an expression that has no name. Fails with a Mistake.
pub fn Terms.parse(edit self, text: Str) -> NodeId {
  var input = Tokens(text)
  @parse_to_end(edit input)
}

fn Terms.parse_to_end(edit self, edit input: Tokens) -> NodeId {
  root = @parse_expression(edit input) catch TooDeep {} {
    fail Mistake { message: "the parentheses are nested too deeply" }
  }

  if not input.is_empty() { fail input.expected("\".\", \"or\" or \"except\"") }
  root
}

fn Terms.parse_expression(edit self, edit input: Tokens) -> NodeId {
  max_depth max_nesting

  var left = @parse_sequence(edit input)
  loop {
    if input.eat("or") {
      right = @parse_sequence(edit input)
      left = @expressions.add(:either(left, right))
    } else if input.eat("except") {
      right = @parse_sequence(edit input)
      left = @expressions.add(:except(left, right))
    } else {
      return left
    }
  }
}

fn Terms.parse_sequence(edit self, edit input: Tokens) -> NodeId {
  var left = @parse_filtered(edit input)
  while input.eat(".") {
    right = @parse_filtered(edit input)
    left = @expressions.add(:sequence(left, right))
  }

  left
}

fn Terms.parse_filtered(edit self, edit input: Tokens) -> NodeId {
  var inner = @parse_part(edit input)
  loop {
    if input.eat("[") {
      inner = @parse_filters(inner, edit input)
    } else if spans.eat_counts(edit input) is some(counts) {
      inner = @expressions.add(:repeated(inner, counts))
    } else {
      return inner
    }
  }
}

// Reads what follows a "[", and applies those filters to `node` in order.
fn Terms.parse_filters(edit self, node: NodeId, edit input: Tokens) -> NodeId {
  var inner = node
  loop {
    filter = parse_filter(edit input)

    // Otherwise the easy slip parent.child[half] would quietly find nobody.
    if not @expressions.can_filter(inner, filter) {
      fail Mistake {
        message: "[{filter.word()}] has to follow something that goes up to a parent and down to "
          + "a child, as in (parent.child)[{filter.word()}]",
      }
    }

    inner = @expressions.add(:filtered(inner, filter))
    if not input.eat(",") { break }
  }

  if not input.eat("]") { fail input.expected("\"]\"") }
  inner
}

fn parse_filter(edit input: Tokens) -> Filter {
  if input.eat("generation") { return :generation(spans.parse_generations(edit input)) }
  for filter in one_word_filters {
    if input.eat(filter.word()) { return filter }
  }

  words = one_word_filters.map(filter => filter.word()).join(", ")
  fail input.expected("a filter ({words}, generation)")
}

fn Terms.parse_part(edit self, edit input: Tokens) -> NodeId {
  if input.eat("(") {
    inner = @parse_expression(edit input)
    if not input.eat(")") { fail input.expected("\")\"") }
    return inner
  }

  word = input.eat_word() else fail input.expected("a step or a term")
  if word == "self" { return @expressions.add(:stay) }
  if Step.from_name(word) is some(step) { return @expressions.add(:step(step)) }
  if @by_name.get(word) is some(term) { return term.root }
  fail Mistake { message: "\"{word}\" isn't a step or an earlier term" }
}
