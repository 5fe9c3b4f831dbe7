// What trees, definitions and questions have in common: a statement on each line, and # comments.
import unicode

// Something wrong in what the user wrote. The message may quote that, so print it by `printable`.
pub data Mistake { message: Text }

// A mistake in a file. Lines are counted from 1.
pub data LineMistake { line: Int, message: Text }

// The text has none of the control characters that a name can't have.
pub spec fn is_printable(text: Str) -> Bool {
  every c in text.char_list() { not c.is_unsafe_to_print() }
}

// Shows each control character by its code, so that a terminal doesn't act on it.
pub fn printable(text: Str) -> Text {
  claim is_printable(result)

  var shown = ""
  for c in text.chars {
    if c.is_unsafe_to_print() { shown += code_of(c) } else { shown.push_char(c) }
  }

  shown
}

pub fn code_of(c: Char) -> Text { "U+{Int(c).hex(4).upper_ascii()}" }

fn is_line_break(c: Char) -> Bool {
  c is '\n' | '\u{b}' | '\u{c}' | '\r' | '\u{85}' | '\u{2028}' | '\u{2029}'
}

// Splits at each line break, where CR LF is just one. Text that ends with a break has an empty last
// line.
pub fn lines(text: Str) -> List<Str> {
  text.split_text("\r\n").flat_map(part => unicode.split_where(part, is_line_break))
}

pub fn without_comment(line: Str) -> Str {
  require not line.chars.any(is_line_break)  // Or the comment would hide the next line.

  unicode.trim(line.cut('#').0)
}

// Calls `handle` with the number and the text of each line that has more than a comment.
pub fn each_statement(text: Str, handle: fn(Int, Str) fails Mistake) {
  for index, line in lines(text.trim_prefix("\u{feff}")) {
    statement = without_comment(line)
    if statement.is_empty() { continue }
    handle(index + 1, statement) catch e {
      fail LineMistake { line: index + 1, message: e.message }
    }
  }
}
