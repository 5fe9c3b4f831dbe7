// What trees, definitions and questions have in common: a statement on each line, and # comments.
import unicode

// Something wrong in what the user wrote.
pub data Mistake { message: Text }

// A mistake in a file. Lines are counted from 1.
pub data LineMistake { line: Int, message: Text }

pub fn without_comment(line: Str) -> Str {
  require not line.has('\n') and not line.has('\r')  // Or the comment would hide the next line.

  unicode.trim(line.cut('#').0)
}

// Calls `handle` with the number and the text of each line that has more than a comment.
pub fn each_statement(text: Str, handle: fn(Int, Str) fails Mistake) {
  for index, line in text.trim_prefix("\u{feff}").lines() {
    statement = without_comment(line)
    if statement.is_empty() { continue }
    handle(index + 1, statement) catch e {
      fail LineMistake { line: index + 1, message: e.message }
    }
  }
}
