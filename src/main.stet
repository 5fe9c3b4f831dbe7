// kin TREE [TERMS]... [--by-generation] [-q QUESTION]...
//
// Exits with 1 for a mistake in a file or a question, and with 2 for a wrong command line or input
// that can't be read.
import cli
import io
import screen_io
import system
import terminal
import extra/prompt
import ./family
import ./session { Session, is_quit }
import ./source { LineMistake }
import ./terms { Terms }

// Answers questions about the family tree in TREE, using the kinship terms that the TERMS files
// define. Without --ask, it reads a question from each line of standard input.
data Options {
  tree: cli.File,
  terms: List<cli.File>,
  questions: List<Text>,  // a question such as "cousin of Ann"
  by_generation: Bool,    // list relatives under a heading for each generation, highest first
}

Options is cli.Cli {
  tree as "TREE", terms as "TERMS", questions as "-q --ask QUESTION"
}

data FileMistake { file: Text, mistake: LineMistake }

// No message sends a control character to the terminal. `io.report` and `cli.report` escape theirs.
claim before io.print_error(message) { source.is_printable(message) }

fn main() -> u8 {
  options = cli.read<Options>("kin") catch e { return cli.report(e) }
  is_answered = run(options) catch e {
    return match e {
      FileMistake(found) => {
        file = system.unquoted_line(found.file)  // This escapes it as `io.report` would.
        print_message("kin: {file}:{found.mistake.line}: {found.mistake.message}")
        1
      }
      io.Error(reason) => io.report(2, "kin: {reason}")
      system.FsError(reason) => io.report(2, "kin: can't use the terminal: {reason}")
      screen_io.Interrupted(_) => 130  // The signal itself ends the program once main returns.
    }
  }

  if is_answered { 0 } else { 1 }
}

// Returns whether every question was answered. A wrong one doesn't stop those after it.
fn run(options: Options) -> Bool {
  var session = load(options)
  if options.questions.is_empty() {
    if not Terminal.is_terminal(:input) { return answer_input(edit session) }
    converse(edit session) catch terminal.NoTerminal {} { return answer_input(edit session) }
    return true
  }

  var is_answered = true
  for index, asked in options.questions {
    for line in source.lines(asked) {
      if is_quit(line) { return is_answered }
      if not answer(edit session, line, "kin: question {index + 1}: ") { is_answered = false }
    }
  }

  is_answered
}

fn load(options: Options) -> Session {
  people = family.parse(io.read_text(options.tree.path())) catch LineMistake(mistake) {
    fail FileMistake { file: options.tree.text(), mistake }
  }

  var terms = Terms()
  for file in options.terms {
    terms.load(io.read_text(file.path())) catch LineMistake(mistake) {
      fail FileMistake { file: file.text(), mistake }
    }
  }

  Session(people, terms, options.by_generation)
}

fn answer_input(edit session: Session) -> Bool {
  var input = io.stdin(), line_number = 0, is_answered = true
  while input.read_line() is some(bytes) {
    text = bytes.utf8() else fail io.Error { path: input.name, reason: :not_utf8 }
    for line in source.lines(text) {  // `read_line` only stops at an LF.
      line_number += 1
      if is_quit(line) { return is_answered }
      if not answer(edit session, line, "kin: line {line_number}: ") { is_answered = false }
    }
  }

  is_answered
}

// Asks for questions at a prompt that has line editing and a history.
fn converse(edit session: Session) {
  print_message("Type a question such as \"parent of NAME\", or \"help\".")
  var editor = prompt.Input.new("> ", [])
  loop {
    match terminal.prompt(screen => with screen_io.ScreenIo = screen { editor.read() }) {
      :text(typed) => for line in source.lines(typed) {  // A paste can have several.
        if is_quit(line) { return }
        _ = answer(edit session, line, "")
      }
      :interrupted => {}
      :eof => return
    }
  }
}

// Prints the answer, or else the mistake after `prefix`, and returns whether it was answered.
fn answer(edit session: Session, question: Str, prefix: Str) -> Bool {
  text = session.answer(question) catch mistake {
    print_message("{prefix}{mistake.message}")
    return false
  }

  for line in text.lines() { Console.print(line) }
  true
}

fn print_message(message: Str) { io.print_error(source.printable(message)) }
