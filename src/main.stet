// kin TREE [TERMS]... [--by-generation] [-q QUESTION]...
//
// Exits with 1 for a mistake in a file or a question, and with 2 for a wrong command line or input
// that can't be read.
import cli
import io
import screen_io
import system
import terminal
import extra/prompt
import ./family
import ./session { Session, is_quit }
import ./source { LineMistake, Mistake }
import ./terms { Terms }

// Answers questions about the family tree in TREE, using the kinship terms that the TERMS files
// define. Without --ask, it reads a question from each line of standard input.
data Options {
  tree: cli.File,
  terms: List<cli.File>,
  questions: List<Text>,  // a question such as "cousin of Ann"
  by_generation: Bool,    // list relatives under a heading for each generation, highest first
}

Options is cli.Cli {
  tree as "TREE", terms as "TERMS", questions as "-q --ask QUESTION"
}

data FileMistake { file: Text, mistake: LineMistake }

// No message sends a control character to the terminal. `io.report` and `cli.report` escape theirs.
claim before io.print_error(message) { source.is_printable(message) }

fn main() -> u8 {
  options = cli.read<Options>("kin") catch e { return cli.report(e) }
  is_answered = run(options) catch e {
    return match e {
      FileMistake(found) => {
        file = system.unquoted_line(found.file)  // This escapes it as `io.report` would.
        print_message("kin: {file}:{found.mistake.line}: {found.mistake.message}")
        1
      }
      io.Error(reason) => io.report(2, "kin: {reason}")
      system.FsError(reason) => io.report(2, "kin: can't use the terminal: {reason}")
      screen_io.Interrupted(_) => 130  // The signal itself ends the program once main returns.
    }
  }

  if is_answered { 0 } else { 1 }
}

// Returns whether every question was answered, apart from those typed at the prompt.
fn run(options: Options) -> Bool {
  var dialogue = Dialogue { session: load(options) }
  if not options.questions.is_empty() {
    dialogue.read_options(options.questions)
  } else if Terminal.is_terminal(:input) {
    // Some terminals can't edit lines, so they're read as a pipe would be.
    dialogue.read_prompt() catch terminal.NoTerminal {} { dialogue.read_input() }
  } else {
    dialogue.read_input()
  }

  dialogue.is_all_answered
}

fn load(options: Options) -> Session {
  people = family.parse(io.read_text(options.tree.path())) catch LineMistake(mistake) {
    fail FileMistake { file: options.tree.text(), mistake }
  }

  var terms = Terms()
  for file in options.terms {
    terms.load(io.read_text(file.path())) catch LineMistake(mistake) {
      fail FileMistake { file: file.text(), mistake }
    }
  }

  Session(people, terms, options.by_generation)
}

// Where some questions came from. The -q options are counted from 1.
type Origin = option(Int) | input | prompt

// A session, and how its questions have gone so far.
data Dialogue {
  session: Session,
  input_lines: Int = 0,  // how many lines of standard input have been read
  is_all_answered: Bool = true,
  has_quit: Bool = false,
}

fn Dialogue.read_options(edit self, questions: [Text]) {
  for index, text in questions {
    @answer_lines(text, :option(index + 1))
    if @has_quit { return }
  }
}

fn Dialogue.read_input(edit self) {
  var input = io.stdin()
  while not @has_quit and input.read_line() is some(bytes) {
    text = bytes.utf8() else fail io.Error { path: input.name, reason: :not_utf8 }
    @answer_lines(text, :input)
  }
}

// Asks for questions at a prompt that has line editing and a history.
fn Dialogue.read_prompt(edit self) {
  print_message("Type a question such as \"parent of NAME\", or \"help\".")
  var editor = prompt.Input.new("> ", [])
  while not @has_quit {
    match terminal.prompt(screen => with screen_io.ScreenIo = screen { editor.read() }) {
      :text(typed) => @answer_lines(typed, :prompt)
      :interrupted => {}
      :eof => return
    }
  }
}

// Answers each line until one says "quit". A wrong one doesn't stop those after it. Text from any
// origin may have several lines, since a paste can, and `read_line` only stops at an LF.
fn Dialogue.answer_lines(edit self, text: Str, origin: Origin) {
  for line in source.lines(text) {
    if origin is :input { @input_lines += 1 }
    if is_quit(line) {
      @has_quit = true
      return
    }

    answer = @session.answer(line) catch mistake {
      @report(mistake, origin)
      continue
    }

    for printed in answer.lines() { Console.print(printed) }
  }
}

// A mistake at the prompt can just be typed again, so it has no place and doesn't count as a
// failure.
fn Dialogue.report(edit self, mistake: Mistake, origin: Origin) {
  place = match origin {
    :option(number) => "kin: question {number}: "
    :input => "kin: line {@input_lines}: "
    :prompt => ""
  }

  print_message("{place}{mistake.message}")
  if origin is not :prompt { @is_all_answered = false }
}

fn print_message(message: Str) { io.print_error(source.printable(message)) }
