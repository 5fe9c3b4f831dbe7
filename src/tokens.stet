// Splits an expression into words, signed numbers and punctuation. A number with no sign is a
// word, since it may name a term.
import scan
import unicode
import ./source { Mistake }

// The tokens that haven't been read yet.
pub type Tokens { remaining: Deque<Text> }

const punctuation = `.,()[]{}+*=`

// Fails with a Mistake at a character that no token has.
pub fn Tokens.new(text: Str) -> Tokens {
  var remaining = Deque<Text>()
  for word in unicode.words(text) {
    var input = scan.new(word)
    while input.peek() is some(first) {
      if is_word_start(first) {
        remaining.push_back(unicode.nfc(input.eat_chars_while(is_word_part)))
      } else if is_signed(word[input.offset()..]) {
        _ = input.next()
        remaining.push_back("{first}{input.eat_chars_while(is_word_part)}")
      } else if input.eat("..") {
        remaining.push_back("..")
      } else if punctuation.contains("{first}") {
        _ = input.next()
        remaining.push_back("{first}")
      } else {
        fail Mistake { message: "an expression can't have {describe_char(first)} in it" }
      }
    }
  }

  Tokens { remaining }
}

fn is_signed(text: Str) -> Bool { text.bytes is ['+' | '-', '0'..='9', ..] }

fn is_word_start(c: Char) -> Bool { unicode.is_letter(c) or unicode.is_digit(c) }

// Many scripts write their vowels as marks, so a word needs those as well as letters. Persian and
// Sinhala also spell some words with the zero-width non-joiner or joiner.
pub fn is_word_part(c: Char) -> Bool {
  is_word_start(c)
    or c is '-' | '_' | '\'' | '’' | '\u{200c}' | '\u{200d}'
    or unicode.category(c) is :nonspacing_mark | :spacing_mark
}

fn describe_char(c: Char) -> Text {
  if unicode.is_printable(c) { "\"{c}\"" } else { source.code_of(c) }
}

// Reads the next token if it's `token`, and returns whether it was.
pub fn Tokens.eat(edit self, token: Str) -> Bool {
  if @remaining.first() != token { return false }
  _ = @remaining.pop_front()
  true
}

// Reads the next token if it's a word.
pub fn Tokens.eat_word(edit self) -> Text? {
  token = try @remaining.first()
  if not is_word_start(try token.chars.first()) { return none }
  @remaining.pop_front()
}

// Reads the next token if it begins with a sign and a digit.
pub fn Tokens.eat_signed(edit self) -> Text? {
  if not is_signed(try @remaining.first()) { return none }
  @remaining.pop_front()
}

pub fn Tokens.is_empty(self) -> Bool { @remaining.is_empty() }

// Returns the mistake of finding the next token in place of `wanted`.
pub fn Tokens.expected(self, wanted: Str) -> Mistake {
  found = if @remaining.first() is some(token) { "found \"{token}\"" } else { "nothing follows" }
  Mistake { message: "expected {wanted}, but {found}" }
}
