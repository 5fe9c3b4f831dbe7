// The inclusive ranges in `[generation -1..1]` and `parent{1..3}`, and how they're read.
//
//     span = NUMBER | NUMBER ".." [ NUMBER ] | ".." NUMBER
import ./source { Mistake }
import ./tokens { Tokens }

const max_number = 1000

pub type Number = i16 where -max_number <= it <= max_number

// An end that's none is open.
pub data Span { low: Number?, high: Number? }

pub fn Span.has(self, number: Int) -> Bool {
  if @low is some(low) and number < low { return false }
  if @high is some(high) and number > high { return false }
  true
}

// How many times a repetition takes its part. Each time is a turn. With no `high`, it has no end.
pub data Counts { low: Number, high: Number? } where 0 <= low <= (high else low)

pub spec fn Counts.has(self, count: Int) -> Bool {
  @low <= count and if @high is some(high) { count <= high }
}

// Returns the tally of turns after one more, or none if no more may be taken. With no `high`, the
// tally stays at `low`, as further turns make no difference. So there are only so many tallies.
pub fn Counts.next(self, tally: Int) -> Int? {
  if tally < (@high else @low) { tally + 1 } else if @high is none { tally } else { none }
}

// Reads a repetition's `+`, `*` or braces, if that's what comes next. Fails with a Mistake.
pub fn eat_counts(edit input: Tokens) -> Counts? {
  if input.eat("+") { return Counts { low: 1, high: none } }
  if input.eat("*") { return Counts { low: 0, high: none } }
  if not input.eat("\{") { return none }

  span = parse_span(edit input, parse_count)
  low = span.low else fail Mistake { message: "expected a number before \"..\", as in \{0..2}" }
  if not input.eat("}") { fail input.expected("\"}\"") }
  Counts { low, high: span.high }
}

// Reads what follows the word "generation". Fails with a Mistake.
pub fn parse_generations(edit input: Tokens) -> Span { parse_span(edit input, parse_generation) }

fn parse_span(edit input: Tokens, parse: fn(Str) -> Number fails Mistake) -> Span {
  low = eat_number(edit input, parse)
  high = if input.eat("..") { eat_number(edit input, parse) } else { low }
  match (low, high) {
    (none, none) => fail input.expected("a number")
    (some(first), some(last)) if first > last => fail Mistake {
      message: "the range {first}..{last} is backward, so write {last}..{first}",
    }
    else => Span { low, high }
  }
}

fn eat_number(edit input: Tokens, parse: fn(Str) -> Number fails Mistake) -> Number? {
  parse(try (input.eat_signed() else input.eat_word()))
}

fn parse_count(written: Str) -> Number {
  if written[0] is '+' | '-' {
    fail Mistake {
      message: "{written} has a sign, but a count is just digits, from 0 to {max_number}",
    }
  }

  parse_number(written, "a count", 0)
}

fn parse_generation(written: Str) -> Number { parse_number(written, "a generation", -max_number) }

fn parse_number(written: Str, noun: Str, least: Int) -> Number {
  if not written.trim_prefix("+").trim_prefix("-").bytes.all(byte => byte.is_digit()) {
    fail Mistake { message: "expected a number in the digits 0 to 9, but found \"{written}\"" }
  }

  if written.to_int() is some(number) and least <= number <= max_number { return Number(number) }
  fail Mistake {
    message: "{written} is out of bounds, since {noun} runs from {least} to {max_number}",
  }
}
