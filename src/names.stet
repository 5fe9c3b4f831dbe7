// What a person's name may be, and when two spellings are the same name.
import unicode
import ./source { Mistake }

const unknown_parent = "?"

// Returns whether it's the "?" that stands for an unknown parent.
pub fn is_unknown(name: Str) -> Bool { visible(name) == unknown_parent }

// Returns the name with one space between its words. Fails with a Mistake.
pub fn parse_name(written: Str) -> Text {
  words = unicode.words(written)
  name = words.join(" ")
  seen = visible(name)
  if seen.is_empty() or seen == unknown_parent { fail Mistake { message: "expected a name" } }
  if name.chars.any(c => c.is_unsafe_to_print()) {
    fail Mistake { message: "a name can't have a control character in it" }
  }

  if name.has(',') or words.has("and") {
    fail Mistake { message: "\"{name}\" isn't a name, since it has a comma or the word \"and\"" }
  }

  name
}

// Splits "Ada and Ben Reed" into its names.
pub fn split_names(written: Str) -> List<Text> {
  unicode.words(written).split_where(word => word == "and").map(words => words.join(" "))
}

// Takes a name from `parse_name`. Two names are the same just when their keys are.
//
// I is the capital of ı in Turkish, and of i elsewhere. A name doesn't say which language it's in,
// so I, i, İ and ı are all one letter.
pub fn key_of(name: Str) -> Text {
  // This puts the name in lower case, which leaves only ı and a dot above to look for.
  key = unicode.name_key(visible(name))
  if not key.chars.any(c => c == 'ı' or c == dot_above) { return key }

  // Dropping the dots takes letters apart from their accents. Folding again puts them back
  // together, as they are in the keys that were returned above.
  unicode.name_key(without_dots_on_i(key.replace("ı", "i")))
}

const dot_above = '\u{307}'

// In lower case, İ is an i and a dot above.
fn without_dots_on_i(text: Str) -> Text {
  var kept = "", is_on_i = false
  for c in unicode.nfd(text).chars {
    if not (is_on_i and c == dot_above) { kept.push_char(c) }
    is_on_i = c == 'i' or (is_on_i and goes_before_dot(c))
  }

  kept
}

// Whether it's an accent that Unicode puts between a letter and its dot, such as one underneath.
fn goes_before_dot(c: Char) -> Bool { unicode.nfd("{dot_above}{c}").chars.first() != dot_above }

// Leaves out the characters that don't count when names are matched, and any word of nothing else.
pub fn visible(text: Str) -> Text {
  // No invisible character is ASCII, and most names are, so this makes a large tree load faster.
  // It leaves the spacing alone, which callers have either tidied already or don't look at.
  if text.is_ascii() { return text }
  unicode.words(unicode.split_where(text, is_invisible).join("")).join(" ")
}

fn is_invisible(c: Char) -> Bool {
  c is '\u{ad}' | '\u{200b}' | '\u{200c}' | '\u{200d}' | '\u{2060}' | '\u{feff}'
}
