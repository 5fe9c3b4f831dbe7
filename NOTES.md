# Notes

## Rules that must always hold
1. A relative is called full only if our lines branch from children of the same two parents, and half
   only if those children share just one. A parent who isn't known never counts as shared, or as
   different. In a label or in a filter, only the closest of the paths that earlier filters have left
   decide. So no number of half paths adds up to full, and a farther line changes nothing, nor labels
   a parent or a child whom my term reaches directly.
2. An answer has everyone whom my term describes and nobody else, and every path that it shows is
   really in the tree. No path passes through anyone twice, on the right of `except` too.
3. No answer lists a relative twice, even under different headings. `--by-generation` never changes
   who is in an answer, or which paths are shown.
4. I never turn up as my own sibling, or as any other relative of mine.
5. A tree that makes someone their own ancestor is rejected.
6. Every question ends, whatever it repeats, and the limit on paths bounds its time and memory. Its
   answer is whole or is refused, and is never cut short.
7. A repetition finds exactly the paths that writing it out would, however deep the tree is.
8. `A[shortest]` alone never drops a person whom A finds. Beside a dot it may, since a dot never turns
   back.
9. A line break never joins two lines.
10. No message sends my text's control characters to the terminal.

## Other rules
- A person's name may have several words, but not a comma, a colon, a `#`, a control character or the
  word "and" in lower case, even in a question. Names match whatever the spacing between their words.
- Matching a person's name ignores U+00AD, U+200B, U+200C, U+200D, U+2060 and U+FEFF, and a name of
  nothing else is a mistake. They're also ignored around a `?`, and when looking for a forgotten colon.
  A name prints as it's written on its own line.
- When looking for a forgotten colon, a word is made of the same characters as a term's name. So
  `Bob;male` and `Bob (male)` need a colon, and `First-born` doesn't.
- A person has at most two parents, of any sex. Birth years aren't checked against the parents'.
- A marriage only has to be written on one of the two lines. Having a child together doesn't make one.
  Anyone may have several spouses, but can't be their own.
- A term's name is letters and digits in any script, with `-`, `_`, apostrophes, U+200C and U+200D
  after the first. Those two joiners tell terms apart as letters do, and case matters. A term can't be
  defined twice, or be called `parent`, `child`, `spouse`, `self`, `or`, `except`, `of`, `between`,
  `people`, `terms`, `help` or `quit`.
- Both sides of an `except` start from the person whom the path has reached by then.
- `[full]`, `[half]` or `[uncertain]` after something that can never branch is a mistake. Only its
  steps are looked at, so `(sibling except sibling)[half]` is accepted, and finds nobody.
- A number may have leading zeros. There's no space inside `..`, or between a sign and its digits.
  `[generation-1]` is a mistake, since `generation-1` is one word.
- `A{0}` is just `self`, so no degree filter may follow it. A mistake inside its A is still a mistake.
- Two people who were born in the same year are neither older nor younger than each other.
- Parentheses can be nested up to 999 deep.
- Paths of the same length come in no set order.
- `between` needs two different people.
- A line ends with LF, CR LF, CR, U+000B, U+000C, U+0085, U+2028 or U+2029, and so does a comment. Each
  counts in a message's line number. A `-q` with several lines is read a line at a time, like standard
  input.
- Where a message quotes a file's text or a question, each control character that a name can't have is
  shown by its code, as in `U+001B`. That includes the marks that change the direction of text. In a
  file's name, it's escaped as in `\x1b`.
- The first mistake in a file stops the program. A wrong question doesn't stop those after it.
