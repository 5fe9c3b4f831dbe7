# Notes

## Open questions about the spec
- **In the Omaha example, does "no relatives marry" cover in-laws?** It's taken to. If two men marry each
  other's sisters, their daughters are each other's `mother` by one line and `daughter` by the other.
  Nobody may get two terms or lose one, and there they can't have both, so each line keeps its term.

## Rules that must always hold
1. A relative is called full only if our lines branch from children of the same two parents, and
   half only if those children share just one. A parent who isn't known never counts as shared, or as
   different.
2. However many paths reach the same ancestor, a half relation never becomes a full one.
3. No answer lists a relative twice, even under different headings.
4. I never turn up as my own sibling, or as any other relative of mine.
5. A tree that makes someone their own ancestor is rejected.
6. An answer has everyone whom my term describes and nobody else, and every path that it shows is
   really in the tree. No path passes through anyone twice, on the right of `except` too.
7. A farther line never changes whether a relative is full, half or uncertain, in a label or in a
   filter. Each goes by the paths that earlier filters have left. So no farther line labels a parent
   or a child whom my term reaches directly.
8. An answer is whole or is refused. It's never cut short.
9. A repetition finds exactly the paths that writing it out would, however deep the tree is.
10. Every repetition ends. Whatever is repeated, the limit on paths bounds its time and memory.
11. `A[shortest]` alone never drops a person whom A finds. Beside a dot it may, since a dot never turns
    back.
12. A new form never changes what an existing definition means, and reserves no word.
13. Without `--by-generation`, no answer is grouped or otherwise changed by it.
14. `--by-generation` never changes who is in an answer, or which paths are shown.
15. A line break never joins two lines.
16. No message sends my text's control characters to the terminal.

## Other rules
- A path that branches more than once, such as a sibling's spouse's sibling, is half if any branching
  is half, and full only if all are full.
- A person's name may have several words, but not a comma, a colon, a `#`, a control character or the
  word "and" in lower case, even in a question. Otherwise names match whatever their case and spacing,
  and no two people may share one.
- Matching a person's name ignores U+00AD, U+200B, U+200C, U+200D, U+2060 and U+FEFF, and a name of
  nothing else is a mistake. They're also ignored around a `?`, and when looking for a forgotten colon.
  A name prints as it's written on its own line.
- When looking for a forgotten colon, a word is made of the same characters as a term's name. So
  `Bob;male` and `Bob (male)` need a colon, and `First-born` doesn't.
- Everyone who is named as a parent or a spouse needs their own line. Leaving a parent out is the same
  as writing `?`.
- A person has at most two parents, of any sex. Birth years aren't checked against the parents'.
- A marriage only has to be written on one of the two lines. Having a child together doesn't make one.
  Anyone may have several spouses, but can't be their own.
- A term's name is letters and digits in any script, with `-`, `_`, apostrophes, U+200C and U+200D
  after the first. Those two joiners tell terms apart as letters do, and case matters. A term can't be
  defined twice, or be called `parent`, `child`, `spouse`, `self`, `or`, `except`, `of`, `between`,
  `people`, `terms`, `help` or `quit`.
- Both sides of an `except` start from the person whom the path has reached by then.
- `[full]`, `[half]` or `[uncertain]` after something that can never branch is a mistake. Only its
  steps are looked at, so `(sibling except sibling)[half]` is accepted, and finds nobody.
- A number may have leading zeros. There's no space inside `..`, or between a sign and its digits.
  `[generation-1]` is a mistake, since `generation-1` is one word.
- `A{0}` is just `self`, so no degree filter may follow it. A mistake inside its A is still a mistake.
- Two people who were born in the same year are neither older nor younger than each other.
- Parentheses can be nested up to 999 deep.
- Relatives are listed in the order of the tree file, under each heading if there are headings, and
  linking terms in the order of their definitions. One relative's paths come shortest first, with ties
  in no set order. `between` needs two different people.
- With `--by-generation`, a relative whose paths reach several generations is listed once, with their
  usual label and all their paths, under the generation of their shortest path, branching or not. If
  several are equally short, it's the highest of theirs. So a heading may have fewer people than
  `[generation N]` finds, and a path under it may reach another generation.
- A line ends with LF, CR LF, CR, U+000B, U+000C, U+0085, U+2028 or U+2029, and so does a comment. Each
  counts in a message's line number. A `-q` with several lines is read a line at a time, like standard
  input.
- Where a message quotes a file's text or a question, each control character that a name can't have is
  shown by its code, as in `U+001B`. That includes the marks that change the direction of text. In a
  file's name, it's escaped as in `\x1b`.
- The first mistake in a file stops the program. A wrong question doesn't stop those after it.
