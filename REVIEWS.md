# Reviews

## 2027-01-06, at d218f3d
One small bug, in matching names. No wrong relative, label, path or heading turned up otherwise.

### Bug: Turkish names don't match in another case
With this tree, ask `child of Ayşe YILDIZ`, and then `parent of ipek`:

    Ayşe Yıldız: female
    İpek: child of Ayşe Yıldız

- **Right answer:** İpek, and then Ayşe Yıldız. NOTES.md says that "names match whatever their case",
  and I is the capital of ı, as İ is of i. `STRAUSS` does find Strauß, and `ΟΔΥΣΣΕΎΣ` finds Οδυσσεύς.
- **What it did:** "nobody in the tree is named Ayşe YILDIZ", the same for ipek, and exit code 1.

The same goes for a parent's name inside a tree. And a tree with a line for both `Yıldız` and `YILDIZ`
is accepted, though no two people may share a name. A child of `M and Yıldız` and a child of
`M and YILDIZ` are then called half siblings, with no warning.

### For the owner to decide
Each of these follows from a written rule, but could mislead or stop a student. All were seen.
1. **`[shortest]` can lose a person inside a longer expression.** With reed.tree and hawaiian.kin,
   `parent.blood-relative of Ann` has Tess, and `parent.blood-relative[shortest] of Ann` doesn't. Cora's
   shortest path to Tess is through Ann, and a dot never turns back. Rule 11 of NOTES.md says that
   `[shortest]` never drops a person, with no such exception.
2. **A farther line labels one's own mother.** With reed.tree and english.kin,
   `parent or parent.cousin of Tess` says "Ann (full)", and `[full]` keeps her. If Tess's parents are
   half cousins, `blood-relative` calls both of them "half". Paths that don't branch are meant to play
   no part, but rule 7 says that a farther line never changes a label.
3. **Some slips in a tree still lose a child silently.** `Ivy daughter of Cora`, `Bob Child of Cora` and
   `Eve child of Cora: female` are each read as a long name, and `Baby #2: female, child of Cora` as just
   `Baby`. `child of Cora` then says "nobody", with exit code 0.
4. **A dot never turns back,** as README.md warns and an earlier ticket settled. In reed.tree,
   `grandparent.grandchild of Ann` leaves out Bob and Ivy, and the answer gives no hint of that.
5. **Someone in two generations has one row,** which is the open question in NOTES.md. If Ann married
   her uncle, `uncle or spouse of Ann` puts him in generation 0, and has no generation 1.
6. **The limit can refuse small families.** `(parent or child or spouse)+[shortest]` was refused for 25
   people (four generations of three intermarrying couples, and a child), even `between` that child and
   their mother. README.md and `help` only warn of "a large family". With hawaiian.kin, `sister` was
   refused in a village of 385 over 12 generations.
7. **An answer's text isn't counted.** Two million paths with names of 48 characters took 4.2 GB, where
   README.md gives 2.5 GB for reaching the limit.

### What was tried
- A separate model, compared with whole printed answers on 24,000 random inbred trees of up to ten
  people. Each had twelve expressions, drawn from every form and filter, asked with `of` and `between`,
  with and without `--by-generation`. Nothing differed.
- Every example term, for Ann, Leo and Tess.
- Names that look like keywords or headings, other scripts, mixed line endings, byte-order marks, bad
  UTF-8, a line cut short, cycles, an empty tree, swapped or repeated files, a full disk for the output,
  and the program piped into itself.
- The prompt, in a terminal: pastes, history, typing ahead, Ctrl-C and redirected output.
- A million people, a line of 25,000, 100,000 questions, 300,000 operators in one expression, and 999 and
  1,000 parentheses. Nothing panicked. The slowest was one person with 300,000 spouses, at 12 seconds.

## 2027-01-07, at a02fbfe
A second look, at what the review above didn't try. **No new bug.** The code hasn't changed since then,
so its bug and its seven points are still open.

### For the owner to decide
All of these were seen, and no written rule forbids them.
1. **A filter that lacks its parentheses can give the opposite answer.** In reed.tree,
   `parent.child[younger] of Bob` lists Ivy and Ann, who are both older than he is, and
   `parent.child[same-sex] of Bob` lists the same two sisters. Each is compared with the parent, as
   README.md says. The same slip with `[half]` is refused with a hint, but these get none.
2. **One missing sex silently empties an answer.** Take `female` off Cora's line in reed.tree. With
   iroquois.kin, `cousin of Ann` goes from Leo and Max to "nobody", and `sibling of Ann` loses Kate.
   Nothing says that a fact was missing, though an unknown parent does get "uncertain".
3. **Many terms in omaha.kin go only one way.** In reed.tree, Kate is Ann's `sister`, and Ann's child Tess
   is Kate's `daughter`, but "what Kate is to Tess" has no terms. With no marriages between relatives, a
   mother's brother's daughter's son is my `brother`, and I'm nothing to him. A student could take that
   for the Omaha pattern.
4. **`between` can be refused for a man and his own father.** It was with hawaiian.kin, in a tree of 12
   generations of 10,000 who marry at random. Only 2,501 `blood-relative` paths lead from him to his
   father, even counting those that turn back. README.md says that the search's notes count too, but it
   leads with "`between` only pays for those between its two people".
5. **A soft line break in a tree silently joins two lines.** Some editors write one as U+2028 or a
   vertical tab. With either between `Dan` and `Ivy: child of Cora`, Cora's child is "Dan Ivy". With U+2028
   after a comment, Ivy is lost. The exit code is 0.
6. **Some ordinary spellings are refused,** each with a message: the terms `kaikua‘ana` (U+2018), `ཨ་མ`
   and `ma³³`, a Hebrew name that ends with a right-to-left mark, and a tree with both Anna Weiß and Anna
   Weiss.
7. **Two rough edges at a terminal.** Ctrl-C during a slow question ends the program, and so loses the
   terms that were typed. With `TERM=dumb`, there's a greeting but no prompt, and a mistyped question
   makes the exit code 1.

### What was tried
- The Omaha, Iroquois and Hawaiian examples, both ways, for a man and a woman, against each kind of blood
  relative in a tree where no relatives marry. Also README.md's questions on "A dot never turns back".
- 4,000 random trees, most with a cycle. Each verdict, line number and chain of parents was right.
- 200,000 damaged questions and 5,000 damaged files. None panicked, printed a terminal escape or spoiled
  a later question.
- About 60 wide questions, on random villages of 800 to a million people and on a million siblings, to
  find work that the limit doesn't count. The worst took 9 seconds, with loading, and the largest 2.5 GB.
  100,000 definitions and 100,000 questions on a million people took 4 seconds.
- Files reached through links, named pipes and `/dev/stdin`, odd file names, UTF-16, closed input and
  output, and other ways to write the options.
- The prompt with joiners and other scripts, a paste of 5,000 lines, typing during a slow question or
  load, resizing, a window of one column, and the C locale.
