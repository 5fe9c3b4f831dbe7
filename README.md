# kin

`kin` is for an anthropology student who wants to write down how a culture groups relatives, and to
try that on a fictional family. You define kinship terms from steps to a parent, a child or a spouse.
It then tells you who someone's cousins are, or which terms link two people. It shows the paths behind
each answer, and says whether each relation is full or half.

## From a family to an answer
Run these commands in the project's top folder. First build the program, which is written to tmp/main.

```
stet build
```

Write down a family, with a line for each person. Cora and Edith are full sisters, and Hugh is their
half brother.

```
cat > tmp/my.tree <<'END'
Gus: male
Gwen: female
Hazel: female
Cora: female, child of Gus and Gwen
Edith: female, child of Gus and Gwen
Hugh: male, child of Gus and Hazel
Ann: female, child of Cora
Kate: female, child of Edith
Max: male, child of Hugh
END
```

Then write down your terms, in which a dot reads as "'s". In this culture, the daughter of your
mother's sister or your father's brother is your sister. Only the children of your mother's brother or
your father's sister are cousins.

```
cat > tmp/my.kin <<'END'
sibling = parent.child
sister = (sibling or parent.sibling[same-sex].child)[female]
cousin = parent.sibling[opposite-sex].child
END
```

Now ask who Ann's sisters are, and what she and Max call each other.

```
tmp/main tmp/my.tree tmp/my.kin -q 'sister of Ann' -q 'between Ann and Max'
```

It prints each answer with its paths, and with a note on why each path is full or half.

```
sister of Ann: 1 person
  Kate (full)
    Ann > mother Cora > father Gus > daughter Edith > daughter Kate  [Cora and Edith are full siblings]
    Ann > mother Cora > mother Gwen > daughter Edith > daughter Kate  [Cora and Edith are full siblings]
what Max is to Ann: 1 term
  cousin (half)
    Ann > mother Cora > father Gus > son Hugh > son Max  [Cora and Hugh are half siblings]
what Ann is to Max: 1 term
  cousin (half)
    Max > father Hugh > father Gus > daughter Cora > daughter Ann  [Hugh and Cora are half siblings]
```

You can give it any number of files of terms after the tree. Without `-q`, it prompts for questions,
or reads them from a pipe.

| Type this | To |
|-|-|
| `cousin of Ann` | list Ann's relatives, for any term or expression |
| `between Ann and Leo` | list the terms that link two people, both ways |
| `great-aunt = grandparent.sister` | define a term for this session |
| `people`, `terms`, `help`, `quit` | list the people, the terms or the grammar, or leave |

The folder examples/ has a larger family, reed.tree, and English, Iroquois, Omaha and Hawaiian terms
to try on it. The top of omaha.kin says how far its terms go.

## Trees
Each person has one line, in any order. Every fact is optional, and `#` starts a comment.

    Gus: male, born 1920, married to Gwen and Hazel
    Gwen: female
    Hazel
    Cora Reed: female, child of Gus and Gwen
    Ivy: child of Cora Reed and ?

Everyone who is named as a parent or a spouse needs their own line. For an unknown parent, write `?` or
leave them out. Names match in any case, in trees and in questions, and print as they were written. No
two people may share a name, and a tree that makes someone their own ancestor is rejected.

## Terms
Each definition has one line, and may use the terms before it.

    sibling = parent.child
    cousin = parent.sibling.child
    half-sister = sibling[half, female]
    cross-cousin = parent.sibling[opposite-sex].child
    step-parent = parent.spouse except parent
    nephew = (self or spouse).sibling.child[male]
    ancestor = parent+
    same-generation = (parent*.child*)[generation 0, shortest]

| Expression | Meaning |
|-|-|
| `parent`, `child`, `spouse` | one step |
| `self` | no step, so `self[male].sibling` is a man's sibling |
| `A.B` | A's B, by a path that passes through nobody twice (see below) |
| `A or B` | either |
| `A except B` | the people whom A reaches and B doesn't, by any path |
| `A{3}` | A three times, as `A.A.A` |
| `A{1..3}` | one to three times, as `A or A.A or A.A.A` |
| `A{2..}` | two or more times, without end |
| `A+`, `A*` | `A{1..}`, `A{0..}` |
| `A[female]`, `A[male]` | the person reached has that sex |
| `A[same-sex]`, `A[opposite-sex]`, `A[older]`, `A[younger]` | the person reached, compared with the one whom A starts from |
| `A[full]`, `A[half]`, `A[uncertain]` | the paths of A that have that degree, to people who have that label (see "Full and half") |
| `A[generation 2]` | the paths of A whose parent steps, less their child steps, come to 2. It also takes an inclusive range: `-1..1`, `2..` or `..-2` |
| `A[shortest]` | for each person, all of A's paths to them that have the fewest steps, branching or not |

Filters and repetitions bind tightest, then dots, and then `or` and `except`, each from left to right.
So an older sibling is `(parent.child)[older]`, `parent[male]+` is the line of fathers, and
`parent+[male]` is every male ancestor. A filter never passes on a sex or a birth year that's unknown.

Each filter sees only the paths that those before it kept, from the person whom A starts from.
Generations run from -1000 to 1000. Each path is judged alone, so one person may be in two generations.

A repetition has the paths, labels and notes of its written-out form. Counts run from 0 to 1000, and
zero times is `self`. Filters and `except` inside A are judged afresh each time, from the person reached
by then.

### A dot never turns back
A path never passes through anyone twice, so `A.B` can find fewer people than "A's B" means in
English. It leaves out any B who is already on the path to A, or who can only be reached through
someone who is. To include them, add the shorter way with `or`, which also brings in everyone else
whom that reaches. In examples/reed.tree, each of these would have to pass through Cora again:

| Question | Leaves out | To include them, ask for |
|-|-|-|
| `sibling.mother of Ivy` | Cora, and so finds nobody | `mother or sibling.mother` |
| `cousin.sibling of Max` | Ivy | `cousin or cousin.sibling` |
| `grandparent.grandchild of Ann` | Bob and Ivy | `sibling or grandparent.grandchild` |

The same goes for the right side of `except`, so `mother except sibling.mother of Ivy` is still Cora.

## Full and half
Where a path goes up to a parent and straight down again, two lines branch from two of that parent's
children. The relation is **full** if those children have the same two parents, and **half** if they
share only one. If either has an unknown parent, it's **uncertain**. To settle that, give the unknown
parent a line under a made-up name. These are the three degrees. A path that doesn't branch, such as
the one to a grandmother, has none. One that branches more than once is half if any branching is, and
full only if all are.

An expression may reach one person by several paths. The **closest** are those with the fewest steps,
counting only the paths that branch and the direct lines, which have just parent steps or just child
steps. The closest paths that branch give the person's label. The other paths are still shown, with the
shortest first, but they don't change it.

- If your half brother is also your full cousin, a term that covers both calls him half. Each term is
  judged on its own paths, so he's still a full `cousin`.
- A full cousin on one side who is a half cousin on the other is "full and half".
- Your mother has no label under `parent*.child*`, even if she's also your father's half cousin, since
  only her direct line is closest. If a branching path ties with a direct line, it does give a label.
- A cousin whom you've married keeps their label, since the path to a spouse doesn't count.
- Only the paths that filters have left are judged, so a half brother who is also a full cousin once
  removed is full under `[generation -1]`.

`A[full]` keeps a person only if one of A's closest paths to them is full, and then keeps all of A's
full paths to them. So do `[half]` and `[uncertain]`. Inside a longer expression, this is judged on A's
own paths, from the person whom A starts from.

## Grouping by generation
With `--by-generation`, each answer to `TERM of NAME` is grouped under headings. The highest generation
comes first, and under each, relatives are in the order of the tree file. The option never changes who
is listed, or their labels and paths.

```
$ tmp/main examples/reed.tree examples/english.kin --by-generation -q 'parent or sibling[uncertain] of Ann'
parent or sibling[uncertain] of Ann: 3 people
  generation 1: 2 people
    Cora
      Ann > mother Cora
    Dan
      Ann > father Dan
  generation 0: 1 person
    Ivy (uncertain)
      Ann > mother Cora > daughter Ivy  [Ann and Ivy may be full or half siblings]
```

Someone whose paths reach several generations is still listed once, with all of those paths, under the
generation of the shortest, whether or not it branches. If several are equally short, the highest of them
decides. To see everyone whom any path puts in generation 1, ask for `(TERM)[generation 1]`.

## What's proved, and what's only tested
The proofs hold for every tree and expression once they've been read, and every question that's answered.
Those about an answer start from the parsed expression and the people whom the names were matched to,
and stop at the list that's handed over to be put into words.

**It's proved that an answer has the right people, once each.**
- `TERM of NAME` lists just the people whom the expression reaches, and never the person who was asked
  about. Each is listed once, in the order of the tree file, with just the paths that reach them,
  shortest first.
- `between` lists, each way, just the terms that reach one person from the other. Each is listed once,
  with just its paths between the two.
- The paths are exactly those that the expression describes (src/meaning.stet). Every one is really in
  the tree, and none passes through anyone twice.
- The limit on paths never cuts an answer short, though it may have the whole question refused.

**It's proved that a half relation never becomes a full one.**
- A path is full just when it branches, and always from children of the same two known parents. It's
  half just when it branches somewhere from children whose parents are all known, and who share only
  one. It's uncertain just when it isn't half, and branches somewhere from a child with an unknown
  parent. The degree for each bracketed note is decided in the same way, for that branching alone.
- A relative counts as full, half or uncertain just when one of their closest paths does by itself, and
  `[full]`, `[half]` and `[uncertain]` keep people by the same rule. So no number of half paths adds up
  to full, and a path that isn't one of the closest never changes the label.
- A parent or a child whom an expression reaches in one step has no degree, and those filters drop them.

**It's proved that nobody is their own ancestor** in any tree that's accepted. Its steps are just the
parents and marriages that were given, both ways.

**These smaller promises are proved too.**
- A repetition's paths are just those of A written out, for each count in the range, at any depth.
- `A[shortest]` finds everyone whom A does. But `B.A[shortest]` and `A[shortest].B` can find fewer
  people than they would without it, since a dot never turns back. `(B.A)[shortest]` keeps them all.
- With `--by-generation`, an answer has the same people with the same paths, and nobody twice. They're
  under the headings and in the order described above, and no heading is empty or repeated.
- The check on where a degree filter may go never refuses one that could find a path, in any tree.
- No message about a mistake in a file or a question has a control character in it.

**The rest is only tested.**
- Tests cover what's read: the command line, trees, definitions and questions, and the matching of names.
  They check that a tree with no cycle is accepted, that a degree after steps that never branch is
  refused, and that terms keep their order and their meaning through a session.
- Tests cover what's printed: headings, counts, paths, labels, notes, messages and the prompt.
- Tests check that a path counts as branching, or as a direct line, just where it should. The claims and
  the code share those one-line definitions.
- Tests check that questions finish without a panic, which ones are refused for too many paths and at
  which term, that a search holds no more than it has counted, and that paths to people outside an
  answer don't slow it down. Indexes are checked at run time.
- Tests try the examples, and Omaha's terms both ways on every kind of blood relative up to second cousins.

The tests compare whole printed answers with those of a slow, separate model (src/model.tests), using
random expressions on inbred trees, and cousins up to third cousins on trees in which cousins marry.
Scripts in test/ run the built program on very large and very deep input, and on both sides of the limit
on paths. To check it all, run `stet prove --thorough` and then `stet test --thorough --scripts`.

## Limits and rare cases
### Exit codes
The program exits with 1 for a mistake in a file, or in a question that wasn't typed at the prompt, with
2 for a wrong command line or input that it can't read, and with 101 if it can't write its output.

### Unusual names
In a tree, a line with no colon is refused if it has `female`, `male`, `born`, `child of` or `married to`,
as whole words in lower case. If they're part of a name, end it with a colon, as in
`First child of Cora:`.

So that Turkish names match in any case, I, i, İ and ı count as one letter, also where İ is typed as I
and U+0307. Other accents still count. One tree can't have both Sıla and Sila, or both Weiß and Weiss,
since the second is refused as the same name.

### Speed, and the limit on paths
Every path to a relative is shown, so time and memory grow with their number. A million paths take
about 4 seconds and 900 MB, and a tree of a million people loads in about 4 seconds.

Paths to other people aren't built, so `between` only builds those between its two people. But a
path does count if `except` or a degree, `generation` or `shortest` filter has to look at it, or if it's
only dropped for passing through someone twice. So a term that spans a dozen inbred generations, or a
repetition that can turn back, can be slow or be refused even where the answer is short.
**`(parent or child or spouse)+` can be refused with 25 intermarried people, even with `[shortest]`.**

A question that needs more than **250,000,000 steps** is refused with "too many paths". None of its
answer is printed, and later questions are still answered. Each path that's built, copied or tried
counts as its steps and 10 more. The search's notes on whom it may reach count too (src/budget.stet),
which matters for a term such as `sibling.sibling` among many thousands of siblings. `between` has the
whole limit for each of its two ways, shared among all the terms, and names the term at which it
reached the limit. Because of those notes, **`between` can be refused even for a father, in a very large
tree,** as it was with hawaiian.kin and 12 generations of 10,000 people.

That's enough for two million paths of 21 `parent` steps. Reaching the limit takes about 4 seconds and
2.5 GB. An answer's text is also held in memory and isn't counted, so very long names take more.
