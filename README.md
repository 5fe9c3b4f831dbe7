# kin

A small language for writing down how a culture groups relatives. You define kinship terms from
steps to a parent, a child or a spouse. `kin` then tells you who someone's cousins are in a family
tree, or which terms link two people, with the paths behind each answer, and whether each relation
is full or half.

    stet build      # writes the program to tmp/main

```
$ tmp/main examples/reed.tree examples/english.kin -q 'sibling of Ann' -q 'between Ann and Max'
sibling of Ann: 2 people
  Ivy (uncertain)
    Ann > mother Cora > daughter Ivy  [Ann and Ivy may be full or half siblings]
  Bob (full)
    Ann > mother Cora > son Bob  [Ann and Bob are full siblings]
    Ann > father Dan > son Bob  [Ann and Bob are full siblings]
what Max is to Ann: 1 term
  cousin (half)
    Ann > mother Cora > father Gus > son Hugh > son Max  [Cora and Hugh are half siblings]
what Ann is to Max: 1 term
  cousin (half)
    Max > father Hugh > father Gus > daughter Cora > daughter Ann  [Hugh and Cora are half siblings]
```

Give it a tree and any number of files of terms. Without `-q`, it prompts for questions, or reads
them from a pipe. Try iroquois.kin, omaha.kin or hawaiian.kin in examples/ to see the same family
grouped another way. The top of omaha.kin says how far its terms go.

| Type | To |
|-|-|
| `cousin of Ann` | list Ann's relatives, for any term or expression |
| `between Ann and Leo` | list the terms that link two people, both ways |
| `great-aunt = grandparent.sister` | define a term for this session |
| `people`, `terms`, `help`, `quit` | list the people, the terms or the grammar, or leave |

It exits with 1 for a mistake in a file, or in a question that wasn't typed at the prompt, with
2 for a wrong command line or input that it can't read, and with 101 if it can't write its output.

### Row by row
With `--by-generation`, each answer to `TERM of NAME` is grouped under headings, whether the question
comes from `-q`, a pipe or the prompt. The highest generation comes first, and under each, relatives are
in the order of the tree file. The option never changes who is listed, or their labels and paths.

```
$ tmp/main examples/reed.tree examples/english.kin --by-generation -q 'parent or sibling[uncertain] of Ann'
parent or sibling[uncertain] of Ann: 3 people
  generation 1: 2 people
    Cora
      Ann > mother Cora
    Dan
      Ann > father Dan
  generation 0: 1 person
    Ivy (uncertain)
      Ann > mother Cora > daughter Ivy  [Ann and Ivy may be full or half siblings]
```

A path's generation is its parent steps less its child steps, as for `[generation]` below. **Someone
whose paths reach several generations is still listed once,** with all of those paths, under the
generation of the shortest. If several are equally short, the highest of them decides. To see everyone
whom any path puts in generation 1, ask for `(TERM)[generation 1]`.

## Trees
Each person has one line, in any order. Every fact is optional, and `#` starts a comment.

    Gus: male, born 1920, married to Gwen and Hazel
    Gwen: female
    Hazel
    Cora Reed: female, child of Gus and Gwen
    Ivy: child of Cora Reed and ?

A line with no colon is refused if it has `female`, `male`, `born`, `child of` or `married to`, as whole
words in lower case. If they're part of a name, end it with a colon, as in `First child of Cora:`.

Names match in any case, in trees and in questions, and print as they were written. So that this works
for Turkish, I, i, İ and ı count as one letter, also where İ is typed as I and U+0307. Other accents
still count. **So one tree can't have both Sıla and Sila,** or both Weiß and Weiss: the second is refused
as the same name.

## Terms
Each definition has one line, and may use the terms before it. A dot reads as "'s".

    sibling = parent.child
    cousin = parent.sibling.child
    half-sister = sibling[half, female]
    cross-cousin = parent.sibling[opposite-sex].child
    step-parent = parent.spouse except parent
    nephew = (self or spouse).sibling.child[male]
    ancestor = parent+
    same-generation = (parent*.child*)[generation 0, shortest]

| Expression | Meaning |
|-|-|
| `parent`, `child`, `spouse` | one step |
| `self` | no step, so `self[male].sibling` is a man's sibling |
| `A.B` | A's B, by a path that passes through nobody twice (see below) |
| `A or B` | either |
| `A except B` | the people whom A reaches and B doesn't, by any path |
| `A{3}` | A three times, as `A.A.A` |
| `A{1..3}` | one to three times, as `A or A.A or A.A.A` |
| `A{2..}` | two or more times, without end |
| `A+`, `A*` | `A{1..}`, `A{0..}` |
| `A[female]`, `A[male]` | the person reached has that sex |
| `A[same-sex]`, `A[opposite-sex]`, `A[older]`, `A[younger]` | the person reached, compared with the one whom A starts from |
| `A[full]`, `A[half]`, `A[uncertain]` | the paths of A that have that degree, to people for whom one of the closest does |
| `A[generation 2]` | the paths of A whose parent steps, less their child steps, come to 2. It also takes an inclusive range: `-1..1`, `2..` or `..-2` |
| `A[shortest]` | for each person, all of A's paths to them that have the fewest steps, branching or not |

Filters and repetitions bind tightest, then dots, and then `or` and `except`, each from left to right.
So an older sibling is `(parent.child)[older]`, `parent[male]+` is the line of fathers, and
`parent+[male]` is every male ancestor. A filter never passes on a sex or a birth year that's unknown.

Each filter sees only the paths that those before it kept, from the person whom A starts from.
Generations run from -1000 to 1000. Each path is judged alone, so one person may be in two generations.

### Repetition
A repetition has the paths, labels and notes of its written-out form. Counts run from 0 to 1000, and
zero times is `self`. Filters and `except` inside A are judged afresh each time, from the person reached
by then.

**`(parent or child or spouse)+` can be refused with 25 intermarried people, even with `[shortest]`,**
since the paths that a filter drops are built first, and count towards the limit below.

### A dot never turns back
A path never passes through anyone twice, so `A.B` can find fewer people than "A's B" means in
English. It leaves out any B who is already on the path to A, or who can only be reached through
someone who is. To include them, add the shorter way with `or`, which also brings in everyone else
whom that reaches. In the example family, each of these would have to pass through Cora again:

| Question | Leaves out | To include them, ask for |
|-|-|-|
| `sibling.mother of Ivy` | Cora, and so finds nobody | `mother or sibling.mother` |
| `cousin.sibling of Max` | Ivy | `cousin or cousin.sibling` |
| `grandparent.grandchild of Ann` | Bob and Ivy | `sibling or grandparent.grandchild` |

The same goes for the right side of `except`, so `mother except sibling.mother of Ivy` is still Cora.

## Full and half
Where a path goes up to a parent and straight down again, two lines branch from two of that parent's
children. The relation is **full** if those children have the same two parents, and **half** if they
share only one. If either has an unknown parent, it's **uncertain**. To settle that, give the unknown
parent a line under a made-up name. A path that doesn't branch, such as the one to a grandmother, is
none of these.

An expression may reach one person by several paths. The **closest** are the branching ones with the
fewest steps, and only they give the label. So if your half brother is also your full cousin, a term
that covers both calls him half. Where the closest paths differ, as for a full cousin on one side and
a half cousin on the other, the label has each: "full and half". Farther paths are still shown, after
the shorter ones. Each term is judged on its own paths, so that brother is still a full `cousin`. A label
goes by the paths that filters have left, so a half brother who is also a full cousin once removed is
full under `[generation -1]`.

A **direct line** is a path of only parent steps, or only child steps. If one is shorter than all the
branching paths to a person, none of those is closest, so the person has no label. Your mother has none
under `parent*.child*`, even if she's also your father's half cousin, though that path and its note are
still shown. In a tie, the branching paths decide. Other paths that don't branch, such as the one to a
spouse, play no part.

`A[full]` keeps a person only if one of A's closest paths to them is full, and then keeps all of A's
full paths to them. So do `[half]` and `[uncertain]`. Inside a longer expression, this is judged on A's
own paths, from the person whom A starts from.

## Speed, and the limit on paths
Every path to a relative is shown, so time and memory grow with their number. A million paths take
about 4 seconds and 900 MB, and a tree of a million people loads in about 4 seconds.

Paths to other people aren't built, so `between` only builds those between its two people. But a
path does count if `except` or a degree, `generation` or `shortest` filter has to look at it, or if it's
only dropped for passing through someone twice. So a term that spans a dozen inbred generations, or a
repetition that can turn back, can be slow or be refused even where the answer is short.

A question that needs more than **250,000,000 steps** is refused with "too many paths". None of its
answer is printed, and later questions are still answered. Each path that's built, copied or tried
counts as its steps and 10 more. The search's notes on whom it may reach count too (src/budget.stet),
which matters for a term such as `sibling.sibling` among many thousands of siblings. `between` has the
whole limit for each of its two ways, shared among all the terms, and names the term at which it
reached the limit. Because of those notes, **`between` can be refused even for a father, in a very large
tree,** as it was with hawaiian.kin and 12 generations of 10,000 people.

That's enough for two million paths of 21 `parent` steps. Reaching the limit takes about 4 seconds and
2.5 GB. An answer's text is also held in memory and isn't counted, so very long names take more.

## What's proved, and what's only tested
Proved, for every tree and expression once they've been parsed, and every question that's answered:
- No tree in which someone is their own ancestor is ever accepted.
- The parent and child steps are just the parents that were given, and the spouse steps are just the
  marriages that were given, both ways.
- Between any two people, a search finds exactly the paths that the expression describes
  (src/meaning.stet), each once. Every one is really in the tree, and none passes through anyone twice.
- That includes repetitions, at any depth: their paths are just those of A written out, for each count
  in the range. It includes `[generation]` and `[shortest]` too.
- `A[shortest]` finds everyone whom A does. But `B.A[shortest]` and `A[shortest].B` can find fewer
  people than they would without it, since a dot never turns back. `(B.A)[shortest]` keeps them all.
- `TERM of NAME` lists just the people whom those paths reach, apart from the person who was asked
  about. Each is listed once, in the order of the tree file, with just the paths that reach them.
- With `--by-generation`, an answer has the same people with the same paths, and nobody twice. Each
  person is under the generation of their shortest path, or the highest if there's a tie. The highest
  generation comes first, none is empty or repeated, and each lists its people in the tree file's order.
- `between` lists, each way, just the terms that reach one person from the other. Each is listed
  once, with just its paths between the two.
- The limit on paths never cuts an answer short, though it may have the whole question refused.
- A relative's paths come shortest first.
- A path is full just when it branches, and always from children of the same two known parents. It's
  half just when it branches somewhere from children whose parents are all known, and who share only
  one. It's uncertain just when it isn't half, and branches somewhere from a child with an unknown
  parent. The degree for each bracketed note is decided in the same way, for that branching alone.
- A relative counts as full, half or uncertain just when one of their shortest branching paths does by
  itself, and no direct line to them is shorter. `[full]`, `[half]` and `[uncertain]` keep people by the
  same rule. So no number of half paths adds up to full, and a path that's longer than those changes
  nothing. Nor does one that neither branches nor is a direct line, however short.
- A parent or a child whom an expression reaches in one step has no degree, and those three filters
  drop them.
- The check on where `[full]`, `[half]` and `[uncertain]` may go never refuses one that could find a
  path, in any tree.

It's also proved that no message about a mistake in a file or a question has a control character in it.

The proofs about an answer (src/answers.stet, src/generations.stet) start from the parsed expression
and the people whom the names were matched to, and stop at the list that's handed over to be put into
words.

Only tested:
- Reading the command line, trees, definitions and questions, matching names, and telling which kind
  of question a line is.
- That a tree with no cycle is accepted, and that a degree after steps that never branch is refused.
- That a path counts as branching just where it goes up and straight down, and as a direct line just
  when it only goes up or only goes down. The claims and the code share those one-line definitions.
- That terms are listed in the order of their definitions, and keep their meaning through a session.
- The printed text, including its headings, counts, paths, labels and bracketed notes, and the prompt.
- That a message shows a control character by its code, and that a missing file's name is escaped.
- That questions finish, repetitions included, and without a panic. Indexes are checked at run time.
- Which questions are refused for too many paths, and that a search holds no more than it has counted.
- Which term a refused `between` names.
- That paths to people outside an answer don't slow it down.
- The examples. Omaha's terms are tried both ways on every kind of blood relative up to second cousins.

The tests compare whole printed answers with those of a slow, separate model. They use random
expressions on inbred trees of seven people, and cousins up to third cousins on trees of five
generations in which cousins marry. There they also check, without looking at paths, that a cousin
is only full or half if two ancestors are that kind of sibling, and that a sibling's label and filters
go by the two people's parents, however else they're related. Random repetitions are compared with the
model, and with their written-out forms. With small limits, they check that an answer is the model's or
is refused. Grouped answers are compared with the model's, and line by line with the ungrouped ones.
Scripts run the built program on very large and very deep input, and on both sides of the real limit.
