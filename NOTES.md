# Notes

## Open questions about the spec

- **Can a wrong choice also come from two mistakes made together?** The spec runs the solution once
  per mistake, so mistakes are never combined. A student who makes two could land on any choice.
- **Is "editing one question" also adding, removing, moving or renaming it?** Taken as yes: none of
  those changes another question. A renamed question gets new numbers itself.
- **What if a question has fewer fair draws than there are versions?** Some versions then share
  numbers, and the command warns of it. With no fair draw at all, it prints no papers.
- **What makes versions "equally fair"?** Taken as: the same questions in the same order, under the
  same conditions, with a wrong choice for each of the same mistakes.

## Rules that must always hold

1. Every question has exactly one correct choice, and the key names it.
2. No two choices of a question are equal in value.
3. No two choices of a question look the same when printed.
4. Each wrong choice comes from exactly one named mistake, and the key names that mistake.
5. Editing one question never changes the numbers drawn for another.
6. The numbers on a paper come from my ranges and meet my conditions.
7. The same file gives the same papers and key whenever I run it.
