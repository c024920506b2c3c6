# Notes

## Open questions about the spec
None.

## Rules that must always hold
1. A search match follows one connected path, and never mixes readings that exclude each other.
2. A search finds the phrase wherever a path within the limit of three strays spells it, even across
   a line break, and so always in the best readings.
3. A confirmed reading outranks every score.
4. A confirmed reading is never lost, unless someone withdraws it. It survives all pruning.
5. Every line keeps a complete path from beginning to end, with all its confirmed readings on it.
6. A file reads back as it was written, and a damaged one is refused and never misread.
7. A command that's refused or interrupted leaves the file as it was, or else wholly changed.
8. A monk's change touches only the line that it names, and never moves that line's end.
9. No two lines have the same place, and no two choices in a line have the same number.
10. A number that a line has had, in this file or in one that it was pruned or extracted from, is
    never given to a later correction there.
11. A file in an earlier version of the format still opens, with all that it had.
12. After a merge, FILE has every confirmation that it had, under the same name. Each of OTHER's is
    confirmed there or reported as held back, and nothing else is newly confirmed. Every reading
    that's confirmed in FILE and stands withdrawn in OTHER is reported.
13. A file remembers every reading that has been withdrawn in it, and so does each line that's
    pruned or extracted from it. A merge never brings one back.
14. A merge never changes OTHER. FILE's bytes stay as they were if it's a dry run, if it's refused,
    or if nothing is brought in.
15. An extract has every line of the named pages and no other, in FILE's order, each with all its
    choices, confirmations and remembered withdrawals.
16. `extract` never changes FILE, and never replaces a file.

## Other rules
- The input is a CSV file, with one row for each choice.
- A search skips the paths that a confirmation has ruled out, unless it's given `--all`.
- A phrase runs on from one page to the next, unless the input marks a gap, or `extract` has left
  out a page between them.
- A confirmation that conflicts with another is refused until the first is withdrawn.
- A match may pass through any number of choices that have no syllable and are in a best reading. So
  it can span a long stretch that's best read as blank, and many such matches can fill memory.
- `pack` and `prune` never replace a file, since it may hold confirmed readings.
- Scores are rounded to four places. In a product, a confirmed choice counts as 1.
- Equal products of scores always tie. Two that differ by less than about one part in 10^24 for each
  of their choices may be ranked either way.
- Between equally likely readings, the best is the one that takes the earlier choice.
- A control character in any text is refused.
- A column with no name is reported as ignored too. A control character in a column's name is shown
  as an escape, such as `\x0a`.
- Only `pack` drops spaces from a page's name. Any other command takes a name just as it's written.
- Text doesn't run on to a line whose predecessor on the page is missing. A missing page, or a
  missing last line, can only be known from `after_gap`.
- The end of a choice, and so of a line, is the end of a syllable. A tsheg is printed between two
  choices that have no mark between them.
- A search ignores marks of emphasis, and characters that can't be seen, except that a zero-width
  space separates syllables. It takes ༀ as ཨོཾ.
- A search takes U+0F6A as U+0F62, U+0FBA as U+0FAD, U+0FBB as U+0FB1 and U+0FBC as U+0FB2, in the
  phrase and the readings. Text is stored and printed as it was given, and `correct` compares it
  exactly.
- A search also looks past Tibetan marks, spaces, and the spellings that Unicode counts as
  equivalent. Other punctuation and spellings count, so དང doesn't find (དང), and an anusvara before
  its vowel isn't one after it.
- A search gives one match for each choice's syllable at which the phrase can end, along the best
  path to it. Of equal paths, that's the one with the earlier choice, going back from the end.
- Equal matches come in the order that they end. If that's at the same point, the choice with the
  lower number comes first, and then the earlier of its syllables.
- A command that names several choices changes all of them or none. Naming one twice is the same as
  naming it once.
- A choice that's confirmed again keeps the name of the first monk.
- A correction's points have to be joined by a path already. Its area covers the choices on such
  paths. If the same text was offered between the same points, that choice is confirmed instead.
  If it was offered more than once, that's the first, unless one of them is confirmed already.
- A refused command uses no number, and nor does a `correct` that confirms an existing choice.
- A withdrawn correction is removed. If a pruned copy's line would break without it, it stays,
  unconfirmed, and counts as scoring 0. It keeps its number if it's typed again.
- A merge takes OTHER's readings one at a time. So in a pruned FILE, one can conflict with a choice
  that the same merge has just brought in.
- A reading that was withdrawn and then confirmed again counts as already here.
- In deciding what's already here or withdrawn, a text of only tshegs is the same as an empty one.
- A merge looks for lines that differ even where OTHER has confirmed nothing. Scores aren't compared.
- If a line has no number left for a typed choice, the whole merge is refused, with exit code 2.
- If one of a merge's two files is damaged, the message says which.
- Pruning doesn't renumber choices or points, so both libraries can refer to those that the
  software offered.
- If FILE lacks a page and PART exists too, `extract` names the page.
- A command prints after it saves, so its change stays even if its output can't be written.
