# Notes

## Open questions about the spec
None.

## Rules that must always hold
1. A search match follows one connected path, and never mixes readings that exclude each other.
2. A search finds the phrase wherever a path within the limit of three strays spells it, even across
   a line break, and so always in the best readings.
3. A confirmed reading outranks every score, and is never lost unless someone withdraws it. No
   pruning drops it, and no merge drops it or changes its monk's name.
4. Every line keeps a complete path from beginning to end, with all its confirmed readings on it.
5. A monk's change touches only the line that it names, and never moves that line's end.
6. No two lines have the same place, and no two choices in a line have the same number. A number that
   a line has had, in this file or in one that it was pruned or extracted from, is never given to a
   later correction there.
7. A line remembers every reading that has been withdrawn in it, and so does a pruned or extracted
   copy of it. A merge never brings one back.
8. After a merge, each of OTHER's confirmed readings is confirmed in FILE or reported as held back,
   and nothing else is newly confirmed. Every reading that's confirmed in FILE and stands withdrawn
   in OTHER is reported.
9. An extract has every line of the named pages and no other, in FILE's order, each with all its
   choices and confirmations.
10. A file reads back as it was written, even in an earlier version of the format. A damaged one is
    refused and never misread.
11. A command makes all of its change or none, even if it's interrupted. One that's refused, is a dry
    run or makes no difference leaves the file's bytes as they were.
12. `pack`, `prune` and `extract` never replace a file, since it may hold confirmed readings. `prune`
    and `extract` never change FILE, and a merge never changes OTHER.

## Other rules

### Text and packing
- A control character in any text is refused.
- A column with no name is reported as ignored too. A control character in a column's name is shown
  as an escape, such as `\x0a`.
- Text doesn't run on to a line whose predecessor on the page is missing. A missing last line can
  only be known from `after_gap`.
- The end of a choice, and so of a line, is the end of a syllable. A tsheg is printed between two
  choices that have no mark between them.
- Equal products of scores always tie. Two that differ by less than about one part in 10^24 for each
  of their choices may be ranked either way.

### Searching
- A search ignores marks of emphasis, and characters that can't be seen, except that a zero-width
  space separates syllables. It takes ༀ as ཨོཾ, and looks past the spellings that Unicode counts as
  equivalent. Other punctuation and spellings count, so དང doesn't find (དང), and an anusvara before
  its vowel isn't one after it.
- A search gives one match for each choice's syllable at which the phrase can end, along the best
  path to it. Of equal paths, that's the one with the earlier choice, going back from the end.
- Equal matches come in the order that they end. If that's at the same point, the choice with the
  lower number comes first, and then the earlier of its syllables.

### Confirming, correcting and withdrawing
- Naming a choice twice is the same as naming it once.
- A choice that's confirmed or typed again keeps the name of the first monk.
- A correction's points have to be joined by a path already. Its area covers the choices on such
  paths.
- If a correction's line has the same text between the same points, that choice is confirmed instead,
  and no number is used. That goes for a withdrawn correction that has stayed, too. If there are
  several, it's the first, unless one of them is confirmed already.

### Merging
- A merge takes OTHER's readings one at a time. So in a pruned FILE, one can conflict with a choice
  that the same merge has just brought in.
- In deciding what's already here or withdrawn, a text of only tshegs is the same as an empty one.
- A merge looks for lines that differ even where OTHER has confirmed nothing.
- If a line has no number left for a typed choice, the whole merge is refused, with exit code 2.
- If one of a merge's two files is damaged, the message says which.

### Copying and saving
- Pruning doesn't renumber choices or points, so both libraries can refer to those that the
  software offered.
- If FILE lacks a page and PART exists too, `extract` names the page.
- A command prints after it saves, so its change stays even if its output can't be written.
