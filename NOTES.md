# Notes

## Open questions about the spec
- **What does the reading software write?** The spec names no format, so the command takes a CSV
  file with one row for each choice.
- **Does a search "along any path" include the paths that a confirmation has ruled out?** It's taken
  not to, since corrections are meant to narrow the search. Those paths stay in the file, and
  `search --all` follows them.
- **Does a phrase run on from one page to the next?** It's taken to, as a book's text does, unless
  the input marks a gap.
- **What if two monks disagree?** The second confirmation is refused until the first is withdrawn.

## Rules that must always hold
1. A search match follows one connected path, and never mixes readings that exclude each other.
2. A search finds the phrase wherever some path spells it, even across a line break.
3. A confirmed reading outranks every score.
4. A confirmed reading is never lost, unless someone withdraws it. It survives all pruning.
5. Every line keeps a complete path from beginning to end, with all its confirmed readings on it.
6. A file reads back as it was written, and a damaged one is refused and never misread.
7. A command that's refused or interrupted leaves the file as it was, or else wholly changed.
