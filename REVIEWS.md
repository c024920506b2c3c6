# Reviews

## 2027-01-09, at f4e222d
**No bug found.** All of this was tried on the built program:
- About 2,100 random histories of every command, on copies of copies, agreed with a separate model
  that lists every path and multiplies scores exactly. They had many ties, empty choices and gaps.
- CSV files with a BOM, CRLF, stray quotes, repeated rows or headers, odd scores and odd page names.
- A file cut at every byte, and 4,000 altered ones with a right checksum. None caused a panic.
- Links, pipes, long Tibetan file names, a version 1 file, merging or extracting a file into itself,
  20 extracts to one name at once, and 12 merges at once in both directions.
- A book of 3,000 pages: `pack` took 2 s, and `search`, `prune`, `extract` and `merge` under 1 s.

### For the owner to decide
README.md or NOTES.md names each of these gaps, and tickets have accepted the first, the second, the
fifth and the page order in the fourth. They're here because they could hurt a user, worst first.

1. **One confirmation can spoil a search of the whole book,** if the software offers "nothing" for
   every syllable. Take 200 pages of 7 lines of 60 syllables, each with an empty choice scoring 0.01,
   and སངས་རྒྱས་ at 0.9 a syllable in every line. A search for it gives 1,400 matches scoring 0.81, in
   0.1 s. Confirm སངས་ in the first line. Now 1,399 of them are replaced by matches scoring 0.0000,
   which start in that first line and skip all the text between. That takes 3.6 GB of memory and
   prints 236 MB. Both grow with the square of the pages, so 600 would need about 33 GB.
2. **A withdrawal in an extract doesn't come home, and nobody is told.** In the sample, confirm choice
   5 of 1a.1, extract 1a, withdraw 5 there, and merge. It prints `0 brought in, 0 already here, 0 held
   back` and exits with 0, and the mistake stays confirmed in FILE. A monk who checks his pages would
   expect that to count as his work. The merge could at least report it.
3. **A withdrawn correction can stay as a pruned copy's text.** In the sample, correct 1b.1 from 2 to
   3 as ཀཀ་, prune with `--below 0`, and withdraw 7 in the copy. `read` still prints །བྱང་ཆུབ་ཀཀ་དུ་,
   `search` finds it, and `show` calls it `best`. Nothing says that it was withdrawn.
4. **Pages that aren't neighbours are joined silently.** Pack just 1a, ending in སངས་, and 7b, beginning
   with རྒྱས་, with no `after_gap`: a search finds སངས་རྒྱས across them. Pack pages 1, 10, 2 and `title`
   in that order: a phrase is found from 1 into 10, and one from 1 into 2 is missed.
5. **Another book can be merged in, if both are pruned.** In one book, line 1.1 offers ཀ at 0.9 and ཁ
   at 0.1. In another it offers ག and then ང, in other areas, and ང is confirmed. Prune both at 0.5.
   Merging the second into the first prints `added choice 3  ང`, and exits with 0.
6. **Two volumes in one CSV file are mixed into one.** If a `volume` column is all that tells their
   pages apart, `pack` only says that it ignored that column. Lines ཀ་ཁ and ག་ང at one place can then
   be read as ཀ་ང, which is in neither.

Also noticed: README.md says that a search of a volume takes under a second. In one that repeats a
single mantra, a phrase of 101 syllables of it took 0.6 s, but one of 541 took 9 s.
