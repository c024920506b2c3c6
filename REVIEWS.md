# Reviews
Each review describes the program at its own commit. Gaps 1 and 2 of the first, and 1, 4 and 6 of the
second, have since been mended. So has the second's gap 2, except that `pack` still rounds silently.

## 2027-01-09, at f4e222d
**No bug found.** All of this was tried on the built program:
- About 2,100 random histories of every command, on copies of copies, agreed with a separate model
  that lists every path and multiplies scores exactly. They had many ties, empty choices and gaps.
- CSV files with a BOM, CRLF, stray quotes, repeated rows or headers, odd scores and odd page names.
- A file cut at every byte, and 4,000 altered ones with a right checksum. None caused a panic.
- Links, pipes, long Tibetan file names, a version 1 file, merging or extracting a file into itself,
  20 extracts to one name at once, and 12 merges at once in both directions.
- A book of 3,000 pages: `pack` took 2 s, and `search`, `prune`, `extract` and `merge` under 1 s.

### For the owner to decide
README.md or NOTES.md names each of these gaps, and tickets have accepted the first, the second, the
fifth and the page order in the fourth. They're here because they could hurt a user, worst first.

1. **One confirmation can spoil a search of the whole book,** if the software offers "nothing" for
   every syllable. Take 200 pages of 7 lines of 60 syllables, each with an empty choice scoring 0.01,
   and སངས་རྒྱས་ at 0.9 a syllable in every line. A search for it gives 1,400 matches scoring 0.81, in
   0.1 s. Confirm སངས་ in the first line. Now 1,399 of them are replaced by matches scoring 0.0000,
   which start in that first line and skip all the text between. That takes 3.6 GB of memory and
   prints 236 MB. Both grow with the square of the pages, so 600 would need about 33 GB.
2. **A withdrawal in an extract doesn't come home, and nobody is told.** In the sample, confirm choice
   5 of 1a.1, extract 1a, withdraw 5 there, and merge. It prints `0 brought in, 0 already here, 0 held
   back` and exits with 0, and the mistake stays confirmed in FILE. A monk who checks his pages would
   expect that to count as his work. The merge could at least report it.
3. **A withdrawn correction can stay as a pruned copy's text.** In the sample, correct 1b.1 from 2 to
   3 as ཀཀ་, prune with `--below 0`, and withdraw 7 in the copy. `read` still prints །བྱང་ཆུབ་ཀཀ་དུ་,
   `search` finds it, and `show` calls it `best`. Nothing says that it was withdrawn.
4. **Pages that aren't neighbours are joined silently.** Pack just 1a, ending in སངས་, and 7b, beginning
   with རྒྱས་, with no `after_gap`: a search finds སངས་རྒྱས across them. Pack pages 1, 10, 2 and `title`
   in that order: a phrase is found from 1 into 10, and one from 1 into 2 is missed.
5. **Another book can be merged in, if both are pruned.** In one book, line 1.1 offers ཀ at 0.9 and ཁ
   at 0.1. In another it offers ག and then ང, in other areas, and ང is confirmed. Prune both at 0.5.
   Merging the second into the first prints `added choice 3  ང`, and exits with 0.
6. **Two volumes in one CSV file are mixed into one.** If a `volume` column is all that tells their
   pages apart, `pack` only says that it ignored that column. Lines ཀ་ཁ and ག་ང at one place can then
   be read as ཀ་ང, which is in neither.

Also noticed: README.md says that a search of a volume takes under a second. In one that repeats a
single mantra, a phrase of 101 syllables of it took 0.6 s, but one of 541 took 9 s.

## 2027-01-09, at b7af99d
**No bug found.** This review looked where the one above didn't, again on the built program:
- 300 random histories were made by the old programs that wrote versions 1 and 2. Today's program
  reads, shows and searches those files and their extracts as the old ones do, and merges them home.
- 180 saves of a volume by `confirm`, `merge` and `extract` were sent a signal, and 118 died of it.
  Each left the old file or the new, and the next run cleared up. So did a write that failed partway.
- A file was replaced or overwritten during a `confirm`, 40 times. The replacement was never undone.
- Closed and full standard streams, file modes, hard links, and names that aren't UTF-8.
- Command lines: odd forms of `--below`, repeated options, and pages or texts that look like options.
- Spreadsheets' CSV: the spellings of `true`, cells such as `NA` and `007`, CR alone, and empty rows.
- Lines that offer every stretch between 61 points, and a phrase of 8,000 syllables: each under 1 s.

### For the owner to decide
The six gaps above still stand. README.md or NOTES.md names these too, and tickets have accepted the
first, the third, the fourth and the fifth. They're here because they could hurt a user, worst first.

1. **An ordinary search can fill memory, with nothing confirmed.** This is wider than the first gap
   above. Give every syllable an empty choice scoring 0.01, in pages of 7 lines of 60 syllables. Begin
   the book with རྒྱ་གར་སྐད་དུ, let དུ be common, and search for that phrase. The true match comes first,
   but every later དུ ends another, which starts on page 1 and scores 0.0000. At 25, 50 and 100 pages
   that took 0.14, 0.57 and 2.2 GB, so 600 would need about 80 GB. In 600 pages, a search for one
   passage of 60 syllables took 30 s and 8.2 GB, and printed 524 MB, where README.md says "under one"
   second. In a copy pruned at 0.02, the first search gives its one match in 0.2 s.
2. **A choice that scores 0 can be the best reading, and be all that pruning keeps,** since 0 counts
   as 0.00005. Give a line 60 syllables at 0.8, and one empty choice from 0 to 60 that scores 0. `read`
   prints a blank line, and `prune --below 0.9` keeps only the empty choice. Likewise, with ཀ at
   0.000001 and then ཁ at 0.00004, `read` prints ཀ, and `prune --below 0.0001` drops ཁ. `pack` doesn't
   say that it rounded a score to 0.
3. **A number from a monk's extract can withdraw another monk's work.** Give Dolma and Pema each an
   extract of the sample's 1b. They correct 1b.1 from 0 to 1 and from 2 to 3, and each gets number 7.
   Merge Dolma's, and then Pema's, which becomes 8. If Pema asks to take back his 7, `withdraw FILE 1b.1
   7` removes Dolma's. Merging hers again says `withdrawn here`, so it has to be typed again.
4. **A missing tsheg makes a different reading.** In the sample, confirm choice 6 of 1a.1, ཆོས་. In a
   copy, type ཆོས from 3 to 4. Though the monks agree, the merge says `conflicts with choice 6`. And
   once 6 is withdrawn, the merge brings the same syllable back, as `added choice 9`.
5. **A mistake that was withdrawn in an older file comes back.** With the program that wrote version
   2, confirm choice 5 of 1a.1, prune a copy, and withdraw 5 at home. Today's merge of that copy
   confirms 5 again, and exits with 0. Read a `--dry-run` before merging a copy that old.
6. **A stray space splits a page silently.** In the sample's rows for 1a.2, write the page as `1a `.
   `pack` says nothing, a search misses ཆོས་དང་ཚོགས, and an extract of 1a lacks that line.

Also noticed: a CSV file that's cut short between rows can pack without a word. The sample's first 18
lines give a 1b.1 that ends after two syllables, since nothing in the file says where a line ends.
