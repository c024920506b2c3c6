# pecha

Software that reads worn Tibetan woodblock prints often offers several possibilities for a syllable.
`pecha` packs them into a binary file of branching paths, searches for phrases along those paths,
records the readings that monks confirm, makes smaller copies or copies of some pages for other
libraries, and brings home what's confirmed there.

Build it with `stet build`, which writes the program to `tmp/main`. Put that on your path as `pecha`.

## A tour

Pack the sample. Its best reading has two mistakes:

    $ pecha pack sample/refuge.csv refuge.pecha
    packed 3 lines, 21 choices, 0 confirmed
    $ pecha read refuge.pecha
    1a.1  ༄༅། །སངས་རྒྱས་ཚོས་དང་
    1a.2  ཚོགས་ཀྱི་མཆོག་རྣམས་ལ།
    1b.1  །བྱང་ཆུབ་པར་དུ་

A search finds the right phrase all the same, across a line break, and says where it is on the scan:

    $ pecha search refuge.pecha ཆོས་དང་ཚོགས
    0 of 3 confirmed, score 0.2835
      1a.1  choices 6 7  at 250,30,370,90  ཆོས་དང་
      1a.2  choice 1  at 20,100,120,160  ཚོགས་

One monk confirms that choice. Another types a syllable that the software never offered:

    $ pecha confirm refuge.pecha 1a.1 6 --by Tenzin > /dev/null
    $ pecha correct refuge.pecha 1b.1 2 3 བར་ --by Pema
    choice  from  to  score   area           standing           text
         1     0   1  0.9600  20,30,90,90    best               །བྱང་
         2     1   2  0.8500  90,30,150,90   best               ཆུབ་
         3     1   2  0.1500  90,30,150,90   possible           ཚུབ་
         4     2   3  0.6000  150,30,210,90  ruled out          པར་
         5     2   3  0.4000  150,30,210,90  ruled out          སར་
         7     2   3  typed   150,30,210,90  confirmed by Pema  བར་
         6     3   4  0.9000  210,30,250,90  best               དུ་

Both readings survive in a smaller copy:

    $ pecha prune refuge.pecha small.pecha --below 0.5
    from 3 lines, 22 choices, 2 confirmed
    kept 3 lines, 14 choices, 2 confirmed
    $ pecha read small.pecha
    1a.1  ༄༅། །སངས་རྒྱས་ཆོས་དང་
    1a.2  ཚོགས་ཀྱི་མཆོག་རྣམས་ལ།
    1b.1  །བྱང་ཆུབ་བར་དུ་

A monk at the other library works on that copy, and the reading comes home:

    $ pecha confirm small.pecha 1b.1 2 --by Sonam > /dev/null
    $ pecha merge refuge.pecha small.pecha
    1b.1  1-2  Sonam  confirmed choice 2  ཆུབ་
    1 brought in, 2 already here, 0 held back

A monk can also be handed just his own pages, and his work is merged in the same way:

    $ pecha extract refuge.pecha pema.pecha 1b
    from 3 lines, 22 choices, 3 confirmed
    kept 1 line, 7 choices, 2 confirmed

## Commands

A LINE is a page and a line number, such as `1a.2`. The exit code is 0 for success, 1 if a search
finds nothing or a merge holds a reading back or lists one as withdrawn there, 2 for an error, and
141 if the output's reader stops early, as `head` does.

| Command | What it does |
|-|-|
| `pack CSV FILE` | Makes a new file. CSV may be `-`, for standard input |
| `read FILE [PAGE]` | Prints each line's best reading: of the paths through its confirmed readings, the likeliest |
| `show FILE LINE` | Lists a line's choices, as the next three do after their change |
| `confirm FILE LINE CHOICE... --by NAME` | Confirms choices, which rules out every path that avoids them |
| `correct FILE LINE FROM TO TEXT --by NAME` | Adds a confirmed reading between two points. An empty TEXT says that nothing is printed there |
| `withdraw FILE LINE CHOICE...` | Takes back confirmations or corrections |
| `search FILE PHRASE [--all]` | Finds whole syllables, whatever Tibetan marks or spaces are between them. It takes the four fixed-form letters as their ordinary forms, so ཨཱརྱ finds ཨཱཪྻ. Matches with more confirmed syllables come first, and then the likelier. `--all` also lists, last, those that are ruled out |
| `prune FILE SMALLER --below SCORE` | Makes a copy without the choices that are ruled out or score less, or those that then lead nowhere. Each line's best reading stays |
| `extract FILE PART PAGE...` | Makes a new file of just those pages, in FILE's order, with each line as it stands. A search there doesn't run on across a page that's left out. If FILE lacks a page, it names the first such, and makes no file |
| `merge FILE OTHER [--dry-run]` | Brings OTHER's confirmed readings into FILE. `--dry-run` prints and exits the same, but changes nothing |

Of two paths, the *likelier* has fewer unconfirmed choices that score 0, however long the paths are.
With equally many, it's the one whose other scores have the greater product. A score that rounds to 0
counts as 0, and so does a withdrawn correction that stays. A match with such a choice prints
`score 0.0000`.

A *stray* is a choice that has no syllable, because it's empty or only marks, and that isn't in its
line's best reading. **A match may take at most three strays between one syllable of the phrase and
the next,** even with `--all`. Only a syllable restarts the count, and a line break doesn't.

A new correction takes one more than the highest number that its line has ever had, counting
withdrawn corrections and pruned choices, even in a copy of a copy. But corrections that are made
separately in two copies may share a number.

## Merging

Either file may be a pruned copy, or have lines that the other lacks. OTHER never changes. A
*reading* here is a line, two points and a text, whatever its number. OTHER's confirmed
readings are taken in the order of its lines, and within a line as `show` lists them. One that FILE
has confirmed is *already here*, and keeps FILE's name. Each other gets a row, with the first of
these outcomes that applies:

| Outcome | When |
|-|-|
| `no line` | Held back: FILE lacks the line |
| `withdrawn here` | Held back: that reading has been withdrawn in FILE, whoever had confirmed it |
| `no path` | Held back: no path in FILE joins its points |
| `conflicts with choices 3 7` | Held back: `correct` would say to withdraw these |
| `confirmed choice 2` | Brought in, under OTHER's name for the monk: FILE had that choice |
| `added choice 8` | Brought in likewise, as a typed choice with FILE's next number |

All that's brought in is saved at once, even if other readings are held back.

A file remembers what has been withdrawn in it, and so do its pruned copies. `confirm` and `correct`
may still confirm such a reading. **OTHER's withdrawals are listed, but aren't brought in.** If FILE
has confirmed a reading that OTHER remembers as withdrawn, and doesn't have confirmed now, it stays
until you withdraw it too. Its row gives FILE's monk, number and text:

    1a.1  3-4  Tenzin  withdrawn there, still choice 5  ཚོས་
    0 brought in, 0 already here, 0 held back, 1 withdrawn there

These rows follow all others, in OTHER's order of lines, and within a line as `show` lists FILE's
choices. The last count appears only if there are any.

**Tshegs (U+0F0B) at the end of a text are ignored** in deciding `already here`, `withdrawn here` and
`withdrawn there`, so ཆོས agrees with ཆོས་. Otherwise texts are compared exactly, by `correct` too, and
a reading that's brought in keeps its exact text.

A merge is refused if two lines at one place differ: they end at different points, or a number
belongs to a scored choice in both, with different points, text or area. The message names the first
such line in OTHER. **This can't catch every mix-up.** Two books pass if they share no place, or if
their lines end alike and pruning has left no scored number in both.

## The input

The CSV file is UTF-8, with a header and one row for each choice. A page's rows may be in any order.
A choice leads from one *point* of its line to a higher one. A line begins at point 0 and ends at its
highest point, and every choice has to be on a path between the two. Choices can split a stretch in
different ways, as in line 1a.2 of the sample.

| Column | What it holds |
|-|-|
| `page`, `line` | The page's name, and the line's number from 1 |
| `from`, `to` | The choice's points |
| `text` | Any number of whole syllables, with or without their marks |
| `score` | How likely the choice is, from 0 to 1 |
| `left`, `top`, `right`, `bottom` | Where it is on the scan, in pixels |
| `after_gap` | Optional. `true` in any of a line's rows says that text is missing before that line |

Any other column is ignored. When `pack` succeeds, it names each one on standard error, in the
header's order, so that a misspelling is noticed:

    pecha: ignored the column "after gap"

`pack` drops spaces (U+0020 and U+00A0) from both ends of a page's name before it groups or orders the
pages, and refuses a name that's then blank. Files that are packed already keep their names.

If every page's name is ASCII digits, alone or followed by `a` or `b`, pages go in order of their
numbers, and then bare, `a`, `b`. Names that tie, such as 01a and 1a, stay in the order that they
first appear. But if even one page has another kind of name, such as `title`, all of them stay in
the order that they first appear, so list them as they're read. A file that's packed keeps its order.

[FORMAT.md](FORMAT.md) describes the binary file. A volume of 600 pages and 756,000 choices takes
11 MB. Merging it takes about two seconds if it's fully confirmed, and each other command takes under
one. Time can grow with the square of one line's choices, which shows once a line has tens of
thousands.

Files in versions 1 and 2 of the format still open, and count as having had no withdrawals. Version 1
has no record of lost numbers either, so its lines go on from the highest number that they hold. A
command that changes an older file saves it in version 3, which an older `pecha` can't read. No other
command rewrites it.

## What's proved, and what's tested

A *complete path* leads from a line's beginning to its end. Proved, for every input:
- **Lines.** Every line has a complete path with all its confirmed readings on it. Each of its
  choices has its own number, and is on some complete path. No two lines have the same page and
  number.
- **The best reading** is a complete path through all the line's confirmed readings, whatever the
  scores are, and no other such path is likelier. If one is just as likely, the best reading takes
  the earlier choice where they part.
- **`confirm`, `correct` and `withdraw`** make the change that was asked for, and no other. What's
  named is then confirmed, or after a withdrawal, isn't. A new confirmation has the monk's name. Only
  a correction is ever added or removed, the line ends where it did, and every other line is just as
  it was. A change that makes no difference leaves the file's bytes as they were.
- **Numbers.** Within one file, a choice's number never comes to mean another choice. Each line
  remembers the highest number that it has had, and so does a pruned copy. A new correction takes the
  next one, and nothing else uses one up.
- **A refusal** only says to withdraw choices that are confirmed, and only says that a choice is
  missing or unconfirmed if it is. Typing a reading that's confirmed already is never refused.
- **`prune`** keeps every line, with its confirmed readings and its best reading. Any other complete
  path stays just when it has all the confirmed readings, and each of its choices scores at least
  `--below` or is in the best reading.
- **`extract`** copies every line of the named pages, and no other, in the same order. Each has the
  same choices, confirmations, withdrawals and highest number. Text runs on from one line to the next
  just where it did between those two in FILE. Only PART is written, and only as a new file. A page
  is called missing just when FILE lacks it, and the first such page is named.
- **Withdrawals.** A line remembers each reading that's withdrawn in it, and no other. No change
  makes it forget one, and a pruned copy has them all.
- **`merge`** keeps every line, choice and confirmation of FILE's, with the monks' names. Each of
  OTHER's confirmed readings is then confirmed in FILE, or is listed as held back. One that FILE had
  confirmed is never held back. Whatever is new is a reading that OTHER has confirmed in that line,
  with that exact text and name, and never one that FILE remembers as withdrawn. If nothing is
  brought in, the bytes stay as they were. Only FILE is written, and not in a dry run.
- **A reading is listed as withdrawn there** just when FILE has confirmed it, and OTHER remembers it
  as withdrawn and doesn't have it confirmed. Its row has FILE's monk, number and text.
- **The check for the wrong book** refuses a merge just when two lines differ as [Merging](#merging)
  defines it, and names the first. A different book can still pass that check.
- **A match** spells the phrase along one connected path of the file's own choices, and never has two
  readings of the same stretch. It crosses a line break only from the end of a line to the beginning
  of one that runs on from it. It takes at most three strays between two syllables. Without `--all`,
  none of its choices is ruled out by a confirmation, however far off in the line that is.
- **Every place where the phrase ends is found.** If such a path spells the phrase, a match ends at
  the same syllable of the same choice, and ranks at least as high. But it may begin somewhere else.
  Neither the limit on strays nor a confirmation ever hides what the best readings spell.
- **Matches are in order:** by fewest ruled-out choices, then most confirmed syllables, then
  likelihood, and then the line and point where they end.

Where those proofs stop:
- They mostly say what a command does if it succeeds, and not that it will. For `prune` and `merge`,
  they say what's in any file that's saved. That one is saved is only tested.
- They're about the lines in memory. That a saved file's bytes read back as the same lines, with
  their highest numbers and withdrawals, is only tested.
- That the command line's arguments, such as `--all`, reach the proved code rightly is only tested.
- Splitting a text into syllables, and telling which spellings count as the same, are only tested.
  So is telling which readings a merge takes as the same, by their points and without final tshegs.
- Between paths with equally many scores of 0, "likelier" is worked out from a table of the other
  scores' logarithms. That the table is right, and that equal products tie, is tested for every score.

Only tested, against a model that lists every path and multiplies its scores exactly:
- A confirmation or a correction is refused just when it doesn't fit. What a refused confirmation
  says to withdraw is both needed and enough.
- A withdrawn correction is removed, unless its line needs it.
- A merge holds a reading back only when it has to. Its rows come in order, with the right outcomes.
- No match is listed twice. Ties between paths to one syllable, and between matches that end at one
  point, go as NOTES.md says.

Only tested, in other ways:
- Reading the CSV file, naming the columns that are ignored, trimming and ordering the pages' names,
  telling which of its lines run on, a correction's area, printing, and exit codes.
- A dry run prints what the merge would.
- A damaged file is refused, and a version 1 or 2 file opens with all that it had.
- A refused command changes nothing, a crash or a power cut leaves the old file or the new one, and
  monks who work at the same time don't overwrite each other.

Checked at every load: the file's checksum, and the rules at the end of FORMAT.md.
