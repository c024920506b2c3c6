# pecha

Software that reads worn Tibetan woodblock prints often offers several possibilities for a syllable.
`pecha` is a command for the monastery that holds those scans. It packs the possibilities into a
binary file of branching paths, searches for phrases along those paths, and records the readings that
monks confirm. It also makes smaller copies for other libraries, and brings home what's confirmed
there.

Each possibility is a *choice*, with a text, a score and a place on the scan. A line's *best reading*
is the likeliest path through its choices that has all the confirmed ones.

## A tour

Run these from the project's top. The first two build the program and put it on your path:

    stet build -o tmp/pecha
    export PATH="$PWD/tmp:$PATH"

Pack the sample. Its best reading has two mistakes:

    $ pecha pack sample/refuge.csv refuge.pecha
    packed 3 lines, 21 choices, 0 confirmed
    $ pecha read refuge.pecha
    1a.1  ༄༅། །སངས་རྒྱས་ཚོས་དང་
    1a.2  ཚོགས་ཀྱི་མཆོག་རྣམས་ལ།
    1b.1  །བྱང་ཆུབ་པར་དུ་

A search finds the right phrase all the same, across a line break, and says where it is on the scan:

    $ pecha search refuge.pecha ཆོས་དང་ཚོགས
    0 of 3 confirmed, score 0.2835
      1a.1  choices 6 7  at 250,30,370,90  ཆོས་དང་
      1a.2  choice 1  at 20,100,120,160  ཚོགས་

One monk confirms that choice. Another types a syllable that the software never offered:

    $ pecha confirm refuge.pecha 1a.1 6 --by Tenzin > /dev/null
    $ pecha correct refuge.pecha 1b.1 2 3 བར་ --by Pema
    choice  from  to  score   area           standing           text
         1     0   1  0.9600  20,30,90,90    best               །བྱང་
         2     1   2  0.8500  90,30,150,90   best               ཆུབ་
         3     1   2  0.1500  90,30,150,90   possible           ཚུབ་
         4     2   3  0.6000  150,30,210,90  ruled out          པར་
         5     2   3  0.4000  150,30,210,90  ruled out          སར་
         7     2   3  typed   150,30,210,90  confirmed by Pema  བར་
         6     3   4  0.9000  210,30,250,90  best               དུ་

Both readings survive in a smaller copy:

    $ pecha prune refuge.pecha small.pecha --below 0.5
    from 3 lines, 22 choices, 2 confirmed
    kept 3 lines, 14 choices, 2 confirmed
    $ pecha read small.pecha
    1a.1  ༄༅། །སངས་རྒྱས་ཆོས་དང་
    1a.2  ཚོགས་ཀྱི་མཆོག་རྣམས་ལ།
    1b.1  །བྱང་ཆུབ་བར་དུ་

A monk at the other library works on that copy, and the reading comes home:

    $ pecha confirm small.pecha 1b.1 2 --by Sonam > /dev/null
    $ pecha merge refuge.pecha small.pecha
    1b.1  1-2  Sonam  confirmed choice 2  ཆུབ་
    1 brought in, 2 already here, 0 held back

A monk can also be handed just his own pages, and his work is merged in the same way:

    $ pecha extract refuge.pecha pema.pecha 1b
    from 3 lines, 22 choices, 3 confirmed
    kept 1 line, 7 choices, 2 confirmed

## Commands

A LINE is a page and a line number, such as `1a.2`. The exit code is 0 for success, 1 if a search
finds nothing or a merge holds a reading back or lists one as withdrawn there, 2 for an error, and
141 if the output's reader stops early, as `head` does.

| Command | What it does |
|-|-|
| `pack CSV FILE` | Makes a new file from [a CSV file](#the-input). CSV may be `-`, for standard input. |
| `read FILE [PAGE]` | Prints each line's best reading. |
| `show FILE LINE` | Lists a line's choices, as the next three do after their change. |
| `confirm FILE LINE CHOICE... --by NAME` | Confirms choices, which rules out every path that avoids them. If that conflicts with another confirmation, it's refused until that one is withdrawn. |
| `correct FILE LINE FROM TO TEXT --by NAME` | Adds a reading between two points, and confirms it in the same way. An empty TEXT says that nothing is printed there. |
| `withdraw FILE LINE CHOICE...` | Takes back confirmations, and removes corrections. |
| `search FILE PHRASE [--all]` | Finds a phrase along any path that isn't ruled out. `--all` also lists, last, the matches that are. |
| `prune FILE SMALLER --below SCORE` | Makes a copy without the choices that are ruled out or score less, or those that then lead nowhere. Each line's best reading stays. |
| `extract FILE PART PAGE...` | Makes a new file of just those pages, in FILE's order, with each line as it stands. If FILE lacks a page, it names the first such, and makes no file. |
| `merge FILE OTHER [--dry-run]` | Brings OTHER's confirmed readings into FILE. `--dry-run` prints and exits the same, but changes nothing. |

Of two paths, the *likelier* has fewer choices that score 0, however long the paths are. With equally
many, it's the one whose other scores have the greater product. A confirmed choice counts as a
score of 1. Between equally likely paths, the best reading takes the earlier choice where they part.

A new correction takes one more than the highest number that its line has ever had, counting
withdrawn corrections and pruned choices, even in a copy of a copy.

## Searching

A search finds whole syllables, whatever Tibetan marks or spaces are between them. It takes the four
fixed-form letters as their ordinary forms, so ཨཱརྱ finds ཨཱཪྻ. A phrase runs on from one line or page
to the next, unless the input marks a gap or `extract` has left out a page between them.

Matches with fewer ruled-out choices come first, then those with more confirmed syllables, and then
the likelier. One with an unconfirmed choice that scores 0 prints `score 0.0000`.

A *stray* is a choice that has no syllable, because it's empty or only marks, and that isn't in its
line's best reading. **A match may take at most three strays between one syllable of the phrase and
the next,** even with `--all`. Only a syllable restarts the count, and a line break doesn't.

## Merging

Either file may be a pruned copy, or have lines that the other lacks. OTHER never changes. A
*reading* here is a line, two points and a text, whatever its number. OTHER's confirmed
readings are taken in the order of its lines, and within a line as `show` lists them. One that FILE
has confirmed is *already here*, and keeps FILE's name. Each other gets a row, with the first of
these outcomes that applies:

| Outcome | When |
|-|-|
| `no line` | Held back: FILE lacks the line |
| `withdrawn here` | Held back: that reading has been withdrawn in FILE, whoever had confirmed it |
| `no path` | Held back: no path in FILE joins its points |
| `conflicts with choices 3 7` | Held back: `correct` would say to withdraw these |
| `confirmed choice 2` | Brought in, under OTHER's name for the monk: FILE had that choice |
| `added choice 8` | Brought in likewise, as a typed choice with FILE's next number |

All that's brought in is saved at once, even if other readings are held back.

A file remembers what has been withdrawn in it, and so do its pruned copies. `confirm` and `correct`
may still confirm such a reading. **OTHER's withdrawals are listed, but aren't brought in.** If FILE
has confirmed a reading that OTHER remembers as withdrawn, and doesn't have confirmed now, it stays
until you withdraw it too. Its row gives FILE's monk, number and text:

    1a.1  3-4  Tenzin  withdrawn there, still choice 5  ཚོས་
    0 brought in, 0 already here, 0 held back, 1 withdrawn there

These rows follow all others, in OTHER's order of lines, and within a line as `show` lists FILE's
choices. The last count appears only if there are any.

**Tshegs (U+0F0B) at the end of a text are ignored** in deciding `already here`, `withdrawn here` and
`withdrawn there`, so ཆོས agrees with ཆོས་. Otherwise texts are compared exactly, by `correct` too, and
a reading that's brought in keeps its exact text.

A merge is refused if two lines at one place differ: they end at different points, or a number
belongs to a scored choice in both, with different points, text or area. The message names the first
such line in OTHER.

## The input

The CSV file is UTF-8, with a header and one row for each choice. A page's rows may be in any order.
A choice leads from one *point* of its line to a higher one. A line begins at point 0 and ends at its
highest point, and every choice has to be on a path between the two. Choices can split a stretch in
different ways, as in line 1a.2 of the sample.

| Column | What it holds |
|-|-|
| `page`, `line` | The page's name, and the line's number from 1 |
| `from`, `to` | The choice's points |
| `text` | Any number of whole syllables, with or without their marks |
| `score` | How likely the choice is, from 0 to 1 |
| `left`, `top`, `right`, `bottom` | Where it is on the scan, in pixels |
| `after_gap` | Optional. `true` in any of a line's rows says that text is missing before that line |

Any other column is ignored. When `pack` succeeds, it names each one on standard error, in the
header's order, so that a misspelling is noticed:

    pecha: ignored the column "after gap"

`pack` drops spaces (U+0020 and U+00A0) from both ends of a page's name before it groups or orders the
pages, and refuses a name that's then blank. Files that are packed already keep their names.

If every page's name is ASCII digits, alone or followed by `a` or `b`, pages go in order of their
numbers, and then bare, `a`, `b`. Names that tie, such as 01a and 1a, stay in the order that they
first appear. But if even one page has another kind of name, such as `title`, all of them stay in
the order that they first appear, so list them as they're read. A file that's packed keeps its order.

## The file

[FORMAT.md](FORMAT.md) describes the binary file. Its checksum and its rules are checked at every
load.

Files in versions 1 and 2 of the format still open, and count as having had no withdrawals. Version 1
doesn't record a line's highest number either, so its lines go on from the highest that they hold. A
command that changes an older file saves it in version 3, which an older `pecha` can't read. No other
command rewrites it.

## Speed

A volume of 600 pages and 756,000 choices takes 11 MB. Merging it takes two or three seconds if it's
fully confirmed. Each other command takes under a second, and so does a search for a short phrase.
Three things can take much longer:

- A search's time and memory grow with the number of matches and with their length. In 600 pages of
  one repeated mantra, a phrase of 540 syllables took 7.3 seconds and 1.4 GB, and printed 365 MB.
- A match may cross any stretch that's best read as blank. If that goes on for pages, the matches can
  fill memory.
- Time can grow with the square of one line's choices, which shows once a line has tens of thousands.

## Limits

`pecha` gives no warning of any of these.

- **Two volumes in one CSV file are mixed, if their pages share names.** A `volume` column is ignored
  like any other, so pack each volume by itself.
- **A CSV file that's cut short between rows can still pack,** since nothing in it says where a line
  or the book ends.
- **`pack` rounds scores to four places, and doesn't say so.** A score such as 0.00004 then counts
  as 0.
- **Pages that aren't neighbors are joined, unless `after_gap` says otherwise.** If a file has just
  pages 1a and 7b, a search finds a phrase across them.
- **A withdrawn correction can stay as a pruned copy's text.** If its line would break without it, it
  stays, unconfirmed, and counts as scoring 0. `read` and `search` still use it.
- **Corrections in two copies can share a number, so `show` the line before withdrawing one.** A merge
  may have given a monk's correction another number, and his old one may be someone else's.
- **Another book can be merged in, if both are pruned.** Two books pass the check if their lines end
  alike and no scored number is left in both. They also pass if they have no line in common.
- **A merge can bring back what was withdrawn in a version 1 or 2 file,** since those don't remember
  withdrawals. Read a `--dry-run` before you merge a copy that old.

## What's proved, and what's only tested

`stet prove` proves the program's three main promises, for every input:

1. **A match follows one connected path** of the file's own choices, and spells the phrase. It never
   mixes two readings of the same stretch.
2. **Confirmed readings outrank every score, and survive all pruning.**
3. **Every line keeps a complete path** from its beginning to its end, with all its confirmed
   readings on it.

More is proved of each job, and the rest of it is only tested, by `stet test --scripts`.

**Reading.** It's proved that the best reading is the likeliest path that has every confirmed choice.
The table of logarithms by which scores are compared is only tested, but for every score.

**Searching.** It's proved that a match is found wherever the phrase can end within the limit on
strays, and so always in the best readings. No match goes past that limit or, without `--all`, takes
a choice that's ruled out, and the better ones come first. Splitting text into syllables, telling
which spellings are the same, breaking the last ties and listing no match twice are only tested.

**Confirming, correcting and withdrawing.** It's proved that these make the change that was asked
for and no other, that no number in a line comes to mean another choice, and that a line remembers
its withdrawals. It's only tested that a change is refused just when it doesn't fit, that the refusal
names all that's in the way and nothing else, and that a withdrawn correction is removed.

**Pruning and extracting.** It's proved that a pruned copy keeps each line's best reading and just
the choices that [Commands](#commands) says. An extract is proved to have just the named pages, with
their lines unchanged, and not to join text across a page that's left out.

**Merging.** It's proved that FILE loses nothing, and gains only what OTHER has confirmed and FILE
hasn't withdrawn. Each of OTHER's confirmed readings ends up confirmed or is listed as held back. The
list of what's withdrawn there and the check for the wrong book are proved to be as
[Merging](#merging) says, and a dry run writes nothing. It's only tested that a reading is held back
just when it has to be, that the rows come in order with the right reasons, and that final tshegs
are ignored.

**The proofs are about lines in memory,** and mostly say what a command does if it succeeds, not that
it will. So all of this is only tested:

- The CSV file and the command line are read rightly, and the output and exit codes are right.
- A file is saved and reads back the same, an older one opens, and a damaged one is refused.
- A refused command changes no file, a crash or a power cut leaves the old file or the new one, and
  monks who work at the same time don't overwrite each other.
