# pecha

Software that reads worn Tibetan woodblock prints often offers several possibilities for a syllable.
`pecha` packs them into a binary file of branching paths, searches for phrases along those paths,
records the readings that monks confirm, and makes smaller copies for other libraries.

Build it with `stet build`, which writes the program to `tmp/main`. Put that on your path as `pecha`.

## A tour

Pack the sample. Its best reading has two mistakes:

    $ pecha pack sample/refuge.csv refuge.pecha
    packed 3 lines, 21 choices, 0 confirmed
    $ pecha read refuge.pecha
    1a.1  ༄༅། །སངས་རྒྱས་ཚོས་དང་
    1a.2  ཚོགས་ཀྱི་མཆོག་རྣམས་ལ།
    1b.1  །བྱང་ཆུབ་པར་དུ་

A search finds the right phrase all the same, across a line break, and says where it is on the scan:

    $ pecha search refuge.pecha ཆོས་དང་ཚོགས
    0 of 3 confirmed, score 0.2835
      1a.1  choices 6 7  at 250,30,370,90  ཆོས་དང་
      1a.2  choice 1  at 20,100,120,160  ཚོགས་

One monk confirms that choice. Another types a syllable that the software never offered:

    $ pecha confirm refuge.pecha 1a.1 6 --by Tenzin > /dev/null
    $ pecha correct refuge.pecha 1b.1 2 3 བར་ --by Pema
    choice  from  to  score   area           standing           text
         1     0   1  0.9600  20,30,90,90    best               །བྱང་
         2     1   2  0.8500  90,30,150,90   best               ཆུབ་
         3     1   2  0.1500  90,30,150,90   possible           ཚུབ་
         4     2   3  0.6000  150,30,210,90  ruled out          པར་
         5     2   3  0.4000  150,30,210,90  ruled out          སར་
         7     2   3  typed   150,30,210,90  confirmed by Pema  བར་
         6     3   4  0.9000  210,30,250,90  best               དུ་

Both readings survive in a smaller copy:

    $ pecha prune refuge.pecha small.pecha --below 0.5
    from 3 lines, 22 choices, 2 confirmed
    kept 3 lines, 14 choices, 2 confirmed
    $ pecha read small.pecha
    1a.1  ༄༅། །སངས་རྒྱས་ཆོས་དང་
    1a.2  ཚོགས་ཀྱི་མཆོག་རྣམས་ལ།
    1b.1  །བྱང་ཆུབ་བར་དུ་

## Commands

A LINE is a page and a line number, such as `1a.2`. The exit code is 0 for success, 1 if a search
finds nothing, and 2 for an error.

| Command | What it does |
|-|-|
| `pack CSV FILE` | Makes a new file. CSV may be `-`, for standard input |
| `read FILE [PAGE]` | Prints each line's best reading: of the paths through its confirmed readings, the one whose scores have the greatest product |
| `show FILE LINE` | Lists a line's choices, as the next three do after their change |
| `confirm FILE LINE CHOICE... --by NAME` | Confirms choices, which rules out every path that avoids them |
| `correct FILE LINE FROM TO TEXT --by NAME` | Adds a confirmed reading between two points. An empty TEXT says that nothing is printed there |
| `withdraw FILE LINE CHOICE...` | Takes back confirmations or corrections |
| `search FILE PHRASE [--all]` | Finds whole syllables, whatever marks are between them. Matches with more confirmed syllables come first, and then those with better scores. `--all` also lists, last, those that are ruled out |
| `prune FILE SMALLER --below SCORE` | Makes a copy without the choices that are ruled out or score less, or those that then lead nowhere. Each line's best reading stays |

## The input

The CSV file is UTF-8, with a header and one row for each choice, in any order. A choice leads from
one *point* of its line to a higher one. A line begins at point 0 and ends at its highest point, and
every choice has to be on a path between the two. Choices can split a stretch in different ways, as
in line 1a.2 of the sample.

| Column | What it holds |
|-|-|
| `page`, `line` | The page's name, and the line's number from 1. Pages are read in the order that they first appear |
| `from`, `to` | The choice's points |
| `text` | Any number of whole syllables, with or without their marks |
| `score` | How likely the choice is, from 0 to 1 |
| `left`, `top`, `right`, `bottom` | Where it is on the scan, in pixels |
| `after_gap` | Optional. `true` in any of a line's rows says that text is missing before that line |

[FORMAT.md](FORMAT.md) describes the binary file. A volume of 600 pages and 756,000 choices takes
11 MB, and each command handles it in under a second.

## What's proved, and what's tested

Proved, for every input:
- Every line has a complete path with all its confirmed readings on it, and its best reading is such
  a path, whatever the scores are.
- Confirming, correcting and pruning never remove a confirmed reading from a line, and withdrawing
  removes only the one that's named.
- The copy that `prune` saves has every line and every confirmed reading that it loaded. A pruned
  line still has its best reading, and every reading whose unconfirmed choices all reach `--below`.
- A search match is one connected path of the file's own choices, and crosses a line break only from
  the end of a line to the beginning of the next. It never has two readings of the same stretch.
  Without `--all`, it never has another reading of a stretch that's been confirmed.

Only tested, against a model that lists every path:
- A match spells the phrase, none is missed, and they come in the right order.
- A search leaves out the choices that a confirmation elsewhere in the line has cut off.
- The best reading has the best scores, and pruning discards all that it should.
- A confirmation or a correction is refused just when it doesn't fit.

Only tested, in other ways:
- Reading the CSV file, telling which lines run on, splitting text into syllables, and printing.
- A file reads back as it was written. Its checksum and its graphs are checked at every load.
- A crash or a power cut leaves the old file or the new one, and monks who work at the same time
  don't overwrite each other.
