import random
import ./samples { csv_header, label }

fn refusal(text: Str) -> Text {
  _ = read(text) catch e { return "{e}" }
  "accepted"
}

test "rows become numbered choices, whatever their order" {
  book = read("{csv_header}\n1a,1,1,2,,1,50,6,70,8\n1a,1,0,1,ཀ་,0.87316,1,2,3,4\n").book
  expect book.entries.size == 1
  expect book.entries[0].line.choices == [
    Choice {
      number: 1,
      from: 0,
      to: 1,
      text: label("ཀ་"),
      score: 0.8732,
      area: Area { left: 1, top: 2, right: 3, bottom: 4 },
    },
    Choice {
      number: 2,
      from: 1,
      to: 2,
      text: label(""),
      score: 1.0,
      area: Area { left: 50, top: 6, right: 70, bottom: 8 },
    },
  ]
}

// Each row is a page, a line and its `after_gap`. Says whether each line follows the one before.
fn running_on(rows: [Str]) -> List<Text> {
  book = read(
    "page,line,after_gap,from,to,text,score,left,top,right,bottom\n"
      + rows.map(row => "{row},0,1,ཀ,1,0,0,1,1\n").join("")
  ).book
  book.entries.map(entry => "{entry.place} {entry.follows_previous}")
}

test "a line follows the one before it unless something is missing between them" {
  rows = ["9b,2,", "9b,1,", "10a,1,false", "9b,4,", "10b,2,", "12a,1,true", "12a,2,"]
  expect running_on(rows) == [
    "9b.1 false", "9b.2 true", "9b.4 false", "10a.1 true", "10b.2 false", "12a.1 false",
    "12a.2 true",
  ]
}

test "any one of a line's rows can mark a gap" {
  marked = each(0..3)
  rows = List.filled_by(3, i => "1a,2,0,1,ཀ,1,0,0,1,1,{i == marked}\n").join("")
  book = read("{csv_header},after_gap\n1a,1,0,1,ཀ,1,0,0,1,1,\n{rows}").book
  expect not book.entries[1].follows_previous
}

test "an area may have no width or height" {
  expect refusal("{csv_header}\n1a,1,0,1,,1,5,7,5,7\n") == "accepted"
}

table BadRow  | row: Str                  | message: Str {
  blank_page  | " ,1,0,1,ཀ,1,0,0,1,1"     | "page: can't be blank, on line 2"
  line_zero   | "1a,0,0,1,ཀ,1,0,0,1,1"    | "line: must be 1 or more, on line 2"
  loop_back   | "1a,1,1,1,ཀ,1,0,0,1,1"    | "to: must be more than from, on line 2"
  percent     | "1a,1,0,1,ཀ,87,0,0,1,1"   | "score: must be from 0 to 1, on line 2"
  mirrored    | "1a,1,0,1,ཀ,1,2,0,1,1"    | "right: can't be less than left, on line 2"
  upside_down | "1a,1,0,1,ཀ,1,0,2,1,1"    | "bottom: can't be less than top, on line 2"
  no_start    | "1a,1,1,2,ཀ,1,0,0,1,1"    | "page 1a, line 1: no path leads from point 0 to point 2"
  empty       | ""                        | "the CSV file has no choices"
  negative    | "1a,1,-1,1,ཀ,1,0,0,1,1"   | "from: must be from 0 to 4294967295, on line 2"
  control     | "1a,1,0,1,ཀ\tཁ,1,0,0,1,1" | "text: must be one line of text, with no control characters, on line 2"
  short       | "1a,1,0,1"                | "a row has a different number of cells than the header, on line 2"
}

test "a bad row is refused, and the message says where it is" {
  bad = each(BadRow.all)
  expect refusal("{csv_header}\n{bad.row}\n") == bad.message
}

// ## The names of pages

fn spaces(edit rng: random.Rng) -> Text {
  List.filled_by(rng.below(3), _ => [" ", "\u{a0}"][rng.below(2)]).join("")
}

// Only the two kinds of space are dropped, and only from the ends.
const page_names: List<Text> = [
  "10a",
  "2",
  "1b",
  "1a",
  "1 a",
  "ka\u{a0}1",
  "\u{2003}1a",
  "1a\u{3000}",
  "1a \u{200b}",
  "ཀ་",
]

test "spaces around a page's name make no difference to the book" (seed: u32) {
  var rng = random.new(seed), plain = "{csv_header}\n", spaced = "{csv_header}\n"
  names = page_names[..1 + rng.below(page_names.size)]
  for _ in 0..20 {
    name = names[rng.below(names.size)]
    rest = "{1 + rng.below(3)},0,1,ཀ,1,0,0,1,1\n"
    plain.add("{name},{rest}")
    spaced.add("{spaces(edit rng)}{name}{spaces(edit rng)},{rest}")
  }

  book = read(spaced).book
  expect book == read(plain).book
  expect book.entries.all(entry => plain.contains("\n{entry.place.page},"))
}

test "a name of only spaces is refused" (seed: u32) {
  var rng = random.new(seed)
  expect refusal("{csv_header}\n{spaces(edit rng)},1,0,1,ཀ,1,0,0,1,1\n")
    == "page: can't be blank, on line 2"
}

// ## The order of pages

// Packs one line for each name, and returns the pages in the book's order.
fn page_order(names: [Text]) -> List<Text> {
  rows = names.map(name => "{name},1,0,1,ཀ,1,0,0,1,1\n").join("")
  read("{csv_header}\n{rows}").book.entries.map(entry => "{entry.place.page}")
}

// These rise in value, and the last three don't fit in 64 bits.
const values: List<Text> = [
  "0", "1", "2", "9", "10", "11", "99", "100", "4294967296", "18446744073709551616",
  "18446744073709551617", "100000000000000000000000000000000000000000",
]

const sides: List<Text> = ["", "a", "b"]

// Draws some names, with repeats, each with its position among all the pages that there could be.
fn numbered_pages(edit rng: random.Rng) -> List<(Text, Int)> {
  List.filled_by(1 + rng.below(40), _ => {
    (value, side) = (rng.below(values.size), rng.below(sides.size))
    ("{"0".repeat(rng.below(3))}{values[value]}{sides[side]}", value * sides.size + side)
  })
}

test "numbered pages go by value and then by side, and ties by where they first appear" (
  seed: u32,
) {
  var rng = random.new(seed), expected = List<Text>()
  pages = numbered_pages(edit rng)
  for wanted in 0..values.size * sides.size {
    for (name, position) in pages {
      if position == wanted { _ = expected.push_unique(name) }
    }
  }

  expect page_order(pages.map(page => page.0)) == expected
}

test "if any page has another kind of name, all stay where they first appear" (seed: u32) {
  other = each("title", "a", "b", "1c", "1A", "1ab", "1ba", "1aa", "a1", "1 a", "+1", "1.5", "༡")
  var rng = random.new(seed)
  var names = numbered_pages(edit rng).map(page => page.0)
  names.insert(rng.below(names.size + 1), other)
  expect page_order(names) == Set.of(names).keys()
}

test "which lines run on doesn't depend on the order of the rows" (seed: u32) {
  var rng = random.new(seed)
  var rows = ["1a,1,", "1a,2,", "9b,1,", "9b,3,", "10,2,", "10a,1,", "10b,1,true", "100a,1,"]
  rng.shuffle(edit rows)
  expect running_on(rows) == [
    "1a.1 false", "1a.2 true", "9b.1 true", "9b.3 false", "10.2 false", "10a.1 true", "10b.1 false",
    "100a.1 true",
  ]
}
