// Reads what the reading software found, from a CSV file with one row for each choice.
import csv
import unicode
import ./book { Book, Entry, Place }
import ./choice { Area, Choice, Point, nearest_score }
import ./label { Label }
import ./line { Line }

const digits = ascii_set("0123456789")

data Row {
  page: Label,
  line: u32,
  from: Point,
  to: Point,
  text: Label,
  score: F64,
  left: u32,
  top: u32,
  right: u32,
  bottom: u32,
  after_gap: Bool? = none,
}

Row is csv.Csv

pub type Error = not_utf8 | no_rows | bad_row(row: Int, reason: Text) | bad_line(Place, line.Flaw)

pub Error is Shown {
  fn text(self) -> Text {
    match self {
      :not_utf8 => "the CSV file isn't UTF-8"
      :no_rows => "the CSV file has no choices"
      :bad_row(row, reason) => "{reason}, on line {row}"
      :bad_line(place, flaw) => "page {place.page}, line {place.number}: {flaw}"
    }
  }
}

// The rows that have been read for one scanned line.
data Draft { choices: List<Choice> = [], is_after_gap: Bool = false }

// What a CSV file holds. The ignored columns are in the header's order.
pub data Scan { book: Book, ignored_columns: List<Text> }

// A page's lines come in the order of their numbers.
pub fn read(bytes: [u8]) -> Scan {
  text = bytes.utf8() else fail Error.not_utf8
  var reader = csv.named_reader(text, ',')
  pages = read_drafts(edit reader)
  var entries = List<Entry>()
  for page in in_reading_order(pages.keys()) {
    drafts = pages.get(page) else panic("the page is one of its keys")
    for number in drafts.keys().sorted() {
      draft = drafts.get(number) else panic("the number is one of its keys")
      place = Place { page, number }
      entries.push(Entry {
        place,
        follows_previous: not draft.is_after_gap
          and entries.last() is some(previous)
          and comes_next(previous.place, place),
        line: Line.of(numbered(draft.choices)) catch flaw { fail Error.bad_line(place, flaw) },
      })
    }
  }

  if entries.is_empty() { fail Error.no_rows }
  known = csv.column_names<Row>()
  Scan {
    book: Book.of(entries) else panic("each place has one draft"),
    ignored_columns: reader.names.filter(name => not known.has(name)),
  }
}

fn read_drafts(edit reader: csv.Reader) -> Map<Label, Map<u32, Draft>> {
  var pages = Map<Label, Map<u32, Draft>>()
  while reader.next() {
    var row = reader.decode<Row>(csv.RecordOptions { allow_missing: ["after_gap"] })
    row.page = trimmed(row.page)
    choice = row.choice(reader.line)
    edit draft = pages.get_or_insert(row.page, Map()).get_or_insert(row.line, Draft {})
    draft.choices.push(choice)
    if row.after_gap == true { draft.is_after_gap = true }
  }

  pages
}

// Drops spaces and no-break spaces from both ends of a page's name.
fn trimmed(page: Label) -> Label {
  name = unicode.trim_where(page.view(), char => char is ' ' | '\u{a0}')
  Label.read(name) else panic("part of a label is a label")
}

// Pages that tie keep their order, and so do all of them unless every one is numbered.
fn in_reading_order(take pages: List<Label>) -> List<Label> {
  if pages.all(page => rank_of(page.view()) is not none) {
    pages.sort_by(page => rank_of(page.view()) else panic("every page is numbered"))
  }

  pages
}

// Where a page such as 12 or 12a belongs: by its number, and then bare, a, b. The number can be any
// length, so its digits are compared first by how many there are.
fn rank_of(page: Str) -> (Size, Str, Str)? {
  side = page.trim_start_chars(digits)
  if side.size == page.size or side is not "" | "a" | "b" { return none }
  number = page.trim_suffix(side).trim_start_chars("0")
  (number.size, number, side)
}

// The choice gets its number later, once its line's other choices are known.
fn Row.choice(self, row: Int) -> Choice {
  if @page.view().is_blank() { fail Error.bad_row(row, "page: can't be blank") }
  if @line == 0 { fail Error.bad_row(row, "line: must be 1 or more") }

  if @from >= @to { fail Error.bad_row(row, "to: must be more than from") }
  if @left > @right { fail Error.bad_row(row, "right: can't be less than left") }
  if @top > @bottom { fail Error.bad_row(row, "bottom: can't be less than top") }
  score = nearest_score(@score) else fail Error.bad_row(row, "score: must be from 0 to 1")
  area = Area { left: @left, top: @top, right: @right, bottom: @bottom }
  Choice { number: 0, from: @from, to: @to, text: @text, score, area }
}

// Numbers the choices from the beginning of the line.
fn numbered(choices: [Choice]) -> List<Choice> {
  var sorted = choices.sorted_by(choice => choice.from)
  for i, edit choice in sorted { choice.number = u32(i + 1) }
  sorted
}

// A phrase mustn't be found across a line that's missing.
fn comes_next(previous: Place, place: Place) -> Bool {
  place.number == if place.page == previous.page { Int(previous.number) + 1 } else { 1 }
}
