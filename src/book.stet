// All that one file holds: scanned lines, in the order that they're read.
import ./change { Change }
import ./choice { Score }
import ./label { Label }
import ./line { Line, is_pruned, keeps_confirmed }

pub data Place { page: Label, number: u32 }

pub Place is Shown, FromText {
  misfit = "must be a page and a line, such as 12a.3"

  fn text(self) -> Text { "{@page}.{@number}" }

  fn read(text: Str) -> Place? {
    (page, digits) = text.cut_last('.')
    Place { page: try Label.read(page), number: try u32.of(try (try digits).to_u64()) }
  }
}

pub data Entry {
  place: Place,
  follows_previous: Bool,  // The text runs on from the entry before, with nothing missing.
  line: Line,
}

pub type Book { pub readonly entries: List<Entry> }
  claim @entries.all_distinct(entry => entry.place)

// Returns none if two entries have the same place.
pub fn Book.of(take entries: List<Entry>) -> Book? {
  claim (result is not none) == (old entries).all_distinct(entry => entry.place)
  claim if result is some(book) { book.entries == old entries }

  if Set.of(entries.map(entry => entry.place)).size != entries.size { return none }
  Book { entries }
}

pub type Missing = page(Label) | line(Place)

pub Missing is Shown {
  fn text(self) -> Text {
    match self {
      :page(page) => "there's no page {page}"
      :line(place) => "there's no line {place}"
    }
  }
}

pub fn Book.position_of(self, place: Place) -> Size {
  claim if succeeds { result < @entries.size and @entries[result].place == place }
  claim succeeds == any entry in @entries { entry.place == place }

  @entries.find_where(entry => entry.place == place) else fail Missing.line(place)
}

pub fn Book.entries_on(self, page: Label) -> List<Entry> {
  entries = @entries.filter(entry => entry.place.page == page)
  if entries.is_empty() { fail Missing.page(page) }
  entries
}

// The change has been made to the line at this place, and all else is as it was.
pub spec fn is_changed(before: [Entry], after: [Entry], place: Place, change: Change) -> Bool {
  after.size == before.size
    and any entry in before { entry.place == place }
    and every i in 0..before.size {
      if before[i].place == place {
        after[i].place == place
          and after[i].follows_previous == before[i].follows_previous
          and change.turns(before[i].line, after[i].line)
      } else {
        after[i] == before[i]
      }
    }
}

// Returns the line as it is after the change.
pub fn Book.change_line(edit self, place: Place, change: Change) -> Line {
  claim if succeeds { is_changed(old @entries, @entries, place, change) }

  at = @position_of(place)
  @entries[at].line = change.applied_to(@entries[at].line)
  @entries[at].line
}

// Every line is still there, in its place, with its confirmed choices, its highest number and its
// withdrawals.
pub spec fn keeps_lines(before: [Entry], after: [Entry]) -> Bool {
  after.size == before.size and every i in 0..before.size {
    after[i].place == before[i].place
      and after[i].follows_previous == before[i].follows_previous
      and after[i].line.end == before[i].line.end
      and after[i].line.highest_number == before[i].line.highest_number
      and after[i].line.withdrawn == before[i].line.withdrawn
      and keeps_confirmed(before[i].line.choices, after[i].line.choices)
  }
}

pub spec fn are_pruned(before: [Entry], after: [Entry], threshold: Score) -> Bool {
  after.size == before.size
    and every i in 0..before.size { is_pruned(before[i].line, after[i].line, threshold) }
}

pub fn Book.prune(edit self, threshold: Score) {
  claim keeps_lines(old @entries, @entries)
  claim are_pruned(old @entries, @entries, threshold)

  for edit entry in @entries { entry.line.prune(threshold) }
}

pub spec fn is_extracted(before: [Entry], after: [Entry], pages: [Label]) -> Bool {
  (every page in pages { has_page(before, page) })
    and has_just_pages(before, after, pages)
    and runs_on_as_before(before, after)
}

// Every line of these pages is there, whole and in order, and no other.
spec fn has_just_pages(before: [Entry], after: [Entry], pages: [Label]) -> Bool {
  wanted = before.filter(entry => pages.has(entry.place.page))
  after.size == wanted.size and every i in 0..wanted.size {
    after[i].place == wanted[i].place and after[i].line == wanted[i].line
  }
}

// Text runs on from one line to the next just where it did between those same two lines.
spec fn runs_on_as_before(before: [Entry], after: [Entry]) -> Bool {
  every i in 1..after.size {
    after[i].follows_previous == runs_on(before, after[i - 1].place, after[i].place)
  }
}

spec fn runs_on(entries: [Entry], from: Place, to: Place) -> Bool {
  any i in 1..entries.size {
    entries[i - 1].place == from and entries[i].place == to and entries[i].follows_previous
  }
}

spec fn has_page(entries: [Entry], page: Label) -> Bool {
  any entry in entries { entry.place.page == page }
}

// Returns a book of just these pages, in this book's order.
pub fn Book.extract(self, pages: [Label]) -> Book {
  claim if succeeds { is_extracted(@entries, result.entries, pages) }

  // It's refused just when a page is missing, and the first of those is named.
  claim succeeds == every page in pages { has_page(@entries, page) }
  claim if fails Missing(missing) {
    missing is :page(page) and pages.first_where(other => not has_page(@entries, other)) == page
  }

  held = Set.of(@entries.map(entry => entry.place.page))
  if pages.first_where(page => not held.has(page)) is some(page) { fail Missing.page(page) }

  named = Set.of(pages)
  var entries = List<Entry>()
  for at, entry in @entries {
    invariant has_just_pages(@entries[..at], entries, pages)
    invariant runs_on_as_before(@entries, entries)
    invariant every kept in entries {
      any i in 0..at { @entries[i].place == kept.place }
    }

    invariant if at > 0 {
      named.has(@entries[at - 1].place.page) == (entries.last()?.place == @entries[at - 1].place)
    }

    if not named.has(entry.place.page) { continue }

    // A phrase mustn't be found across a page that's left out.
    has_previous = at > 0 and named.has(@entries[at - 1].place.page)
    entries.push(Entry { ..entry, follows_previous: entry.follows_previous and has_previous })
  }

  Book { entries }
}

test "a page's name may have a dot in it" {
  expect Place.read("ka.12a.3") is some(place)
    and place.page.view() == "ka.12a"
    and place.number == 3
  expect Place.read(each("12a", "12a.", "12a.x", "12a.-1", "12a.4294967296")) is none
}
