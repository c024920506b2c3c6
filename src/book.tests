import random
import ./passage { Query }
import ./samples { book_of, choices, crowded_line, label, two_tracks }
import ./search
import ./syllables

const page_names: List<Text> = ["1a", "1b", "2a", "title"]

fn Book.just(self, pages: Str) -> Book { @extract(pages.words().map(page => label(page))) }

fn Book.places(self) -> Text { @entries.map(entry => "{entry.place}").join(" ") }

test "an extract's pages come once each, in the book's order" {
  book = book_of(List.filled(5, Line.of(two_tracks())), ["title", "2a", "2a", "1b", "1a"])
  expect book.just(each("2a 1a", "1a 2a", "1a 2a 1a")).places() == "2a.2 2a.3 1a.5"
  expect book.just("1a 1b 2a title") == book
}

test "the first page that's missing is named, and a name has to be exact" {
  book = book_of(List.filled(2, Line.of(two_tracks())), ["1a", "1b"])
  missing = each("9b", "1", "01a", "1A", "1a.1")
  expect book.just("1b {missing} 1a 0a") fails Missing.page(page) and page == label(missing)
}

// `pack` keeps a page's lines together, but the format doesn't have to.
test "text doesn't run on over a line that's left out, even within a page" {
  line = Line.of(choices([(0, 1, "ཀ", 1.0)]))
  book = book_of(List.filled(5, line), ["1a", "1a", "1b", "1a", "2a"])
  expect book.just("1a 2a").entries.map(entry => entry.follows_previous)
    == [false, true, false, true]
  expect book.just("1b 2a").entries.map(entry => entry.follows_previous) == [false, false]
}

// Its pages may be split up, and its text may have gaps.
fn any_book(edit rng: random.Rng) -> Book {
  lines = List.filled_by(1 + rng.below(8), _ => crowded_line(edit rng))
  pages = lines.map(_ => page_names[rng.below(page_names.size)][..])
  book_of(lines, pages, gaps: lines.map(_ => rng.below(4) == 0))
}

// Returns each match as its choices, with their lines' places.
fn matches_in(entries: [Entry], phrase: Str) -> List<Text> {
  search.find(Query { entries, phrase: syllables.of(phrase), scope: :all }).map(
    found => found.steps.map(step => "{entries[step.entry].place}:{step.choice.number}").join(" ")
  )
}

test "a search of an extract finds just what's in the book's unbroken runs of those pages" (
  seed: u32,
) {
  var rng = random.new(seed)
  book = any_book(edit rng)
  pages = List.filled_by(3, _ => book.entries[rng.below(book.entries.size)].place.page)
  phrase = each("ཁ་ཀ", "ཀ་ཁ་ཀ་ཁ་ཀ")
  var expected = List<Text>()
  for run in book.entries.chunks_by(entry => pages.has(entry.place.page)) {
    if pages.has(run[0].place.page) { expected.append(matches_in(run, phrase)) }
  }

  expect matches_in(book.extract(pages).entries, phrase).sorted() == expected.sorted()
}
