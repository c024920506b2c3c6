// Brings the readings that were confirmed in another copy of a book into ours.
import ./book { Book, Entry, Place }
import ./choice { Choice, Wording }
import ./label { Label }
import ./line { Line, Refusal }

// What became of one of their confirmed readings.
pub type Outcome =
  | already_here
  | no_line
  | withdrawn_here
  | no_path
  | conflict(rivals: List<Choice>)
  | confirmed(number: u32)
  | added(number: u32)

pub type Verdict = brought_in | already_here | held_back

pub table Outcome.verdict(self) -> Verdict {
  :confirmed(_) or :added(_) => :brought_in
  :already_here              => :already_here
  :no_line or :withdrawn_here or :no_path or :conflict(_) => :held_back
}

pub data Row { place: Place, wording: Wording, monk: Label, outcome: Outcome }

pub fn has_any(rows: [Row], verdict: Verdict) -> Bool {
  rows.any(row => row.outcome.verdict() == verdict)
}

// Our book after the merge, and a row for each of their confirmed readings, in their order.
pub data Merge { book: Book, rows: List<Row> }

// Why none of a merge is made.
pub type Error = different_book(Place) | refused(Place, Refusal)

pub Error is Shown {
  fn text(self) -> Text {
    match self {
      :different_book(place) => "the files aren't copies of one book, since line {place} differs"
      :refused(place, refusal) => "line {place} can't be merged, since {refusal}"
    }
  }
}

pub fn merge(ours: Book, theirs: Book) -> Merge {
  var entries = copy ours.entries, rows = List<Row>()
  positions = Map.of_pairs(List.filled_by(entries.size, i => (entries[i].place, i)))
  for entry in theirs.entries {
    if positions.get(entry.place) is some(at) and differ(entries[at].line, entry.line) {
      fail Error.different_book(entry.place)
    }
  }

  for entry in theirs.entries {
    for choice in entry.line.choices {
      monk = choice.confirmed_by else continue
      wording = choice.wording()
      outcome = if positions.get(entry.place) is some(at) {
        bring_in(edit entries[at].line, wording, monk) catch refusal {
          fail Error.refused(entry.place, refusal)
        }
      } else {
        Outcome.no_line
      }

      rows.push(Row { place: entry.place, wording, monk, outcome })
    }
  }

  Merge { book: Book.of(entries) else panic("no line has moved"), rows }
}

// No command changes a line's end, or what the software offered under a number.
fn differ(ours: Line, theirs: Line) -> Bool {
  if ours.end != theirs.end { return true }
  positions = Map.of_pairs(List.filled_by(ours.choices.size, i => (ours.choices[i].number, i)))
  theirs.choices.any(
    choice => positions.get(choice.number) is some(at) and clash(ours.choices[at], choice)
  )
}

// Corrections that were made in separate copies may share a number, so they never clash.
fn clash(ours: Choice, theirs: Choice) -> Bool {
  if ours.is_correction() or theirs.is_correction() { return false }
  not ours.says(theirs.wording()) or ours.area != theirs.area
}

// Fails if `correct` refuses for a reason that no outcome gives, which is a lack of numbers.
fn bring_in(edit line: Line, wording: Wording, monk: Label) -> Outcome {
  if confirmed_number(line, wording) is not none { return :already_here }
  if line.withdrawn.has(wording) { return :withdrawn_here }

  highest = line.highest_number
  line.correct(wording.from, wording.to, wording.text, monk) catch refusal {
    match refusal {
      :no_stretch(..) => return :no_path
      :conflict(rivals) => return :conflict(rivals)
      else => fail refusal
    }
  }

  number = confirmed_number(line, wording) else panic("a correction confirms its reading")
  if number > highest { :added(number) } else { :confirmed(number) }
}

fn confirmed_number(line: Line, wording: Wording) -> u32? {
  line.choices.first_where(choice => choice.is_confirmed() and choice.says(wording))?.number
}
