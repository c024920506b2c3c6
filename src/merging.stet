// Brings the choices that were confirmed in another copy of a book into ours. "Ours" is FILE,
// and "theirs" is OTHER.
part merging_spec

import ./book { Book, Entry, Place }
import ./choice { Choice, Wording }
import ./label { Label }
import ./line { Line, Refusal, keeps_confirmed, reuses_no_number }
import ./syllables { without_final_tshegs }

// What became of one of their confirmed choices.
pub type Outcome =
  | already_here
  | no_line
  | withdrawn_here
  | no_path
  | conflict(rivals: List<Choice>)
  | confirmed(number: u32)
  | added(number: u32)

pub type Verdict = brought_in | already_here | held_back

pub table Outcome.verdict(self) -> Verdict {
  :confirmed(_) or :added(_) => :brought_in
  :already_here              => :already_here
  :no_line or :withdrawn_here or :no_path or :conflict(_) => :held_back
}

// One of their confirmed choices, with their name for the monk.
pub data Row { place: Place, wording: Wording, monk: Label, outcome: Outcome }

// One of our confirmed choices that they've withdrawn, with our number and our name for the monk.
pub data Withdrawal { place: Place, wording: Wording, monk: Label, number: u32 }

// Both lists are in the order of their lines.
pub data Report { rows: List<Row>, withdrawn_there: List<Withdrawal> }

pub fn Report.changes_book(self) -> Bool { has_any(@rows, :brought_in) }

// The two books still disagree on something, which only a monk can settle.
pub fn Report.needs_attention(self) -> Bool {
  has_any(@rows, :held_back) or not @withdrawn_there.is_empty()
}

fn has_any(rows: [Row], verdict: Verdict) -> Bool {
  rows.any(row => row.outcome.verdict() == verdict)
}

// Our book after the merge, and what to tell the monks.
pub data Merged { book: Book, report: Report }

// Why none of a merge is made.
pub type Error = different_book(Place) | refused(Place, Refusal)

pub Error is Shown {
  fn text(self) -> Text {
    match self {
      :different_book(place) => "the files aren't copies of one book, since line {place} differs"
      :refused(place, refusal) => "line {place} can't be merged, since {refusal}"
    }
  }
}

pub fn merge(ours: Book, theirs: Book) -> Merged {
  claim if succeeds {
    is_merged(ours.entries, theirs.entries, result.book.entries, result.report)
  }

  claim if succeeds and not result.report.changes_book() { result.book == ours }

  // It's the wrong book just when two lines differ, and the first of those is named.
  claim (fails Error.different_book(_)) == not is_same_book(ours.entries, theirs.entries)
  claim if fails Error.different_book(place) {
    is_first_to_differ(place, ours.entries, theirs.entries)
  }

  if first_difference(ours, theirs) is some(place) { fail Error.different_book(place) }
  (book, rows) = bring_in_all(ours, theirs)
  Merged { book, report: Report { rows, withdrawn_there: withdrawn_there(ours, theirs) } }
}

// ## Checking for the wrong book

// Returns the place of the first of their lines that can't be a copy of ours.
fn first_difference(ours: Book, theirs: Book) -> Place? {
  claim (result is none) == is_same_book(ours.entries, theirs.entries)
  claim if result is some(place) { is_first_to_differ(place, ours.entries, theirs.entries) }

  positions = positions_by(ours.entries, entry => entry.place)
  for n, their_entry in theirs.entries {
    // So a line that differs is the first that does.
    invariant every i in 0..n { agrees_with(theirs.entries[i], ours.entries) }

    at = positions.get(their_entry.place) else continue
    if differ(ours.entries[at].line, their_entry.line) { return their_entry.place }
  }

  none
}

// No command changes a line's end, or what the software offered under a number.
fn differ(ours: Line, theirs: Line) -> Bool {
  claim result == not are_alike(ours, theirs)

  if ours.end != theirs.end { return true }
  positions = positions_by(ours.choices, choice => choice.number)
  theirs.choices.any(
    choice => positions.get(choice.number) is some(at) and clash(ours.choices[at], choice)
  )
}

// Corrections that were made in separate copies may share a number, so they never clash.
fn clash(ours: Choice, theirs: Choice) -> Bool {
  if ours.is_correction() or theirs.is_correction() { return false }
  not ours.says(theirs.wording()) or ours.area != theirs.area
}

// ## Bringing in what they've confirmed

// Returns our book afterward, and a row for each of their confirmed choices.
fn bring_in_all(ours: Book, theirs: Book) -> (Book, List<Row>) {
  claim if succeeds {
    is_brought_in(ours.entries, theirs.entries, result.0.entries, result.1)
  }

  claim if succeeds and not has_any(result.1, :brought_in) { result.0 == ours }
  claim never fails Error.different_book(_)

  positions = positions_by(ours.entries, entry => entry.place)
  var entries = copy ours.entries, rows = List<Row>()
  for n, their_entry in theirs.entries {
    for k, choice in their_entry.line.choices {
      invariant keeps_ours(ours.entries, entries)
      invariant takes_only_theirs(ours.entries, theirs.entries, entries)
      invariant every i in 0..n {
        are_reported(theirs.entries[i].place, theirs.entries[i].line.choices, rows)
      }

      invariant are_reported(their_entry.place, their_entry.line.choices[..k], rows)
      invariant are_true_of(rows, entries)
      invariant every row in rows { is_fair(row, ours.entries) }

      // Only a row that's brought in changes the book.
      invariant has_any(rows, :brought_in) or entries == ours.entries

      monk = choice.confirmed_by else continue
      wording = choice.wording()
      outcome = if positions.get(their_entry.place) is some(at) {
        bring_in(edit entries[at].line, wording, monk) catch refusal {
          fail Error.refused(their_entry.place, refusal)
        }
      } else {
        Outcome.no_line
      }

      rows.push(Row { place: their_entry.place, wording, monk, outcome })
    }
  }

  (Book.of(entries) else panic("no line has moved"), rows)
}

// Fails if `correct` refuses for a reason that no outcome gives, which is a lack of numbers.
fn bring_in(edit line: Line, wording: Wording, monk: Label) -> Outcome {
  claim loses_nothing(old line, line)
  claim every choice in line.choices {
    (old line).choices.has(choice)
      or (choice.says(wording) and choice.confirmed_by == monk and not remembers(line, wording))
  }

  claim if succeeds and result.verdict() != :held_back {
    any choice in line.choices { result.ends_in(choice, wording, monk) }
  }

  claim if succeeds and result.verdict() != :brought_in { line == old line }
  claim if upholds(old line, wording) { succeeds and result == :already_here }

  if has_confirmed_alike(line, wording) { return :already_here }
  if has_withdrawn_alike(line, wording) { return :withdrawn_here }

  highest = line.highest_number
  line.correct(wording.from, wording.to, wording.text, monk) catch refusal {
    match refusal {
      :no_stretch(..) => return :no_path
      :conflict(rivals) => return :conflict(rivals)
      else => fail refusal
    }
  }

  number = confirmed_number(line, wording) else panic("a correction confirms its reading")
  if number > highest { :added(number) } else { :confirmed(number) }
}

fn confirmed_number(line: Line, wording: Wording) -> u32? {
  line.choices.first_where(choice => choice.is_confirmed() and choice.says(wording))?.number
}

// ## Listing what they've withdrawn

// Lists our confirmed choices that stand withdrawn there, in the order of their lines.
fn withdrawn_there(ours: Book, theirs: Book) -> List<Withdrawal> {
  claim are_withdrawn_there(result, ours.entries, theirs.entries)

  positions = positions_by(ours.entries, entry => entry.place)
  var listed = List<Withdrawal>()
  for n, their_entry in theirs.entries {
    invariant every i in 0..n { are_heard(theirs.entries[i], ours.entries, listed) }
    invariant every withdrawal in listed { withdrawal.is_true(ours.entries, theirs.entries) }

    at = positions.get(their_entry.place) else continue
    listed.append(withdrawn_from(ours.entries[at], their_entry.line))
    prove are_heard(their_entry, ours.entries, listed)
  }

  listed
}

fn withdrawn_from(our_entry: Entry, their_line: Line) -> List<Withdrawal> {
  claim every choice in our_entry.line.choices {
    if choice.is_confirmed() and is_taken_back(choice, their_line) {
      any withdrawal in result { withdrawal.is_about(our_entry.place, choice) }
    }
  }

  claim every withdrawal in result {
    any choice in our_entry.line.choices {
      withdrawal.is_about(our_entry.place, choice) and is_taken_back(choice, their_line)
    }
  }

  our_entry.line.choices.filter_map(choice => {
    monk = try choice.confirmed_by
    wording = choice.wording()
    if not has_withdrawn_alike(their_line, wording) or has_confirmed_alike(their_line, wording) {
      return none
    }

    Withdrawal { place: our_entry.place, wording, monk, number: choice.number }
  })
}

// ## Looking things up

// The line has confirmed this wording, or one that agrees with it.
fn has_confirmed_alike(line: Line, wording: Wording) -> Bool {
  line.choices.any(choice => choice.is_confirmed() and agree(choice.wording(), wording))
}

fn has_withdrawn_alike(line: Line, wording: Wording) -> Bool {
  line.withdrawn.any(withdrawn => agree(withdrawn, wording))
}

// Monks who read the same syllable may or may not type the tsheg after it.
fn agree(first: Wording, second: Wording) -> Bool {
  first.from == second.from
    and first.to == second.to
    and without_final_tshegs(first.text.view()) == without_final_tshegs(second.text.view())
}

fn positions_by<T, K: Key + Copy>(items: [T], key: fn(T) -> K) -> Map<K, Size> {
  claim every found, at in result { at < items.size and key(items[at]) == found }
  claim every item in items { result.has(key(item)) }

  var positions = Map<K, Size>()
  for at, item in items { positions[key(item)] = at }
  positions
}
