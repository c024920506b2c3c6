// Brings the readings that were confirmed in another copy of a book into ours.
import ./book { Book, Entry, Place }
import ./choice { Choice, Wording }
import ./label { Label }
import ./line { Line, Refusal, keeps_confirmed, reuses_no_number }
import ./syllables { without_final_tshegs }

// What became of one of their confirmed readings.
pub type Outcome =
  | already_here
  | no_line
  | withdrawn_here
  | no_path
  | conflict(rivals: List<Choice>)
  | confirmed(number: u32)
  | added(number: u32)

pub type Verdict = brought_in | already_here | held_back

pub table Outcome.verdict(self) -> Verdict {
  :confirmed(_) or :added(_) => :brought_in
  :already_here              => :already_here
  :no_line or :withdrawn_here or :no_path or :conflict(_) => :held_back
}

// One of their confirmed readings, with their name for the monk.
pub data Row { place: Place, wording: Wording, monk: Label, outcome: Outcome }

// One of our confirmed choices that they've withdrawn, with our number and our name for the monk.
pub data Withdrawal { place: Place, wording: Wording, monk: Label, number: u32 }

// Both lists are in the order of their lines.
pub data Report { rows: List<Row>, withdrawn_there: List<Withdrawal> }

pub fn Report.changes_book(self) -> Bool { has_any(@rows, :brought_in) }

// The two books still disagree on something, which only a monk can settle.
pub fn Report.needs_attention(self) -> Bool {
  has_any(@rows, :held_back) or not @withdrawn_there.is_empty()
}

fn has_any(rows: [Row], verdict: Verdict) -> Bool {
  rows.any(row => row.outcome.verdict() == verdict)
}

// Our book after the merge, and what to tell the monks.
pub data Merged { book: Book, report: Report }

// Why none of a merge is made.
pub type Error = different_book(Place) | refused(Place, Refusal)

pub Error is Shown {
  fn text(self) -> Text {
    match self {
      :different_book(place) => "the files aren't copies of one book, since line {place} differs"
      :refused(place, refusal) => "line {place} can't be merged, since {refusal}"
    }
  }
}

// Monks who read the same syllable may or may not type the tsheg after it.
fn agree(first: Wording, second: Wording) -> Bool {
  first.from == second.from
    and first.to == second.to
    and without_final_tshegs(first.text.view()) == without_final_tshegs(second.text.view())
}

// ## What a merge promises

pub spec fn is_merged(ours: [Entry], theirs: [Entry], after: [Entry], report: Report) -> Bool {
  is_same_book(ours, theirs)
    and keeps_ours(ours, after)
    and takes_only_theirs(ours, theirs, after)
    and (every entry in theirs { are_reported(entry.place, entry.line.choices, report.rows) })
    and are_true_of(report.rows, after)
    and (every row in report.rows { is_fair(row, ours) })
    and are_withdrawn_there(report.withdrawn_there, ours, theirs)
}

// Every line is in its place, and has lost nothing.
spec fn keeps_ours(before: [Entry], after: [Entry]) -> Bool {
  after.size == before.size and every i in 0..before.size {
    after[i].place == before[i].place
      and after[i].follows_previous == before[i].follows_previous
      and loses_nothing(before[i].line, after[i].line)
  }
}

// A confirmed choice stays just as it was, and any other can only gain a confirmation.
spec fn loses_nothing(before: Line, after: Line) -> Bool {
  after.end == before.end
    and after.withdrawn == before.withdrawn
    and reuses_no_number(before, after)
    and keeps_confirmed(before.choices, after.choices)
    and every choice in before.choices {
      any kept in after.choices { kept == Choice { ..choice, confirmed_by: kept.confirmed_by } }
    }
}

// Whatever is new is a reading that they've confirmed, under their name, and never one that we've
// withdrawn.
spec fn takes_only_theirs(before: [Entry], theirs: [Entry], after: [Entry]) -> Bool {
  after.size == before.size and every i in 0..before.size {
    every choice in after[i].line.choices {
      before[i].line.choices.has(choice)
        or (choice.confirmed_by is some(monk)
          and has_confirmed(theirs, before[i].place, choice.wording(), monk)
          and not remembers(before[i].line, choice.wording()))
    }
  }
}

spec fn has_confirmed(entries: [Entry], place: Place, wording: Wording, monk: Label) -> Bool {
  any entry in entries {
    entry.place == place
      and any choice in entry.line.choices { choice.says(wording) and choice.confirmed_by == monk }
  }
}

// Each of these choices that's confirmed has a row.
spec fn are_reported(place: Place, choices: [Choice], rows: [Row]) -> Bool {
  every choice in choices {
    if choice.is_confirmed() {
      any row in rows { row.is_about(place, choice) }
    }
  }
}

spec fn Row.is_about(self, place: Place, choice: Choice) -> Bool {
  @place == place and choice.says(@wording) and choice.confirmed_by == @monk
}

// Each of our confirmed choices that stands withdrawn there is listed, and nothing else is.
spec fn are_withdrawn_there(listed: [Withdrawal], ours: [Entry], theirs: [Entry]) -> Bool {
  (every entry in theirs { are_heard(entry, ours, listed) })
    and every withdrawal in listed { withdrawal.is_true(ours, theirs) }
}

spec fn are_heard(entry: Entry, ours: [Entry], listed: [Withdrawal]) -> Bool {
  every home in ours {
    every choice in home.line.choices {
      if home.place == entry.place and choice.is_confirmed() and is_taken_back(choice, entry.line) {
        any withdrawal in listed { withdrawal.is_about(home.place, choice) }
      }
    }
  }
}

spec fn Withdrawal.is_true(self, ours: [Entry], theirs: [Entry]) -> Bool {
  any home in ours {
    any entry in theirs {
      home.place == entry.place and any choice in home.line.choices {
        @is_about(home.place, choice) and is_taken_back(choice, entry.line)
      }
    }
  }
}

spec fn Withdrawal.is_about(self, place: Place, choice: Choice) -> Bool {
  @place == place
    and choice.says(@wording)
    and choice.confirmed_by == @monk
    and choice.number == @number
}

// The line remembers this reading as withdrawn, and doesn't have it confirmed now.
spec fn is_taken_back(choice: Choice, line: Line) -> Bool {
  remembers(line, choice.wording()) and not upholds(line, choice.wording())
}

spec fn remembers(line: Line, wording: Wording) -> Bool {
  any withdrawn in line.withdrawn { agree(withdrawn, wording) }
}

spec fn upholds(line: Line, wording: Wording) -> Bool {
  any choice in line.choices { choice.is_confirmed() and agree(choice.wording(), wording) }
}

// A reading that we've confirmed too is never held back.
spec fn is_fair(row: Row, ours: [Entry]) -> Bool {
  row.outcome.verdict() != :held_back or every home in ours {
    home.place != row.place or not upholds(home.line, row.wording)
  }
}

// A reading of theirs that isn't held back is confirmed, with any number and name that its row
// gives.
spec fn are_true_of(rows: [Row], entries: [Entry]) -> Bool {
  every row in rows {
    row.outcome.verdict() == :held_back or any i in 0..entries.size {
      entries[i].place == row.place and any choice in entries[i].line.choices {
        row.outcome.ends_in(choice, row.wording, row.monk)
      }
    }
  }
}

spec fn Outcome.ends_in(self, choice: Choice, wording: Wording, monk: Label) -> Bool {
  match self {
    :confirmed(number) | :added(number) =>
      choice.says(wording) and choice.number == number and choice.confirmed_by == monk
    else => choice.is_confirmed() and agree(choice.wording(), wording)
  }
}

spec fn is_same_book(ours: [Entry], theirs: [Entry]) -> Bool {
  every entry in theirs { agrees_with(entry, ours) }
}

spec fn agrees_with(entry: Entry, ours: [Entry]) -> Bool {
  every home in ours {
    home.place != entry.place or are_alike(home.line, entry.line)
  }
}

spec fn are_alike(first: Line, second: Line) -> Bool {
  first.end == second.end and every a in first.choices {
    every b in second.choices {
      if a.number == b.number and a.score is not none and b.score is not none {
        a.from == b.from and a.to == b.to and a.text == b.text and a.area == b.area
      }
    }
  }
}

// ## Merging

pub fn merge(ours: Book, theirs: Book) -> Merged {
  claim if succeeds {
    is_merged(ours.entries, theirs.entries, result.book.entries, result.report)
  }

  claim if succeeds and not result.report.changes_book() { result.book == ours }

  // It's the wrong book just when two lines differ, and the first of those is named.
  claim (fails Error.different_book(_)) == not is_same_book(ours.entries, theirs.entries)
  claim if fails Error.different_book(place) {
    is_first_to_differ(place, ours.entries, theirs.entries)
  }

  positions = positions_by(ours.entries, entry => entry.place)
  for n, entry in theirs.entries {
    // So a line that differs is the first that does.
    invariant every i in 0..n { agrees_with(theirs.entries[i], ours.entries) }

    if positions.get(entry.place) is some(at) and differ(ours.entries[at].line, entry.line) {
      fail Error.different_book(entry.place)
    }
  }

  var entries = copy ours.entries, rows = List<Row>()
  for n, entry in theirs.entries {
    for k, choice in entry.line.choices {
      invariant keeps_ours(ours.entries, entries)
      invariant takes_only_theirs(ours.entries, theirs.entries, entries)
      invariant every i in 0..n {
        are_reported(theirs.entries[i].place, theirs.entries[i].line.choices, rows)
      }

      invariant are_reported(entry.place, entry.line.choices[..k], rows)
      invariant are_true_of(rows, entries)
      invariant every row in rows { is_fair(row, ours.entries) }
      invariant has_any(rows, :brought_in) or entries == ours.entries

      monk = choice.confirmed_by else continue
      wording = choice.wording()
      outcome = if positions.get(entry.place) is some(at) {
        bring_in(edit entries[at].line, wording, monk) catch refusal {
          fail Error.refused(entry.place, refusal)
        }
      } else {
        Outcome.no_line
      }

      rows.push(Row { place: entry.place, wording, monk, outcome })
    }
  }

  Merged {
    book: Book.of(entries) else panic("no line has moved"),
    report: Report { rows, withdrawn_there: withdrawn_there(ours, theirs) },
  }
}

// Lists our confirmed choices that stand withdrawn there, in the order of their lines.
fn withdrawn_there(ours: Book, theirs: Book) -> List<Withdrawal> {
  claim are_withdrawn_there(result, ours.entries, theirs.entries)

  positions = positions_by(ours.entries, entry => entry.place)
  var listed = List<Withdrawal>()
  for n, entry in theirs.entries {
    invariant every i in 0..n { are_heard(theirs.entries[i], ours.entries, listed) }
    invariant every withdrawal in listed { withdrawal.is_true(ours.entries, theirs.entries) }

    at = positions.get(entry.place) else continue
    listed.append(withdrawn_from(ours.entries[at], entry.line))
    prove are_heard(entry, ours.entries, listed)
  }

  listed
}

fn withdrawn_from(home: Entry, theirs: Line) -> List<Withdrawal> {
  claim every choice in home.line.choices {
    if choice.is_confirmed() and is_taken_back(choice, theirs) {
      any withdrawal in result { withdrawal.is_about(home.place, choice) }
    }
  }

  claim every withdrawal in result {
    any choice in home.line.choices {
      withdrawal.is_about(home.place, choice) and is_taken_back(choice, theirs)
    }
  }

  home.line.choices.filter_map(choice => {
    monk = try choice.confirmed_by
    wording = choice.wording()
    if not is_withdrawn_in(theirs, wording) or is_confirmed_in(theirs, wording) { return none }
    Withdrawal { place: home.place, wording, monk, number: choice.number }
  })
}

spec fn is_first_to_differ(place: Place, ours: [Entry], theirs: [Entry]) -> Bool {
  any n in 0..theirs.size {
    theirs[n].place == place
      and not agrees_with(theirs[n], ours)
      and every i in 0..n { agrees_with(theirs[i], ours) }
  }
}

fn positions_by<T, K: Key + Copy>(items: [T], key: fn(T) -> K) -> Map<K, Size> {
  claim every found, at in result { at < items.size and key(items[at]) == found }
  claim every item in items { result.has(key(item)) }

  var positions = Map<K, Size>()
  for at, item in items { positions[key(item)] = at }
  positions
}

// No command changes a line's end, or what the software offered under a number.
fn differ(ours: Line, theirs: Line) -> Bool {
  claim result == not are_alike(ours, theirs)

  if ours.end != theirs.end { return true }
  positions = positions_by(ours.choices, choice => choice.number)
  theirs.choices.any(
    choice => positions.get(choice.number) is some(at) and clash(ours.choices[at], choice)
  )
}

// Corrections that were made in separate copies may share a number, so they never clash.
fn clash(ours: Choice, theirs: Choice) -> Bool {
  if ours.is_correction() or theirs.is_correction() { return false }
  not ours.says(theirs.wording()) or ours.area != theirs.area
}

// Fails if `correct` refuses for a reason that no outcome gives, which is a lack of numbers.
fn bring_in(edit line: Line, wording: Wording, monk: Label) -> Outcome {
  claim loses_nothing(old line, line)
  claim every choice in line.choices {
    (old line).choices.has(choice)
      or (choice.says(wording) and choice.confirmed_by == monk and not remembers(line, wording))
  }

  claim if succeeds and result.verdict() != :held_back {
    any choice in line.choices { result.ends_in(choice, wording, monk) }
  }

  claim if succeeds and result.verdict() != :brought_in { line == old line }
  claim if upholds(old line, wording) { succeeds and result == :already_here }

  if is_confirmed_in(line, wording) { return :already_here }
  if is_withdrawn_in(line, wording) { return :withdrawn_here }

  highest = line.highest_number
  line.correct(wording.from, wording.to, wording.text, monk) catch refusal {
    match refusal {
      :no_stretch(..) => return :no_path
      :conflict(rivals) => return :conflict(rivals)
      else => fail refusal
    }
  }

  number = confirmed_number(line, wording) else panic("a correction confirms its reading")
  if number > highest { :added(number) } else { :confirmed(number) }
}

fn confirmed_number(line: Line, wording: Wording) -> u32? {
  line.choices.first_where(choice => choice.is_confirmed() and choice.says(wording))?.number
}

fn is_confirmed_in(line: Line, wording: Wording) -> Bool {
  line.choices.any(choice => choice.is_confirmed() and agree(choice.wording(), wording))
}

fn is_withdrawn_in(line: Line, wording: Wording) -> Bool {
  line.withdrawn.any(withdrawn => agree(withdrawn, wording))
}
