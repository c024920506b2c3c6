// What a merge promises. Its claims are in these terms, and none of this is compiled.
part of merging

pub spec fn is_merged(ours: [Entry], theirs: [Entry], after: [Entry], report: Report) -> Bool {
  is_same_book(ours, theirs)
    and is_brought_in(ours, theirs, after, report.rows)
    and are_withdrawn_there(report.withdrawn_there, ours, theirs)
}

spec fn is_brought_in(ours: [Entry], theirs: [Entry], after: [Entry], rows: [Row]) -> Bool {
  keeps_ours(ours, after)
    and takes_only_theirs(ours, theirs, after)
    and (every their_entry in theirs {
      are_reported(their_entry.place, their_entry.line.choices, rows)
    })
    and are_true_of(rows, after)
    and every row in rows { is_fair(row, ours) }
}

// ## What becomes of our lines

// Every line is in its place, and has lost nothing.
spec fn keeps_ours(before: [Entry], after: [Entry]) -> Bool {
  after.size == before.size and every i in 0..before.size {
    after[i].place == before[i].place
      and after[i].follows_previous == before[i].follows_previous
      and loses_nothing(before[i].line, after[i].line)
  }
}

// A confirmed choice stays just as it was, and any other can only gain a confirmation.
spec fn loses_nothing(before: Line, after: Line) -> Bool {
  after.end == before.end
    and after.withdrawn == before.withdrawn
    and reuses_no_number(before, after)
    and keeps_confirmed(before.choices, after.choices)
    and every choice in before.choices {
      any kept in after.choices { kept == Choice { ..choice, confirmed_by: kept.confirmed_by } }
    }
}

// Whatever is new is a wording that they've confirmed, under their name, and never one that we've
// withdrawn.
spec fn takes_only_theirs(before: [Entry], theirs: [Entry], after: [Entry]) -> Bool {
  after.size == before.size and every i in 0..before.size {
    every choice in after[i].line.choices {
      before[i].line.choices.has(choice)
        or (choice.confirmed_by is some(monk)
          and has_confirmed(theirs, before[i].place, choice.wording(), monk)
          and not remembers(before[i].line, choice.wording()))
    }
  }
}

spec fn has_confirmed(entries: [Entry], place: Place, wording: Wording, monk: Label) -> Bool {
  any entry in entries {
    entry.place == place
      and any choice in entry.line.choices { choice.says(wording) and choice.confirmed_by == monk }
  }
}

// ## The rows

// Each of these choices that's confirmed has a row.
spec fn are_reported(place: Place, choices: [Choice], rows: [Row]) -> Bool {
  every choice in choices {
    if choice.is_confirmed() {
      any row in rows { row.is_about(place, choice) }
    }
  }
}

spec fn Row.is_about(self, place: Place, choice: Choice) -> Bool {
  @place == place and choice.says(@wording) and choice.confirmed_by == @monk
}

// A wording that we've confirmed too is never held back.
spec fn is_fair(row: Row, ours: [Entry]) -> Bool {
  row.outcome.verdict() != :held_back or every our_entry in ours {
    our_entry.place != row.place or not upholds(our_entry.line, row.wording)
  }
}

// A wording of theirs that isn't held back is confirmed, with any number and name that its row
// gives.
spec fn are_true_of(rows: [Row], entries: [Entry]) -> Bool {
  every row in rows {
    row.outcome.verdict() == :held_back or any i in 0..entries.size {
      entries[i].place == row.place and any choice in entries[i].line.choices {
        row.outcome.ends_in(choice, row.wording, row.monk)
      }
    }
  }
}

spec fn Outcome.ends_in(self, choice: Choice, wording: Wording, monk: Label) -> Bool {
  match self {
    :confirmed(number) | :added(number) =>
      choice.says(wording) and choice.number == number and choice.confirmed_by == monk
    else => choice.is_confirmed() and agree(choice.wording(), wording)
  }
}

// ## What stands withdrawn there

// Each of our confirmed choices that stands withdrawn there is listed, and nothing else is.
spec fn are_withdrawn_there(listed: [Withdrawal], ours: [Entry], theirs: [Entry]) -> Bool {
  (every their_entry in theirs { are_heard(their_entry, ours, listed) })
    and every withdrawal in listed { withdrawal.is_true(ours, theirs) }
}

spec fn are_heard(their_entry: Entry, ours: [Entry], listed: [Withdrawal]) -> Bool {
  every our_entry in ours {
    every choice in our_entry.line.choices {
      if our_entry.place == their_entry.place
          and choice.is_confirmed()
          and is_taken_back(choice, their_entry.line) {
        any withdrawal in listed { withdrawal.is_about(our_entry.place, choice) }
      }
    }
  }
}

spec fn Withdrawal.is_true(self, ours: [Entry], theirs: [Entry]) -> Bool {
  any our_entry in ours {
    any their_entry in theirs {
      our_entry.place == their_entry.place and any choice in our_entry.line.choices {
        @is_about(our_entry.place, choice) and is_taken_back(choice, their_entry.line)
      }
    }
  }
}

spec fn Withdrawal.is_about(self, place: Place, choice: Choice) -> Bool {
  @place == place
    and choice.says(@wording)
    and choice.confirmed_by == @monk
    and choice.number == @number
}

// The line remembers this wording as withdrawn, and doesn't have it confirmed now.
spec fn is_taken_back(choice: Choice, line: Line) -> Bool {
  remembers(line, choice.wording()) and not upholds(line, choice.wording())
}

spec fn remembers(line: Line, wording: Wording) -> Bool {
  any withdrawn in line.withdrawn { agree(withdrawn, wording) }
}

spec fn upholds(line: Line, wording: Wording) -> Bool {
  any choice in line.choices { choice.is_confirmed() and agree(choice.wording(), wording) }
}

// ## The wrong book

spec fn is_same_book(ours: [Entry], theirs: [Entry]) -> Bool {
  every their_entry in theirs { agrees_with(their_entry, ours) }
}

spec fn agrees_with(their_entry: Entry, ours: [Entry]) -> Bool {
  every our_entry in ours {
    our_entry.place != their_entry.place or are_alike(our_entry.line, their_entry.line)
  }
}

spec fn are_alike(first: Line, second: Line) -> Bool {
  first.end == second.end and every a in first.choices {
    every b in second.choices {
      if a.number == b.number and a.score is not none and b.score is not none {
        a.from == b.from and a.to == b.to and a.text == b.text and a.area == b.area
      }
    }
  }
}

spec fn is_first_to_differ(place: Place, ours: [Entry], theirs: [Entry]) -> Bool {
  any n in 0..theirs.size {
    theirs[n].place == place
      and not agrees_with(theirs[n], ours)
      and every i in 0..n { agrees_with(theirs[i], ours) }
  }
}
