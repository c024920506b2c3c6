import random
import ./choice { area_around }
import ./model
import ./samples {
  book_of, choices, crowded_line, label, numbers, two_tracks, with_confirmed, worked_on,
}

fn outcomes(ours: Line, theirs: Line) -> List<Outcome> {
  report = merge(book_of([ours]), book_of([theirs])).report
  expect report.withdrawn_there.is_empty()
  report.rows.map(row => row.outcome)
}

test "a reading is known by its points and its text, whatever its number" {
  var ours = Line.of(two_tracks()), theirs = Line.of(two_tracks())
  ours.correct(0, 1, label("ཇ་"), label("Dolma"))
  ours.correct(1, 3, label("ཉ་"), label("Dolma"))
  theirs.correct(1, 3, label(each("ཉ།", "ཉ༌", "ཉ་ ", "་ཉ་", "ཉ་།")), label("Pema"))
  theirs.correct(0, 1, label(each("ཇ་", "ཇ", "ཇ་་")), label("Pema"))
  expect outcomes(ours, theirs) is [:already_here, :conflict([Choice { number: 8, .. }])]
  expect merge(book_of([ours]), book_of([theirs])).book == book_of([ours])
}

test "a reading that's brought in keeps its exact text, though we offer it with a tsheg" {
  var theirs = Line.of(two_tracks())
  theirs.correct(0, 1, label("ཀ"), label("Pema"))
  expect numbers(theirs.best_reading()) == [7, 3, 5]
  expect merge(book_of([Line.of(two_tracks())]), book_of([theirs])).book == book_of([theirs])
}

test "a withdrawn reading stays out, even if it would conflict or its points have gone" {
  var ours = Line.of(with_confirmed(two_tracks(), [4]))
  theirs = ours
  ours.withdraw(4)
  if each(true, false) { ours.confirm([3], label("Pema")) }
  if each(true, false) { ours.prune(1) }
  expect outcomes(ours, theirs) == [:withdrawn_here]
}

test "a withdrawn reading that's confirmed again is already here" {
  var ours = Line.of(with_confirmed(two_tracks(), [4]))
  theirs = ours
  ours.withdraw(4)
  ours.confirm([4], label("Pema"))
  expect outcomes(ours, theirs) == [:already_here]
}

test "the other book's withdrawals are reported, but aren't brought in" {
  ours = Line.of(with_confirmed(two_tracks(), [4]))
  var theirs = copy ours
  theirs.withdraw(4)
  merged = merge(book_of([ours]), book_of([theirs]))
  expect merged.report is Report { rows: [], withdrawn_there: [Withdrawal { number: 4, .. }] }
  expect merged.book == book_of([ours])
}

test "a choice that we've pruned comes back as a typed one, if a path joins its points" {
  rows = choices([
    (0, 1, "ཀ", 0.9),
    (0, 1, "ཁ", 0.1),
    (1, 3, "ག", 0.9),
    (1, 2, "ང", 0.1),
    (2, 3, "ཅ", 0.1),
  ])
  var ours = Line.of(rows)
  ours.prune(0.5)
  expect outcomes(ours, Line.of(with_confirmed(rows, [2, 4]))) == [:added(6), :no_path]
}

test "a reading can conflict with one that the same merge has brought in" {
  all = choices([
    (0, 1, "ཀ", 0.9),
    (0, 2, "ཁ", 0.9),
    (1, 3, "ག", 0.9),
    (1, 2, "ང", 0.1),
    (2, 3, "ཅ", 0.9),
  ])
  var ours = Line.of(all)
  ours.prune(0.5)
  expect outcomes(ours, Line.of(with_confirmed(all, [1, 5])))
    is [:confirmed(1), :conflict([Choice { number: 1, .. }])]
}

test "a line with no number left refuses the whole merge" {
  var theirs = Line.of(two_tracks())
  theirs.correct(0, 1, label("ཇ་"), label("Pema"))
  expect outcomes(Line.of(two_tracks(), u32.max_value()), theirs) fails :refused(_, :out_of_numbers)
}

fn three_steps() -> List<Choice> {
  choices([
    (0, 1, "ཀ", 0.5),
    (0, 2, "ཁ", 0.5),
    (1, 2, "ག", 0.5),
    (1, 3, "ང", 0.5),
    (2, 3, "ཅ", 0.5),
  ])
}

type Difference = from | to | text | left | top | right | bottom

fn Difference.made_in(self, take choice: Choice) -> Choice {
  match self {
    :from => choice.from = 1
    :to => choice.to = 3
    :text => choice.text = label("ཁ་")
    :left => choice.area.left += 1
    :top => choice.area.top += 1
    :right => choice.area.right += 1
    :bottom => choice.area.bottom += 1
  }

  choice
}

test "a scored choice with other points, text or area shows that it's the wrong book" {
  var changed = three_steps()
  changed[1] = each(Difference.all).made_in(changed[1])
  expect outcomes(Line.of(three_steps()), Line.of(changed)) fails :different_book(_)

  // A typed choice shows nothing, in either book.
  changed[1].score = none
  expect outcomes(Line.of(three_steps()), Line.of(changed)).is_empty()
  expect outcomes(Line.of(changed), Line.of(three_steps())).is_empty()
}

test "a line that ends at another point shows that it's the wrong book" {
  short = Line.of(choices([(0, 1, "ཀ", 1.0)]))
  long = Line.of(choices([(0, 1, "ཀ", 1.0), (1, 2, "ཁ", 1.0)]))
  expect outcomes(short, long) fails :different_book(_)
  expect outcomes(long, short) fails :different_book(_)
}

test "another score doesn't make it the wrong book" {
  var changed = with_confirmed(three_steps(), [2])
  changed[1].score = 0.25
  expect outcomes(Line.of(three_steps()), Line.of(changed)) == [:confirmed(2)]
}

test "the line that's named is the first of theirs that differs" {
  ours = book_of(List.filled(3, Line.of(three_steps())))
  other = Line.of(two_tracks())
  theirs = book_of([other, other, Line.of(with_confirmed(three_steps(), [1]))])
  backward = Book.of(theirs.entries.reversed()) else panic("the places differ")
  expect merge(ours, theirs) fails :different_book(Place { number: 1, .. })
  expect merge(ours, backward) fails :different_book(Place { number: 2, .. })
}

// ## A model, from the rules in README.md. It lists paths, and calls none of a line's methods.

data Plain { choices: List<Choice>, highest: u32, withdrawn: List<Wording> }

// A reading's points, and its text up to the last character that isn't a tsheg.
fn gist(wording: Wording) -> (u32, u32, List<Char>) {
  var chars = wording.text.view().char_list()
  while chars.last() == '\u{f0b}' { _ = chars.pop() }
  (wording.from, wording.to, chars)
}

fn standing(all: [Choice]) -> List<(u32, u32, List<Char>)> {
  all.filter(choice => choice.confirmed_by is not none).map(choice => gist(choice.wording()))
}

fn Plain.offer(edit self, theirs: Choice) -> Outcome {
  (from, to, text) = (theirs.from, theirs.to, theirs.text)
  same = @choices.filter(choice => (choice.from, choice.to, choice.text) == (from, to, text))
  if standing(@choices).has(gist(theirs.wording())) { return :already_here }
  if @withdrawn.map(gist).has(gist(theirs.wording())) { return :withdrawn_here }
  stretch = model.all_paths(@choices, from, to).flat_map(path => path)
  if stretch.is_empty() { return :no_path }

  typed = Choice { ..theirs, number: @highest + 1, score: none, area: area_around(stretch) }
  offered = same.first() else typed
  all = if same.is_empty() {
    (@choices + [typed]).sorted_by(choice => choice.from)
  } else {
    @choices
  }

  through = model.all_paths(all, 0, 4).filter(path => path.has(offered))
  rivals = @choices.filter(
    choice => choice.confirmed_by is not none and not through.any(path => path.has(choice))
  )
  if not rivals.is_empty() { return :conflict(rivals) }

  @choices = all.map(choice => if choice == offered {
    Choice { ..choice, confirmed_by: theirs.confirmed_by }
  } else {
    choice
  })

  @highest = max(@highest, offered.number)
  if same.is_empty() { :added(offered.number) } else { :confirmed(offered.number) }
}

// Returns some of the lines, in any order, each after some more work.
fn worked_copy(entries: [Entry], edit rng: random.Rng) -> Book {
  var kept = List<Entry>()
  for entry in entries {
    if rng.below(8) > 0 {
      kept.push(Entry { ..entry, line: worked_on(entry.line, rng.below(12), edit rng) })
    }
  }

  rng.shuffle(edit kept)
  Book.of(kept) else panic("the places differ")
}

test "a merge agrees with the model, and merging again brings in nothing" (seed: u32) {
  var rng = random.new(seed)
  packed = book_of(List.filled_by(12, _ => crowded_line(edit rng)))
  sent = worked_copy(packed.entries, edit rng)
  (ours, theirs) = (worked_copy(sent.entries, edit rng), worked_copy(sent.entries, edit rng))

  var entries = copy ours.entries, rows = List<Row>()
  for their_entry in theirs.entries {
    for choice in their_entry.line.choices {
      monk = choice.confirmed_by else continue
      var outcome = Outcome.no_line
      for edit our_entry in entries {
        if our_entry.place != their_entry.place { continue }
        var plain = Plain {
          choices: our_entry.line.choices,
          highest: our_entry.line.highest_number,
          withdrawn: our_entry.line.withdrawn,
        }

        outcome = plain.offer(choice)
        our_entry.line = Line.of(plain.choices, plain.highest, plain.withdrawn)
      }

      rows.push(Row { place: their_entry.place, wording: choice.wording(), monk, outcome })
    }
  }

  var listed = List<Withdrawal>()
  for their_entry in theirs.entries {
    our_entry = ours.entries.first_where(other => other.place == their_entry.place) else continue
    for choice in our_entry.line.choices {
      monk = choice.confirmed_by else continue
      wording = choice.wording()
      if their_entry.line.withdrawn.map(gist).has(gist(wording))
          and not standing(their_entry.line.choices).has(gist(wording)) {
        listed.push(Withdrawal { place: their_entry.place, wording, monk, number: choice.number })
      }
    }
  }

  merged = merge(ours, theirs)
  expect merged.report == Report { rows, withdrawn_there: listed }
    and merged.book.entries == entries
  expect merge(merged.book, theirs).book == merged.book
}
