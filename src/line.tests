import ./choice { Area, nearest_score }
import ./model
import ./samples {
  Branches, FewNumbers, FewPoints, Odds, choices, connected_graph, label, numbers, two_tracks,
  with_confirmed,
}

test "choices that don't make a line are refused" {
  expect Line.of([]) fails :no_choices
  expect Line.of(choices([(1, 2, "ཀ", 1.0)])) fails :no_path(2)
  expect Line.of(choices([(0, 1, "ཀ", 1.0), (2, 3, "ཁ", 1.0)])) fails :no_path(3)
  expect Line.of(choices([(0, 2, "ཀ", 1.0), (0, 1, "ཁ", 1.0)])) fails :dead_end(Choice {
    number: 2,
    ..,
  })

  expect Line.of(choices([(0, 2, "ཀ", 1.0), (1, 2, "ཁ", 1.0)])) fails :dead_end(Choice {
    number: 2,
    ..,
  })

  expect Line.of(choices([(0, 1, "ཀ", 1.0)]) + choices([(0, 1, "ཁ", 1.0)])) fails :repeated_number
  expect Line.of(with_confirmed(two_tracks(), [1, each(2, 4, 6)])) fails :confirmations_conflict
}

test "choices may come in any order, and points may be far apart" {
  var backward = choices([(7, 8, "ཁ", 1.0), (0, 7, "ཀ", 1.0)])
  backward[0].to = u32.max_value()
  line = Line.of(backward)
  expect numbers(line.best_reading()) == [2, 1]
}

test "one confirmed reading outranks all the scores of another path" {
  expect numbers(Line.of(two_tracks()).best_reading()) == [1, 3, 5]
  line = Line.of(with_confirmed(two_tracks(), [each(2, 4, 6)]))
  expect numbers(line.best_reading()) == [2, 4, 6]
  expect numbers(line.possible_choices()) == [2, 4, 6]
}

test "a line agrees with a list of all its readings" (
  branches: Branches,
  first: FewNumbers,
  second: FewNumbers?,
) {
  all = with_confirmed(connected_graph(branches), [first, second else first])
  readings = model.readings(all)
  if readings.is_empty() {
    expect Line.of(all) fails :confirmations_conflict
    return
  }

  line = Line.of(all)
  expect line.possible_choices() == all.filter(choice => readings.any(path => path.has(choice)))
  expect line.best_reading() == model.likeliest(readings)
}

test "a conflict names the confirmed choices that are in the way, even those that are far off" {
  var line = Line.of(with_confirmed(two_tracks(), [1, 3]))
  expect line.confirm([6], label("Pema")) fails :conflict([
    Choice { number: 1, .. },
    Choice { number: 3, .. },
  ])
}

test "a conflict doesn't name a confirmed choice that fits, whether it's before or after" {
  rows = choices([(0, 1, "ཀ", 1.0), (1, 2, "ཁ", 0.5), (1, 2, "ག", 0.5), (2, 3, "ང", 1.0)])
  var line = Line.of(with_confirmed(rows, [1, 2, 4]))
  expect line.confirm([3], label("Pema")) fails :conflict([Choice { number: 2, .. }])
}

type Step = confirm(FewNumbers) | withdraw(FewNumbers)

test "a confirmation is accepted just when some path has it and all the others" (
  branches: Branches,
  steps: List<Step>,
) {
  var expected = connected_graph(branches), line = Line.of(expected)
  for step in steps {
    number = match step {
      :confirm(chosen) | :withdraw(chosen) => chosen
    }

    name: Label? = if step is :confirm(_) { label("Tenzin") } else { none }
    next = expected.map(choice => if choice.number == number {
      Choice { ..choice, confirmed_by: name }
    } else {
      choice
    })

    if not expected.any(choice => choice.number == number) {
      expect apply(edit line, step) fails :no_choice(_)
    } else if name is none and next == expected {
      expect apply(edit line, step) fails :not_confirmed(_)
    } else if model.readings(next).is_empty() {
      expect apply(edit line, step) fails :conflict([_, ..])
    } else {
      apply(edit line, step)
      expected = next
    }

    expect line.choices == expected
  }
}

fn apply(edit line: Line, step: Step) {
  match step {
    :confirm(number) => line.confirm([u32(number)], label("Tenzin"))
    :withdraw(number) => line.withdraw(u32(number))
  }
}

test "a correction takes the place of the choices in its stretch" {
  var line = Line.of(two_tracks())
  line.correct(2, 5, label("ཇ་ཉ་"), label("Pema"))
  expect numbers(line.possible_choices()) == [2, 7]
  expect line.best_reading()[1].area == Area { left: 20, top: 0, right: 50, bottom: 8 }
}

test "typing a reading that was offered confirms that choice" {
  var line = Line.of(two_tracks())
  line.correct(0, 2, label("ཁ་"), label("Tenzin"))
  expect line.choices == with_confirmed(two_tracks(), [2])
}

test "typing a confirmed reading changes nothing, even if it was offered twice" {
  twice = with_confirmed(choices([(0, 1, "ཀ", 0.5), (0, 1, "ཀ", 0.3)]), [each(1, 2)])
  var line = Line.of(twice)
  line.correct(0, 1, label("ཀ"), label("Pema"))
  expect line.choices == twice
}

test "a correction can't join two paths that exclude each other" {
  var line = Line.of(two_tracks())
  expect line.correct(1, 4, label("ཇ་"), label("Pema")) fails :no_stretch(1, 4)
}

test "a correction is accepted just when a reading passes both its points, with nothing confirmed between" (
  branches: Branches,
  confirmed: FewNumbers,
  from: FewPoints,
  last: FewPoints,
) {
  before = with_confirmed(connected_graph(branches), [confirmed])
  to = last + 1
  fits = from < to
    and model.readings(before).any(
      path => path.any(choice => choice.from == from)
        and path.any(choice => choice.to == to)
        and path.all(
          choice => choice.confirmed_by is none or choice.to <= from or choice.from >= to
        )
    )

  var line = Line.of(before)
  line.correct(u32(from), u32(to), label("ཇ་"), label("Pema")) catch _ {
    expect not fits
    return
  }

  expect fits and line.best_reading().any(choice => choice.text == label("ཇ་"))
  line.withdraw(before[before.size - 1].number + 1)
  expect line.choices == before
}

test "a withdrawn correction stays, unconfirmed, if the line needs it" {
  at = each(0..3)
  var unconfirmed = choices([(0, 1, "ཀ", 1.0), (1, 2, "ཁ", 1.0), (2, 3, "ག", 1.0)])
  unconfirmed[at].score = none
  var line = Line.of(with_confirmed(unconfirmed, [at + 1]))
  line.withdraw(u32(at + 1))
  expect line.choices == unconfirmed
}

test "a line that has used the highest number refuses a correction" {
  var line =
    Line.of(choices([(0, 1, "ཀ", 1.0)]).map(choice => Choice { ..choice, number: u32.max_value() }))
  expect line.correct(0, 1, label("ཁ"), label("Pema")) fails :out_of_numbers
}

test "a line that has used the highest number refuses a correction, even once that choice has gone" {
  var line = Line.of(choices([(0, 1, "ཀ", 1.0)]), u32.max_value() - 1)
  line.correct(0, 1, label("ཁ"), label("Pema"))
  line.withdraw(u32.max_value())
  expect line.correct(0, 1, label("ཁ"), label("Pema")) fails :out_of_numbers
}

test "typing a withdrawn correction that the line has kept confirms that choice" {
  var kept = choices([(0, 1, "ཀ", 1.0)])
  kept[0].score = none
  var line = Line.of(kept)
  line.correct(0, 1, label("ཀ"), label("Tenzin"))
  expect line == Line.of(with_confirmed(kept, [1]))
}

test "the harshest pruning leaves the one path through a confirmed reading" {
  var line = Line.of(with_confirmed(two_tracks(), [4]))
  line.prune(1)
  expect numbers(line.choices) == [2, 4, 6]
}

test "a likely choice goes with the unlikely one that led to it" {
  var line = Line.of(two_tracks())
  line.prune(0.15)
  expect numbers(line.choices) == [1, 3, 5]
}

test "pruning keeps just the paths made of the best reading and of likely choices" (
  branches: Branches,
  confirmed: FewNumbers,
  odds: Odds,
) {
  all = with_confirmed(connected_graph(branches), [confirmed])
  threshold = nearest_score(odds.score) else panic("it's from 0 to 1")
  var line = Line.of(all)
  best = line.best_reading()
  kept = model.readings(all).filter(
    path => path.all(
      choice => best.has(choice) or (choice.score is some(score) and score >= threshold)
    )
  )

  line.prune(threshold)
  expect line.choices == all.filter(choice => kept.any(path => path.has(choice)))
  expect line.best_reading() == best
  expect Line.of(line.choices, line.highest_number, line.withdrawn) == line
}
