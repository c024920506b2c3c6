import ./model
import ./samples {
  Branches, FewNumbers, choices, connected_graph, label, numbers, two_tracks, with_confirmed,
}

test "choices that don't make a line are refused" {
  expect Line.of([]) fails :no_choices
  expect Line.of(choices([(1, 2, "ཀ", 1.0)])) fails :no_path(2)
  expect Line.of(choices([(0, 1, "ཀ", 1.0), (2, 3, "ཁ", 1.0)])) fails :no_path(3)
  expect Line.of(choices([(0, 2, "ཀ", 1.0), (0, 1, "ཁ", 1.0)])) fails :dead_end(Choice {
    number: 2,
    ..,
  })

  expect Line.of(choices([(0, 2, "ཀ", 1.0), (1, 2, "ཁ", 1.0)])) fails :dead_end(Choice {
    number: 2,
    ..,
  })

  expect Line.of(choices([(0, 1, "ཀ", 1.0)]) + choices([(0, 1, "ཁ", 1.0)])) fails :repeated_number
  expect Line.of(with_confirmed(two_tracks(), [1, each(2, 4, 6)])) fails :confirmations_conflict
}

test "choices may come in any order, and points may be far apart" {
  var backward = choices([(7, 8, "ཁ", 1.0), (0, 7, "ཀ", 1.0)])
  backward[0].to = u32.max_value()
  line = Line.of(backward)
  expect numbers(line.best_reading()) == [2, 1]
}

test "one confirmed reading outranks all the scores of another path" {
  expect numbers(Line.of(two_tracks()).best_reading()) == [1, 3, 5]
  line = Line.of(with_confirmed(two_tracks(), [each(2, 4, 6)]))
  expect numbers(line.best_reading()) == [2, 4, 6]
  expect numbers(line.possible_choices()) == [2, 4, 6]
}

test "a line agrees with a list of all its readings" (
  branches: Branches,
  first: FewNumbers,
  second: FewNumbers?,
) {
  all = with_confirmed(connected_graph(branches), [first, second else first])
  readings = model.readings(all)
  if readings.is_empty() {
    expect Line.of(all) fails :confirmations_conflict
    return
  }

  line = Line.of(all)
  expect line.possible_choices() == all.filter(choice => readings.any(path => path.has(choice)))
  best = line.best_reading()
  expect readings.has(best)
  for path in readings {
    expect model.is_at_least(model.likelihood(best), model.likelihood(path))
  }
}

test "a conflict names the confirmed choices that are in the way, even those that are far off" {
  var line = Line.of(with_confirmed(two_tracks(), [1, 3]))
  expect line.confirm(6, label("Pema")) fails :conflict([
    Choice { number: 1, .. },
    Choice { number: 3, .. },
  ])
}

type Step = confirm(FewNumbers) | withdraw(FewNumbers)

test "a confirmation is accepted just when some path has it and all the others" (
  branches: Branches,
  steps: List<Step>,
) {
  var expected = connected_graph(branches), line = Line.of(expected)
  for step in steps {
    number = match step {
      :confirm(chosen) | :withdraw(chosen) => chosen
    }

    name: Label? = if step is :confirm(_) { label("Tenzin") } else { none }
    next = expected.map(choice => if choice.number == number {
      Choice { ..choice, confirmed_by: name }
    } else {
      choice
    })

    if not expected.any(choice => choice.number == number) {
      expect apply(edit line, step) fails :no_choice(_)
    } else if name is none and next == expected {
      expect apply(edit line, step) fails :not_confirmed(_)
    } else if model.readings(next).is_empty() {
      expect apply(edit line, step) fails :conflict([_, ..])
    } else {
      apply(edit line, step)
      expected = next
    }

    expect line.choices == expected
  }
}

fn apply(edit line: Line, step: Step) {
  match step {
    :confirm(number) => line.confirm(u32(number), label("Tenzin"))
    :withdraw(number) => line.withdraw(u32(number))
  }
}
