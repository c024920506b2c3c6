// A scanned line, as a graph of choices.
part line_changes, line_pruning, line_proof

import ./choice { Choice, Point, Score, Wording, area_around }
import ./label { Label }
import ./paths {
  in_order, is_connected, is_joined, is_on_path, is_path, is_listed_first, is_preferred,
  numbers_differ,
}

// The choices include those that a confirmation has ruled out, so that it can be withdrawn.
pub type Line {
  pub readonly choices: List<Choice>,
  pub readonly end: Point,
  pub readonly highest_number: u32,       // This counts the choices that were withdrawn or pruned.
  pub readonly withdrawn: List<Wording>,  // These stay even if they're confirmed again.
}
  claim in_order(@choices)
  claim every choice in @choices { choice.to <= @end }
  claim numbers_differ(@choices)
  claim every choice in @choices { is_on_path(choice, @choices, 0, @end) }

  // Every line has a complete path, with all its confirmed choices on it.
  claim any path: List<Choice> { is_reading(path, @choices, @end) }

  // Nothing shortens or lengthens a line.
  claim every method { @end == old @end }

  // A confirmed choice is only ever lost by being withdrawn.
  claim every method except [withdraw] { keeps_confirmed(old @choices, @choices) }

  // No number is ever given to a second choice, even once the first has gone.
  claim every choice in @choices { choice.number <= @highest_number }
  claim every method { reuses_no_number(old self, self) }
  claim every method except [correct] { @highest_number == old @highest_number }

  // Only a withdrawal changes what's remembered as withdrawn, and it never forgets any.
  claim every method except [withdraw] { @withdrawn == old @withdrawn }
  claim every method {
    every wording in old @withdrawn { @withdrawn.has(wording) }
  }

// The highest number never falls, and one that isn't above it still means the same choice.
pub spec fn reuses_no_number(before: Line, after: Line) -> Bool {
  after.highest_number >= before.highest_number and every choice in after.choices {
    choice.number > before.highest_number or any other in before.choices {
      choice == Choice { ..other, confirmed_by: choice.confirmed_by }
    }
  }
}

pub spec fn keeps_confirmed(before: [Choice], after: [Choice]) -> Bool {
  every choice in before {
    if choice.is_confirmed() { after.has(choice) }
  }
}

// A reading is a path from the line's beginning to its end, through every confirmed choice.
pub spec fn is_reading(path: [Choice], choices: [Choice], end: Point) -> Bool {
  is_path(path, choices, 0, end) and every choice in choices {
    if choice.is_confirmed() { path.has(choice) }
  }
}

// The confirmed choices haven't ruled this choice out, however far from it they are.
pub spec fn Line.is_possible(self, choice: Choice) -> Bool {
  opaque
  any path: List<Choice> { is_reading(path, @choices, @end) and path.has(choice) }
}

// This is a promise, so nothing calls it: a choice that's possible never overlaps a confirmed one.
// So a pruned copy has no rival of a confirmed choice, and nor does a search without `--all`.
pub proof fn never_contests(choice: Choice, line: Line) {
  require line.is_possible(choice)
  claim is_uncontested(choice, line.choices)

  prove every path: List<Choice> {
    if is_reading(path, line.choices, line.end) and path.has(choice) {
      is_uncontested(choice, line.choices)
    }
  } by {
    never_overlaps(path)
  }
}

// Why some choices don't make a line.
pub type Flaw =
  | no_choices
  | repeated_number
  | no_path(end: Point)
  | dead_end(Choice)
  | confirmations_conflict

pub Flaw is Shown {
  fn text(self) -> Text {
    match self {
      :no_choices => "it has no choices"
      :repeated_number => "two choices have the same number"
      :no_path(end) => "no path leads from point 0 to point {end}"
      :dead_end(choice) =>
        "no complete path has the choice from point {choice.from} to point {choice.to}"
      :confirmations_conflict => "no path has all its confirmed readings"
    }
  }
}

// The line ends at the highest point. Every choice has to be on a complete path. The numbers up to
// `highest_number` stay taken, even if no choice has them any more.
pub fn Line.of(
  take choices: List<Choice>,
  highest_number: u32 = 0,
  withdrawn: [Wording] = [],
) -> Line {
  claim if succeeds { is_permutation(result.choices, old choices) }
  claim if succeeds { result.withdrawn == withdrawn }
  claim if succeeds {
    any choice in old choices { choice.to == result.end }
  }

  claim if succeeds {
    result.highest_number == highest_number
      or (result.highest_number > highest_number
        and any choice in old choices { choice.number == result.highest_number })
  }

  // Any line can be made again from its parts, so its graph is never why a saved file is refused.
  claim every line: Line {
    if old choices == line.choices
        and highest_number == line.highest_number
        and withdrawn == line.withdrawn {
      succeeds and result == line
    }
  }

  choices.sort_by_int(choice => choice.from)
  prove if in_order(old choices) { choices == old choices } by {
    stable_sorts_agree(choices, old choices, old choices, (a, b) => a.from < b.from)
  }

  end = choices.max_by(choice => choice.to)?.to else fail Flaw.no_choices
  if numbers_of(choices).size != choices.size { fail Flaw.repeated_number }

  on_paths = paths.between(choices, 0, end)
  prove every line: Line {
    if choices == line.choices { end == line.end }
  }

  prove every choice in choices {
    if is_on_path(choice, choices, 0, end) { on_paths.has(choice) }
  } by {
    unfold is_on_path(choice, choices, 0, end)
  }

  connected = numbers_of(on_paths)
  if connected.is_empty() { fail Flaw.no_path(end) }
  if choices.first_where(choice => not connected.has(choice.number)) is some(stranded) {
    fail Flaw.dead_end(stranded)
  }

  prove every choice in choices { is_on_path(choice, choices, 0, end) } by {
    prove on_paths.has(choice)
    paths.stays_on_path(choice, on_paths, choices, 0, end)
  }

  path = paths.likeliest(uncontested(choices), end) else fail Flaw.confirmations_conflict
  proof passes_every_confirmed(path, choices, end)
  held = choices.max_by(choice => choice.number)?.number else panic("it has an end")
  Line { choices, end, highest_number: max(held, highest_number), withdrawn }
}

// Returns the likeliest of the line's readings.
pub fn Line.best_reading(self) -> List<Choice> {
  claim is_reading(result, @choices, @end)
  claim every rival: List<Choice> {
    if is_reading(rival, @choices, @end) { is_preferred(result, rival, @choices) }
  }

  claim never panics
  claim terminates

  path = paths.likeliest(uncontested(@choices), @end) else panic("a line has a reading")
  proof passes_every_confirmed(path, @choices, @end)
  path
}

// Returns the choices that the confirmed choices haven't ruled out.
pub fn Line.possible_choices(self) -> List<Choice> {
  claim in_order(result) and numbers_differ(result)
  claim every choice in result { @choices.has(choice) and is_uncontested(choice, @choices) }
  claim every choice in @choices { result.has(choice) == @is_possible(choice) }

  // No reading is lost.
  claim every path: List<Choice> {
    if is_reading(path, @choices, @end) { is_path(path, result, 0, @end) }
  }

  possible = paths.between(uncontested(@choices), 0, @end)
  prove every choice in @choices { possible.has(choice) == @is_possible(choice) } by {
    if possible.has(choice) { is_on_a_reading(choice, possible, self) }
  }

  possible
}

pub fn numbers_of(choices: [Choice]) -> Set<u32> {
  claim every number: u32 {
    result.has(number) == any choice in choices { choice.number == number }
  }

  Set.of(choices.map(choice => choice.number))
}

// No other choice has been confirmed for any of this one's stretch.
pub spec fn is_uncontested(choice: Choice, choices: [Choice]) -> Bool {
  every other in choices {
    if other.is_confirmed() and other.overlaps(choice) { other == choice }
  }
}

// A complete path covers every stretch of the line. So once a confirmed choice's rivals are left
// out, no path can avoid it, whatever the scores are.
fn uncontested(choices: [Choice]) -> List<Choice> {
  proved require in_order(choices)
  claim in_order(result)
  claim if numbers_differ(choices) { numbers_differ(result) }
  claim every choice in result { choices.has(choice) and is_uncontested(choice, choices) }
  claim every path: List<Choice>, end: Point {
    if is_reading(path, choices, end) { is_path(path, result, 0, end) }
  }

  claim every first in result {
    every second in result {
      is_listed_first(first, second, result) == is_listed_first(first, second, choices)
    }
  }

  prove every path: List<Choice>, end: Point {
    if is_reading(path, choices, end) {
      every choice in path { is_uncontested(choice, choices) }
    }
  } by {
    never_overlaps(path)
  }

  confirmed = choices.filter(choice => choice.is_confirmed())
  choices.filter(choice => confirmed.all(other => not other.overlaps(choice) or other == choice))
}
