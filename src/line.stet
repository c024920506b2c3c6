// A scanned line, as a graph of choices.
import ./choice { Choice, Point, Score, Wording, area_around }
import ./label { Label }
import ./paths {
  in_order, is_connected, is_on_path, is_path, is_listed_first, is_preferred, numbers_differ,
}

// The choices include those that a confirmation has ruled out, so that it can be withdrawn.
pub type Line {
  pub readonly choices: List<Choice>,
  pub readonly end: Point,
  pub readonly highest_number: u32,       // This counts the choices that were withdrawn or pruned.
  pub readonly withdrawn: List<Wording>,  // These stay even if they're confirmed again.
}
  claim in_order(@choices)
  claim every choice in @choices { choice.to <= @end }
  claim numbers_differ(@choices)
  claim every choice in @choices { is_on_path(choice, @choices, 0, @end) }

  // Every line has a complete path, with all its confirmed readings on it.
  claim any path: List<Choice> { is_reading(path, @choices, @end) }

  // Nothing shortens or lengthens a line.
  claim every method { @end == old @end }

  // A confirmed reading is only ever lost by being withdrawn.
  claim every method except [withdraw] { keeps_confirmed(old @choices, @choices) }

  // No number is ever given to a second choice, even once the first has gone.
  claim every choice in @choices { choice.number <= @highest_number }
  claim every method { reuses_no_number(old self, self) }
  claim every method except [correct] { @highest_number == old @highest_number }

  // Only a withdrawal changes what's remembered as withdrawn, and it never forgets any.
  claim every method except [withdraw] { @withdrawn == old @withdrawn }
  claim every method {
    every wording in old @withdrawn { @withdrawn.has(wording) }
  }

// The highest number never falls, and one that isn't above it still means the same choice.
pub spec fn reuses_no_number(before: Line, after: Line) -> Bool {
  after.highest_number >= before.highest_number and every choice in after.choices {
    choice.number > before.highest_number or any other in before.choices {
      choice == Choice { ..other, confirmed_by: choice.confirmed_by }
    }
  }
}

pub spec fn keeps_confirmed(before: [Choice], after: [Choice]) -> Bool {
  every choice in before {
    if choice.is_confirmed() { after.has(choice) }
  }
}

// The path leads from the line's beginning to its end, through every confirmed choice.
pub spec fn is_reading(path: [Choice], choices: [Choice], end: Point) -> Bool {
  is_path(path, choices, 0, end) and every choice in choices {
    if choice.is_confirmed() { path.has(choice) }
  }
}

// The confirmed readings haven't ruled this choice out, however far from it they are.
pub spec fn Line.is_possible(self, choice: Choice) -> Bool {
  opaque
  any path: List<Choice> { is_reading(path, @choices, @end) and path.has(choice) }
}

// Why some choices don't make a line.
pub type Flaw =
  | no_choices
  | repeated_number
  | no_path(end: Point)
  | dead_end(Choice)
  | confirmations_conflict

pub Flaw is Shown {
  fn text(self) -> Text {
    match self {
      :no_choices => "it has no choices"
      :repeated_number => "two choices have the same number"
      :no_path(end) => "no path leads from point 0 to point {end}"
      :dead_end(choice) =>
        "no complete path has the choice from point {choice.from} to point {choice.to}"
      :confirmations_conflict => "no path has all its confirmed readings"
    }
  }
}

// The line ends at the highest point. Every choice has to be on a complete path. The numbers up to
// `used` stay taken, even if no choice has them any more.
pub fn Line.of(take choices: List<Choice>, used: u32 = 0, withdrawn: [Wording] = []) -> Line {
  claim if succeeds { is_permutation(result.choices, old choices) }
  claim if succeeds { result.withdrawn == withdrawn }
  claim if succeeds {
    any choice in old choices { choice.to == result.end }
  }

  claim if succeeds {
    result.highest_number == used
      or (result.highest_number > used
        and any choice in old choices { choice.number == result.highest_number })
  }

  // Any line can be made again from its parts, so its graph is never why a saved file is refused.
  claim every line: Line {
    if old choices == line.choices and used == line.highest_number and withdrawn == line.withdrawn {
      succeeds and result == line
    }
  }

  choices.sort_by_int(choice => choice.from)
  prove if in_order(old choices) { choices == old choices } by {
    stable_sorts_agree(choices, old choices, old choices, (a, b) => a.from < b.from)
  }

  end = choices.max_by(choice => choice.to)?.to else fail Flaw.no_choices
  if numbers_of(choices).size != choices.size { fail Flaw.repeated_number }

  on_paths = paths.between(choices, 0, end)
  prove every line: Line {
    if choices == line.choices { end == line.end }
  }

  prove every choice in choices {
    if is_on_path(choice, choices, 0, end) { on_paths.has(choice) }
  } by {
    unfold is_on_path(choice, choices, 0, end)
  }

  connected = numbers_of(on_paths)
  if connected.is_empty() { fail Flaw.no_path(end) }
  if choices.first_where(choice => not connected.has(choice.number)) is some(stranded) {
    fail Flaw.dead_end(stranded)
  }

  prove every choice in choices { is_on_path(choice, choices, 0, end) } by {
    prove on_paths.has(choice)
    paths.stays_on_path(choice, on_paths, choices, 0, end)
  }

  path = paths.likeliest(uncontested(choices), end) else fail Flaw.confirmations_conflict
  proof passes_every_confirmed(path, choices, end)
  held = choices.max_by(choice => choice.number)?.number else panic("it has an end")
  Line { choices, end, highest_number: max(held, used), withdrawn }
}

// Returns the likeliest of the paths that have every confirmed reading.
pub fn Line.best_reading(self) -> List<Choice> {
  claim is_reading(result, @choices, @end)
  claim every rival: List<Choice> {
    if is_reading(rival, @choices, @end) { is_preferred(result, rival, @choices) }
  }

  claim never panics
  claim terminates

  path = paths.likeliest(uncontested(@choices), @end) else panic("a line has a reading")
  proof passes_every_confirmed(path, @choices, @end)
  path
}

// Returns the choices that the confirmed readings haven't ruled out.
pub fn Line.possible_choices(self) -> List<Choice> {
  claim in_order(result) and numbers_differ(result)
  claim every choice in result { @choices.has(choice) and is_uncontested(choice, @choices) }
  claim every choice in @choices { result.has(choice) == @is_possible(choice) }

  // No reading is lost.
  claim every path: List<Choice> {
    if is_reading(path, @choices, @end) { is_path(path, result, 0, @end) }
  }

  possible = paths.between(uncontested(@choices), 0, @end)
  prove every choice in @choices { possible.has(choice) == @is_possible(choice) } by {
    if possible.has(choice) { is_on_a_reading(choice, possible, self) }
  }

  possible
}

pub fn numbers_of(choices: [Choice]) -> Set<u32> {
  claim every number: u32 {
    result.has(number) == any choice in choices { choice.number == number }
  }

  Set.of(choices.map(choice => choice.number))
}

// No other choice has been confirmed for any of this one's stretch.
pub spec fn is_uncontested(choice: Choice, choices: [Choice]) -> Bool {
  every other in choices {
    if other.is_confirmed() and other.overlaps(choice) { other == choice }
  }
}

// A complete path covers every stretch of the line. So once a confirmed choice's rivals are left
// out, no path can avoid it, whatever the scores are.
fn uncontested(choices: [Choice]) -> List<Choice> {
  proved require in_order(choices)
  claim in_order(result)
  claim if numbers_differ(choices) { numbers_differ(result) }
  claim every choice in result { choices.has(choice) and is_uncontested(choice, choices) }
  claim every path: List<Choice>, end: Point {
    if is_reading(path, choices, end) { is_path(path, result, 0, end) }
  }

  claim every first in result {
    every second in result {
      is_listed_first(first, second, result) == is_listed_first(first, second, choices)
    }
  }

  prove every path: List<Choice>, end: Point {
    if is_reading(path, choices, end) {
      every choice in path { is_uncontested(choice, choices) }
    }
  } by {
    never_overlaps(path)
  }

  confirmed = choices.filter(choice => choice.is_confirmed())
  choices.filter(choice => confirmed.all(other => not other.overlaps(choice) or other == choice))
}

// ## What monks decide

pub type Refusal =
  | no_choice(number: u32)
  | not_confirmed(number: u32)
  | no_stretch(from: Point, to: Point)
  | out_of_numbers
  | exclude_each_other
  | conflict(rivals: List<Choice>)

pub Refusal is Shown {
  fn text(self) -> Text {
    match self {
      :no_choice(number) => "the line has no choice {number}"
      :not_confirmed(number) => "choice {number} isn't confirmed"
      :no_stretch(from, to) => "no path leads from point {from} to point {to}"
      :out_of_numbers => "the line has no number left for another choice"
      :exclude_each_other => "no path has all of those choices"
      :conflict(rivals) => {
        names = rivals.map(rival => "choice {rival.number}").join(" and ")
        "no path has both that reading and what's confirmed. Withdraw {names} first"
      }
    }
  }
}

// A refusal speaks of the line as the monk sees it, and never of a change that's half made.
pub spec fn Refusal.is_true_of(self, line: Line) -> Bool {
  match self {
    :no_choice(number) => every choice in line.choices { choice.number != number }
    :not_confirmed(number) => every choice in line.choices {
      choice.number != number or not choice.is_confirmed()
    }
    :conflict(rivals) => every rival in rivals { rival.is_confirmed() and line.choices.has(rival) }
    else => true
  }
}

// A choice that's already confirmed keeps the name of the first monk to confirm it.
pub fn Line.confirm(edit self, numbers: [u32], monk: Label) {
  claim if succeeds {
    every number in numbers {
      any choice in @choices { choice.number == number and choice.is_confirmed() }
    }
  }

  claim every choice in @choices {
    (old @choices).has(choice)
      or (numbers.has(choice.number)
        and choice.confirmed_by == monk
        and (old @choices).has(Choice { ..choice, confirmed_by: none }))
  }

  claim every choice in old @choices {
    @choices.has(choice)
      or (not choice.is_confirmed() and @choices.has(Choice { ..choice, confirmed_by: monk }))
  }

  claim if fails { identical(self, old self) }
  claim if fails Refusal(refusal) { refusal.is_true_of(self) }

  for number in numbers { _ = @position_of(number) }
  choices = @choices.map(choice => if numbers.has(choice.number) and not choice.is_confirmed() {
    Choice { ..choice, confirmed_by: monk }
  } else {
    choice
  })

  self = @with_confirmed(choices, numbers)
}

// Confirms a reading that the monk has typed, for the stretch between two of the line's points.
pub fn Line.correct(edit self, from: Point, to: Point, text: Label, monk: Label) {
  claim if succeeds {
    any choice in @choices {
      choice.from == from and choice.to == to and choice.text == text and choice.is_confirmed()
    }
  }

  claim every choice in @choices {
    (old @choices).has(choice)
      or (choice.from == from
        and choice.to == to
        and choice.text == text
        and choice.confirmed_by == monk
        and (choice.is_correction() or (old @choices).has(Choice { ..choice, confirmed_by: none })))
  }

  claim every choice in old @choices {
    @choices.has(choice)
      or (not choice.is_confirmed() and @choices.has(Choice { ..choice, confirmed_by: monk }))
  }

  claim if fails { identical(self, old self) }
  claim if fails Refusal(refusal) { refusal.is_true_of(self) }

  // A monk who agrees with a confirmed reading is never refused, and changes nothing.
  claim every choice in old @choices {
    if choice.is_confirmed() and choice.from == from and choice.to == to and choice.text == text {
      succeeds and self == old self
    }
  }

  // Only a reading that's new takes a number, and that's the next one.
  claim if fails or any choice in old @choices {
    choice.from == from and choice.to == to and choice.text == text
  } {
    @highest_number == old @highest_number
  } else {
    @highest_number == old @highest_number + 1
      and any choice in @choices { choice.number == @highest_number and choice.is_correction() }
  }

  if from >= to { fail Refusal.no_stretch(from, to) }
  wording = Wording { from, to, text }

  // The same text may have been offered more than once.
  if @choices.any(choice => choice.is_confirmed() and choice.says(wording)) { return }
  offered = @choices.find_where(choice => choice.says(wording))
  chosen = if offered is some(at) {
    Choice { ..@choices[at], confirmed_by: monk }
  } else {
    @correction(wording, monk)
  }

  // A confirmed choice is in the way unless it leads to this stretch or follows from it. Making the
  // whole line again would show that too, but is too slow for a merge of every reading in a volume.
  leading = paths.points_leading_to(@choices, from)
  reached = paths.points_reached_from(@choices, to)
  rivals = @choices.filter(
    choice => choice.is_confirmed() and not leading.has(choice.to) and not reached.has(choice.from)
  )
  if not rivals.is_empty() { fail Refusal.conflict(rivals) }

  spec before = self
  spec placed = chosen
  if offered is some(at) {
    @choices[at] = chosen
  } else {
    @highest_number = chosen.number
    @choices.insert(@choices.partition_point(choice => choice.from <= from), chosen)
  }

  proof makes_room(before, placed, @choices, leading, reached)
}

// Returns the choice that a new correction would add.
fn Line.correction(self, wording: Wording, monk: Label) -> Choice {
  claim if succeeds { @has_points_of(result) }

  Wording { from, to, text } = wording
  replaced = paths.between(@choices, from, to)
  if replaced.is_empty() { fail Refusal.no_stretch(from, to) }
  prove is_on_path(replaced[0], replaced, from, to)
  number = @highest_number.checked_add(1) else fail Refusal.out_of_numbers
  Choice { number, from, to, text, score: none, area: area_around(replaced), confirmed_by: monk }
}

spec fn Line.has_points_of(self, choice: Choice) -> Bool {
  (any other in @choices { other.from == choice.from })
    and any other in @choices { other.to == choice.to }
}

// A correction that's withdrawn is removed, unless the line needs it. That happens in a pruned
// copy, where it may be all that's left of its stretch.
pub fn Line.withdraw(edit self, number: u32) {
  claim if succeeds {
    every choice in @choices { choice.number != number or not choice.is_confirmed() }
  }

  // It confirms nothing, and adds nothing.
  claim every choice in @choices {
    (old @choices).has(choice)
      or (choice.number == number
        and any other in old @choices { choice == Choice { ..other, confirmed_by: none } })
  }

  // The other choices stay, and so does this one if the software offered it.
  claim every choice in old @choices {
    @choices.has(choice)
      or (choice.number == number
        and (choice.is_correction() or @choices.has(Choice { ..choice, confirmed_by: none })))
  }

  // It remembers this reading, and no other.
  claim every wording: Wording {
    @withdrawn.has(wording)
      == ((old @withdrawn).has(wording)
        or (succeeds and any choice in old @choices {
          choice.number == number and choice.wording() == wording
        }))
  }

  claim if fails { identical(self, old self) }

  at = @position_of(number)
  if not @choices[at].is_confirmed() { fail Refusal.not_confirmed(number) }
  @withdrawn.push_unique(@choices[at].wording())
  if @choices[at].is_correction() and @without(at) is some(rest) {
    self = rest
    return
  }

  var choices = copy @choices
  choices[at].confirmed_by = none
  self = Line.of(choices, @highest_number, @withdrawn) catch _ {
    panic("a withdrawal only opens paths")
  }
}

// Returns none if the line would be broken or cut short.
fn Line.without(self, at: Size) -> Line? {
  require at < @choices.size

  var choices = copy @choices
  _ = choices.remove(at)
  rest = Line.of(choices, @highest_number, @withdrawn) catch _ { return none }
  if rest.end == @end { rest } else { none }
}

fn Line.position_of(self, number: u32) -> Size {
  @choices.find_where(choice => choice.number == number) else fail Refusal.no_choice(number)
}

// Makes a line from this one's choices, after those with these numbers are confirmed.
fn Line.with_confirmed(self, choices: [Choice], numbers: [u32]) -> Line {
  claim if fails Refusal(refusal) { refusal.is_true_of(self) }
  claim if succeeds { is_permutation(result.choices, choices) }
  claim if succeeds {
    any choice in choices { choice.to == result.end }
  }

  Line.of(copy choices, @highest_number, @withdrawn) catch flaw {
    if flaw is not :confirmations_conflict { panic("a confirmation disconnects nothing") }
    fail @conflict_with(choices, numbers)
  }
}

// What's in the way of some choices is what they'd rule out, if nothing else were confirmed.
fn Line.conflict_with(self, choices: [Choice], numbers: [u32]) -> Refusal {
  alone = choices.map(choice => if numbers.has(choice.number) {
    choice
  } else {
    Choice { ..choice, confirmed_by: none }
  })

  line = Line.of(alone) catch _ { return :exclude_each_other }
  possible = numbers_of(line.possible_choices())
  :conflict(@choices.filter(choice => choice.is_confirmed() and not possible.has(choice.number)))
}

// ## Pruning

// The choices that are left are just those of the readings that deserve to stay.
pub spec fn is_pruned(before: Line, after: Line, threshold: Score) -> Bool {
  best = before.best_reading()
  is_reading(best, after.choices, after.end)
    and every choice in after.choices {
      before.choices.has(choice)
        and before.is_possible(choice)
        and (best.has(choice) or choice.reaches(threshold))
    }
    and every path: List<Choice> {
      if is_reading(path, before.choices, before.end)
          and every choice in path { best.has(choice) or choice.reaches(threshold) } {
        is_reading(path, after.choices, after.end)
      }
    }
}

// Discards the choices that are ruled out or score below `threshold`, and those that then lead
// nowhere. The best reading always stays, however low its scores are.
pub fn Line.prune(edit self, threshold: Score) {
  claim is_pruned(old self, self, threshold)
  claim never panics

  best = @best_reading()
  protected = numbers_of(best)
  possible = @possible_choices()
  kept = possible.filter(choice => protected.has(choice.number) or choice.reaches(threshold))

  // The best reading is protected, choice by choice.
  prove every choice in best { possible.has(choice) and protected.has(choice.number) }
  prove every choice in possible { protected.has(choice.number) == best.has(choice) }
  prove every choice in kept {
    @choices.has(choice)
      and @is_possible(choice)
      and (best.has(choice) or choice.reaches(threshold))
  }

  prove every path: List<Choice> {
    if is_reading(path, @choices, @end)
        and every choice in path { best.has(choice) or choice.reaches(threshold) } {
      is_path(path, kept, 0, @end)
    }
  }

  prove is_path(best, kept, 0, @end)
  @choices = paths.between(kept, 0, @end)
}

// ## Lemmas

// A choice that's possible is never another reading of a stretch that's been confirmed.
pub proof fn never_contests(choice: Choice, line: Line) {
  require line.is_possible(choice)
  claim is_uncontested(choice, line.choices)

  prove every path: List<Choice> {
    if is_reading(path, line.choices, line.end) and path.has(choice) {
      is_uncontested(choice, line.choices)
    }
  } by {
    never_overlaps(path)
  }
}

proof fn never_overlaps(path: [Choice]) {
  require is_connected(path)
  claim every j in 0..path.size {
    every i in 0..j { path[i].to <= path[j].from }
  }

  if path.size > 1 { never_overlaps(path[..path.size - 1]) }
}

proof fn passes_every_confirmed(path: [Choice], choices: [Choice], end: Point) {
  require is_path(path, choices, 0, end)
  require every choice in path { is_uncontested(choice, choices) }
  claim every choice in choices {
    if choice.is_confirmed() and choice.from < end { path.has(choice) }
  }

  if path.size > 1 {
    passes_every_confirmed(path[..path.size - 1], choices, path[path.size - 1].from)
  }
}

proof fn is_on_a_reading(choice: Choice, possible: [Choice], line: Line) {
  require is_on_path(choice, possible, 0, line.end)
  require every other in possible {
    line.choices.has(other) and is_uncontested(other, line.choices)
  }

  claim line.is_possible(choice)

  prove every path: List<Choice> {
    if is_path(path, possible, 0, line.end) { is_reading(path, line.choices, line.end) }
  } by {
    passes_every_confirmed(path, line.choices, line.end)
  }
}

// A line can take a newly confirmed choice, as an addition or in place of one with the same points,
// if each confirmed choice leads to that one or follows from it.
proof fn makes_room(
  line: Line,
  chosen: Choice,
  after: [Choice],
  leading: Set<Point>,
  reached: Set<Point>,
) {
  require line.has_points_of(chosen)
  require paths.are_leading_to(chosen.from, leading, line.choices)
  require paths.are_reached_from(chosen.to, reached, line.choices)
  require every choice in line.choices {
    if choice.is_confirmed() { leading.has(choice.to) or reached.has(choice.from) }
  }

  require paths.stands_in(chosen, line.choices, after)
  require every choice in after { choice == chosen or line.choices.has(choice) }
  claim any path: List<Choice> { is_reading(path, after, line.end) }
  claim every choice in after { is_on_path(choice, after, 0, line.end) }

  prove every choice in line.choices {
    (if choice.from == chosen.from { leading.has(0) })
      and if choice.to == chosen.to { reached.has(line.end) }
  } by {
    paths.spreads_to_ends(choice, line.choices, leading, reached, line.end)
  }

  prove every reading: List<Choice> {
    if is_reading(reading, line.choices, line.end) {
      any path: List<Choice> { is_reading(path, after, line.end) and path.has(chosen) }
    }
  } by {
    detour = paths.detour(reading, chosen, line.choices, after, leading, reached, line.end)
    prove is_reading(detour, after, line.end) and detour.has(chosen)
  }

  prove is_on_path(chosen, after, 0, line.end)
  prove every choice in line.choices {
    if after.has(choice) { is_on_path(choice, after, 0, line.end) }
  } by {
    paths.stays_on_rerouted_path(choice, chosen, line.choices, after, line.end)
  }
}
