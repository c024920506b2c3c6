// What monks decide about a line: confirming, correcting and withdrawing.
part of line

pub type Refusal =
  | no_choice(number: u32)
  | not_confirmed(number: u32)
  | no_stretch(from: Point, to: Point)
  | out_of_numbers
  | exclude_each_other
  | conflict(rivals: List<Choice>)

pub Refusal is Shown {
  fn text(self) -> Text {
    match self {
      :no_choice(number) => "the line has no choice {number}"
      :not_confirmed(number) => "choice {number} isn't confirmed"
      :no_stretch(from, to) => "no path leads from point {from} to point {to}"
      :out_of_numbers => "the line has no number left for another choice"
      :exclude_each_other => "no path has all of those choices"
      :conflict(rivals) => {
        names = rivals.map(rival => "choice {rival.number}").join(" and ")
        "no path has both that reading and what's confirmed. Withdraw {names} first"
      }
    }
  }
}

// A refusal speaks of the line as the monk sees it, and never of a change that's half made.
pub spec fn Refusal.is_true_of(self, line: Line) -> Bool {
  match self {
    :no_choice(number) => every choice in line.choices { choice.number != number }
    :not_confirmed(number) => every choice in line.choices {
      choice.number != number or not choice.is_confirmed()
    }
    :conflict(rivals) => every rival in rivals { rival.is_confirmed() and line.choices.has(rival) }
    else => true
  }
}

// A choice that's already confirmed keeps the name of the first monk to confirm it.
pub fn Line.confirm(edit self, numbers: [u32], monk: Label) {
  claim if succeeds {
    every number in numbers {
      any choice in @choices { choice.number == number and choice.is_confirmed() }
    }
  }

  claim every choice in @choices {
    (old @choices).has(choice)
      or (numbers.has(choice.number)
        and choice.confirmed_by == monk
        and (old @choices).has(Choice { ..choice, confirmed_by: none }))
  }

  claim every choice in old @choices {
    @choices.has(choice)
      or (not choice.is_confirmed() and @choices.has(Choice { ..choice, confirmed_by: monk }))
  }

  claim if fails { identical(self, old self) }
  claim if fails Refusal(refusal) { refusal.is_true_of(self) }

  for number in numbers { _ = @position_of(number) }
  chosen = @choices.filter(choice => numbers.has(choice.number))
  @check_fit(chosen)

  spec before = self
  @choices = @choices.map(choice => if numbers.has(choice.number) and not choice.is_confirmed() {
    Choice { ..choice, confirmed_by: monk }
  } else {
    choice
  })

  proof makes_room(before, chosen, @choices)
}

// Confirms a text that the monk has typed, for the stretch between two of the line's points.
pub fn Line.correct(edit self, from: Point, to: Point, text: Label, monk: Label) {
  claim if succeeds {
    any choice in @choices {
      choice.from == from and choice.to == to and choice.text == text and choice.is_confirmed()
    }
  }

  claim every choice in @choices {
    (old @choices).has(choice)
      or (choice.from == from
        and choice.to == to
        and choice.text == text
        and choice.confirmed_by == monk
        and (choice.is_correction() or (old @choices).has(Choice { ..choice, confirmed_by: none })))
  }

  claim every choice in old @choices {
    @choices.has(choice)
      or (not choice.is_confirmed() and @choices.has(Choice { ..choice, confirmed_by: monk }))
  }

  claim if fails { identical(self, old self) }
  claim if fails Refusal(refusal) { refusal.is_true_of(self) }

  // A monk who agrees with a confirmed choice is never refused, and changes nothing.
  claim every choice in old @choices {
    if choice.is_confirmed() and choice.from == from and choice.to == to and choice.text == text {
      succeeds and self == old self
    }
  }

  // Only a wording that's new takes a number, and that's the next one.
  claim if fails or any choice in old @choices {
    choice.from == from and choice.to == to and choice.text == text
  } {
    @highest_number == old @highest_number
  } else {
    @highest_number == old @highest_number + 1
      and any choice in @choices { choice.number == @highest_number and choice.is_correction() }
  }

  if from >= to { fail Refusal.no_stretch(from, to) }
  wording = Wording { from, to, text }

  // The same text may have been offered more than once.
  if @choices.any(choice => choice.is_confirmed() and choice.says(wording)) { return }
  offered = @choices.find_where(choice => choice.says(wording))
  chosen = if offered is some(at) {
    Choice { ..@choices[at], confirmed_by: monk }
  } else {
    @correction(wording, monk)
  }

  @check_fit([chosen])

  spec before = self
  spec placed = chosen
  if offered is some(at) {
    @choices[at] = chosen
  } else {
    @highest_number = chosen.number
    @choices.insert(@choices.partition_point(choice => choice.from <= from), chosen)
  }

  proof makes_room(before, [placed], @choices)
}

// Refuses the chosen choices unless one path can have them all, and every confirmed choice too.
// Two choices can share a path just when one leads to the other.
fn Line.check_fit(self, chosen: [Choice]) {
  proved require in_order(chosen)
  proved require every choice in chosen { @has_points_of(choice) }
  claim if succeeds {
    every i in 0..chosen.size { @has_room_for(chosen, i) }
  }

  claim if fails Refusal(refusal) { refusal.is_true_of(self) }

  var rivals = List<Choice>()
  for i, choice in chosen {
    invariant every rival in rivals { rival.is_confirmed() and @choices.has(rival) }
    invariant if rivals.is_empty() {
      every j in 0..i { @has_room_for(chosen, j) }
    }

    // Whatever fits the chosen choices on either side of it fits the rest too. So each only looks
    // as far as its neighbors, which keeps this quick however many are chosen.
    next = chosen.get(i + 1)
    (low, high) = (chosen.get(i - 1)?.from else 0, next?.from else @end)
    nearby = @beginning_within(low, high)
    leading = paths.points_leading_to(@beginning_within(low, choice.from), choice.from)
    reached = paths.points_reached_from(@beginning_within(choice.from, high), choice.to)
    proof paths.are_joined(choice, leading, reached, nearby, @choices)
    if next is some(later) and not reached.has(later.from) { fail Refusal.exclude_each_other }

    rivals.append(
      nearby.filter(
        other => other.is_confirmed()
          and not leading.has(other.to)
          and not reached.has(other.from)
          and other != choice
      )
    )
  }

  if rivals.is_empty() { return }

  // A rival may be in the way of the choices on both sides of it.
  rivals.sort_by_int(rival => rival.from)
  rivals.dedup()
  fail Refusal.conflict(rivals)
}

// Returns the choices that begin at either point, or between the two.
fn Line.beginning_within(self, low: Point, high: Point) -> [Choice] {
  proved require low <= high
  claim in_order(result)
  claim every choice in result { @choices.has(choice) }
  claim every choice in @choices {
    if low <= choice.from <= high { result.has(choice) }
  }

  start = @choices.partition_point(choice => choice.from < low)
  @choices[start..@choices.partition_point(choice => choice.from <= high)]
}

// Returns the choice that a new correction would add.
fn Line.correction(self, wording: Wording, monk: Label) -> Choice {
  claim if succeeds { @has_points_of(result) }

  Wording { from, to, text } = wording
  replaced = paths.between(@choices, from, to)
  if replaced.is_empty() { fail Refusal.no_stretch(from, to) }
  prove is_on_path(replaced[0], replaced, from, to)
  number = @highest_number.checked_add(1) else fail Refusal.out_of_numbers
  Choice { number, from, to, text, score: none, area: area_around(replaced), confirmed_by: monk }
}

// A correction that's withdrawn is removed, unless the line needs it. That happens in a pruned
// copy, where it may be all that's left of its stretch.
pub fn Line.withdraw(edit self, number: u32) {
  claim if succeeds {
    every choice in @choices { choice.number != number or not choice.is_confirmed() }
  }

  // It confirms nothing, and adds nothing.
  claim every choice in @choices {
    (old @choices).has(choice)
      or (choice.number == number
        and any other in old @choices { choice == Choice { ..other, confirmed_by: none } })
  }

  // The other choices stay, and so does this one if the software offered it.
  claim every choice in old @choices {
    @choices.has(choice)
      or (choice.number == number
        and (choice.is_correction() or @choices.has(Choice { ..choice, confirmed_by: none })))
  }

  // It remembers this wording, and no other.
  claim every wording: Wording {
    @withdrawn.has(wording)
      == ((old @withdrawn).has(wording)
        or (succeeds and any choice in old @choices {
          choice.number == number and choice.wording() == wording
        }))
  }

  claim if fails { identical(self, old self) }

  at = @position_of(number)
  if not @choices[at].is_confirmed() { fail Refusal.not_confirmed(number) }
  @withdrawn.push_unique(@choices[at].wording())
  if @choices[at].is_correction() and @without(at) is some(rest) {
    self = rest
    return
  }

  var choices = copy @choices
  choices[at].confirmed_by = none
  self = Line.of(choices, @highest_number, @withdrawn) catch _ {
    panic("a withdrawal only opens paths")
  }
}

// Returns none if the line would be broken or cut short.
fn Line.without(self, at: Size) -> Line? {
  require at < @choices.size

  var choices = copy @choices
  _ = choices.remove(at)
  rest = Line.of(choices, @highest_number, @withdrawn) catch _ { return none }
  if rest.end == @end { rest } else { none }
}

fn Line.position_of(self, number: u32) -> Size {
  @choices.find_where(choice => choice.number == number) else fail Refusal.no_choice(number)
}
