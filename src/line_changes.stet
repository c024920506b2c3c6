// What monks decide about a line: confirming, correcting and withdrawing.
part of line

pub type Refusal =
  | no_choice(number: u32)
  | not_confirmed(number: u32)
  | no_stretch(from: Point, to: Point)
  | out_of_numbers
  | exclude_each_other
  | conflict(rivals: List<Choice>)

pub Refusal is Shown {
  fn text(self) -> Text {
    match self {
      :no_choice(number) => "the line has no choice {number}"
      :not_confirmed(number) => "choice {number} isn't confirmed"
      :no_stretch(from, to) => "no path leads from point {from} to point {to}"
      :out_of_numbers => "the line has no number left for another choice"
      :exclude_each_other => "no path has all of those choices"
      :conflict(rivals) => {
        names = rivals.map(rival => "choice {rival.number}").join(" and ")
        "no path has both that reading and what's confirmed. Withdraw {names} first"
      }
    }
  }
}

// A refusal speaks of the line as the monk sees it, and never of a change that's half made.
pub spec fn Refusal.is_true_of(self, line: Line) -> Bool {
  match self {
    :no_choice(number) => every choice in line.choices { choice.number != number }
    :not_confirmed(number) => every choice in line.choices {
      choice.number != number or not choice.is_confirmed()
    }
    :conflict(rivals) => every rival in rivals { rival.is_confirmed() and line.choices.has(rival) }
    else => true
  }
}

// A choice that's already confirmed keeps the name of the first monk to confirm it.
pub fn Line.confirm(edit self, numbers: [u32], monk: Label) {
  claim if succeeds {
    every number in numbers {
      any choice in @choices { choice.number == number and choice.is_confirmed() }
    }
  }

  claim every choice in @choices {
    (old @choices).has(choice)
      or (numbers.has(choice.number)
        and choice.confirmed_by == monk
        and (old @choices).has(Choice { ..choice, confirmed_by: none }))
  }

  claim every choice in old @choices {
    @choices.has(choice)
      or (not choice.is_confirmed() and @choices.has(Choice { ..choice, confirmed_by: monk }))
  }

  claim if fails { identical(self, old self) }
  claim if fails Refusal(refusal) { refusal.is_true_of(self) }

  for number in numbers { _ = @position_of(number) }
  choices = @choices.map(choice => if numbers.has(choice.number) and not choice.is_confirmed() {
    Choice { ..choice, confirmed_by: monk }
  } else {
    choice
  })

  self = @with_confirmed(choices, numbers)
}

// Confirms a reading that the monk has typed, for the stretch between two of the line's points.
pub fn Line.correct(edit self, from: Point, to: Point, text: Label, monk: Label) {
  claim if succeeds {
    any choice in @choices {
      choice.from == from and choice.to == to and choice.text == text and choice.is_confirmed()
    }
  }

  claim every choice in @choices {
    (old @choices).has(choice)
      or (choice.from == from
        and choice.to == to
        and choice.text == text
        and choice.confirmed_by == monk
        and (choice.is_correction() or (old @choices).has(Choice { ..choice, confirmed_by: none })))
  }

  claim every choice in old @choices {
    @choices.has(choice)
      or (not choice.is_confirmed() and @choices.has(Choice { ..choice, confirmed_by: monk }))
  }

  claim if fails { identical(self, old self) }
  claim if fails Refusal(refusal) { refusal.is_true_of(self) }

  // A monk who agrees with a confirmed reading is never refused, and changes nothing.
  claim every choice in old @choices {
    if choice.is_confirmed() and choice.from == from and choice.to == to and choice.text == text {
      succeeds and self == old self
    }
  }

  // Only a reading that's new takes a number, and that's the next one.
  claim if fails or any choice in old @choices {
    choice.from == from and choice.to == to and choice.text == text
  } {
    @highest_number == old @highest_number
  } else {
    @highest_number == old @highest_number + 1
      and any choice in @choices { choice.number == @highest_number and choice.is_correction() }
  }

  if from >= to { fail Refusal.no_stretch(from, to) }
  wording = Wording { from, to, text }

  // The same text may have been offered more than once.
  if @choices.any(choice => choice.is_confirmed() and choice.says(wording)) { return }
  offered = @choices.find_where(choice => choice.says(wording))
  chosen = if offered is some(at) {
    Choice { ..@choices[at], confirmed_by: monk }
  } else {
    @correction(wording, monk)
  }

  // A confirmed choice is in the way unless it leads to this stretch or follows from it. Making the
  // whole line again would show that too, but is too slow for a merge of every reading in a volume.
  leading = paths.points_leading_to(@choices, from)
  reached = paths.points_reached_from(@choices, to)
  rivals = @choices.filter(
    choice => choice.is_confirmed() and not leading.has(choice.to) and not reached.has(choice.from)
  )
  if not rivals.is_empty() { fail Refusal.conflict(rivals) }

  spec before = self
  spec placed = chosen
  if offered is some(at) {
    @choices[at] = chosen
  } else {
    @highest_number = chosen.number
    @choices.insert(@choices.partition_point(choice => choice.from <= from), chosen)
  }

  proof makes_room(before, placed, @choices, leading, reached)
}

// Returns the choice that a new correction would add.
fn Line.correction(self, wording: Wording, monk: Label) -> Choice {
  claim if succeeds { @has_points_of(result) }

  Wording { from, to, text } = wording
  replaced = paths.between(@choices, from, to)
  if replaced.is_empty() { fail Refusal.no_stretch(from, to) }
  prove is_on_path(replaced[0], replaced, from, to)
  number = @highest_number.checked_add(1) else fail Refusal.out_of_numbers
  Choice { number, from, to, text, score: none, area: area_around(replaced), confirmed_by: monk }
}

spec fn Line.has_points_of(self, choice: Choice) -> Bool {
  (any other in @choices { other.from == choice.from })
    and any other in @choices { other.to == choice.to }
}

// A correction that's withdrawn is removed, unless the line needs it. That happens in a pruned
// copy, where it may be all that's left of its stretch.
pub fn Line.withdraw(edit self, number: u32) {
  claim if succeeds {
    every choice in @choices { choice.number != number or not choice.is_confirmed() }
  }

  // It confirms nothing, and adds nothing.
  claim every choice in @choices {
    (old @choices).has(choice)
      or (choice.number == number
        and any other in old @choices { choice == Choice { ..other, confirmed_by: none } })
  }

  // The other choices stay, and so does this one if the software offered it.
  claim every choice in old @choices {
    @choices.has(choice)
      or (choice.number == number
        and (choice.is_correction() or @choices.has(Choice { ..choice, confirmed_by: none })))
  }

  // It remembers this reading, and no other.
  claim every wording: Wording {
    @withdrawn.has(wording)
      == ((old @withdrawn).has(wording)
        or (succeeds and any choice in old @choices {
          choice.number == number and choice.wording() == wording
        }))
  }

  claim if fails { identical(self, old self) }

  at = @position_of(number)
  if not @choices[at].is_confirmed() { fail Refusal.not_confirmed(number) }
  @withdrawn.push_unique(@choices[at].wording())
  if @choices[at].is_correction() and @without(at) is some(rest) {
    self = rest
    return
  }

  var choices = copy @choices
  choices[at].confirmed_by = none
  self = Line.of(choices, @highest_number, @withdrawn) catch _ {
    panic("a withdrawal only opens paths")
  }
}

// Returns none if the line would be broken or cut short.
fn Line.without(self, at: Size) -> Line? {
  require at < @choices.size

  var choices = copy @choices
  _ = choices.remove(at)
  rest = Line.of(choices, @highest_number, @withdrawn) catch _ { return none }
  if rest.end == @end { rest } else { none }
}

fn Line.position_of(self, number: u32) -> Size {
  @choices.find_where(choice => choice.number == number) else fail Refusal.no_choice(number)
}

// Makes a line from this one's choices, after those with these numbers are confirmed.
fn Line.with_confirmed(self, choices: [Choice], numbers: [u32]) -> Line {
  claim if fails Refusal(refusal) { refusal.is_true_of(self) }
  claim if succeeds { is_permutation(result.choices, choices) }
  claim if succeeds {
    any choice in choices { choice.to == result.end }
  }

  Line.of(copy choices, @highest_number, @withdrawn) catch flaw {
    if flaw is not :confirmations_conflict { panic("a confirmation disconnects nothing") }
    fail @conflict_with(choices, numbers)
  }
}

// What's in the way of some choices is what they'd rule out, if nothing else were confirmed.
fn Line.conflict_with(self, choices: [Choice], numbers: [u32]) -> Refusal {
  alone = choices.map(choice => if numbers.has(choice.number) {
    choice
  } else {
    Choice { ..choice, confirmed_by: none }
  })

  line = Line.of(alone) catch _ { return :exclude_each_other }
  possible = numbers_of(line.possible_choices())
  :conflict(@choices.filter(choice => choice.is_confirmed() and not possible.has(choice.number)))
}
