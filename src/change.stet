// What a monk asks to have done to one line, and all that may come of it.
import ./choice { Choice, Point, Wording }
import ./label { Label }
import ./line { Line, Refusal, reuses_no_number }

pub type Change =
  | confirm(numbers: List<u32>, monk: Label)
  | correct(from: Point, to: Point, text: Label, monk: Label)
  | withdraw(numbers: List<u32>)

// The change has been made, and nothing else in the line is different.
pub spec fn Change.turns(self, before: Line, after: Line) -> Bool {
  @is_made_in(after)
    and @spares_the_rest(before, after)
    and reuses_no_number(before, after)
    and skips_no_number(before, after)
    and @is_remembered(before, after)
}

// The line remembers what it did before, and what this change withdraws, and nothing else.
spec fn Change.is_remembered(self, before: Line, after: Line) -> Bool {
  :withdraw(numbers) = self else return after.withdrawn == before.withdrawn
  every wording: Wording {
    after.withdrawn.has(wording)
      == (before.withdrawn.has(wording) or any choice in before.choices {
        numbers.has(choice.number) and choice.wording() == wording
      })
  }
}

// The highest number only rises by one, and only for a choice that takes it.
spec fn skips_no_number(before: Line, after: Line) -> Bool {
  after.highest_number == before.highest_number
    or (after.highest_number == before.highest_number + 1
      and any choice in after.choices { choice.number == after.highest_number })
}

spec fn Change.is_made_in(self, line: Line) -> Bool {
  match self {
    :confirm(numbers, _) => every number in numbers { has_confirmed_number(line, number) }
    :correct(..) => any choice in line.choices { choice.is_confirmed() and @confirms(choice) }
    :withdraw(numbers) => every number in numbers { not has_confirmed_number(line, number) }
  }
}

spec fn Change.spares_the_rest(self, before: Line, after: Line) -> Bool {
  after.end == before.end
    and every choice in before.choices { after.choices.has(choice) or @may_take(choice, after) }
    and every choice in after.choices { before.choices.has(choice) or @may_bring(choice, before) }
}

// A choice only gains or loses its confirmation, unless it's a correction that's withdrawn.
spec fn Change.may_take(self, choice: Choice, after: Line) -> Bool {
  match self {
    :confirm(_, monk) | :correct(_, _, _, monk) =>
      not choice.is_confirmed() and after.choices.has(Choice { ..choice, confirmed_by: monk })
    :withdraw(numbers) => numbers.has(choice.number)
      and (choice.is_correction() or after.choices.has(Choice { ..choice, confirmed_by: none }))
  }
}

// The only new choice is a correction, and the only new name is that of the monk who asked.
spec fn Change.may_bring(self, choice: Choice, before: Line) -> Bool {
  match self {
    :confirm(_, monk) => @confirms(choice)
      and choice.confirmed_by == monk
      and before.choices.has(Choice { ..choice, confirmed_by: none })
    :correct(_, _, _, monk) => @confirms(choice)
      and choice.confirmed_by == monk
      and (choice.is_correction() or before.choices.has(Choice { ..choice, confirmed_by: none }))
    :withdraw(numbers) => numbers.has(choice.number)
      and any other in before.choices { choice == Choice { ..other, confirmed_by: none } }
  }
}

spec fn Change.confirms(self, choice: Choice) -> Bool {
  match self {
    :confirm(numbers, _) => numbers.has(choice.number)
    :correct(from, to, text, _) => choice.from == from and choice.to == to and choice.text == text
    :withdraw(_) => false
  }
}

spec fn has_confirmed_number(line: Line, number: u32) -> Bool {
  any choice in line.choices { choice.number == number and choice.is_confirmed() }
}

pub fn Change.applied_to(self, before: Line) -> Line {
  claim if succeeds { @turns(before, result) }
  claim if fails Refusal(refusal) { refusal.is_true_of(before) }

  var line = copy before
  match self {
    :confirm(numbers, monk) => line.confirm(numbers, monk)
    :correct(from, to, text, monk) => line.correct(from, to, text, monk)
    :withdraw(numbers) => for i, number in numbers {
      invariant every choice in before.choices {
        numbers[..i].has(choice.number) or line.choices.has(choice)
      }

      if not numbers[..i].has(number) { line.withdraw(number) }
    }
  }

  line
}
