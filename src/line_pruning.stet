// Discards a line's unlikely choices.
part of line

// The choices that are left are just those of the readings that deserve to stay.
pub spec fn is_pruned(before: Line, after: Line, threshold: Score) -> Bool {
  best = before.best_reading()
  is_reading(best, after.choices, after.end)
    and every choice in after.choices {
      before.choices.has(choice)
        and before.is_possible(choice)
        and (best.has(choice) or choice.reaches(threshold))
    }
    and every path: List<Choice> {
      if is_reading(path, before.choices, before.end)
          and every choice in path { best.has(choice) or choice.reaches(threshold) } {
        is_reading(path, after.choices, after.end)
      }
    }
}

// Discards the choices that are ruled out or score below `threshold`, and those that then lead
// nowhere. The best reading always stays, however low its scores are.
pub fn Line.prune(edit self, threshold: Score) {
  claim is_pruned(old self, self, threshold)
  claim never panics

  best = @best_reading()
  protected = numbers_of(best)
  possible = @possible_choices()
  kept = possible.filter(choice => protected.has(choice.number) or choice.reaches(threshold))

  // The best reading is protected, choice by choice.
  prove every choice in best { possible.has(choice) and protected.has(choice.number) }
  prove every choice in possible { protected.has(choice.number) == best.has(choice) }
  prove every choice in kept {
    @choices.has(choice)
      and @is_possible(choice)
      and (best.has(choice) or choice.reaches(threshold))
  }

  prove every path: List<Choice> {
    if is_reading(path, @choices, @end)
        and every choice in path { best.has(choice) or choice.reaches(threshold) } {
      is_path(path, kept, 0, @end)
    }
  }

  prove is_path(best, kept, 0, @end)
  @choices = paths.between(kept, 0, @end)
}
