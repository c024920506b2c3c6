// Why the search is right: what its sweep keeps true at each step. None of this is compiled.
part of search

spec fn Standing.is_true_of(self, step: Step, entries: [Entry]) -> Bool {
  (self == :ruled_out) == not step.is_possible(entries) and (self == :best) == step.is_best(entries)
}

spec fn Trail.passage(self) -> Passage {
  Passage { steps: @steps(), size: @tally.matched, left_over: @left_over }
}

spec fn Trail.is_true(self, query: Query) -> Bool {
  @passage().begins(query)
    and @tally.merit() == @passage().merit(query.entries)
    and @strays == strays_at_end(@steps(), query.entries)
}

spec fn are_open(trails: [Trail], query: Query) -> Bool {
  every trail in trails {
    trail.is_true(query) and trail.tally.matched < query.phrase.size
  }
}

spec fn Sweep.is_true(self, query: Query) -> Bool {
  every found in @matches { found.is_true(query) }
    and are_open(@open, query)
    and every text, spelled in @known { syllables_in(text) == spelled }
}

// The trail ends where the passage does, and is at least as good.
spec fn Trail.stands_for(self, wanted: Passage, entries: [Entry]) -> Bool {
  wanted.ends_in(@last)
    and @tally.matched == wanted.size
    and @left_over == wanted.left_over
    and @strays == strays_at_end(wanted.steps, entries)
    and @tally.merit().is_as_good_as(wanted.merit(entries))
}

// One of the trails can go on wherever the passage can, and is at least as good.
spec fn has_trail_for(open: [Trail], wanted: Passage, entries: [Entry]) -> Bool {
  wanted.steps.last() is some(last) and any trail in open {
    trail.last.entry == last.entry
      and trail.last.choice.to == last.choice.to
      and trail.tally.matched == wanted.size
      and trail.strays == strays_at_end(wanted.steps, entries)
      and trail.tally.merit().is_as_good_as(wanted.merit(entries))
  }
}

spec fn Sweep.holds(self, wanted: Passage, query: Query) -> Bool {
  opaque
  if wanted.size == query.phrase.size {
    has_match_for(@matches, wanted, query.entries)
  } else {
    has_trail_for(@open, wanted, query.entries)
  }
}

// There's a trail for every beginning of the phrase that this step could continue.
spec fn is_ready_for(open: [Trail], step: Step, query: Query) -> Bool {
  opaque
  every wanted: Passage {
    if wanted.begins(query)
        and wanted.size < query.phrase.size
        and wanted.steps.last() is some(last)
        and last.joins(step, query.entries) {
      has_trail_for(open, wanted, query.entries)
    }
  }
}

// The sweep has visited the lines before `at`, and these choices of that line, which begin no later
// than `point`. It holds every passage that ends in one of them, unless that can no longer go on.
spec fn Sweep.has_passed(self, at: Int, visited: [Choice], point: Int, query: Query) -> Bool {
  opaque
  every wanted: Passage {
    if wanted.begins(query) and is_due(wanted, at, visited, point, query) { @holds(wanted, query) }
  }
}

spec fn is_due(wanted: Passage, at: Int, visited: [Choice], point: Int, query: Query) -> Bool {
  last = wanted.steps.last() else return false
  is_whole = wanted.size == query.phrase.size
  if last.entry >= at {
    return last.entry == at and visited.has(last.choice) and (is_whole or last.choice.to >= point)
  }

  is_whole
    or (point == 0
      and last.entry == at - 1
      and at < query.entries.size
      and query.entries[at].follows_previous
      and last.choice.to == query.entries[last.entry].line.end)
}

spec fn has_trail(
  trails: [Trail],
  step: Step,
  matched: Int,
  left_over: Int,
  strays: Int,
  merit: Merit,
) -> Bool {
  any trail in trails {
    trail.last == step
      and trail.tally.matched == matched
      and trail.left_over == left_over
      and trail.strays == strays
      and trail.tally.merit().is_as_good_as(merit)
  }
}

// If the step continues this trail, `made` has the longer trail, or one as good.
spec fn is_continued(trail: Trail, step: Step, made: [Trail], query: Query) -> Bool {
  matched = trail.tally.matched
  size = min(step.syllables().size, query.phrase.size - matched)
  strays = step.strays_after(trail.strays, query.entries)
  if 0 <= matched < query.phrase.size
      and strays <= max_strays
      and trail.last.joins(step, query.entries)
      and step.syllables()[..size] == query.phrase[matched..matched + size] {
    has_trail(
      made,
      step,
      matched + size,
      step.syllables().size - size,
      strays,
      trail.tally.merit().plus(step, size, query.entries),
    )
  } else {
    true
  }
}

// If the phrase can begin at this syllable of the step, that trail is among `made`.
spec fn is_begun(skipped: Int, step: Step, made: [Trail], query: Query) -> Bool {
  size = min(step.syllables().size - skipped, query.phrase.size)
  if 0 <= skipped < step.syllables().size
      and step.syllables()[skipped..skipped + size] == query.phrase[..size] {
    has_trail(
      made,
      step,
      size,
      step.syllables().size - skipped - size,
      0,
      Merit.empty().plus(step, size, query.entries),
    )
  } else {
    true
  }
}

proof fn misses_none(wanted: Passage, step: Step, open: [Trail], made: [Trail], query: Query) {
  require wanted.begins(query) and wanted.ends_in(step)
  require is_ready_for(open, step, query)
  require every trail in open { is_continued(trail, step, made, query) }
  require every i in 0..step.syllables().size { is_begun(i, step, made, query) }
  claim any trail in made { trail.stands_for(wanted, query.entries) }

  if wanted.steps.size == 1 {
    passage.of_one_step(step, wanted.size, wanted.left_over, query)
    prove is_begun(step.syllables().size - wanted.left_over - wanted.size, step, made, query)
  } else {
    size = step.syllables().size - wanted.left_over
    shorter = Passage {
      steps: wanted.steps[..wanted.steps.size - 1],
      size: wanted.size - size,
      left_over: 0,
    }

    prove wanted == shorter.plus(step, size)
    passage.one_step_more(shorter, step, size, query)
    prove has_trail_for(open, shorter, query.entries)
  }
}

// Whatever leads to a choice comes before it in the sweep.
proof fn is_ready(sweep: Sweep, step: Step, choices: [Choice], i: Int, query: Query) {
  require 0 <= i < choices.size and step.choice == choices[i] and in_order(choices)
  require every choice: Choice {
    if Step { entry: step.entry, choice }.is_in(query) { choices.has(choice) }
  }

  require sweep.has_passed(
    step.entry,
    choices[..i],
    if i == 0 { 0 } else { choices[i - 1].from },
    query,
  )
  claim is_ready_for(sweep.open, step, query)
}
