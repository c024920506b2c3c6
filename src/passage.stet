// What it means for a stretch of a book to match a phrase, and which of two matches is better. The
// search's claims are in these terms, and none of it calls the search's code.
import ./book { Entry }
import ./choice { Choice }
import ./doubt { Total }
import ./label { Label }
import ./syllables

// Whether to follow the paths that a confirmed choice has ruled out.
pub type Scope = possible | all

// A phrase, as its syllables, and where to look for it.
pub data Query { entries: [Entry], phrase: [Text], scope: Scope }

// A choice, and the position of its line in the book.
pub data Step { entry: Size, choice: Choice }

// This is never none. It's optional so that proofs needn't show that splitting a text comes to an
// end.
pub fn syllables_in(text: Label) -> List<Text>? { syllables.of(text.view()) }

pub spec fn Step.syllables(self) -> [Text] {
  opaque
  syllables_in(@choice.text) else []
}

pub spec fn Step.is_possible(self, entries: [Entry]) -> Bool {
  @entry < entries.size and entries[@entry].line.is_possible(@choice)
}

// The step is one of the book's own choices, and a search may follow it.
pub spec fn Step.is_in(self, query: Query) -> Bool {
  @entry < query.entries.size
    and query.entries[@entry].line.choices.has(@choice)
    and (query.scope == :all or @is_possible(query.entries))
}

// The next step begins where this one ends, or else begins the line that runs on from its end.
pub spec fn Step.joins(self, next: Step, entries: [Entry]) -> Bool {
  if next.entry == @entry { return next.choice.from == @choice.to }
  next.entry == @entry + 1
    and next.entry < entries.size
    and entries[next.entry].follows_previous
    and @choice.to == entries[@entry].line.end
    and next.choice.from == 0
}

pub spec fn is_connected(steps: [Step], entries: [Entry]) -> Bool {
  every i in 1..steps.size { steps[i - 1].joins(steps[i], entries) }
}

pub spec fn Step.is_best(self, entries: [Entry]) -> Bool {
  @entry < entries.size and entries[@entry].line.best_reading().has(@choice)
}

// A stray is a choice that has no syllable, and isn't in its line's best reading.
pub spec fn Step.is_stray(self, entries: [Entry]) -> Bool {
  opaque
  @syllables().size == 0 and not @is_best(entries)
}

// How many strays the steps have taken since their last syllable, on whatever lines.
pub spec fn strays_at_end(steps: [Step], entries: [Entry]) -> Int {
  claim result >= 0

  last = steps.last() else return 0
  last.strays_after(strays_at_end(steps[..steps.size - 1], entries), entries)
}

pub spec fn Step.strays_after(self, before: Int, entries: [Entry]) -> Int {
  if @syllables().size > 0 { 0 } else if @is_stray(entries) { before + 1 } else { before }
}

// There are at most three strays between one syllable and the next.
pub spec fn is_within_limit(steps: [Step], entries: [Entry]) -> Bool {
  steps.size == 0
    or (strays_at_end(steps, entries) <= 3 and is_within_limit(steps[..steps.size - 1], entries))
}

// A run of `size` syllables along some steps. The last step has `left_over` more after them.
pub spec data Passage { steps: List<Step>, size: Int, left_over: Int }

pub spec fn Passage.ends_in(self, step: Step) -> Bool { @steps.last() == step }

pub spec fn Passage.all_syllables(self) -> [Text] { @steps.flat_map(step => step.syllables()) }

// How many syllables the first step has before the passage.
pub spec fn Passage.skipped(self) -> Int { @all_syllables().size - @left_over - @size }

// The passage is one connected path within the limit, and is the whole phrase or a beginning that
// could go on. It starts in its first step and, if it's whole, ends in its last.
pub spec fn Passage.begins(self, query: Query) -> Bool {
  opaque

  claim if result {
    @steps.last() is some(last) and last.is_in(query) and 0 < @size <= query.phrase.size
  }

  @steps.size > 0
    and is_connected(@steps, query.entries)
    and is_within_limit(@steps, query.entries)
    and every step in @steps { step.is_in(query) }
    and 0 < @size <= query.phrase.size
    and 0 <= @skipped() < @steps[0].syllables().size
    and if @size == query.phrase.size {
      0 <= @left_over < @steps[@steps.size - 1].syllables().size
    } else {
      @left_over == 0
    }
    and @all_syllables()[@skipped()..@skipped() + @size] == query.phrase[..@size]
}

pub spec fn Passage.spells(self, query: Query) -> Bool {
  @size == query.phrase.size and @begins(query)
}

// How many choices are ruled out, how many syllables are confirmed, and the doubt of it all.
pub spec data Merit { ruled_out: Int, confirmed: Int, doubt: Total }

pub spec fn Passage.merit(self, entries: [Entry]) -> Merit {
  opaque
  Merit {
    ruled_out: @steps.count(step => not step.is_possible(entries)),
    confirmed: @steps.sum(step => if_confirmed(step, step.syllables().size))
      - if_confirmed(@steps.first(), @skipped())
      - if_confirmed(@steps.last(), @left_over),
    doubt: Total {
      zeros: @steps.count(step => step.choice.is_zero()),
      log: @steps.sum(step => step.choice.doubt().log),
    },
  }
}

pub spec fn if_confirmed(step: Step?, count: Int) -> Int {
  if step?.choice.confirmed_by is none { 0 } else { count }
}

// Scores only decide between passages that the monks' work doesn't.
pub spec fn Merit.is_as_good_as(self, other: Merit) -> Bool {
  if @ruled_out != other.ruled_out { return @ruled_out < other.ruled_out }
  if @confirmed != other.confirmed { return @confirmed > other.confirmed }
  @doubt.is_at_most(other.doubt)
}

// No match has two choices for the same stretch of a line.
pub proof fn never_mixes_readings(steps: [Step], entries: [Entry]) {
  require is_connected(steps, entries)
  claim every j in 0..steps.size {
    every i in 0..j {
      steps[i].entry < steps[j].entry
        or (steps[i].entry == steps[j].entry and steps[i].choice.to <= steps[j].choice.from)
    }
  }

  if steps.size > 1 { never_mixes_readings(steps[..steps.size - 1], entries) }
}

// Neither the limit nor a confirmation ever hides what the best readings spell.
pub proof fn best_readings_are_searched(steps: [Step], query: Query) {
  require every step in steps { step.is_best(query.entries) }
  claim every step in steps { step.is_in(query) }
  claim strays_at_end(steps, query.entries) == 0 and is_within_limit(steps, query.entries)

  if steps.size > 0 { best_readings_are_searched(steps[..steps.size - 1], query) }
}

// ## Lemmas

// When a passage of one step begins the phrase, and what its merit is.
pub proof fn of_one_step(step: Step, size: Int, left_over: Int, query: Query) {
  spec passage = Passage { steps: [step], size, left_over }
  spec skipped = step.syllables().size - left_over - size
  claim passage.begins(query)
    == (step.is_in(query)
      and 0 < size <= query.phrase.size
      and skipped >= 0
      and left_over >= 0
      and (size == query.phrase.size or left_over == 0)
      and step.syllables()[skipped..skipped + size] == query.phrase[..size])
  claim passage.merit(query.entries) == Merit.empty().plus(step, size, query.entries)
  claim if size > 0 and skipped >= 0 and left_over >= 0 {
    strays_at_end(passage.steps, query.entries) == 0
  }
}

pub spec fn Merit.empty() -> Merit {
  Merit { ruled_out: 0, confirmed: 0, doubt: Total { zeros: 0, log: 0 } }
}

pub spec fn Merit.plus(self, step: Step, size: Int, entries: [Entry]) -> Merit {
  Merit {
    ruled_out: @ruled_out + if step.is_possible(entries) { 0 } else { 1 },
    confirmed: @confirmed + if_confirmed(step, size),
    doubt: @doubt.plus(step.choice.doubt().total()),
  }
}

// The passage with the first `size` syllables of another step.
pub spec fn Passage.plus(self, step: Step, size: Int) -> Passage {
  Passage { steps: @steps + [step], size: @size + size, left_over: step.syllables().size - size }
}

// When a passage still begins the phrase after one more step, and what its merit is then.
pub proof fn one_step_more(passage: Passage, step: Step, size: Int, query: Query) {
  require passage.steps.size > 0 and passage.left_over == 0

  spec longer = passage.plus(step, size)
  spec strays = step.strays_after(strays_at_end(passage.steps, query.entries), query.entries)
  claim strays_at_end(longer.steps, query.entries) == strays
  claim longer.begins(query)
    == (passage.begins(query)
      and passage.size < query.phrase.size
      and step.is_in(query)
      and passage.steps[passage.steps.size - 1].joins(step, query.entries)
      and strays <= 3
      and size == min(step.syllables().size, query.phrase.size - passage.size)
      and step.syllables()[..size] == query.phrase[passage.size..passage.size + size])
  claim longer.merit(query.entries) == passage.merit(query.entries).plus(step, size, query.entries)

  prove longer.all_syllables() == passage.all_syllables() + step.syllables()
  prove longer.skipped() == passage.skipped()
  prove passage.steps == [passage.steps[0]] + passage.steps[1..]
  prove passage.all_syllables()
    == passage.steps[0].syllables() + passage.steps[1..].flat_map(other => other.syllables())
  prove passage.steps[0].syllables().size <= passage.all_syllables().size
}
