// Finds a phrase along the paths of a book. It sweeps over the choices once, and carries the trails
// that spell a beginning of the phrase. Of those that reach the same point with the same number of
// syllables, only the best goes on, so the work doesn't grow with the number of paths.
import ./book { Entry }
import ./choice { Choice, Point }
import ./doubt
import ./label { Label }
import ./line { numbers_of }
import ./syllables

// Whether to follow the paths that a confirmed reading has ruled out.
pub type Scope = possible | all

// A choice, and the position of its line in the book.
pub data Step { entry: Size, choice: Choice }

// A path that spells the phrase.
pub data Match {
  steps: List<Step>,
  left_over: Size,  // How many syllables the last choice has after the phrase.
  tally: Tally,
}

// Where the phrase ends. This rises in the order of reading.
fn Match.end(self) -> (Size, Point, u32, Int) {
  last = @steps[@steps.size - 1]
  (last.entry, last.choice.to, last.choice.number, -@left_over)
}

pub data Tally {
  matched: Int = 0,    // How many of the phrase's syllables a path has.
  confirmed: Int = 0,  // How many of those have been confirmed.
  ruled_out: Int = 0,  // How many of its choices have been ruled out.
  doubt: i128 = 0,
}

// The product of the scores of the path's choices, apart from those that are confirmed.
pub fn Tally.score(self) -> F64 { doubt.likelihood(@doubt) }

// The lowest is the best. Scores only decide between paths that the monks' work doesn't.
fn Tally.rank(self) -> (Int, Int, i128) { (@ruled_out, -@confirmed, @doubt) }

fn Tally.plus(self, choice: Choice, size: Size, is_ruled_out: Bool) -> Tally {
  Tally {
    matched: @matched + size,
    confirmed: @confirmed + if choice.is_confirmed() { size } else { 0 },
    ruled_out: @ruled_out + if is_ruled_out { 1 } else { 0 },
    doubt: @doubt + choice.doubt(),
  }
}

// A path that spells a beginning of the phrase. Trails share their earlier steps and don't copy
// them, since one can run for a whole volume through choices that have no syllable.
data Trail { before: Frozen<Trail>?, last: Step, left_over: Size, tally: Tally }

spec fn Trail.steps(self) -> [Step] {
  claim result.size > 0 and result[result.size - 1] == @last

  if @before is some(before) { before.steps() + [@last] } else { [@last] }
}

fn Trail.to_match(self) -> Match {
  claim result.steps == @steps()

  var backward = List<Step>(), rest = copy self
  while rest.before is some(before) {
    invariant rest.steps() + backward.reversed() == @steps()

    backward.push(rest.last)
    rest = before.value
  }

  backward.push(rest.last)
  Match { steps: backward.reversed(), left_over: @left_over, tally: @tally }
}

// The steps are the book's own choices. Each begins where the one before it ends, or else begins
// the line that runs on from the end of that one's.
pub spec fn is_connected(steps: [Step], entries: [Entry]) -> Bool {
  steps.size > 0
    and every step in steps {
      step.entry < entries.size and entries[step.entry].line.choices.has(step.choice)
    }
    and every i in 1..steps.size {
      if steps[i].entry == steps[i - 1].entry {
        steps[i].choice.from == steps[i - 1].choice.to
      } else {
        steps[i].entry == steps[i - 1].entry + 1
          and entries[steps[i].entry].follows_previous
          and steps[i - 1].choice.to == entries[steps[i - 1].entry].line.end
          and steps[i].choice.from == 0
      }
    }
}

pub spec fn is_allowed(steps: [Step], entries: [Entry], scope: Scope) -> Bool {
  is_connected(steps, entries)
    and (scope == :all or every step in steps { entries[step.entry].line.is_possible(step.choice) })
}

// Returns one match for each syllable at which the phrase can end, along the best path to it. The
// best matches come first, and ties are in the order that they end.
pub fn find(entries: [Entry], phrase: [Text], scope: Scope) -> List<Match> {
  require not phrase.is_empty()
  claim every found in result { is_allowed(found.steps, entries, scope) }

  var matches = List<Match>(), open = List<Trail>(), known = Map<Label, List<Text>>()
  for at, entry in entries {
    invariant every found in matches { is_allowed(found.steps, entries, scope) }
    invariant every trail in open { is_allowed(trail.steps(), entries, scope) }

    possible = entry.line.possible_choices()
    possible_numbers = numbers_of(possible)
    for choice in if scope == :all { entry.line.choices } else { possible } {
      step = Step { entry: at, choice }
      spelled = known.get_or_insert_by(choice.text, () => syllables.of(choice.text.view()))
      is_ruled_out = not possible_numbers.has(choice.number)
      open.retain(trail => leads_to(trail.last, step, entries) or is_ahead(trail.last, step))
      for trail in take trails_through(step, spelled, is_ruled_out, open, phrase, entries, scope) {
        if trail.tally.matched == phrase.size {
          matches.push(trail.to_match())
        } else {
          keep_better(edit open, trail)
        }
      }
    }
  }

  matches.sort_by(found => (found.tally.rank(), found.end()))
  matches
}

// Returns the open trails that this step continues, and those that begin inside it.
fn trails_through(
  step: Step,
  spelled: [Text],
  is_ruled_out: Bool,
  open: [Trail],
  phrase: [Text],
  entries: [Entry],
  scope: Scope,
) -> List<Trail> {
  proved require is_allowed([step], entries, scope)
  proved require every trail in open { is_allowed(trail.steps(), entries, scope) }
  claim every trail in result { is_allowed(trail.steps(), entries, scope) }

  var trails = List<Trail>()
  for trail in open {
    if leads_to(trail.last, step, entries)
        and shared_size(spelled, phrase[trail.tally.matched..]) is some(size) {
      tally = trail.tally.plus(step.choice, size, is_ruled_out)
      trails.push(Trail {
        before: Frozen.of(trail),
        last: step,
        left_over: spelled.size - size,
        tally,
      })
    }
  }

  for skipped in 0..spelled.size {
    if shared_size(spelled[skipped..], phrase) is some(size) {
      tally = Tally {}.plus(step.choice, size, is_ruled_out)
      trails.push(Trail {
        before: none,
        last: step,
        left_over: spelled.size - skipped - size,
        tally,
      })
    }
  }

  trails
}

// Returns how many syllables are in the shorter list, if the longer one begins with them.
fn shared_size(spelled: [Text], wanted: [Text]) -> Size? {
  size = min(spelled.size, wanted.size)
  if spelled[..size] == wanted[..size] { size } else { none }
}

fn leads_to(last: Step, next: Step, entries: [Entry]) -> Bool {
  if next.entry == last.entry { return next.choice.from == last.choice.to }
  next.entry == last.entry + 1
    and entries[next.entry].follows_previous
    and last.choice.to == entries[last.entry].line.end
    and next.choice.from == 0
}

// The sweep hasn't yet come to the point where `last` ends.
fn is_ahead(last: Step, current: Step) -> Bool {
  last.entry == current.entry and last.choice.to > current.choice.from
}

fn keep_better(edit open: List<Trail>, take trail: Trail) {
  at = open.find_where(
    other => other.tally.matched == trail.tally.matched
      and other.last.entry == trail.last.entry
      and other.last.choice.to == trail.last.choice.to
  ) else return open.push(trail)
  if trail.tally.rank() < open[at].tally.rank() { open[at] = trail }
}

// No match has two readings of the same stretch of a line.
pub proof fn never_mixes_readings(steps: [Step], entries: [Entry]) {
  require is_connected(steps, entries)
  claim every j in 0..steps.size {
    every i in 0..j {
      steps[i].entry < steps[j].entry
        or (steps[i].entry == steps[j].entry and steps[i].choice.to <= steps[j].choice.from)
    }
  }

  if steps.size > 1 { never_mixes_readings(steps[..steps.size - 1], entries) }
}
