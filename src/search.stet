// Finds a phrase along the paths of a book. It sweeps over the choices once, and carries the trails
// that spell a beginning of the phrase. Of those that reach the same point with the same number of
// syllables and strays, only the best goes on, so the work doesn't grow with the number of paths.
part search_proof

import ./book { Entry }
import ./choice { Choice, Point }
import ./doubt { Doubt }
import ./label { Label }
import ./line { numbers_of }
import ./passage { Merit, Passage, Query, Step, strays_at_end, syllables_in }
import ./paths { in_order }

// A stray is a choice that has no syllable, and isn't in its line's best reading. A match may take
// this many between one syllable and the next.
const max_strays = 3

// Whether a choice is in its line's best reading, only in others, or in none.
type Standing = best | possible | ruled_out

// A path that spells the phrase.
pub data Match {
  steps: List<Step>,
  left_over: Size,  // How many syllables the last choice has after the phrase.
  tally: Tally,
}

// Where the phrase ends. This rises in the order of reading.
fn Match.end(self) -> (Size, Point, u32, Int) {
  last = @steps[@steps.size - 1]
  (last.entry, last.choice.to, last.choice.number, -@left_over)
}

pub data Tally {
  matched: Int = 0,    // How many of the phrase's syllables a path has.
  confirmed: Int = 0,  // How many of those have been confirmed.
  ruled_out: Int = 0,  // How many of its choices have been ruled out.
  doubt: Doubt = Doubt {},
}

// The product of the scores of the path's choices, apart from those that are confirmed.
pub fn Tally.score(self) -> F64 { @doubt.likelihood() }

// The lowest is the best. Scores only decide between paths that the monks' work doesn't.
fn Tally.rank(self) -> (Int, Int, Doubt) { (@ruled_out, -@confirmed, @doubt) }

fn Tally.plus(self, choice: Choice, size: Size, standing: Standing) -> Tally {
  Tally {
    matched: @matched + size,
    confirmed: @confirmed + if choice.is_confirmed() { size } else { 0 },
    ruled_out: @ruled_out + if standing == :ruled_out { 1 } else { 0 },
    doubt: @doubt.plus(choice.doubt()),
  }
}

// A path that spells a beginning of the phrase. Trails share their earlier steps and don't copy
// them, since one can run for a whole volume through best readings that have no syllable.
data Trail {
  before: Frozen<Trail>?,
  last: Step,
  left_over: Size,
  strays: Int,  // How many it has taken since its last syllable.
  tally: Tally,
}

spec fn Trail.steps(self) -> [Step] {
  claim result.size > 0 and result[result.size - 1] == @last

  if @before is some(before) { before.steps() + [@last] } else { [@last] }
}

fn Trail.to_match(self) -> Match {
  claim result.steps == @steps() and result.left_over == @left_over and result.tally == @tally

  var backward = List<Step>(), rest = copy self
  while rest.before is some(before) {
    invariant rest.steps() + backward.reversed() == @steps()

    backward.push(rest.last)
    rest = before.value
  }

  backward.push(rest.last)
  Match { steps: backward.reversed(), left_over: @left_over, tally: @tally }
}

pub spec fn Match.passage(self) -> Passage {
  Passage { steps: @steps, size: @tally.matched, left_over: @left_over }
}

pub spec fn Tally.merit(self) -> Merit {
  Merit { ruled_out: @ruled_out, confirmed: @confirmed, doubt: @doubt.total() }
}

// The match is a passage of the book that spells the phrase, and its tally is that passage's.
pub spec fn Match.is_true(self, query: Query) -> Bool {
  @passage().spells(query) and @tally.merit() == @passage().merit(query.entries)
}

// The better match comes first, and of two equal ones, the one that ends first.
pub spec fn Match.may_precede(self, next: Match) -> Bool {
  if @tally.merit() != next.tally.merit() {
    return @tally.merit().is_as_good_as(next.tally.merit())
  }

  @steps.last() is some(a)
    and next.steps.last() is some(b)
    and (a.entry < b.entry or (a.entry == b.entry and a.choice.to <= b.choice.to))
}

// One of the matches ends at the same syllable as the passage, and is at least as good.
pub spec fn has_match_for(matches: [Match], wanted: Passage, entries: [Entry]) -> Bool {
  any found in matches {
    found.steps.last() == wanted.steps.last()
      and found.left_over == wanted.left_over
      and found.tally.merit().is_as_good_as(wanted.merit(entries))
  }
}

// Returns one match for each syllable at which the phrase can end, along the best path to it.
pub fn find(query: Query) -> List<Match> {
  require not query.phrase.is_empty()
  claim every found in result { found.is_true(query) }

  // Nothing is missed.
  claim every wanted: Passage {
    if wanted.spells(query) { has_match_for(result, wanted, query.entries) }
  }

  // They come in order.
  claim every j in 0..result.size {
    every i in 0..j { result[i].may_precede(result[j]) }
  }

  var sweep = Sweep {}
  for at in 0..query.entries.size {
    invariant sweep.has_passed(at, [], 0, query)

    sweep.cross_line(at, query)
  }

  var matches = take sweep.matches
  matches.sort_by(found => (found.tally.rank(), found.end()))
  matches
}

data Sweep {
  matches: List<Match> = [],
  open: List<Trail> = [],                 // The trails that may still go on.
  known: Map<Label, List<Text>> = Map(),  // The syllables of each text that it has met.
}

fn Sweep.cross_line(edit self, at: Size, query: Query) {
  proved require query.phrase.size > 0 and at < query.entries.size and @is_true(query)
  proved require @has_passed(at, [], 0, query)
  claim @is_true(query)
  claim @has_passed(at + 1, [], 0, query)

  possible = query.entries[at].line.possible_choices()
  possible_numbers = numbers_of(possible)
  best_numbers = numbers_of(query.entries[at].line.best_reading())
  choices = if query.scope == :all { query.entries[at].line.choices } else { possible }
  for i, choice in choices {
    invariant @is_true(query)
    invariant @has_passed(at, choices[..i], if i == 0 { 0 } else { choices[i - 1].from }, query)

    step = Step { entry: at, choice }
    standing: Standing = if not possible_numbers.has(choice.number) {
      :ruled_out
    } else if best_numbers.has(choice.number) {
      :best
    } else {
      :possible
    }

    proof is_ready(self, step, choices, i, query)
    @visit(step, standing, query)
  }
}

fn Sweep.visit(edit self, step: Step, standing: Standing, query: Query) {
  proved require query.phrase.size > 0 and step.is_in(query) and @is_true(query)
  proved require standing.is_true_of(step, query.entries)
  proved require is_ready_for(@open, step, query)
  claim @is_true(query)
  claim every wanted: Passage {
    if (old self).holds(wanted, query)
        and (wanted.size == query.phrase.size
          or (wanted.steps.last() is some(last)
            and (last.joins(step, query.entries) or is_ahead(last, step)))) {
      @holds(wanted, query)
    }
  }

  claim every wanted: Passage {
    if wanted.begins(query) and wanted.ends_in(step) { @holds(wanted, query) }
  }

  text = step.choice.text
  spelled = @known.get_or_insert_by(text, () => syllables_in(text) else panic("it's never none"))
  trails = trails_through(step, spelled, standing, @open, query)
  @open.retain(trail => leads_to(trail.last, step, query.entries) or is_ahead(trail.last, step))
  spec all = trails
  for i, trail in take trails {
    invariant every wanted: Passage {
      if any made in all[..i] { made.stands_for(wanted, query.entries) } { @holds(wanted, query) }
    }

    @keep(trail, query)
  }
}

fn Sweep.keep(edit self, take trail: Trail, query: Query) {
  proved require @is_true(query) and trail.is_true(query)
  claim @is_true(query)
  claim every wanted: Passage {
    if (old self).holds(wanted, query) or (old trail).stands_for(wanted, query.entries) {
      @holds(wanted, query)
    }
  }

  if trail.tally.matched == query.phrase.size {
    @matches.push(trail.to_match())
  } else {
    keep_better(edit @open, trail)
  }
}

// Returns the open trails that this step continues, and those that begin inside it.
fn trails_through(
  step: Step,
  spelled: [Text],
  standing: Standing,
  open: [Trail],
  query: Query,
) -> List<Trail> {
  proved require query.phrase.size > 0 and step.is_in(query) and spelled == step.syllables()
  proved require standing.is_true_of(step, query.entries)
  proved require are_open(open, query)
  proved require is_ready_for(open, step, query)
  claim every trail in result { trail.is_true(query) }
  claim every wanted: Passage {
    if wanted.begins(query) and wanted.ends_in(step) {
      any trail in result { trail.stands_for(wanted, query.entries) }
    }
  }

  var trails = List<Trail>()
  for at, trail in open {
    invariant every made in trails { made.is_true(query) and made.last == step }
    invariant every i in 0..at { is_continued(open[i], step, trails, query) }

    strays = if not spelled.is_empty() {
      0
    } else if standing == :best {
      trail.strays
    } else {
      trail.strays + 1
    }

    if strays <= max_strays
        and leads_to(trail.last, step, query.entries)
        and shared_size(spelled, query.phrase[trail.tally.matched..]) is some(size) {
      tally = trail.tally.plus(step.choice, size, standing)
      proof passage.one_step_more(trail.passage(), step, size, query)

      // Trails that differ only in their strays meet again at a syllable.
      keep_better(edit trails, Trail {
        before: Frozen.of(trail),
        last: step,
        left_over: spelled.size - size,
        strays,
        tally,
      })
    }
  }

  for skipped in 0..spelled.size {
    invariant every i in 0..skipped { is_begun(i, step, trails, query) }

    if shared_size(spelled[skipped..], query.phrase) is some(size) {
      tally = Tally {}.plus(step.choice, size, standing)
      left_over = spelled.size - skipped - size
      proof passage.of_one_step(step, size, left_over, query)
      trails.push(Trail { before: none, last: step, left_over, strays: 0, tally })
    }
  }

  prove every wanted: Passage {
    if wanted.begins(query) and wanted.ends_in(step) {
      any trail in trails { trail.stands_for(wanted, query.entries) }
    }
  } by {
    misses_none(wanted, step, open, trails, query)
  }

  trails
}

// Returns how many syllables are in the shorter list, if the longer one begins with them.
fn shared_size(spelled: [Text], wanted: [Text]) -> Size? {
  size = min(spelled.size, wanted.size)
  if spelled[..size] == wanted[..size] { size } else { none }
}

fn leads_to(last: Step, next: Step, entries: [Entry]) -> Bool {
  if next.entry == last.entry { return next.choice.from == last.choice.to }
  next.entry == last.entry + 1
    and entries[next.entry].follows_previous
    and last.choice.to == entries[last.entry].line.end
    and next.choice.from == 0
}

// The sweep hasn't yet come to the point where `last` ends.
fn is_ahead(last: Step, current: Step) -> Bool {
  last.entry == current.entry and last.choice.to > current.choice.from
}

// Of two equal trails the earlier stays. So a better one goes last, and not in its rival's place,
// which keeps the trails in the order that settles their later ties.
fn keep_better(edit trails: List<Trail>, take trail: Trail) {
  if trails.find_where(other => other.competes_with(trail)) is some(at) {
    if trails[at].tally.rank() <= trail.tally.rank() { return }
    _ = trails.remove(at)
  }

  trails.push(trail)
}

// The two have come equally far, and can go on in the same ways.
fn Trail.competes_with(self, other: Trail) -> Bool {
  @tally.matched == other.tally.matched
    and @strays == other.strays
    and @left_over == other.left_over
    and @last.entry == other.last.entry
    and @last.choice.to == other.last.choice.to
}
