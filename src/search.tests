import random
import ./line { Line }
import ./model
import ./passage { Scope }
import ./samples {
  Branch, Branches, FewNumbers, Odds, Word, book_of, choices, connected_graph, crowded, numbers,
  two_tracks, with_confirmed,
}
import ./syllables

// Returns each match as its steps, such as "1.2 2.1" for choice 2 of line 1 and then choice 1 of
// line 2.
fn found(lines: [List<Choice>], phrase: Str, scope: Scope = :possible) -> List<Text> {
  book = book_of(lines.map(line => Line.of(line)))
  find(Query { entries: book.entries, phrase: syllables.of(phrase), scope }).map(
    each_match => each_match.steps.map(step => "{step.entry + 1}.{step.choice.number}").join(" ")
  )
}

test "a phrase is found along any path, but never by mixing two" {
  expect found([two_tracks()], "ཀ་ག་ཅ") == ["1.1 1.3 1.5"]
  expect found([two_tracks()], "ང་ཆ") == ["1.4 1.6"]
  expect found([two_tracks()], each("ཀ་ང", "ཁ་ག", "ཀ་ཁ", "ག་ཆ", "ཀ་ཅ")).is_empty()
}

test "a phrase is found across several line breaks, but only from an end to a beginning" {
  lines = [two_tracks(), two_tracks(), two_tracks()]
  expect found(lines, "ཆ་ཀ་ག་ཅ་ཁ") == ["1.6 2.1 2.3 2.5 3.2"]
  expect found(lines, each("ག་ཀ", "ཅ་ག")).is_empty()
}

test "only whole syllables match" {
  expect found([choices([(0, 1, "ཆོས་", 1.0)])], each("ཆོ", "ས", "ཆོ་ས")).is_empty()
}

test "a character that can't be seen doesn't hide a phrase" {
  line = choices([(0, 1, "ཆོས་\u{2060}དང་", 1.0), (1, 2, "ཚོ\u{200d}གས་", 1.0)])
  expect found([line], each("ཆོས་དང་ཚོགས", "\u{feff}ཆོས་དང་ཚོགས")) == ["1.1 1.2"]
}

test "a fixed-form letter doesn't hide a phrase, whether it's in the phrase or the reading" {
  line = choices([(0, 1, each("ཨཱཪྻ་", "ཨཱརྱ་"), 1.0)])
  expect found([line], each("ཨཱརྱ", "ཨཱཪྻ")) == ["1.1"]
}

test "a confirmed match outranks a perfect score, and one that's ruled out comes last" {
  weak = with_confirmed(choices([(0, 1, "ཀ", 0.0), (1, 2, "ག", 0.0)]), [1])
  lines = [
    with_confirmed(two_tracks(), [6]),
    choices([(0, 1, "ཀ་ག", 0.1)]),
    choices([(0, 1, "ཀ་ག", 1.0)]),
    weak,
  ]
  expect found(lines, "ཀ་ག") == ["4.1 4.2", "3.1", "2.1"]
  expect found(lines, "ཀ་ག", :all) == ["4.1 4.2", "3.1", "2.1", "1.1 1.3"]
}

test "of two paths to the same last syllable, the better is reported" {
  line = choices([(0, 1, "ཀ", 0.2), (0, 1, "ཀ་", 0.7), (0, 1, "ཀ།", 0.1), (1, 2, "ཁ", 1.0)])
  expect found([line], "ཀ་ཁ") == ["1.2 1.4"]
}

test "equal products tie, even if they have different factors" {
  whole = choices([(0, 1, "ཀ་ཁ", 0.1)])
  split = choices([(0, 1, "ཀ", 0.2), (1, 2, "ཁ", 0.5)])
  expect found([whole, split], "ཀ་ཁ") == ["1.1", "2.1 2.2"]
  expect found([split, whole], "ཀ་ཁ") == ["1.1 1.2", "2.1"]
}

test "equal matches come in the order that they end, and not that of their choices" {
  line = choices([(0, 3, "ཁ་ཁ་ཀ", 0.5), (0, 1, "ཁ", 0.5), (1, 2, "ཀ", 0.5), (2, 3, "ཁ", 0.5)])
  expect found([line], "ཀ") == ["1.3", "1.1"]
}

test "equal matches that end in one choice come in the order of its syllables" {
  line = choices([(0, 1, "ཀ", 0.5), (0, 1, "ཁ་ཀ་ཀ", 0.5), (1, 2, "ཀ་ཀ", 1.0)])
  expect found([line], "ཀ་ཀ་ཀ") == ["1.2 1.3", "1.1 1.3"]
}

// Returns a line with one stretch for each letter. A is ཀ and B is ཁ. An x is ག or else a stray,
// and a dash is best read as nothing.
fn stretches(letters: Str, blank: Str = "") -> List<Choice> {
  var rows = List<(Int, Int, Str, F64)>()
  for at, letter in letters.char_list() {
    match letter {
      'A' => rows.push((at, at + 1, "ཀ", 0.9))
      'B' => rows.push((at, at + 1, "ཁ", 0.9))
      else => {
        rows.push((at, at + 1, "ག", 0.5))
        rows.push((at, at + 1, blank, if letter == 'x' { 0.1 } else { 0.9 }))
      }
    }
  }

  choices(rows)
}

table Stretch      | lines: Str       | is_found: Bool {
  three            | "AxxxBA"         | true
  four             | "AxxxxBA"        | false
  three_each_time  | "AxxxBxxxA"      | true
  four_later       | "AxxxBxxxxA"     | false
  best_is_free     | "A--x--x--x--BA" | true
  best_is_no_break | "Axx-xxBA"       | false
  three_over_lines | "Ax x - xBA"     | true
  four_over_lines  | "Axx xxBA"       | false
  around_the_match | "xxxxABAxxxx"    | true
}

test "a match takes at most three strays between one syllable and the next" {
  (stretch, blank, scope) = (each(Stretch.all), each("", "། "), each(Scope.possible, Scope.all))
  lines = stretch.lines.words().map(letters => stretches(letters, blank))
  expect found(lines, "ཀ་ཁ་ཀ", scope).size == if stretch.is_found { 1 } else { 0 }
}

test "a choice isn't a stray once it's confirmed, but is if it's ruled out" {
  expect found([with_confirmed(stretches("AxxxxB"), [3])], "ཀ་ཁ").size == 1
  expect found([with_confirmed(stretches("Axxx-B"), [8])], "ཀ་ཁ", :all).is_empty()
}

test "a worse path is reported if the better one goes on to take too many strays" {
  line = choices([(0, 1, "ཀ", 0.9), (0, 2, "ཀ", 0.01), (1, 2, "ག", 0.5), (1, 2, "", 0.4)])
  expect found([line, stretches("xxB")], "ཀ་ཁ") == ["1.1 1.4 2.2 2.4 2.5"]
  expect found([line, stretches("xxxB")], "ཀ་ཁ") == ["1.2 2.2 2.4 2.6 2.7"]
}

test "a tie goes to the earlier choice, however many strays each path has" {
  start: List<(Int, Int, Str, F64)> = [(0, 1, "ཀ", 0.5), (0, 2, "ཀ", 0.1), (0, 2, "ག", 1.0)]
  stray = (1, 2, ""[..], 0.5)
  direct = (1, 2, "ཀ"[..], 0.25)
  end = (2, 3, "ཁ"[..], 1.0)
  expect found([choices(start + [stray, direct, end])], "ཀ་ཁ") == ["1.1 1.4 1.6"]
  expect found([choices(start + [direct, stray, end])], "ཀ་ཁ") == ["1.4 1.6"]
}

test "a line with more paths than could ever be listed is searched at once" {
  line = choices(List.filled_by(300, i => (i / 3, i / 3 + 1, "ཀ"[..], 0.3)))
  expect found([line], "ཀ་".repeat(100)).size == 3
}

// ## A model, which reads every path of the whole book

// Its end is a line, a point, a choice's number, and the position of a syllable in that choice.
data Occurrence { end: (Size, u32, u32, Size), steps: List<Step>, ruled_out: Int, confirmed: Int }

fn occurrences(entries: [Entry], phrase: [Text], scope: Scope) -> List<Occurrence> {
  possible = entries.map(entry => model.readings(entry.line.choices))
  best = possible.map(paths => model.likeliest(paths) else panic("a line has a reading"))
  var wholes: List<List<Step>> = [[]]
  for at, entry in entries {
    paths = if scope == :all { model.all_paths(entry.line.choices, 0, 4) } else { possible[at] }
    wholes = wholes.flat_map(
      whole => paths.map(path => whole + path.map(choice => Step { entry: at, choice }))
    )
  }

  var all = List<Occurrence>()
  for whole in wholes {
    // Each syllable, with the position of its step and its position in that step.
    var spelled = List<(Text, Size, Size)>()
    for at, step in whole {
      for i, letter in step.choice.text.view().char_list().filter(char => char is 'ཀ' | 'ཁ') {
        spelled.push(("{letter}", at, i))
      }
    }

    for start in 0..=spelled.size - phrase.size {
      window = spelled[start..start + phrase.size]
      if window.map(syllable => syllable.0) != phrase { continue }
      (_, last, offset) = window[window.size - 1]
      steps = copy whole[window[0].1..last + 1]
      if steps.any(
        step => step.entry > steps[0].entry and not entries[step.entry].follows_previous
      ) {
        continue
      }

      // The steps between one syllable and the next have none of their own.
      if any i in 1..window.size {
        window[i - 1].1 < window[i].1
          and whole[window[i - 1].1 + 1..window[i].1].count(
            step => not best[step.entry].has(step.choice)
          ) > 3
      } {
        continue
      }

      all.push(Occurrence {
        end: (whole[last].entry, whole[last].choice.to, whole[last].choice.number, offset),
        ruled_out: steps.count(step => not possible[step.entry].any(path => path.has(step.choice))),
        confirmed: window.count(syllable => whole[syllable.1].choice.confirmed_by is not none),
        steps,
      })
    }
  }

  all
}

fn Occurrence.comes_before(self, other: Occurrence) -> Bool {
  if @ruled_out != other.ruled_out { return @ruled_out < other.ruled_out }
  if @confirmed != other.confirmed { return @confirmed > other.confirmed }
  versus = model.compare_likelihoods(@path(), other.path())
  if versus != 0 { return versus > 0 }
  if @end != other.end { return @end < other.end }
  numbers(@path()).reversed() < numbers(other.path()).reversed()
}

fn Occurrence.path(self) -> List<Choice> { @steps.map(step => step.choice) }

data SampleLine { branches: Branches, confirmed: FewNumbers, is_after_gap: Bool }
type SampleLines = List<SampleLine> where it.size <= 3
type Phrase = List<Bool> where 1 <= it.size <= 5

test "search agrees with reading every path" (lines: SampleLines, letters: Phrase, scope: Scope) {
  compare_with_model(lines, letters, scope)
}

test "search agrees with reading every path of crowded lines" (
  seed: u32,
  letters: Phrase,
  scope: Scope,
) {
  var rng = random.new(seed)
  lines = List.filled_by(2, _ => SampleLine {
    branches: crowded(edit rng),
    confirmed: 1 + rng.below(8),
    is_after_gap: false,
  })

  compare_with_model(lines, letters, scope)
}

// Each stretch may be nothing, so paths run into the limit, and tie after different numbers of
// strays.
test "search agrees with reading every path of lines where any syllable may be missing" (
  seed: u32,
  scope: Scope,
) {
  var rng = random.new(seed)
  lines = List.filled_by(2, _ => SampleLine {
    branches: List.filled_by(8, i => {
      words: List<Word> = if i % 2 == 0 { [:nothing, :mark] } else { [:ka, :kha, :kha, :nothing] }
      odds: List<Odds> = [:half, :half, :three_quarters, :zero]
      Branch {
        from: i / 2,
        length: 0,
        word: words[rng.below(words.size)],
        odds: odds[rng.below(4)],
      }
    }),
    confirmed: 1 + rng.below(8),
    is_after_gap: false,
  })

  for _ in 0..4 {
    compare_with_model(lines, List.filled_by(2 + rng.below(2), _ => rng.below(4) > 0), scope)
  }
}

fn compare_with_model(lines: [SampleLine], letters: [Bool], scope: Scope) {
  graphs = lines.map(line => with_confirmed(connected_graph(line.branches), [line.confirmed]))
  gaps = lines.map(line => line.is_after_gap)
  entries = book_of(graphs.map(graph => Line.of(graph)), gaps: gaps).entries
  phrase: List<Text> = letters.map(is_ka => if is_ka { "ཀ" } else { "ཁ" })

  var all = occurrences(entries, phrase, scope), ends = Set<(Size, u32, u32, Size)>()
  all.sort_with((a, b) => a.comes_before(b))
  best = all.filter(occurrence => ends.add(occurrence.end))
  expect find(Query { entries, phrase, scope })
      .map(each_match => (each_match.steps, each_match.tally.ruled_out, each_match.tally.confirmed))
    == best.map(occurrence => (occurrence.steps, occurrence.ruled_out, occurrence.confirmed))
}
