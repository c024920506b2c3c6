// Short ways for tests to write their data.
import random
import ./book { Book, Entry, Place }
import ./choice { Area, Choice, nearest_score }
import ./label { Label }
import ./line { Line }
import ./model

pub const csv_header = "page,line,from,to,text,score,left,top,right,bottom"

pub fn label(text: Str) -> Label { Label.read(text) else panic("a test's label is printable") }

// Numbers the rows from 1. Each is (from, to, text, score), and each point is ten pixels wide.
pub fn choices(rows: [(Int, Int, Str, F64)]) -> List<Choice> {
  List.filled_by(rows.size, i => {
    (from, to, text, score) = rows[i]
    Choice {
      number: u32(i + 1),
      from: u32(from),
      to: u32(to),
      text: label(text),
      score: nearest_score(score) else panic("a test's score is from 0 to 1"),
      area: Area { left: u32(from * 10), top: 0, right: u32(to * 10), bottom: 8 },
    }
  })
}

// Generated graphs have few points, words and scores, so that paths often meet and tie.
pub type FewPoints = Int where 0 <= it <= 3
pub type Word = ka | kha | ka_kha | kha_ka_ka | mark | nothing
pub type FewNumbers = Int where 1 <= it <= 8
pub data Branch { from: FewPoints, length: FewPoints, word: Word, odds: Odds }
pub type Branches = List<Branch> where it.size <= 10

// Several of these are products of others. Two of the least are as unlikely as a long line.
pub table Odds   | score: F64 {
  zero           | 0.0
  least          | 0.0001
  tenth          | 0.1
  fifth          | 0.2
  quarter        | 0.25
  half           | 0.5
  three_quarters | 0.75
  one            | 1.0
}

// Generated lists tend to be short, and then paths seldom meet or tie. Here they often do.
pub fn crowded(edit rng: random.Rng) -> List<Branch> {
  odds = List.filled_by(1 + rng.below(5), _ => Odds.all[rng.below(Odds.all.size)])
  List.filled_by(8, _ => Branch {
    from: rng.below(4),
    length: rng.below(3),
    word: Word.all[rng.below(Word.all.size)],
    odds: odds[rng.below(odds.size)],
  })
}

pub table Word.text(self) -> Str {
  :ka        => "ཀ་"
  :kha       => "ཁ"
  :ka_kha    => "ཀ་ཁ།"
  :kha_ka_ka => "ཁ་ཀ་ཀ་"
  :mark      => "། "
  :nothing   => ""
}

// Returns choices in order, between the points 0 and 4. They needn't make a path.
pub fn graph(branches: [Branch]) -> List<Choice> {
  choices(
    branches
      .sorted_by(branch => branch.from)
      .map(
        branch => (
          branch.from,
          min(branch.from + 1 + branch.length / 2, 4),
          branch.word.text(),
          branch.odds.score,
        )
      )
  )
}

pub fn numbers(path: [Choice]) -> List<Int> { path.map(choice => Int(choice.number)) }

// Returns a graph in which every choice is on a complete path.
pub fn connected_graph(branches: [Branch]) -> List<Choice> {
  spine = [0, 2].map(from => Branch { from, length: 2, word: :ka_kha, odds: :quarter })
  all = graph(spine + branches)
  complete = model.all_paths(all, 0, 4)
  all.filter(choice => complete.any(path => path.has(choice)))
}

pub fn crowded_line(edit rng: random.Rng) -> Line { Line.of(connected_graph(crowded(edit rng))) }

pub fn with_confirmed(line: [Choice], confirmed: [Int]) -> List<Choice> {
  line.map(choice => if confirmed.has(Int(choice.number)) {
    Choice { ..choice, confirmed_by: label("Tenzin") }
  } else {
    choice
  })
}

// Reads as choices 1, 3 and 5, or as 2, 4 and 6. Choices 1 and 6 exclude each other without
// overlapping.
pub fn two_tracks() -> List<Choice> {
  choices([
    (0, 1, "ཀ་", 0.9),
    (0, 2, "ཁ་", 0.1),
    (1, 3, "ག་", 0.8),
    (2, 4, "ང་", 0.2),
    (3, 5, "ཅ་", 0.7),
    (4, 5, "ཆ་", 0.3),
  ])
}

// The lines are numbered from 1, and are on page 1a unless `pages` names one for each. Each runs on
// from the one before it, unless `gaps` is true at its position.
pub fn book_of(lines: [Line], pages: [Str] = [], gaps: [Bool] = []) -> Book {
  entries = List.filled_by(lines.size, i => Entry {
    place: Place {
      page: label(if pages.is_empty() { "1a" } else { pages[i] }),
      number: u32(i + 1),
    },
    follows_previous: i > 0 and gaps.get(i) != true,
    line: lines[i],
  })

  Book.of(entries) else panic("the lines have different numbers")
}

// ## Monks' work

// A file's pages, monks and texts share its dictionary, so they're drawn from the same few names.
pub const names: List<Text> = ["1a", "1b", "Tenzin", "Pema", "Dolma", "ཀ་"]

// Returns the text with other marks around it. Only some of those make it another reading.
fn retyped(text: Str, edit rng: random.Rng) -> Text {
  bare = text.trim_suffix("་")
  [bare, "{bare}་", "{bare}་་", "{bare}༌", "{bare}་ ", "་{bare}"][rng.below(6)]
}

// Most texts are ones that another monk is likely to type too.
fn typed_text(offered: Str, edit rng: random.Rng) -> Text {
  match rng.below(5) {
    0 | 1 => retyped(offered, edit rng)
    2 | 3 => ["ཀ་", "ཇ་", ""][rng.below(3)]
    else => names[rng.below(names.size)]
  }
}

// Returns the line after this many changes or prunings. Any of them may be refused.
pub fn worked_on(take line: Line, steps: Int, edit rng: random.Rng) -> Line {
  for _ in 0..steps {
    chosen = line.choices[rng.below(line.choices.size)]
    last = if rng.below(2) == 0 { chosen } else { line.choices[rng.below(line.choices.size)] }
    monk = label(names[rng.below(names.size)])
    text = label(typed_text(chosen.text.view(), edit rng))
    match rng.below(10) {
      0..=2 => line.confirm([chosen.number], monk)
      3..=5 => line.correct(chosen.from, last.to, text, monk)
      6..=8 => line.withdraw(chosen.number)
      else => line.prune(0.25)
    } catch _ {}
  }

  line
}
