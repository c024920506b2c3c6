// Short ways for tests to write their data.
import ./choice { Area, Choice, nearest_score }
import ./label { Label }

pub fn label(text: Str) -> Label { Label.read(text) else panic("a test's label is printable") }

// Numbers the rows from 1. Each is (from, to, text, score), and each point is ten pixels wide.
pub fn choices(rows: [(Int, Int, Str, F64)]) -> List<Choice> {
  List.filled_by(rows.size, i => {
    (from, to, text, score) = rows[i]
    Choice {
      number: u32(i + 1),
      from: u32(from),
      to: u32(to),
      text: label(text),
      score: nearest_score(score) else panic("a test's score is from 0 to 1"),
      area: Area { left: u32(from * 10), top: 0, right: u32(to * 10), bottom: 8 },
    }
  })
}

// Generated graphs have few points, words and scores, so that paths often meet and tie.
pub type FewPoints = Int where 0 <= it <= 3
pub type Word = ka | kha | ka_kha | kha_ka_ka | mark | nothing
pub type Quarters = Int where 0 <= it <= 4
pub data Branch { from: FewPoints, length: FewPoints, word: Word, quarters: Quarters }
pub type Branches = List<Branch> where it.size <= 10

pub table Word.text(self) -> Str {
  :ka        => "ཀ་"
  :kha       => "ཁ"
  :ka_kha    => "ཀ་ཁ།"
  :kha_ka_ka => "ཁ་ཀ་ཀ་"
  :mark      => "། "
  :nothing   => ""
}

// Returns choices in order, between the points 0 and 4. They needn't make a path.
pub fn graph(branches: [Branch]) -> List<Choice> {
  choices(
    branches
      .sorted_by(branch => branch.from)
      .map(
        branch => (
          branch.from,
          min(branch.from + 1 + branch.length / 2, 4),
          branch.word.text(),
          F64(branch.quarters) / 4.0,
        )
      )
  )
}

pub fn numbers(path: [Choice]) -> List<Int> { path.map(choice => Int(choice.number)) }
