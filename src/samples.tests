// Short ways for tests to write their data.
import ./choice { Area, Choice, nearest_score }
import ./label { Label }

pub fn label(text: Str) -> Label { Label.read(text) else panic("a test's label is printable") }

// Numbers the rows from 1. Each is (from, to, text, score), and each point is ten pixels wide.
pub fn choices(rows: [(Int, Int, Str, F64)]) -> List<Choice> {
  List.filled_by(rows.size, i => {
    (from, to, text, score) = rows[i]
    Choice {
      number: u32(i + 1),
      from: u32(from),
      to: u32(to),
      text: label(text),
      score: nearest_score(score) else panic("a test's score is from 0 to 1"),
      area: Area { left: u32(from * 10), top: 0, right: u32(to * 10), bottom: 8 },
    }
  })
}
