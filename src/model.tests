// A slow and obvious model, which lists every path. It calls none of the program's logic.
import ./choice { Choice }

pub fn all_paths(choices: [Choice], start: Int, end: Int) -> List<List<Choice>> {
  if start == end { return [[]] }
  var paths = List<List<Choice>>()
  for choice in choices {
    if choice.from != start { continue }
    for rest in all_paths(choices, choice.to, end) {
      var path: List<Choice> = [choice]
      paths.push(path + rest)
    }
  }

  paths
}

// Multiplies the scores of the choices that aren't confirmed.
pub fn likelihood(path: [Choice]) -> F64 {
  var product = 1.0
  for choice in path {
    if choice.confirmed_by is none {
      product *= max(F64(choice.score?.units else 0), 0.5) / 10_000.0
    }
  }

  product
}

// The program adds logarithms where the model multiplies, so their last digits can differ.
pub fn is_at_least(a: F64, b: F64) -> Bool { a >= b * (1.0 - 1e-12) }

// Returns the complete paths that have every confirmed choice.
pub fn readings(choices: [Choice]) -> List<List<Choice>> {
  end = choices.map(choice => Int(choice.to)).max() else return []
  all_paths(choices, 0, end)
    .filter(path => choices.all(choice => choice.confirmed_by is none or path.has(choice)))
}
