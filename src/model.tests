// A slow and obvious model, which lists every path. It calls none of the program's logic.
import big
import ./choice { Choice }

pub fn all_paths(choices: [Choice], start: Int, end: Int) -> List<List<Choice>> {
  if start == end { return [[]] }
  var paths = List<List<Choice>>()
  for choice in choices {
    if choice.from != start { continue }
    for rest in all_paths(choices, choice.to, end) {
      var path: List<Choice> = [choice]
      paths.push(path + rest)
    }
  }

  paths
}

// Returns -1, 0 or 1 as the product of the first path's scores is less than, equal to or more than
// the second's. Nothing is rounded.
pub fn compare_likelihoods(first: [Choice], second: [Choice]) -> Int {
  factors = max(first.size, second.size)
  product(first, factors).compare(product(second, factors))
}

// Multiplies the scores in twenty-thousandths, with scores of 1 to make up the number of factors.
fn product(path: [Choice], factors: Size) -> big.Integer {
  var total = big.Integer.from_int(20_000).pow(factors - path.size)
  for choice in path {
    given = max(2 * (choice.score?.units else 0), 1)
    total = total.mul_int(if choice.confirmed_by is none { given } else { 20_000 })
  }

  total
}

// Of equally likely paths this returns the first, and `all_paths` lists the earlier choice first.
pub fn likeliest(paths: [List<Choice>]) -> List<Choice>? {
  paths.first_where(path => paths.all(other => compare_likelihoods(path, other) >= 0))
}

// Returns the complete paths that have every confirmed choice.
pub fn readings(choices: [Choice]) -> List<List<Choice>> {
  end = choices.map(choice => Int(choice.to)).max() else return []
  all_paths(choices, 0, end)
    .filter(path => choices.all(choice => choice.confirmed_by is none or path.has(choice)))
}
