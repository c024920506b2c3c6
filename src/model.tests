// A slow and obvious model, which lists every path. It calls none of the program's logic.
import big
import ./choice { Choice }

pub fn all_paths(choices: [Choice], start: Int, end: Int) -> List<List<Choice>> {
  if start == end { return [[]] }
  var paths = List<List<Choice>>()
  for choice in choices {
    if choice.from != start { continue }
    for rest in all_paths(choices, choice.to, end) {
      var path: List<Choice> = [choice]
      paths.push(path + rest)
    }
  }

  paths
}

// Returns -1, 0 or 1 as the first path is less likely than the second, as likely, or likelier.
// Nothing is rounded.
pub fn compare_likelihoods(first: [Choice], second: [Choice]) -> Int {
  (ours, theirs) = (scores(first), scores(second))
  more_zeros = ours.count(score => score == 0) - theirs.count(score => score == 0)
  if more_zeros != 0 { return -more_zeros.sign() }
  factors = max(ours.size, theirs.size)
  product(ours, factors).compare(product(theirs, factors))
}

// Returns the unconfirmed choices' scores, in ten-thousandths.
fn scores(path: [Choice]) -> List<Int> {
  path.filter(choice => choice.confirmed_by is none).map(choice => choice.score?.units else 0)
}

// Multiplies the scores that aren't 0, with scores of 1 to make up the number of factors.
fn product(all: [Int], factors: Size) -> big.Integer {
  others = all.filter(score => score > 0)
  var total = big.Integer.from_int(10_000).pow(factors - others.size)
  for score in others { total = total.mul_int(score) }
  total
}

// Of equally likely paths this returns the first, and `all_paths` lists the earlier choice first.
pub fn likeliest(paths: [List<Choice>]) -> List<Choice>? {
  paths.first_where(path => paths.all(other => compare_likelihoods(path, other) >= 0))
}

// Returns the complete paths that have every confirmed choice.
pub fn readings(choices: [Choice]) -> List<List<Choice>> {
  end = choices.map(choice => Int(choice.to)).max() else return []
  all_paths(choices, 0, end)
    .filter(path => choices.all(choice => choice.confirmed_by is none or path.has(choice)))
}
