test "every score's doubt is minus its logarithm, and 0 counts as 0.00005" {
  expect of_score(certain) == 0
  for score in 0..=certain {
    expected = max(F64(score), 0.5) / 10_000.0
    expect (likelihood(of_score(score)) / expected - 1.0).abs() < 1e-14
  }
}

// Any two products that are equal can be turned into each other by such steps.
test "moving a factor from one score to another leaves the sum of their doubts the same" {
  for a in 1..=certain {
    for b in 1..=certain / a {
      expect of_score(a) + of_score(b) == of_score(a * b) + of_score(1)
    }
  }

  expect of_score(0) + of_score(2) == of_score(1) + of_score(1)
}

// The two lists have the same sums of powers up to the fifth, so their products are very close.
test "products are told apart that differ by one part in 10^19" {
  for base in 1..=certain - 22 {
    smaller = [0, 5, 6, 16, 17, 22].sum(offset => of_score(base + offset))
    greater = [1, 2, 10, 12, 20, 21].sum(offset => of_score(base + offset))
    expect greater < smaller
  }
}
