test "every score's doubt is minus its logarithm" {
  expect of_score(certain) == Doubt {}
  for score in 1..=certain {
    expected = F64(score) / 10_000.0
    expect (of_score(score).likelihood() / expected - 1.0).abs() < 1e-14
  }
}

test "a score of 0 makes the product 0, but doesn't hide the other scores" {
  zero = of_score(0)
  expect zero.likelihood() == 0.0
  expect zero.plus(of_score(2)) < zero.plus(of_score(1)) < zero.plus(zero)
}

// Any two products that are equal can be turned into each other by such steps.
test "moving a factor from one score to another leaves the sum of their doubts the same" {
  for a in 1..=certain {
    for b in 1..=certain / a {
      expect of_score(a).plus(of_score(b)) == of_score(a * b).plus(of_score(1))
    }
  }
}

// The two lists have the same sums of powers up to the fifth, so their products are very close.
test "products are told apart that differ by one part in 10^19" {
  for base in 1..=certain - 22 {
    smaller = [0, 5, 6, 16, 17, 22].sum(offset => of_score(base + offset).log)
    greater = [1, 2, 10, 12, 20, 21].sum(offset => of_score(base + offset).log)
    expect greater < smaller
  }
}
