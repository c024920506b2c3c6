import random
import ./model
import ./samples { Branches, FewPoints, choices, crowded, graph, numbers }

test "the likeliest path isn't the one with the likeliest first choice" {
  line = choices([(0, 1, "ཀ", 0.9), (0, 2, "ཁ", 0.6), (1, 3, "ག", 0.1), (2, 3, "ང", 0.8)])
  expect likeliest(line, 3) is some(path) and numbers(path) == [2, 4]
}

test "a tie goes to the first choice" {
  line = choices([(0, 1, "ཀ", 0.5), (0, 1, "ཁ", 0.5)])
  expect likeliest(line, 1) is some(path) and numbers(path) == [1]
}

test "a tie goes to the first choice, even if the products have different factors" {
  for first in 1..=100 {
    for second in 1..=100 {
      whole = (0, 2, "ཀ"[..], F64(first * second) / 10_000.0)
      left = (0, 1, "ཁ"[..], F64(first) / 100.0)
      right = (1, 2, "ག"[..], F64(second) / 100.0)
      expect likeliest(choices([whole, left, right]), 2) is some(path) and numbers(path) == [1]
      expect likeliest(choices([left, whole, right]), 2) is some(path) and numbers(path) == [1, 3]
    }
  }
}

test "scores still count in a line whose product is too small for a float" {
  low = each(0.0, 0.0009)
  rows = List.filled_by(800, i => (i / 2, i / 2 + 1, "ཀ"[..], if i % 2 == 0 { low } else { 0.001 }))
  expect likeliest(choices(rows), 400) is some(path) and path.all(choice => choice.score == 0.001)
}

test "the path with fewer scores of 0 is likelier, however long it is" {
  (zeros, length) = (each(0, 1, 5), each(10, 2000))
  var rows = List.filled_by(length, i => (i, i + 1, "ཀ"[..], if i < zeros { 0.0 } else { 0.0001 }))
  for i in 0..=zeros {
    rows.push((i, if i < zeros { i + 1 } else { length }, "", 0.0))
  }

  line = choices(rows).sorted_by(choice => choice.from)
  expect likeliest(line, u32(length)) is some(path) and path.size == length
}

test "the likeliest path is the first of those with the greatest product" (
  branches: Branches,
  end: FewPoints,
) {
  line = graph(branches)
  expect likeliest(line, u32(end + 1)) == model.likeliest(model.all_paths(line, 0, end + 1))
}

test "in a crowded graph, the likeliest path is the first of those with the greatest product" (
  seed: u32,
) {
  var rng = random.new(seed)
  for _ in 0..20 {
    line = graph(crowded(edit rng))
    expect likeliest(line, 4) == model.likeliest(model.all_paths(line, 0, 4))
  }
}

test "between keeps just the choices on a path" (
  branches: Branches,
  start: FewPoints,
  end: FewPoints,
) {
  line = graph(branches)
  all = model.all_paths(line, start, end + 1)
  expect between(line, u32(start), u32(end + 1))
    == line.filter(choice => all.any(path => path.has(choice)))
}
