// The lemmas behind a line's claims. None of this is compiled.
part of line

proof fn never_overlaps(path: [Choice]) {
  require is_connected(path)
  claim every j in 0..path.size {
    every i in 0..j { path[i].to <= path[j].from }
  }

  if path.size > 1 { never_overlaps(path[..path.size - 1]) }
}

proof fn passes_every_confirmed(path: [Choice], choices: [Choice], end: Point) {
  require is_path(path, choices, 0, end)
  require every choice in path { is_uncontested(choice, choices) }
  claim every choice in choices {
    if choice.is_confirmed() and choice.from < end { path.has(choice) }
  }

  if path.size > 1 {
    passes_every_confirmed(path[..path.size - 1], choices, path[path.size - 1].from)
  }
}

proof fn is_on_a_reading(choice: Choice, possible: [Choice], line: Line) {
  require is_on_path(choice, possible, 0, line.end)
  require every other in possible {
    line.choices.has(other) and is_uncontested(other, line.choices)
  }

  claim line.is_possible(choice)

  prove every path: List<Choice> {
    if is_path(path, possible, 0, line.end) { is_reading(path, line.choices, line.end) }
  } by {
    passes_every_confirmed(path, line.choices, line.end)
  }
}

// A line can take a newly confirmed choice, as an addition or in place of one with the same points,
// if each confirmed choice leads to that one or follows from it.
proof fn makes_room(
  line: Line,
  chosen: Choice,
  after: [Choice],
  leading: Set<Point>,
  reached: Set<Point>,
) {
  require line.has_points_of(chosen)
  require paths.are_leading_to(chosen.from, leading, line.choices)
  require paths.are_reached_from(chosen.to, reached, line.choices)
  require every choice in line.choices {
    if choice.is_confirmed() { leading.has(choice.to) or reached.has(choice.from) }
  }

  require paths.stands_in(chosen, line.choices, after)
  require every choice in after { choice == chosen or line.choices.has(choice) }
  claim any path: List<Choice> { is_reading(path, after, line.end) }
  claim every choice in after { is_on_path(choice, after, 0, line.end) }

  prove every choice in line.choices {
    (if choice.from == chosen.from { leading.has(0) })
      and if choice.to == chosen.to { reached.has(line.end) }
  } by {
    paths.spreads_to_ends(choice, line.choices, leading, reached, line.end)
  }

  prove every reading: List<Choice> {
    if is_reading(reading, line.choices, line.end) {
      any path: List<Choice> { is_reading(path, after, line.end) and path.has(chosen) }
    }
  } by {
    detour = paths.detour(reading, chosen, line.choices, after, leading, reached, line.end)
    prove is_reading(detour, after, line.end) and detour.has(chosen)
  }

  prove is_on_path(chosen, after, 0, line.end)
  prove every choice in line.choices {
    if after.has(choice) { is_on_path(choice, after, 0, line.end) }
  } by {
    paths.stays_on_rerouted_path(choice, chosen, line.choices, after, line.end)
  }
}
