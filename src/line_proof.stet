// The lemmas behind a line's claims. None of this is compiled.
part of line

proof fn never_overlaps(path: [Choice]) {
  require is_connected(path)
  claim every j in 0..path.size {
    every i in 0..j { path[i].to <= path[j].from }
  }

  if path.size > 1 { never_overlaps(path[..path.size - 1]) }
}

proof fn passes_every_confirmed(path: [Choice], choices: [Choice], end: Point) {
  require is_path(path, choices, 0, end)
  require every choice in path { is_uncontested(choice, choices) }
  claim every choice in choices {
    if choice.is_confirmed() and choice.from < end { path.has(choice) }
  }

  if path.size > 1 {
    passes_every_confirmed(path[..path.size - 1], choices, path[path.size - 1].from)
  }
}

proof fn is_on_a_reading(choice: Choice, possible: [Choice], line: Line) {
  require is_on_path(choice, possible, 0, line.end)
  require every other in possible {
    line.choices.has(other) and is_uncontested(other, line.choices)
  }

  claim line.is_possible(choice)

  prove every path: List<Choice> {
    if is_path(path, possible, 0, line.end) { is_reading(path, line.choices, line.end) }
  } by {
    passes_every_confirmed(path, line.choices, line.end)
  }
}

// ## Why choices that pass `check_fit` can be confirmed

spec fn Line.has_points_of(self, choice: Choice) -> Bool {
  (any other in @choices { other.from == choice.from })
    and any other in @choices { other.to == choice.to }
}

// The chosen choice at `i` leads to the next one. Each confirmed choice from the one before it to
// that next one leads to it or follows from it.
spec fn Line.has_room_for(self, chosen: [Choice], i: Int) -> Bool {
  choice = chosen.get(i) else return true
  (i + 1 == chosen.size or is_joined(choice.to, chosen[i + 1].from, @choices))
    and every other in @choices {
      if other.is_confirmed()
          and (i == 0 or chosen[i - 1].from <= other.from)
          and (i + 1 == chosen.size or other.from <= chosen[i + 1].from) {
        other == choice
          or is_joined(other.to, choice.from, @choices)
          or is_joined(choice.to, other.from, @choices)
      }
    }
}

spec fn is_copy_of(made: Choice, choice: Choice) -> Bool {
  made.number == choice.number and made.from == choice.from and made.to == choice.to
}

// Both are confirmed, and no confirmed choice begins between them.
spec fn are_neighbors(first: Choice, second: Choice, choices: [Choice]) -> Bool {
  first.is_confirmed()
    and second.is_confirmed()
    and first != second
    and first.from <= second.from
    and every other in choices {
      not (other.is_confirmed() and first.from < other.from < second.from)
    }
}

// Every choice is joined to both ends of the line, and each confirmed one to the next.
spec fn is_chained(choices: [Choice], end: Point) -> Bool {
  (every choice in choices {
    is_joined(0, choice.from, choices) and is_joined(choice.to, end, choices)
  })
    and every first in choices {
      every second in choices {
        if are_neighbors(first, second, choices) { is_joined(first.to, second.from, choices) }
      }
    }
}

// `after` is the line's choices once the chosen ones are confirmed, in place or as additions.
proof fn makes_room(line: Line, chosen: [Choice], after: [Choice]) {
  require every i in 0..chosen.size { line.has_room_for(chosen, i) }
  require in_order(after) and numbers_differ(after) and paths.keeps_links(line.choices, after)
  require every choice in chosen {
    any made in after { made.is_confirmed() and is_copy_of(made, choice) }
  }

  require every made in after {
    line.choices.has(made)
      or any choice in chosen { is_copy_of(made, choice) and line.has_points_of(choice) }
  }

  claim any path: List<Choice> { is_reading(path, after, line.end) }
  claim every choice in after { is_on_path(choice, after, 0, line.end) }

  prove every choice in line.choices {
    is_joined(0, choice.from, after) and is_joined(choice.to, line.end, after)
  } by {
    paths.is_joined_to_ends(choice, line.choices, line.end)

    // The choices in `after` join all the points that the line's did.
    paths.stays_joined(0, choice.from, line.choices, after)
    paths.stays_joined(choice.to, line.end, line.choices, after)
  }

  prove every first in after {
    every second in after {
      if are_neighbors(first, second, after) { is_joined(first.to, second.from, after) }
    }
  } by {
    neighbors_are_joined(first, second, line, chosen, after)
  }

  prove every choice in after { is_on_path(choice, after, 0, line.end) } by {
    paths.is_on_path_if_joined(choice, after, line.end)
  }

  takes_confirmed_up_to(line.end, after, line.end)
}

proof fn neighbors_are_joined(
  first: Choice,
  second: Choice,
  line: Line,
  chosen: [Choice],
  after: [Choice],
) {
  require every i in 0..chosen.size { line.has_room_for(chosen, i) }
  require every choice in chosen {
    any made in after { made.is_confirmed() and is_copy_of(made, choice) }
  }

  require are_neighbors(first, second, after) and first.number != second.number
  require line.choices.has(first) or any choice in chosen { is_copy_of(first, choice) }
  require line.choices.has(second) or any choice in chosen { is_copy_of(second, choice) }
  claim is_joined(first.to, second.from, line.choices)

  chosen_rise(chosen)

  // If either is chosen, `has_room_for` covers the two. Otherwise the line had a reading with both.
  if every choice in chosen {
    not is_copy_of(first, choice) and not is_copy_of(second, choice)
  } {
    prove every path: List<Choice> {
      if is_reading(path, line.choices, line.end) { is_joined(first.to, second.from, line.choices) }
    } by {
      never_overlaps(path)
      paths.is_joined_along(path, line.choices, line.end)
    }
  }
}

// No two of the chosen choices overlap.
proof fn chosen_rise(chosen: [Choice]) {
  require every i in 1..chosen.size { chosen[i - 1].to <= chosen[i].from }
  claim every j in 0..chosen.size {
    every i in 0..j { chosen[i].to <= chosen[j].from }
  }

  if chosen.size > 1 { chosen_rise(chosen[..chosen.size - 1]) }
}

// Some way from the line's beginning to `point` has every confirmed choice that begins before that.
spec fn has_way_to(point: Point, choices: [Choice]) -> Bool {
  any way: List<Choice> { is_way_to(point, way, choices) }
}

spec fn is_way_to(point: Point, way: [Choice], choices: [Choice]) -> Bool {
  paths.is_way(way, choices, 0, point) and every choice in choices {
    if choice.is_confirmed() and choice.from < point { way.has(choice) }
  }
}

// Builds that way backward from `point`, one confirmed choice at a time.
proof fn takes_confirmed_up_to(point: Point, choices: [Choice], end: Point) {
  require in_order(choices) and is_chained(choices, end) and is_joined(0, point, choices)
  require point == end or any choice in choices { choice.is_confirmed() and choice.from == point }
  claim has_way_to(point, choices)
  decreases point

  if choices.last_where(choice => choice.is_confirmed() and choice.from < point) is some(last) {
    takes_confirmed_up_to(last.from, choices, end)

    prove every before: List<Choice>, rest: List<Choice> {
      if is_way_to(last.from, before, choices) and paths.is_way(rest, choices, last.to, point) {
        has_way_to(point, choices)
      }
    } by {
      prove is_way_to(point, paths.through(before, last, rest, choices, point), choices)
    }
  }
}
