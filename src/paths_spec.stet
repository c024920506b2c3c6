// What a path is, and which of two is preferred. Claims are in these terms, and none of this is
// compiled.
part of paths

pub spec fn in_order(choices: [Choice]) -> Bool {
  every i in 0..choices.size {
    every j in i..choices.size { choices[i].from <= choices[j].from }
  }
}

pub spec fn numbers_differ(choices: [Choice]) -> Bool {
  choices.all_distinct(choice => choice.number)
}

// Each choice begins where the one before it ends.
pub spec fn is_connected(path: [Choice]) -> Bool {
  every i in 1..path.size { path[i - 1].to == path[i].from }
}

// The path leads from `start` to `end`, and uses only these choices.
pub spec fn is_path(path: [Choice], choices: [Choice], start: Point, end: Point) -> Bool {
  path.size > 0
    and path[0].from == start
    and path[path.size - 1].to == end
    and is_connected(path)
    and every choice in path { choices.has(choice) }
}

pub spec fn is_on_path(choice: Choice, choices: [Choice], start: Point, end: Point) -> Bool {
  opaque
  any path: List<Choice> { is_path(path, choices, start, end) and path.has(choice) }
}

// This is a path, or else no choices at all, from a point to itself.
pub spec fn is_way(way: [Choice], choices: [Choice], start: Point, end: Point) -> Bool {
  if way.size == 0 { start == end } else { is_path(way, choices, start, end) }
}

pub spec fn is_joined(start: Point, end: Point, choices: [Choice]) -> Bool {
  opaque
  start <= end and any way: List<Choice> { is_way(way, choices, start, end) }
}

// No path from `start` to `end` is lost.
pub spec fn keeps_paths(before: [Choice], after: [Choice], start: Point, end: Point) -> Bool {
  every path: List<Choice> {
    if is_path(path, before, start, end) { is_path(path, after, start, end) }
  }
}

pub spec fn total_of(path: [Choice]) -> Total {
  Total {
    zeros: path.count(choice => choice.is_zero()),
    log: path.sum(choice => choice.doubt().log),
  }
}

pub spec fn is_listed_first(first: Choice, second: Choice, choices: [Choice]) -> Bool {
  opaque
  choices.first_where(choice => choice == first or choice == second) == first
}

// The path has less doubt than its rival. Or it has as much, and takes the earlier choice wherever
// the two part.
pub spec fn is_preferred(path: [Choice], rival: [Choice], choices: [Choice]) -> Bool {
  if total_of(path) != total_of(rival) { return total_of(path).is_at_most(total_of(rival)) }
  every taken in path {
    every other in rival {
      taken.from != other.from or is_listed_first(taken, other, choices)
    }
  }
}

pub spec fn are_reached_from(start: Point, points: Set<Point>, choices: [Choice]) -> Bool {
  points.has(start) and all_come_from(start, points, choices) and every choice in choices {
    if points.has(choice.from) { points.has(choice.to) }
  }
}

pub spec fn are_leading_to(end: Point, points: Set<Point>, choices: [Choice]) -> Bool {
  points.has(end) and all_lead_to(end, points, choices) and every choice in choices {
    if points.has(choice.to) { points.has(choice.from) }
  }
}

spec fn all_come_from(start: Point, points: Set<Point>, choices: [Choice]) -> Bool {
  every point in points {
    point == start or any choice in choices { choice.to == point and points.has(choice.from) }
  }
}

spec fn all_lead_to(end: Point, points: Set<Point>, choices: [Choice]) -> Bool {
  every point in points {
    point == end or any choice in choices { choice.from == point and points.has(choice.to) }
  }
}
