// The lemmas behind the claims on paths. None of this is compiled.
part of paths

// ## The choices between two points

// A set that has a path's end, and is closed under stepping back, has the whole path.
proof fn spreads_back(path: [Choice], points: Set<Point>) {
  require path.size > 0 and is_connected(path) and points.has(path[path.size - 1].to)
  require every choice in path {
    if points.has(choice.to) { points.has(choice.from) }
  }

  claim every choice in path { points.has(choice.to) }

  if path.size > 1 { spreads_back(path[1..], points) }
}

// Returns a path from `start` whose last choice is this one.
spec fn path_back(last: Choice, choices: [Choice], reached: Set<Point>, start: Point) -> [Choice] {
  require choices.has(last) and reached.has(last.from) and all_come_from(start, reached, choices)
  claim is_path(result, choices, start, last.to) and result[result.size - 1] == last
  claim result.size <= last.to
  decreases last.from

  if last.from == start { return [last] }
  before = choices.first_where(choice => choice.to == last.from and reached.has(choice.from))
    else return []
  path_back(before, choices, reached, start) + [last]
}

// Returns a path to `end` whose first choice is this one.
spec fn path_on(first: Choice, choices: [Choice], leading: Set<Point>, end: Point) -> [Choice] {
  require choices.has(first) and leading.has(first.to) and all_lead_to(end, leading, choices)
  claim is_path(result, choices, first.from, end) and result[0] == first
  claim result.size <= Int(end) - first.from
  decreases Point.max_value() - first.to

  if first.to == end { return [first] }
  next =
    choices.first_where(choice => choice.from == first.to and leading.has(choice.to)) else return []
  [first] + path_on(next, choices, leading, end)
}

proof fn path_through(
  choice: Choice,
  choices: [Choice],
  reached: Set<Point>,
  leading: Set<Point>,
  start: Point,
  end: Point,
) {
  require choices.has(choice)
  require reached.has(choice.from) and all_come_from(start, reached, choices)
  require leading.has(choice.to) and all_lead_to(end, leading, choices)
  claim is_on_path(choice, choices, start, end)

  path = path_back(choice, choices, reached, start) + path_on(choice, choices, leading, end)[1..]
  prove is_path(path, choices, start, end) and path.has(choice)
}

pub proof fn stays_on_path(
  choice: Choice,
  before: [Choice],
  after: [Choice],
  start: Point,
  end: Point,
) {
  require is_on_path(choice, before, start, end) and keeps_paths(before, after, start, end)
  claim is_on_path(choice, after, start, end)
}

// ## The likeliest path

spec fn routes_are_sound(routes: Map<Point, Route>, choices: [Choice], end: Point) -> Bool {
  every point, route in routes {
    route.first < choices.size
      and choices[route.first].from == point
      and choices[route.first].to <= end
      and 0 <= route.doubt.zeros <= Int(end) - point
      and 0 <= route.doubt.log <= (Int(end) - point) * doubt.highest_log
      and (choices[route.first].to == end or routes.has(choices[route.first].to))
      and route.doubt.total() == doubt_through(choices[route.first], routes, end)
  }
}

spec fn doubt_after(point: Point, routes: Map<Point, Route>, end: Point) -> Total {
  if point != end and routes.get(point) is some(route) {
    route.doubt.total()
  } else {
    Total { zeros: 0, log: 0 }
  }
}

spec fn doubt_through(choice: Choice, routes: Map<Point, Route>, end: Point) -> Total {
  choice.doubt().total().plus(doubt_after(choice.to, routes, end))
}

spec fn is_taken(choice: Choice, routes: Map<Point, Route>, choices: [Choice]) -> Bool {
  routes.get(choice.from) is some(route) and choices.get(route.first) == choice
}

// If the choice at `at` leads to the end, the route from its point is better, or as good and no
// later.
spec fn is_no_better(at: Int, routes: Map<Point, Route>, choices: [Choice], end: Point) -> Bool {
  choice = choices.get(at) else return true
  if choice.to != end and not routes.has(choice.to) { return true }
  route = routes.get(choice.from) else return false
  through = doubt_through(choice, routes, end)
  if route.doubt.total() == through {
    route.first <= at
  } else {
    route.doubt.total().is_at_most(through)
  }
}

proof fn has_route(path: [Choice], routes: Map<Point, Route>, end: Point) {
  require path.size > 0 and is_connected(path) and path[path.size - 1].to == end
  require every choice in path {
    if choice.to == end or routes.has(choice.to) { routes.has(choice.from) }
  }

  claim routes.has(path[0].from)

  if path.size > 1 { has_route(path[1..], routes, end) }
}

// No path to the end has less doubt than the route from its start. If it has as much, no route
// takes a later choice than it does.
proof fn none_is_better(rival: [Choice], routes: Map<Point, Route>, choices: [Choice], end: Point) {
  require rival.size > 0 and is_path(rival, choices, rival[0].from, end)
  require routes_are_sound(routes, choices, end)
  require every i in 0..choices.size { is_no_better(i, routes, choices, end) }
  claim routes.has(rival[0].from)
    and doubt_after(rival[0].from, routes, end).is_at_most(total_of(rival))
  claim if doubt_after(rival[0].from, routes, end) == total_of(rival) {
    every other in rival {
      routes.get(other.from) is some(route)
        and is_listed_first(choices[route.first], other, choices)
    }
  }

  if rival.size > 1 { none_is_better(rival[1..], routes, choices, end) }
  prove total_of(rival) == rival[0].doubt().total().plus(total_of(rival[1..]))
  if choices.find(rival[0]) is some(at) {
    prove is_no_better(at, routes, choices, end)
    prove every i in 0..=at { is_listed_first(choices[i], rival[0], choices) }
  }
}

// ## Points that are joined

// What the two sweeps find around a choice is joined to it, in any list that has what they swept.
pub proof fn are_joined(
  choice: Choice,
  leading: Set<Point>,
  reached: Set<Point>,
  swept: [Choice],
  choices: [Choice],
) {
  require all_lead_to(choice.from, leading, swept) and all_come_from(choice.to, reached, swept)
  require every other in swept { choices.has(other) }
  claim every point in leading { is_joined(point, choice.from, choices) }
  claim every point in reached { is_joined(choice.to, point, choices) }

  prove every point in leading { is_joined(point, choice.from, choices) } by {
    if point == choice.from {
      joins([], choices, point, point)
    } else if swept.first_where(other => other.from == point and leading.has(other.to))
        is some(first) {
      joins(path_on(first, swept, leading, choice.from), choices, point, choice.from)
    }
  }

  prove every point in reached { is_joined(choice.to, point, choices) } by {
    if point == choice.to {
      joins([], choices, point, point)
    } else if swept.first_where(other => other.to == point and reached.has(other.from))
        is some(last) {
      joins(path_back(last, swept, reached, choice.to), choices, choice.to, point)
    }
  }
}

proof fn joins(way: [Choice], choices: [Choice], start: Point, end: Point) {
  require is_way(way, choices, start, end)
  claim is_joined(start, end, choices)

  if way.size > 0 { is_short(way) }
}

// So a proof's path fits in a List.
proof fn is_short(path: [Choice]) {
  require path.size > 0 and is_connected(path)
  claim path.size <= Int(path[path.size - 1].to) - path[0].from

  if path.size > 1 { is_short(path[..path.size - 1]) }
}

// A complete path joins each of its choices to both ends, and to each later one.
pub proof fn is_joined_along(path: [Choice], choices: [Choice], end: Point) {
  require is_path(path, choices, 0, end)
  claim every choice in path {
    is_joined(0, choice.from, choices) and is_joined(choice.to, end, choices)
  }

  claim every j in 0..path.size {
    every i in 0..j { is_joined(path[i].to, path[j].from, choices) }
  }

  prove every i in 0..path.size {
    is_joined(0, path[i].from, choices) and is_joined(path[i].to, end, choices)
  } by {
    joins(path[..i], choices, 0, path[i].from)
    joins(path[i + 1..], choices, path[i].to, end)
  }

  prove every j in 0..path.size {
    every i in 0..j { is_joined(path[i].to, path[j].from, choices) }
  } by {
    joins(path[i + 1..j], choices, path[i].to, path[j].from)
  }
}

pub proof fn is_joined_to_ends(choice: Choice, choices: [Choice], end: Point) {
  require is_on_path(choice, choices, 0, end)
  claim is_joined(0, choice.from, choices) and is_joined(choice.to, end, choices)

  prove every path: List<Choice> {
    if is_path(path, choices, 0, end) and path.has(choice) {
      is_joined(0, choice.from, choices) and is_joined(choice.to, end, choices)
    }
  } by {
    is_joined_along(path, choices, end)
  }
}

// Returns the path from 0 that takes one way to a choice, and another on from it.
pub spec fn through(
  before: [Choice],
  choice: Choice,
  rest: [Choice],
  choices: [Choice],
  end: Point,
) -> [Choice] {
  require is_way(before, choices, 0, choice.from) and is_way(rest, choices, choice.to, end)
  require choices.has(choice)
  claim is_path(result, choices, 0, end) and result.size <= end
  claim result.has(choice) and every other in before { result.has(other) }

  proof is_short(before + [choice] + rest)

  before + [choice] + rest
}

pub proof fn is_on_path_if_joined(choice: Choice, choices: [Choice], end: Point) {
  require choices.has(choice)
  require is_joined(0, choice.from, choices) and is_joined(choice.to, end, choices)
  claim is_on_path(choice, choices, 0, end)

  prove every before: List<Choice>, rest: List<Choice> {
    if is_way(before, choices, 0, choice.from) and is_way(rest, choices, choice.to, end) {
      is_on_path(choice, choices, 0, end)
    }
  } by {
    prove is_path(through(before, choice, rest, choices, end), choices, 0, end)
  }
}

// Wherever a choice led from one point to another, one still does.
pub spec fn keeps_links(before: [Choice], after: [Choice]) -> Bool {
  every choice in before {
    any other in after { other.from == choice.from and other.to == choice.to }
  }
}

pub proof fn stays_joined(start: Point, end: Point, before: [Choice], after: [Choice]) {
  require is_joined(start, end, before) and keeps_links(before, after)
  claim is_joined(start, end, after)

  prove every way: List<Choice> {
    if is_way(way, before, start, end) { is_joined(start, end, after) }
  } by {
    joins(way.map(choice => stand_in(choice, after)), after, start, end)
  }
}

spec fn stand_in(choice: Choice, after: [Choice]) -> Choice {
  after.first_where(other => other.from == choice.from and other.to == choice.to) else choice
}
