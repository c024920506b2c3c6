// The lemmas behind the claims on paths. None of this is compiled.
part of paths

// ## The choices between two points

// A set that has a path's end, and is closed under stepping back, has the whole path.
proof fn spreads_back(path: [Choice], points: Set<Point>) {
  require path.size > 0 and is_connected(path) and points.has(path[path.size - 1].to)
  require every choice in path {
    if points.has(choice.to) { points.has(choice.from) }
  }

  claim every choice in path { points.has(choice.to) }

  if path.size > 1 { spreads_back(path[1..], points) }
}

// Returns a path from `start` whose last choice is this one.
spec fn path_back(last: Choice, choices: [Choice], reached: Set<Point>, start: Point) -> [Choice] {
  require choices.has(last) and reached.has(last.from) and all_come_from(start, reached, choices)
  claim is_path(result, choices, start, last.to) and result[result.size - 1] == last
  claim result.size <= last.to
  decreases last.from

  if last.from == start { return [last] }
  before = choices.first_where(choice => choice.to == last.from and reached.has(choice.from))
    else return []
  path_back(before, choices, reached, start) + [last]
}

// Returns a path to `end` whose first choice is this one.
spec fn path_on(first: Choice, choices: [Choice], leading: Set<Point>, end: Point) -> [Choice] {
  require choices.has(first) and leading.has(first.to) and all_lead_to(end, leading, choices)
  claim is_path(result, choices, first.from, end) and result[0] == first
  claim result.size <= Int(end) - first.from
  decreases Point.max_value() - first.to

  if first.to == end { return [first] }
  next =
    choices.first_where(choice => choice.from == first.to and leading.has(choice.to)) else return []
  [first] + path_on(next, choices, leading, end)
}

proof fn path_through(
  choice: Choice,
  choices: [Choice],
  reached: Set<Point>,
  leading: Set<Point>,
  start: Point,
  end: Point,
) {
  require choices.has(choice)
  require reached.has(choice.from) and all_come_from(start, reached, choices)
  require leading.has(choice.to) and all_lead_to(end, leading, choices)
  claim is_on_path(choice, choices, start, end)

  path = path_back(choice, choices, reached, start) + path_on(choice, choices, leading, end)[1..]
  prove is_path(path, choices, start, end) and path.has(choice)
}

pub proof fn stays_on_path(
  choice: Choice,
  before: [Choice],
  after: [Choice],
  start: Point,
  end: Point,
) {
  require is_on_path(choice, before, start, end) and keeps_paths(before, after, start, end)
  claim is_on_path(choice, after, start, end)
}

// ## The likeliest path

spec fn routes_are_sound(routes: Map<Point, Route>, choices: [Choice], end: Point) -> Bool {
  every point, route in routes {
    route.first < choices.size
      and choices[route.first].from == point
      and choices[route.first].to <= end
      and 0 <= route.doubt.zeros <= Int(end) - point
      and 0 <= route.doubt.log <= (Int(end) - point) * doubt.highest_log
      and (choices[route.first].to == end or routes.has(choices[route.first].to))
      and route.doubt.total() == doubt_through(choices[route.first], routes, end)
  }
}

spec fn doubt_after(point: Point, routes: Map<Point, Route>, end: Point) -> Total {
  if point != end and routes.get(point) is some(route) {
    route.doubt.total()
  } else {
    Total { zeros: 0, log: 0 }
  }
}

spec fn doubt_through(choice: Choice, routes: Map<Point, Route>, end: Point) -> Total {
  choice.doubt().total().plus(doubt_after(choice.to, routes, end))
}

spec fn is_taken(choice: Choice, routes: Map<Point, Route>, choices: [Choice]) -> Bool {
  routes.get(choice.from) is some(route) and choices.get(route.first) == choice
}

// If the choice at `at` leads to the end, the route from its point is better, or as good and no
// later.
spec fn is_no_better(at: Int, routes: Map<Point, Route>, choices: [Choice], end: Point) -> Bool {
  choice = choices.get(at) else return true
  if choice.to != end and not routes.has(choice.to) { return true }
  route = routes.get(choice.from) else return false
  through = doubt_through(choice, routes, end)
  if route.doubt.total() == through {
    route.first <= at
  } else {
    route.doubt.total().is_at_most(through)
  }
}

proof fn has_route(path: [Choice], routes: Map<Point, Route>, end: Point) {
  require path.size > 0 and is_connected(path) and path[path.size - 1].to == end
  require every choice in path {
    if choice.to == end or routes.has(choice.to) { routes.has(choice.from) }
  }

  claim routes.has(path[0].from)

  if path.size > 1 { has_route(path[1..], routes, end) }
}

// No path to the end has less doubt than the route from its start. If it has as much, no route
// takes a later choice than it does.
proof fn none_is_better(rival: [Choice], routes: Map<Point, Route>, choices: [Choice], end: Point) {
  require rival.size > 0 and is_path(rival, choices, rival[0].from, end)
  require routes_are_sound(routes, choices, end)
  require every i in 0..choices.size { is_no_better(i, routes, choices, end) }
  claim routes.has(rival[0].from)
    and doubt_after(rival[0].from, routes, end).is_at_most(total_of(rival))
  claim if doubt_after(rival[0].from, routes, end) == total_of(rival) {
    every other in rival {
      routes.get(other.from) is some(route)
        and is_listed_first(choices[route.first], other, choices)
    }
  }

  if rival.size > 1 { none_is_better(rival[1..], routes, choices, end) }
  prove total_of(rival) == rival[0].doubt().total().plus(total_of(rival[1..]))
  if choices.find(rival[0]) is some(at) {
    prove is_no_better(at, routes, choices, end)
    prove every i in 0..=at { is_listed_first(choices[i], rival[0], choices) }
  }
}

// ## Leading a path through another choice

// Every choice is still there, unless `chosen` has the same points and has taken its place.
pub spec fn stands_in(chosen: Choice, before: [Choice], after: [Choice]) -> Bool {
  after.has(chosen) and every choice in before {
    after.has(choice) or (choice.from == chosen.from and choice.to == chosen.to)
  }
}

// Returns a complete path through `chosen`. It keeps the old path's choices that lead to that one
// or follow from it.
pub spec fn detour(
  path: [Choice],
  chosen: Choice,
  before: [Choice],
  after: [Choice],
  leading: Set<Point>,
  reached: Set<Point>,
  end: Point,
) -> [Choice] {
  require is_path(path, before, 0, end) and stands_in(chosen, before, after)
  require leading.has(0) and all_lead_to(chosen.from, leading, before)
  require reached.has(end) and all_come_from(chosen.to, reached, before)
  claim is_path(result, after, 0, end) and result.has(chosen) and result.size <= end
  claim every choice in path {
    if after.has(choice) and (leading.has(choice.to) or reached.has(choice.from)) {
      result.has(choice)
    }
  }

  first = way_in(path, before, leading, chosen.from)
  last = way_out(path, before, reached, chosen.to, end)
  rerouted(first + [chosen] + last, chosen, before, after, end)
}

// This is a path, or else no choices at all, from a point to itself.
spec fn is_way(path: [Choice], choices: [Choice], start: Point, end: Point) -> Bool {
  if path.size == 0 { start == end } else { is_path(path, choices, start, end) }
}

// Follows a path for as long as it can still lead to `point`, and then turns off to there.
spec fn way_in(path: [Choice], choices: [Choice], leading: Set<Point>, point: Point) -> [Choice] {
  require path.size == 0 or is_path(path, choices, 0, path[path.size - 1].to)
  require leading.has(0) and all_lead_to(point, leading, choices)
  claim is_way(result, choices, 0, point)
  claim every choice in path {
    if leading.has(choice.to) { result.has(choice) }
  }

  decreases path.size

  turn = path.last()?.to else 0
  if not leading.has(turn) {
    return way_in(path[..path.size - 1], choices, leading, point)
  }

  if turn == point { return path }
  next =
    choices.first_where(choice => choice.from == turn and leading.has(choice.to)) else return []
  path + path_on(next, choices, leading, point)
}

// Goes from `point` to join a path as early as it can, and then follows that to its end.
spec fn way_out(
  path: [Choice],
  choices: [Choice],
  reached: Set<Point>,
  point: Point,
  end: Point,
) -> [Choice] {
  require path.size == 0 or is_path(path, choices, path[0].from, end)
  require reached.has(end) and all_come_from(point, reached, choices)
  claim is_way(result, choices, point, end)
  claim every choice in path {
    if reached.has(choice.from) { result.has(choice) }
  }

  decreases path.size

  turn = path.first()?.from else end
  if not reached.has(turn) { return way_out(path[1..], choices, reached, point, end) }
  if turn == point { return path }
  last =
    choices.first_where(choice => choice.to == turn and reached.has(choice.from)) else return []
  path_back(last, choices, reached, point) + path
}

// Returns the path with `chosen` in place of any choice that has gone.
spec fn rerouted(
  path: [Choice],
  chosen: Choice,
  before: [Choice],
  after: [Choice],
  end: Point,
) -> [Choice] {
  require is_path(path, before + [chosen], 0, end) and stands_in(chosen, before, after)
  claim is_path(result, after, 0, end) and result.size <= end
  claim every choice in path {
    if after.has(choice) { result.has(choice) }
  }

  proof is_short(path)

  path.map(choice => if after.has(choice) { choice } else { chosen })
}

proof fn is_short(path: [Choice]) {
  require path.size > 0 and is_connected(path)
  claim path.size <= path[path.size - 1].to

  if path.size > 1 { is_short(path[..path.size - 1]) }
}

pub proof fn stays_on_rerouted_path(
  choice: Choice,
  chosen: Choice,
  before: [Choice],
  after: [Choice],
  end: Point,
) {
  require is_on_path(choice, before, 0, end) and stands_in(chosen, before, after)
  claim if after.has(choice) { is_on_path(choice, after, 0, end) }

  prove every path: List<Choice> {
    if is_path(path, before, 0, end) and path.has(choice) and after.has(choice) {
      is_on_path(choice, after, 0, end)
    }
  } by {
    prove is_path(rerouted(path, chosen, before, after, end), after, 0, end)
  }
}

// A line's beginning leads to each of its choices, and each of those leads to its end.
pub proof fn spreads_to_ends(
  choice: Choice,
  choices: [Choice],
  leading: Set<Point>,
  reached: Set<Point>,
  end: Point,
) {
  require is_on_path(choice, choices, 0, end)
  require every other in choices {
    (if leading.has(other.to) { leading.has(other.from) })
      and if reached.has(other.from) { reached.has(other.to) }
  }

  claim if leading.has(choice.from) { leading.has(0) }
  claim if reached.has(choice.to) { reached.has(end) }

  prove every path: List<Choice> {
    if is_path(path, choices, 0, end) and path.has(choice) {
      (if leading.has(choice.from) { leading.has(0) })
        and if reached.has(choice.to) { reached.has(end) }
    }
  } by {
    spreads_along(path, leading, reached)
  }
}

proof fn spreads_along(path: [Choice], leading: Set<Point>, reached: Set<Point>) {
  require path.size > 0 and is_connected(path)
  require every choice in path {
    (if leading.has(choice.to) { leading.has(choice.from) })
      and if reached.has(choice.from) { reached.has(choice.to) }
  }

  claim every choice in path {
    (if leading.has(choice.from) { leading.has(path[0].from) })
      and if reached.has(choice.to) { reached.has(path[path.size - 1].to) }
  }

  if path.size > 1 {
    spreads_along(path[1..], leading, reached)
    spreads_along(path[..path.size - 1], leading, reached)
  }
}
