// Paths through a line's choices. Every choice leads to a higher point, so one sweep over choices
// that are in order visits each point after all those that lead to it.
part paths_spec, paths_proof

import ./choice { Choice, Point }
import ./doubt { Doubt, Total }

// Returns the choices that are on some path from `start` to `end`.
pub fn between(choices: [Choice], start: Point, end: Point) -> List<Choice> {
  proved require in_order(choices)
  claim in_order(result)
  claim if numbers_differ(choices) { numbers_differ(result) }
  claim every choice in result { choices.has(choice) }

  // Every choice that's kept is on a path.
  claim every choice in result { is_on_path(choice, result, start, end) }

  claim keeps_paths(choices, result, start, end)

  reached = points_reached_from(choices, start)
  leading = points_leading_to(choices, end)
  prove every path: List<Choice> {
    if is_path(path, choices, start, end) {
      every choice in path { reached.has(choice.from) and leading.has(choice.to) }
    }
  } by {
    spreads_back(path, leading)
  }

  kept = choices.filter(choice => reached.has(choice.from) and leading.has(choice.to))
  prove keeps_paths(choices, kept, start, end)
  prove every choice in kept { is_on_path(choice, kept, start, end) } by {
    path_through(choice, choices, reached, leading, start, end)
  }

  kept
}

pub fn points_reached_from(choices: [Choice], start: Point) -> Set<Point> {
  proved require in_order(choices)
  claim are_reached_from(start, result, choices)

  var points = Set.of([start])
  for at, choice in choices {
    invariant every i in 0..at {
      if points.has(choices[i].from) { points.has(choices[i].to) }
    }

    if points.has(choice.from) { points.add(choice.to) }
  }

  points
}

pub fn points_leading_to(choices: [Choice], end: Point) -> Set<Point> {
  proved require in_order(choices)
  claim are_leading_to(end, result, choices)

  var points = Set.of([end])
  for at, choice in reverse choices {
    invariant every i in at..choices.size {
      if points.has(choices[i].to) { points.has(choices[i].from) }
    }

    if points.has(choice.to) { points.add(choice.from) }
  }

  points
}

// The best way on from a point: the position of its first choice, and the doubt of all of it.
data Route { first: Size, doubt: Doubt }

// Returns the path from 0 to `end` that has the least doubt, if there's any path.
// A tie goes to the choice that comes first in the list.
pub fn likeliest(choices: [Choice], end: Point) -> List<Choice>? {
  proved require in_order(choices)
  claim if result is some(path) { is_path(path, choices, 0, end) }
  claim every path: List<Choice> {
    if is_path(path, choices, 0, end) { result is some(best) and is_preferred(best, path, choices) }
  }

  routes = best_routes(choices, end)
  prove every path: List<Choice> {
    if is_path(path, choices, 0, end) { routes.has(0) }
  } by {
    has_route(path, routes, end)
  }

  var path: List<Choice> = [choices[(try routes.get(0)).first]]
  while path[path.size - 1].to != end {
    invariant 0 < path.size <= path[path.size - 1].to <= end
    invariant path[path.size - 1].to == end or routes.has(path[path.size - 1].to)
    invariant total_of(path).plus(doubt_after(path[path.size - 1].to, routes, end))
      == doubt_after(0, routes, end)
    invariant every taken in path { is_taken(taken, routes, choices) }
    decreases Int(end) - path[path.size - 1].to

    route = routes.get(path[path.size - 1].to) else panic("a route leads to the end")
    path.push(choices[route.first])
  }

  prove every rival: List<Choice> {
    if is_path(rival, choices, 0, end) { is_preferred(path, rival, choices) }
  } by {
    none_is_better(rival, routes, choices, end)
  }

  path
}

// Returns the best route from each point that leads to `end`.
fn best_routes(choices: [Choice], end: Point) -> Map<Point, Route> {
  proved require in_order(choices)
  claim routes_are_sound(result, choices, end)
  claim every i in 0..choices.size { is_no_better(i, result, choices, end) }
  claim every choice in choices {
    if choice.to == end or result.has(choice.to) { result.has(choice.from) }
  }

  var routes = Map<Point, Route>()
  for at, choice in reverse choices {
    invariant routes_are_sound(routes, choices, end)
    invariant every _, route in routes { route.first >= at }
    invariant every i in at..choices.size { is_no_better(i, routes, choices, end) }
    invariant every i in at..choices.size {
      if choices[i].to == end or routes.has(choices[i].to) { routes.has(choices[i].from) }
    }

    rest = if choice.to == end { Doubt {} } else { routes.get(choice.to)?.doubt else continue }
    route = Route { first: at, doubt: choice.doubt().plus(rest) }
    if routes.get(choice.from) is some(known) and known.doubt < route.doubt { continue }
    routes[choice.from] = route
  }

  routes
}
