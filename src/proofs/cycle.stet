// Restates the robot's progress in terms of a Route, where it can be followed by induction.
part of cycle

spec fn is_entered(route: Route, now: Progress) -> Bool {
  match route {
    :start => true
    :end(_) => false
    :line(wire) => now.reached.has(wire)
    :series(upper, _, _) | :exits(upper, _) => is_entered(upper, now)
    :beside(left, right) => is_entered(left, now) or is_entered(right, now)
  }
}

spec fn is_choice(nodes: [Node], route: Route) -> Bool {
  kind_at(nodes, top(nodes, route)) is some(:choice)
}

spec fn is_finished(nodes: [Node], route: Route, now: Progress) -> Bool {
  match route {
    :start | :end(_) | :line(_) => is_entered(route, now)
    :series(_, _, lower) | :exits(lower, _) => is_finished(nodes, lower, now)
    :beside(left, right) => if is_choice(nodes, route) {
      is_finished(nodes, left, now) or is_finished(nodes, right, now)
    } else {
      is_finished(nodes, left, now) and is_finished(nodes, right, now)
    }
  }
}

// This is `is_possible`, for a route.
spec fn is_orderly(nodes: [Node], route: Route, now: Progress) -> Bool {
  match route {
    :start | :end(_) | :line(_) => true
    :series(upper, _, lower) | :exits(upper, lower) => is_orderly(nodes, upper, now)
      and is_orderly(nodes, lower, now)
      and (is_finished(nodes, upper, now) or not is_entered(lower, now))
    :beside(left, right) => is_orderly(nodes, left, now)
      and is_orderly(nodes, right, now)
      and if is_choice(nodes, route) {
        not (is_entered(left, now) and is_entered(right, now))
      } else {
        is_entered(left, now) == is_entered(right, now)
      }
  }
}

// The route has nothing twice, and has all the lines of each node that it goes through.
spec fn is_self_contained(nodes: [Node], route: Route) -> Bool {
  is_wired(nodes)
    and is_drawn(nodes, route)
    and (every at in 0..nodes.size { times_through(route, at) <= 1 })
    and (every wire: Wire { times_along(route, wire) <= 1 })
    and every wire: Wire {
      if times_through(route, top_of(nodes, wire)) > 0
          or times_through(route, bottom_of(nodes, wire)) > 0 {
        times_along(route, wire) > 0
      }
    }
}

proof fn lies_between_its_ends(nodes: [Node], route: Route) {
  require is_drawn(nodes, route)

  spec (from, to) = (top(nodes, route), bottom(nodes, route))
  claim every at in -1..nodes.size + 1 {
    if times_through(route, at) > 0 { from < at < to }
  }

  claim every wire: Wire {
    (upper, lower) = (top_of(nodes, wire), bottom_of(nodes, wire))
    if times_along(route, wire) > 0 {
      0 <= upper < lower
        and (upper == from or times_through(route, upper) > 0)
        and (lower == to or times_through(route, lower) > 0)
    }
  }

  claim if from >= 0 and to < nodes.size {
    any wire in nodes[from].below() { times_along(route, wire) > 0 }
  }

  if route is :series(one, _, other) | :beside(one, other) {
    lies_between_its_ends(nodes, one)
    lies_between_its_ends(nodes, other)
  }
}

proof fn wires_know_their_ends(nodes: [Node], at: Int) {
  require is_wired(nodes), 0 <= at < nodes.size
  claim every wire: Wire {
    nodes[at].above().has(wire) == (bottom_of(nodes, wire) == at)
  }

  claim every wire: Wire { nodes[at].below().has(wire) == (top_of(nodes, wire) == at) }
}

proof fn whole_is_self_contained(nodes: [Node], route: Route) {
  require is_wired(nodes), is_whole_chart(nodes, route)
  claim is_self_contained(nodes, route)

  lies_between_its_ends(nodes, route)
}

proof fn parts_are_self_contained(nodes: [Node], route: Route) {
  require is_self_contained(nodes, route)
  claim if route is :series(one, _, other) | :beside(one, other) {
    is_self_contained(nodes, one) and is_self_contained(nodes, other)
  }

  if route is :series(one, _, other) | :beside(one, other) {
    lies_between_its_ends(nodes, one)
    lies_between_its_ends(nodes, other)
  }
}

proof fn entered_by_first_wires(nodes: [Node], route: Route, now: Progress) {
  require is_wired(nodes), is_drawn(nodes, route), top(nodes, route) >= 0
  claim is_entered(route, now) == any wire in nodes[top(nodes, route)].below() {
    times_along(route, wire) > 0 and now.reached.has(wire)
  }

  if route is :series(upper, _, lower) {
    entered_by_first_wires(nodes, upper, now)
    lies_between_its_ends(nodes, lower)
  }

  if route is :beside(left, right) {
    entered_by_first_wires(nodes, left, now)
    entered_by_first_wires(nodes, right, now)
  }
}

proof fn finished_by_last_wires(nodes: [Node], route: Route, now: Progress) {
  require is_wired(nodes), is_drawn(nodes, route), bottom(nodes, route) < nodes.size

  spec node = nodes[bottom(nodes, route)]
  claim is_finished(nodes, route, now)
    == if is_single_bar(node) {
      any wire in node.above() { times_along(route, wire) > 0 and now.reached.has(wire) }
    } else {
      every wire in node.above() { times_along(route, wire) == 0 or now.reached.has(wire) }
    }

  if route is :series(upper, _, lower) {
    finished_by_last_wires(nodes, lower, now)
    lies_between_its_ends(nodes, upper)
  }

  if route is :beside(left, right) {
    finished_by_last_wires(nodes, left, now)
    finished_by_last_wires(nodes, right, now)
  }
}

// The node in the middle of a series has just the lines that end one part and begin the other.
proof fn at_the_joint(nodes: [Node], upper: Route, at: Int, lower: Route, now: Progress) {
  require is_self_contained(nodes, :series(upper, at, lower))
  claim 0 <= at < nodes.size
  claim every wire in nodes[at].above() { times_along(upper, wire) > 0 }
  claim every wire in nodes[at].below() { times_along(lower, wire) > 0 }
  claim is_finished(nodes, upper, now) == is_ready(nodes[at], now)
  claim is_entered(lower, now) == now.has_any(nodes[at].below())

  lies_between_its_ends(nodes, upper)
  lies_between_its_ends(nodes, lower)
  finished_by_last_wires(nodes, upper, now)
  entered_by_first_wires(nodes, lower, now)
}

// The node at the route's top is obeyed, as far as this route's lines go.
spec fn starts_well(nodes: [Node], route: Route, now: Progress) -> Bool {
  node = nodes.get(top(nodes, route)) else return true
  every one in node.below() {
    every other in node.below() {
      if times_along(route, one) > 0 and times_along(route, other) > 0 and now.reached.has(one) {
        if is_single_bar(node) {
          one == other or not now.reached.has(other)
        } else {
          now.reached.has(other)
        }
      }
    }
  }
}

spec fn is_obeyed_inside(nodes: [Node], route: Route, now: Progress) -> Bool {
  every at, node in nodes {
    if times_through(route, at) > 0 { is_obeyed(node, now) }
  }
}

proof fn orderly_is_obeyed(nodes: [Node], route: Route, now: Progress) {
  require is_self_contained(nodes, route)
  claim is_orderly(nodes, route, now)
    == (starts_well(nodes, route, now) and is_obeyed_inside(nodes, route, now))

  parts_are_self_contained(nodes, route)
  if route is :series(upper, at, lower) {
    orderly_is_obeyed(nodes, upper, now)
    orderly_is_obeyed(nodes, lower, now)
    at_the_joint(nodes, upper, at, lower, now)
    lies_between_its_ends(nodes, lower)
    if top(nodes, route) >= 0 { wires_know_their_ends(nodes, top(nodes, route)) }
    prove starts_well(nodes, route, now) == starts_well(nodes, upper, now)
    prove is_obeyed(nodes[at], now)
      == (starts_well(nodes, lower, now)
        and (is_finished(nodes, upper, now) or not is_entered(lower, now)))
  }

  if route is :beside(left, right) {
    orderly_is_obeyed(nodes, left, now)
    orderly_is_obeyed(nodes, right, now)
    starting_side_by_side(nodes, left, right, now)
  }
}

proof fn starting_side_by_side(nodes: [Node], left: Route, right: Route, now: Progress) {
  spec route = Route.beside(left, right)

  require is_self_contained(nodes, route)

  claim starts_well(nodes, route, now)
    == (starts_well(nodes, left, now)
      and starts_well(nodes, right, now)
      and if is_choice(nodes, route) {
        not (is_entered(left, now) and is_entered(right, now))
      } else {
        is_entered(left, now) == is_entered(right, now)
      })

  lies_between_its_ends(nodes, left)
  lies_between_its_ends(nodes, right)
  entered_by_first_wires(nodes, left, now)
  entered_by_first_wires(nodes, right, now)
}

proof fn possible_is_orderly(nodes: [Node], route: Route, now: Progress) {
  require is_wired(nodes), is_whole_chart(nodes, route)
  claim is_self_contained(nodes, route)
  claim is_possible(nodes, now) == is_orderly(nodes, route, now)

  whole_is_self_contained(nodes, route)
  orderly_is_obeyed(nodes, route, now)
}

proof fn entered_comes_first(nodes: [Node], route: Route, now: Progress) {
  require is_orderly(nodes, route, now)
  claim if is_finished(nodes, route, now) { is_entered(route, now) }
  claim every wire in now.reached {
    if times_along(route, wire) > 0 { is_entered(route, now) }
  }

  if route is :series(one, _, other) | :beside(one, other) {
    entered_comes_first(nodes, one, now)
    entered_comes_first(nodes, other, now)
  }
}

proof fn choice_ends_once(nodes: [Node], route: Route, now: Progress, one: Wire, other: Wire) {
  require is_drawn(nodes, route), is_orderly(nodes, route, now)
  require kind_at(nodes, bottom(nodes, route)) is some(:choice)
  require every wire in [one, other] {
    times_along(route, wire) > 0
      and now.reached.has(wire)
      and bottom_of(nodes, wire) == bottom(nodes, route)
  }

  claim one == other

  if route is :series(upper, _, lower) {
    lies_between_its_ends(nodes, upper)
    choice_ends_once(nodes, lower, now, one, other)
  }

  if route is :beside(left, right) {
    entered_comes_first(nodes, left, now)
    entered_comes_first(nodes, right, now)
    if is_entered(left, now) {
      choice_ends_once(nodes, left, now, one, other)
    } else {
      choice_ends_once(nodes, right, now, one, other)
    }
  }
}

proof fn runs_to_its_end(nodes: [Node], route: Route, now: Progress) {
  require is_self_contained(nodes, route), is_orderly(nodes, route, now), is_at_rest(nodes, now)
  require bottom(nodes, route) < nodes.size
  claim if is_entered(route, now) { is_finished(nodes, route, now) }

  parts_are_self_contained(nodes, route)
  if route is :series(one, _, other) | :beside(one, other) {
    runs_to_its_end(nodes, one, now)
    runs_to_its_end(nodes, other, now)
  }

  if route is :series(upper, at, lower) {
    at_the_joint(nodes, upper, at, lower, now)
    lies_between_its_ends(nodes, lower)
  }
}

proof fn joins_well(nodes: [Node], route: Route, now: Progress, at: Int) {
  require is_self_contained(nodes, route), is_orderly(nodes, route, now)
  require 0 <= at < nodes.size, times_through(route, at) > 0

  spec node = nodes[at]
  claim if is_at_rest(nodes, now) and now.has_any(node.above()) { is_ready(node, now) }
  claim if is_single_bar(node) { not now.has_two(node.above()) }

  parts_are_self_contained(nodes, route)
  if route is :series(one, _, other) | :beside(one, other) {
    if times_through(one, at) > 0 { joins_well(nodes, one, now, at) }
    if times_through(other, at) > 0 { joins_well(nodes, other, now, at) }
  }

  if route is :series(upper, joint, lower) and joint == at {
    at_the_joint(nodes, upper, at, lower, now)
    entered_comes_first(nodes, upper, now)
    if is_at_rest(nodes, now) { runs_to_its_end(nodes, upper, now) }
    prove every one in node.above() {
      every other in node.above() {
        if is_single_bar(node) and now.reached.has(one) and now.reached.has(other) { one == other }
      }
    } by {
      choice_ends_once(nodes, upper, now, one, other)
    }
  }
}

pub proof fn whole_chart_rejoins(nodes: [Node], route: Route) {
  require is_wired(nodes), is_whole_chart(nodes, route)
  claim always_rejoins(nodes)

  prove every now: Progress {
    if is_possible(nodes, now) {
      not waits_forever(nodes, now) and not meets_at_single_bar(nodes, now)
    }
  } by {
    possible_is_orderly(nodes, route, now)
    prove every at, node in nodes {
      (if is_at_rest(nodes, now) and now.has_any(node.above()) { is_ready(node, now) })
        and if is_single_bar(node) { not now.has_two(node.above()) }
    } by {
      joins_well(nodes, route, now, at)
    }
  }
}
