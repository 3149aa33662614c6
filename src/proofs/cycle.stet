// Whatever has happened, the two sides of each parallel split hold the same amount of work, and the
// whole chart, counting those sides as one, holds just one piece of it.
part of cycle

spec fn load(nodes: [Node], route: Route, now: Progress) -> Int {
  match route {
    :start => work_at(nodes, now, :start)
    :end(_) => 0
    :line(wire) => work_at(nodes, now, :line(wire))
    :beside(left, _) if not is_choice(nodes, route) => load(nodes, left, now)
    :series(one, _, other) | :beside(one, other) | :leaving(one, other) =>
      load(nodes, one, now) + load(nodes, other, now)
  }
}

spec fn is_parallel(nodes: [Node], route: Route) -> Bool {
  route is :beside(_, _) and not is_choice(nodes, route)
}

spec fn is_balanced(nodes: [Node], route: Route, now: Progress) -> Bool {
  match route {
    :start | :end(_) | :line(_) => true
    :series(one, _, other) | :beside(one, other) | :leaving(one, other) => is_balanced(
      nodes, one, now,
    )
      and is_balanced(nodes, other, now)
      and if is_parallel(nodes, route) { load(nodes, one, now) == load(nodes, other, now) }
  }
}

// The spots are inside exactly the same parallel branches.
spec fn are_level(nodes: [Node], route: Route, a: Spot, b: Spot) -> Bool {
  match route {
    :start | :end(_) | :line(_) => true
    :series(one, _, other) | :beside(one, other) | :leaving(one, other) => are_level(
      nodes, one, a, b,
    )
      and are_level(nodes, other, a, b)
      and if is_parallel(nodes, route) {
        times_at(one, a) == times_at(one, b) and times_at(other, a) == times_at(other, b)
      }
  }
}

// A parallel split has the spots on its two sides.
spec fn are_abreast(nodes: [Node], route: Route, a: Spot, b: Spot) -> Bool {
  claim if result { times_at(route, a) > 0 and times_at(route, b) > 0 }

  match route {
    :start | :end(_) | :line(_) => false
    :series(one, _, other) | :beside(one, other) | :leaving(one, other) => are_abreast(
      nodes, one, a, b,
    )
      or are_abreast(nodes, other, a, b)
      or (is_parallel(nodes, route) and times_at(one, a) > 0 and times_at(other, b) > 0)
  }
}

// The route is the whole chart, and only a double bar takes work into or out of a parallel branch.
spec fn is_sound(chart: Drawing, nodes: [Node], route: Route) -> Bool {
  is_self_contained(nodes, route) and is_whole_chart(nodes, route) and every from: Spot {
    every to: Spot {
      if leads_to(chart, nodes, node_after(nodes, from), to) { are_level(nodes, route, from, to) }
    }
  }
}

spec fn has_no_debts(nodes: [Node], now: Progress) -> Bool {
  every spot: Spot { work_at(nodes, now, spot) >= 0 }
}

proof fn possible_has_no_debts(chart: Drawing, nodes: [Node], now: Progress) {
  require is_possible(chart, nodes, now)
  claim has_no_debts(nodes, now)

  if now is :passed(before, _, _) | :crossed(before, _) {
    possible_has_no_debts(chart, nodes, before)
  }
}

proof fn passing_keeps_balance(
  nodes: [Node],
  route: Route,
  before: Progress,
  from: Spot,
  to: Spot,
) {
  require is_balanced(nodes, route, before), are_level(nodes, route, from, to)

  spec now = Progress.passed(before, from, to)
  claim is_balanced(nodes, route, now)
  claim load(nodes, route, now)
    == load(nodes, route, before) - times_at(route, from) + times_at(route, to)

  if route is :series(one, _, other) | :beside(one, other) | :leaving(one, other) {
    passing_keeps_balance(nodes, one, before, from, to)
    passing_keeps_balance(nodes, other, before, from, to)
  }
}

proof fn crossing_keeps_balance(nodes: [Node], route: Route, before: Progress, bar: Int) {
  require is_drawn(nodes, route),
    is_balanced(nodes, route, before),
    is_double_bar(nodes, bar),
    bar > 0

  spec now = Progress.crossed(before, bar)
  claim is_balanced(nodes, route, now)
  claim load(nodes, route, now)
    == load(nodes, route, before)
      - one_if(bottom(nodes, route) == bar)
      + one_if(top(nodes, route) == bar)

  if route is :series(one, _, other) | :beside(one, other) | :leaving(one, other) {
    crossing_keeps_balance(nodes, one, before, bar)
    crossing_keeps_balance(nodes, other, before, bar)
  }
}

proof fn possible_is_balanced(chart: Drawing, nodes: [Node], route: Route, now: Progress) {
  require is_sound(chart, nodes, route), is_possible(chart, nodes, now)
  claim is_balanced(nodes, route, now) and has_no_debts(nodes, now)
  claim load(nodes, route, now) + work_at(nodes, now, :done) == 1
  claim every spot: Spot {
    spot is :done or times_at(route, spot) > 0 or work_at(nodes, now, spot) == 0
  }

  match now {
    :at_start => starts_balanced(nodes, route)
    :passed(before, from, to) => {
      possible_is_balanced(chart, nodes, route, before)
      passing_keeps_balance(nodes, route, before, from, to)
    }
    :crossed(before, bar) => {
      possible_is_balanced(chart, nodes, route, before)
      prove is_wired_at(nodes, bar)
      crossing_keeps_balance(nodes, route, before, bar)
    }
  }
}

proof fn starts_balanced(nodes: [Node], route: Route) {
  require is_drawn(nodes, route)
  claim is_balanced(nodes, route, :at_start)
    and load(nodes, route, :at_start) == one_if(top(nodes, route) == -1)

  if route is :series(one, _, other) | :beside(one, other) | :leaving(one, other) {
    starts_balanced(nodes, one)
    starts_balanced(nodes, other)
  }
}

spec fn work_on(nodes: [Node], route: Route, now: Progress, spot: Spot) -> Int {
  if times_at(route, spot) > 0 { work_at(nodes, now, spot) } else { 0 }
}

proof fn load_covers_work(nodes: [Node], route: Route, now: Progress, a: Spot, b: Spot) {
  require is_balanced(nodes, route, now), has_no_debts(nodes, now)
  claim work_on(nodes, route, now, a) <= load(nodes, route, now)
  claim work_on(nodes, route, now, b) <= load(nodes, route, now)
  claim if a != b and not are_abreast(nodes, route, a, b) and not are_abreast(nodes, route, b, a) {
    work_on(nodes, route, now, a) + work_on(nodes, route, now, b) <= load(nodes, route, now)
  }

  if route is :series(one, _, other) | :beside(one, other) | :leaving(one, other) {
    load_covers_work(nodes, one, now, a, b)
    load_covers_work(nodes, other, now, a, b)
  }
}

proof fn neighbors_are_level(nodes: [Node], route: Route, a: Spot, b: Spot, at: Int) {
  require is_self_contained(nodes, route),
    touches(nodes, a, at),
    touches(nodes, b, at),
    not is_double_bar(nodes, at)
  claim are_level(nodes, route, a, b)
    and not are_abreast(nodes, route, a, b)
    and not are_abreast(nodes, route, b, a)

  parts_are_self_contained(nodes, route)
  if route is :series(one, _, other) | :beside(one, other) | :leaving(one, other) {
    neighbors_are_level(nodes, one, a, b, at)
    neighbors_are_level(nodes, other, a, b, at)
    if is_parallel(nodes, route) { spot_goes_with_node(nodes, one, a, at) }
  }
}

// No spot ever has two branches at once, and nor has any node but a double bar.
proof fn arrives_alone(
  chart: Drawing,
  nodes: [Node],
  route: Route,
  now: Progress,
  a: Spot,
  b: Spot,
) {
  require is_sound(chart, nodes, route), is_possible(chart, nodes, now)
  require node_after(nodes, a) == node_after(nodes, b), 0 <= node_after(nodes, a) < nodes.size
  claim work_at(nodes, now, a) <= 1
  claim a == b
    or is_double_bar(nodes, node_after(nodes, a))
    or work_at(nodes, now, a) + work_at(nodes, now, b) <= 1

  possible_is_balanced(chart, nodes, route, now)
  load_covers_work(nodes, route, now, a, b)
  if not is_double_bar(nodes, node_after(nodes, a)) {
    neighbors_are_level(nodes, route, a, b, node_after(nodes, a))
  }
}

// If nothing can move, any work on a route is at its bottom, on all its lines into a double bar.
proof fn runs_to_its_end(nodes: [Node], route: Route, now: Progress) {
  require is_self_contained(nodes, route), is_balanced(nodes, route, now), is_at_rest(nodes, now)
  claim if load(nodes, route, now) > 0 {
    is_double_bar(nodes, bottom(nodes, route)) and every spot: Spot {
      if times_at(route, spot) > 0 and node_after(nodes, spot) == bottom(nodes, route) {
        work_at(nodes, now, spot) > 0
      }
    }
  }

  parts_are_self_contained(nodes, route)
  if route is :series(one, _, other) | :beside(one, other) | :leaving(one, other) {
    runs_to_its_end(nodes, one, now)
    runs_to_its_end(nodes, other, now)
  }

  if route is :series(upper, at, lower) {
    lies_between_its_ends(nodes, upper)
    lies_between_its_ends(nodes, lower)
    prove every spot: Spot {
      if node_after(nodes, spot) == at { times_at(route, spot) > 0 and times_at(lower, spot) == 0 }
    }

    prove load(nodes, upper, now) <= 0
  }
}

// The robot only comes to rest once all the work is done.
proof fn rests_when_done(chart: Drawing, nodes: [Node], route: Route, now: Progress) {
  require is_sound(chart, nodes, route), is_possible(chart, nodes, now)
  claim if is_at_rest(nodes, now) or work_at(nodes, now, :done) > 0 {
    every spot: Spot { work_at(nodes, now, spot) == one_if(spot is :done) }
  }

  possible_is_balanced(chart, nodes, route, now)
  if is_at_rest(nodes, now) { runs_to_its_end(nodes, route, now) }
  prove every spot: Spot { work_on(nodes, route, now, spot) <= load(nodes, route, now) } by {
    load_covers_work(nodes, route, now, spot, spot)
  }
}

proof fn sound_chart_rejoins(chart: Drawing, nodes: [Node], route: Route) {
  require is_sound(chart, nodes, route)
  claim always_rejoins(chart, nodes)

  prove every now: Progress {
    if is_possible(chart, nodes, now) {
      not waits_forever(nodes, now) and not meets_at_single_bar(nodes, now)
    }
  } by {
    rests_when_done(chart, nodes, route, now)
    prove every one: Spot {
      every other: Spot {
        if is_single_bar(nodes, node_after(nodes, one))
            and node_after(nodes, other) == node_after(nodes, one)
            and work_at(nodes, now, one) > 0 {
          work_at(nodes, now, other) <= one_if(one == other)
        }
      }
    } by {
      arrives_alone(chart, nodes, route, now, one, other)
    }
  }
}

pub proof fn accepted_chart_rejoins(chart: Drawing, nodes: [Node], whole: Block) {
  require is_accepted(chart, nodes, whole)
  claim always_rejoins(chart, nodes)

  prove every route: Route {
    if is_route_of(nodes, route, whole) { always_rejoins(chart, nodes) }
  } by {
    accepted_is_sound(chart, nodes, whole, route)
    sound_chart_rejoins(chart, nodes, route)
  }
}
