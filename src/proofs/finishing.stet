// To finish, go through the nodes from the furthest from the end to the nearest, and have each
// that's ready send its work nearer. Then none is ready, which only happens once all the work is
// done.
part of cycle

spec fn are_ready_among(nodes: [Node], now: Progress, ranking: [Int]) -> Bool {
  every at in 0..nodes.size {
    if is_ready(nodes, now, at) { ranking.has(at) }
  }
}

spec fn is_nearer(nodes: [Node], to: Spot, nearer: [Int]) -> Bool {
  to is :done or nearer.has(node_after(nodes, to))
}

proof fn has_a_nearer_spot(chart: Drawing, nodes: [Node], route: Route, at: Int, nearer: [Int]) {
  require is_sound(chart, nodes, route),
    leads_out_by(chart, nodes, at, nearer),
    not is_double_bar(nodes, at)
  claim any to: Spot {
    leads_to(chart, nodes, at, to) and is_nearer(nodes, to, nearer)
  }

  prove every wire in nodes[at].below() { leads_to(chart, nodes, at, :line(wire)) }

  if nodes[at] is :step(id, _, none) {
    if chart.target_by_id(id) is none {
      prove leads_to(chart, nodes, at, :done)
    } else if nearer.first_where(later => step_at(nodes, later) == chart.target_by_id(id))
        is some(target) {
      node_has_a_spot(nodes, route, target)
    }
  }
}

proof fn node_has_a_spot(nodes: [Node], route: Route, at: Int) {
  require is_drawn(nodes, route)
  claim if times_through(route, at) > 0 {
    any spot: Spot { node_after(nodes, spot) == at }
  }

  if route is :series(one, _, other) | :beside(one, other) | :leaving(one, other) {
    spots_are_at_its_ends(nodes, one, :done, :done)
    node_has_a_spot(nodes, one, at)
    node_has_a_spot(nodes, other, at)
  }
}

proof fn passing_gets_nearer(
  chart: Drawing,
  nodes: [Node],
  route: Route,
  now: Progress,
  from: Spot,
  to: Spot,
  nearer: [Int],
) {
  require is_sound(chart, nodes, route), is_possible(chart, nodes, :passed(now, from, to))
  require are_ready_among(nodes, now, nearer + [node_after(nodes, from)]),
    is_nearer(nodes, to, nearer)
  claim are_ready_among(nodes, :passed(now, from, to), nearer)

  prove every spot: Spot {
    if node_after(nodes, spot) == node_after(nodes, from) {
      work_at(nodes, now, spot) <= one_if(spot == from)
    }
  } by {
    arrives_alone(chart, nodes, route, now, from, spot)
  }
}

proof fn crossing_gets_nearer(
  chart: Drawing,
  nodes: [Node],
  route: Route,
  now: Progress,
  bar: Int,
  nearer: [Int],
) {
  require is_sound(chart, nodes, route), is_possible(chart, nodes, :crossed(now, bar))
  require are_ready_among(nodes, now, nearer + [bar]), leads_out_by(chart, nodes, bar, nearer)
  claim are_ready_among(nodes, :crossed(now, bar), nearer)

  first = Spot.line(nodes[bar].above()[0])
  arrives_alone(chart, nodes, route, now, first, first)
  prove every spot: Spot {
    if node_before(nodes, spot) == bar { nearer.has(node_after(nodes, spot)) }
  }
}

proof fn follows_what_came_before(later: Progress, next: Progress, now: Progress) {
  require follows(next, now)
  claim if follows(later, next) { follows(later, now) }

  if later is :passed(before, _, _) | :crossed(before, _) {
    follows_what_came_before(before, next, now)
  }
}

proof fn finishes_by_way_of(chart: Drawing, nodes: [Node], now: Progress, next: Progress) {
  require follows(next, now), can_finish(chart, nodes, next)
  claim can_finish(chart, nodes, now)

  prove every later: Progress {
    if follows(later, next) { follows(later, now) }
  } by {
    follows_what_came_before(later, next, now)
  }
}

proof fn finishes_by_rank(
  chart: Drawing,
  nodes: [Node],
  route: Route,
  now: Progress,
  ranking: [Int],
) {
  require is_sound(chart, nodes, route), is_possible(chart, nodes, now)
  require is_ranked(chart, nodes, ranking), are_ready_among(nodes, now, ranking)
  decreases ranking.size
  claim can_finish(chart, nodes, now)

  if ranking.last() is some(at) {
    nearer = ranking[..ranking.size - 1]
    if not is_ready(nodes, now, at) {
      finishes_by_rank(chart, nodes, route, now, nearer)
    } else if is_double_bar(nodes, at) {
      crossing_gets_nearer(chart, nodes, route, now, at, nearer)
      finishes_by_rank(chart, nodes, route, :crossed(now, at), nearer)
      finishes_by_way_of(chart, nodes, now, :crossed(now, at))
    } else {
      has_a_nearer_spot(chart, nodes, route, at, nearer)
      prove every from: Spot {
        every to: Spot {
          if node_after(nodes, from) == at
              and work_at(nodes, now, from) > 0
              and leads_to(chart, nodes, at, to)
              and is_nearer(nodes, to, nearer) {
            can_finish(chart, nodes, now)
          }
        }
      } by {
        // As at a double bar, make one move and finish from there.
        passing_gets_nearer(chart, nodes, route, now, from, to, nearer)
        finishes_by_rank(chart, nodes, route, :passed(now, from, to), nearer)
        finishes_by_way_of(chart, nodes, now, :passed(now, from, to))  // So it finishes from here.
      }
    }
  } else {
    rests_when_done(chart, nodes, route, now)
  }
}

proof fn sound_chart_finishes(chart: Drawing, nodes: [Node], route: Route, now: Progress) {
  require is_sound(chart, nodes, route), all_lead_out(chart, nodes), is_possible(chart, nodes, now)
  claim can_finish(chart, nodes, now) and not ends_too_soon(nodes, now)

  rests_when_done(chart, nodes, route, now)
  prove every ranking: Ranking {
    if is_ranked(chart, nodes, ranking.nodes)
        and (every at in 0..nodes.size { ranking.nodes.has(at) }) {
      can_finish(chart, nodes, now)
    }
  } by {
    finishes_by_rank(chart, nodes, route, now, ranking.nodes)
  }
}

pub proof fn accepted_chart_finishes(chart: Drawing, nodes: [Node], whole: Block) {
  require is_accepted(chart, nodes, whole), all_lead_out(chart, nodes)
  claim can_always_finish(chart, nodes)

  prove every route: Route {
    if is_route_of(nodes, route, whole) { can_always_finish(chart, nodes) }
  } by {
    accepted_is_sound(chart, nodes, whole, route)
    prove every now: Progress {
      if is_possible(chart, nodes, now) {
        can_finish(chart, nodes, now) and not ends_too_soon(nodes, now)
      }
    } by {
      sound_chart_finishes(chart, nodes, route, now)
    }
  }
}
