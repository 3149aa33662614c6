// How the parts of a Route lie in the chart, whatever the robot does.
part of cycle

spec fn is_choice(nodes: [Node], route: Route) -> Bool { is_single_bar(nodes, top(nodes, route)) }

spec fn times_at(route: Route, spot: Spot) -> Int {
  claim result >= 0
  claim if spot is :line(wire) { result == times_along(route, wire) }
  claim if spot is :done { result == 0 }

  match route {
    :start => one_if(spot is :start)
    :end(_) => 0
    :line(wire) => one_if(spot == :line(wire))
    :series(one, _, other) | :beside(one, other) | :leaving(one, other) =>
      times_at(one, spot) + times_at(other, spot)
  }
}

spec fn touches(nodes: [Node], spot: Spot, at: Int) -> Bool {
  0 <= at < nodes.size and (node_before(nodes, spot) == at or node_after(nodes, spot) == at)
}

// The route has nothing twice, and has all the lines of each node that it goes through.
spec fn is_self_contained(nodes: [Node], route: Route) -> Bool {
  is_wired(nodes)
    and is_drawn(nodes, route)
    and times_through(route, bottom(nodes, route)) == 0
    and (every at in 0..nodes.size { times_through(route, at) <= 1 })
    and (every spot: Spot { times_at(route, spot) <= 1 })
    and every spot: Spot {
      if times_through(route, node_before(nodes, spot)) > 0
          or times_through(route, node_after(nodes, spot)) > 0 {
        times_at(route, spot) > 0
      }
    }
}

// Only an option that leaves can go on below the route's bottom.
proof fn lies_between_its_ends(nodes: [Node], route: Route) {
  require is_drawn(nodes, route)

  spec (from, to) = (top(nodes, route), bottom(nodes, route))
  claim every at in -1..nodes.size + 1 {
    if times_through(route, at) > 0 { from < at < nodes.size }
  }

  claim every spot: Spot {
    (upper, lower) = (node_before(nodes, spot), node_after(nodes, spot))
    if times_at(route, spot) > 0 {
      upper < lower < nodes.size
        and (upper == from
          or times_through(route, upper) > 0
          or (upper == to and is_single_bar(nodes, to)))
        and (lower == to or times_through(route, lower) > 0)
    }
  }

  claim times_at(route, :start) == one_if(from == -1)

  if route is :series(one, _, other) | :beside(one, other) | :leaving(one, other) {
    lies_between_its_ends(nodes, one)
    lies_between_its_ends(nodes, other)
  }
}

proof fn whole_is_self_contained(nodes: [Node], route: Route) {
  require is_wired(nodes), is_whole_chart(nodes, route)
  claim is_self_contained(nodes, route)

  lies_between_its_ends(nodes, route)
}

proof fn parts_are_self_contained(nodes: [Node], route: Route) {
  require is_self_contained(nodes, route)
  claim if route is :series(one, _, other) | :beside(one, other) | :leaving(one, other) {
    is_self_contained(nodes, one) and is_self_contained(nodes, other)
  }

  if route is :series(one, _, other) | :beside(one, other) | :leaving(one, other) {
    lies_between_its_ends(nodes, one)
    lies_between_its_ends(nodes, other)
  }
}

// Away from its ends, a route has a spot exactly when it has a node that the spot touches.
proof fn spot_goes_with_node(nodes: [Node], route: Route, spot: Spot, at: Int) {
  require is_self_contained(nodes, route), touches(nodes, spot, at)
  require at != top(nodes, route), at != bottom(nodes, route)
  claim times_at(route, spot) == times_through(route, at)

  lies_between_its_ends(nodes, route)
}

spec fn times_on(nodes: [Node], route: Route, id: StepId) -> Int {
  claim result >= 0

  match route {
    :start | :end(_) | :line(_) => 0
    :series(upper, at, lower) =>
      times_on(nodes, upper, id) + one_if(step_at(nodes, at) == id) + times_on(nodes, lower, id)
    :beside(one, other) | :leaving(one, other) =>
      times_on(nodes, one, id) + times_on(nodes, other, id)
  }
}

// The spot leads into this step, which is drawn nowhere else.
spec fn is_spot_of(nodes: [Node], spot: Spot, id: StepId) -> Bool {
  step_at(nodes, node_after(nodes, spot)) == id and every at in 0..nodes.size {
    if step_at(nodes, at) == id { at == node_after(nodes, spot) }
  }
}

proof fn step_has_one_node(chart: Drawing, nodes: [Node], spot: Spot, id: StepId) {
  require has_each_step(nodes, chart), step_at(nodes, node_after(nodes, spot)) == id
  claim is_spot_of(nodes, spot, id)
}

proof fn step_goes_with_node(nodes: [Node], route: Route, spot: Spot, id: StepId) {
  require is_spot_of(nodes, spot, id)
  claim times_on(nodes, route, id) == times_through(route, node_after(nodes, spot))

  if route is :series(one, _, other) | :beside(one, other) | :leaving(one, other) {
    step_goes_with_node(nodes, one, spot, id)
    step_goes_with_node(nodes, other, spot, id)
  }
}

// A step is in the same parallel branch as the spot that leads into it.
proof fn spot_goes_with_step(nodes: [Node], route: Route, spot: Spot, id: StepId) {
  require is_self_contained(nodes, route), is_spot_of(nodes, spot, id)
  claim times_on(nodes, route, id) <= 1
  claim if route is :beside(left, right) and not is_choice(nodes, route) {
    times_at(left, spot) == times_on(nodes, left, id)
      and times_at(right, spot) == times_on(nodes, right, id)
  }

  parts_are_self_contained(nodes, route)
  step_goes_with_node(nodes, route, spot, id)
  if route is :beside(left, right) and not is_choice(nodes, route) {
    spot_goes_with_node(nodes, left, spot, node_after(nodes, spot))
  }
}
