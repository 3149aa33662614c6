// The checks on a chart's structure keep each jump within its parallel branches of the Route too.
part of cycle

pub spec fn is_accepted(chart: Drawing, nodes: [Node], whole: Block) -> Bool {
  is_wired(nodes)
    and has_each_step(nodes, chart)
    and is_structure_of(nodes, whole)
    and are_jumps_local(chart, whole)
    and whole is :sequence(trunk)
    and ends_only_in_trunk(chart, nodes, trunk)
}

spec fn is_route_of(nodes: [Node], route: Route, whole: Block) -> Bool {
  whole is :sequence(blocks) and is_whole_chart(nodes, route) and reads_as(nodes, route, blocks)
}

// This is `times_on_level`, for a route.
spec fn times_outside(nodes: [Node], route: Route, id: StepId) -> Int {
  claim 0 <= result <= times_on(nodes, route, id)

  match route {
    :start | :end(_) | :line(_) => 0
    :series(upper, at, lower) => times_outside(nodes, upper, id)
      + one_if(step_at(nodes, at) == id)
      + times_outside(nodes, lower, id)
    :beside(one, other) | :leaving(one, other) => if is_parallel(nodes, route) {
      0
    } else {
      times_outside(nodes, one, id) + times_outside(nodes, other, id)
    }
  }
}

spec fn are_outside(nodes: [Node], route: Route, a: StepId, b: StepId) -> Bool {
  times_outside(nodes, route, a) > 0 and times_outside(nodes, route, b) > 0
}

// This is `share_a_branch`, for a route.
spec fn share_a_side(nodes: [Node], route: Route, a: StepId, b: StepId) -> Bool {
  claim if result {
    times_on(nodes, route, a) > 0 and times_on(nodes, route, b) > 0
  }

  match route {
    :start | :end(_) | :line(_) => false
    :series(one, _, other) | :beside(one, other) | :leaving(one, other) => share_a_side(
      nodes, one, a, b,
    )
      or share_a_side(nodes, other, a, b)
      or (is_parallel(nodes, route)
        and (are_outside(nodes, one, a, b) or are_outside(nodes, other, a, b)))
  }
}

proof fn levels_agree(nodes: [Node], route: Route, blocks: [Block], a: StepId, b: StepId) {
  require is_drawn(nodes, route), reads_as(nodes, route, blocks)
  decreases 2 * line_count(route)
  claim times_outside(nodes, route, a) == blocks.sum(inner => times_on_level(inner, a))
  claim times_outside(nodes, route, b) == blocks.sum(inner => times_on_level(inner, b))
  claim if (any inner in blocks { share_a_branch(inner, a, b) }) {
    share_a_side(nodes, route, a, b)
  }

  if route is :series(upper, at, lower) {
    cut = blocks.size - block_count(nodes, lower)
    end = if step_at(nodes, at) is none { cut } else { cut - 1 }
    levels_agree(nodes, upper, blocks[..end], a, b)
    levels_agree(nodes, lower, blocks[cut..], a, b)
  }

  if route is :beside(left, right)
      and blocks is [:group(_, branches)]
      and branches.last() is some(:sequence(last)) {
    branch_levels_agree(nodes, left, branches[..branches.size - 1], a, b)
    levels_agree(nodes, right, last, a, b)
  }

  if route is :leaving(upper, options) and blocks.last() is some(:leaving(_, leaving)) {
    levels_agree(nodes, upper, blocks[..blocks.size - 1], a, b)
    branch_levels_agree(nodes, options, leaving, a, b)
  }
}

proof fn branch_levels_agree(nodes: [Node], route: Route, branches: [Block], a: StepId, b: StepId) {
  require is_drawn(nodes, route), reads_as_branches(nodes, route, branches)
  decreases 2 * line_count(route) + 1
  claim if is_choice(nodes, route) {
    times_outside(nodes, route, a) == branches.sum(inner => times_on_level(inner, a))
      and times_outside(nodes, route, b) == branches.sum(inner => times_on_level(inner, b))
  }

  claim if (any inner in branches { share_a_branch(inner, a, b) }) {
    share_a_side(nodes, route, a, b)
  }

  claim if not is_choice(nodes, route)
      and (any inner in branches { jumps.are_on_level(inner, a, b) }) {
    share_a_side(nodes, route, a, b) or are_outside(nodes, route, a, b)
  }

  if branches.last() is some(:sequence(last)) {
    if branches.size == 1 {
      levels_agree(nodes, route, last, a, b)
    } else if route is :beside(left, right) {
      branch_levels_agree(nodes, left, branches[..branches.size - 1], a, b)
      levels_agree(nodes, right, last, a, b)
    }
  }
}

proof fn jump_is_level(nodes: [Node], route: Route, from: Spot, to: Spot, a: StepId, b: StepId) {
  require is_self_contained(nodes, route), is_spot_of(nodes, from, a), is_spot_of(nodes, to, b)
  require share_a_side(nodes, route, a, b)
    or (times_outside(nodes, route, a) == times_on(nodes, route, a)
      and times_outside(nodes, route, b) == times_on(nodes, route, b))
  claim are_level(nodes, route, from, to)

  parts_are_self_contained(nodes, route)
  spot_goes_with_step(nodes, route, from, a)
  spot_goes_with_step(nodes, route, to, b)
  if route is :series(one, _, other) | :beside(one, other) | :leaving(one, other) {
    jump_is_level(nodes, one, from, to, a, b)
    jump_is_level(nodes, other, from, to, a, b)
  }
}

proof fn ending_is_level(nodes: [Node], route: Route, from: Spot, id: StepId) {
  require is_self_contained(nodes, route), is_spot_of(nodes, from, id)
  require times_outside(nodes, route, id) == times_on(nodes, route, id)
  claim are_level(nodes, route, from, :done)

  parts_are_self_contained(nodes, route)
  spot_goes_with_step(nodes, route, from, id)
  if route is :series(one, _, other) | :beside(one, other) | :leaving(one, other) {
    ending_is_level(nodes, one, from, id)
    ending_is_level(nodes, other, from, id)
  }
}

proof fn passing_is_level(
  chart: Drawing,
  nodes: [Node],
  whole: Block,
  route: Route,
  from: Spot,
  to: Spot,
) {
  require is_accepted(chart, nodes, whole), is_route_of(nodes, route, whole)
  require leads_to(chart, nodes, node_after(nodes, from), to)
  claim are_level(nodes, route, from, to)

  whole_is_self_contained(nodes, route)
  if nodes[node_after(nodes, from)] is :step(id, _, none) and whole is :sequence(blocks) {
    step_has_one_node(chart, nodes, from, id)
    step_goes_with_node(nodes, route, from, id)
    blocks_agree(nodes, route, blocks, id, id)
    prove times_in(whole, id) == 1
    prove is_local(chart, whole, id)
    levels_agree(nodes, route, blocks, id, chart.target_by_id(id) else id)
    if chart.target_by_id(id) is some(target) {
      step_has_one_node(chart, nodes, to, target)
      step_goes_with_node(nodes, route, to, target)
      jump_is_level(nodes, route, from, to, id, target)
    } else {
      prove times_on_level(whole, id) > 0
      ending_is_level(nodes, route, from, id)
    }
  } else {
    neighbors_are_level(nodes, route, from, to, node_after(nodes, from))
  }
}

proof fn accepted_is_sound(chart: Drawing, nodes: [Node], whole: Block, route: Route) {
  require is_accepted(chart, nodes, whole), is_route_of(nodes, route, whole)
  claim is_sound(chart, nodes, route)

  whole_is_self_contained(nodes, route)
  prove every from: Spot {
    every to: Spot {
      if leads_to(chart, nodes, node_after(nodes, from), to) { are_level(nodes, route, from, to) }
    }
  } by {
    passing_is_level(chart, nodes, whole, route, from, to)
  }
}
