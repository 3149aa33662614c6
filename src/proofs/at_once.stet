// Two steps can run at once exactly when a parallel group has them in different branches.
part of cycle

// This is `parted_by` a parallel group, for a route.
spec fn are_parallel(nodes: [Node], route: Route, a: StepId, b: StepId) -> Bool {
  claim if result {
    times_on(nodes, route, a) > 0 and times_on(nodes, route, b) > 0
  }

  claim if result and a == b { times_on(nodes, route, a) > 1 }

  match route {
    :start | :end(_) | :line(_) => false
    :series(upper, _, lower) | :leaving(upper, lower) =>
      are_parallel(nodes, upper, a, b) or are_parallel(nodes, lower, a, b)
    :beside(left, right) => are_parallel(nodes, left, a, b)
      or are_parallel(nodes, right, a, b)
      or (not is_choice(nodes, route)
        and times_on(nodes, left, a) > 0
        and times_on(nodes, right, b) > 0)
  }
}

proof fn blocks_agree(nodes: [Node], route: Route, blocks: [Block], a: StepId, b: StepId) {
  require is_drawn(nodes, route), reads_as(nodes, route, blocks)
  decreases 2 * line_count(route)
  claim times_on(nodes, route, a) == blocks.sum(inner => times_in(inner, a))
  claim times_on(nodes, route, b) == blocks.sum(inner => times_in(inner, b))
  claim are_parallel(nodes, route, a, b)
    == any inner in blocks { parted_by(inner, :parallel, a, b) }

  if route is :series(upper, at, lower) {
    cut = blocks.size - block_count(nodes, lower)
    end = if step_at(nodes, at) is none { cut } else { cut - 1 }
    blocks_agree(nodes, upper, blocks[..end], a, b)
    blocks_agree(nodes, lower, blocks[cut..], a, b)
  }

  if route is :beside(left, right)
      and blocks is [:group(_, branches)]
      and branches.last() is some(:sequence(last)) {
    branches_agree(nodes, left, branches[..branches.size - 1], a, b)
    blocks_agree(nodes, right, last, a, b)
    one_more_branch(branches, a, b)
  }

  if route is :leaving(upper, options) and blocks.last() is some(:leaving(_, leaving)) {
    blocks_agree(nodes, upper, blocks[..blocks.size - 1], a, b)
    branches_agree(nodes, options, leaving, a, b)
  }
}

proof fn branches_agree(nodes: [Node], route: Route, branches: [Block], a: StepId, b: StepId) {
  require is_drawn(nodes, route), reads_as_branches(nodes, route, branches)
  decreases 2 * line_count(route) + 1
  claim times_on(nodes, route, a) == branches.sum(inner => times_in(inner, a))
  claim times_on(nodes, route, b) == branches.sum(inner => times_in(inner, b))
  claim are_parallel(nodes, route, a, b)
    == ((not is_choice(nodes, route) and in_two_branches(branches, a, b))
      or any inner in branches { parted_by(inner, :parallel, a, b) })

  if branches.last() is some(:sequence(last)) {
    if branches.size == 1 {
      blocks_agree(nodes, route, last, a, b)
    } else if route is :beside(left, right) {
      branches_agree(nodes, left, branches[..branches.size - 1], a, b)
      blocks_agree(nodes, right, last, a, b)
    }
  }
}

proof fn one_more_branch(branches: [Block], a: StepId, b: StepId) {
  require branches.size > 0

  spec (earlier, last) = (branches[..branches.size - 1], branches[branches.size - 1])
  claim in_two_branches(branches, a, b)
    == (in_two_branches(earlier, a, b)
      or (earlier.sum(inner => times_in(inner, a)) > 0 and times_in(last, b) > 0))
}

proof fn parallel_is_abreast(
  nodes: [Node],
  route: Route,
  one: Spot,
  other: Spot,
  a: StepId,
  b: StepId,
) {
  require is_self_contained(nodes, route), is_spot_of(nodes, one, a), is_spot_of(nodes, other, b)
  claim are_parallel(nodes, route, a, b) == are_abreast(nodes, route, one, other)

  parts_are_self_contained(nodes, route)
  spot_goes_with_step(nodes, route, one, a)
  spot_goes_with_step(nodes, route, other, b)
  if route is :series(first, _, second) | :beside(first, second) | :leaving(first, second) {
    parallel_is_abreast(nodes, first, one, other, a, b)
    parallel_is_abreast(nodes, second, one, other, a, b)
  }
}

proof fn at_once_is_parallel(
  chart: Drawing,
  nodes: [Node],
  route: Route,
  now: Progress,
  a: StepId,
  b: StepId,
) {
  require is_sound(chart, nodes, route), has_each_step(nodes, chart), is_possible(chart, nodes, now)
  require a != b, is_running(nodes, now, a), is_running(nodes, now, b)
  claim are_parallel(nodes, route, a, b) or are_parallel(nodes, route, b, a)

  possible_is_balanced(chart, nodes, route, now)
  prove every one: Spot {
    every other: Spot {
      if step_at(nodes, node_after(nodes, one)) == a
          and step_at(nodes, node_after(nodes, other)) == b
          and work_at(nodes, now, one) > 0
          and work_at(nodes, now, other) > 0 {
        are_parallel(nodes, route, a, b) or are_parallel(nodes, route, b, a)
      }
    }
  } by {
    // Each step goes with its spot, and spots that aren't abreast can't both have work.
    step_has_one_node(chart, nodes, one, a)
    step_has_one_node(chart, nodes, other, b)
    parallel_is_abreast(nodes, route, one, other, a, b)
    parallel_is_abreast(nodes, route, other, one, b, a)
    load_covers_work(nodes, route, now, one, other)
  }
}

spec fn has_either(route: Route, a: Spot, b: Spot) -> Bool {
  times_at(route, a) > 0 or times_at(route, b) > 0
}

// Where to enter a route, if each choice leads toward two spots, or else to the left.
spec fn first_spot(route: Route, a: Spot, b: Spot) -> Spot {
  match route {
    :start => :start
    :end(_) => :done
    :line(wire) => :line(wire)
    :beside(_, right) if has_either(right, a, b) => first_spot(right, a, b)
    :series(first, _, _) | :beside(first, _) | :leaving(first, _) => first_spot(first, a, b)
  }
}

// Where a route ends, if each choice leads to the left.
spec fn last_spot(route: Route) -> Spot {
  match route {
    :start => :start
    :end(_) => :done
    :line(wire) => :line(wire)
    :series(_, _, last) | :beside(last, _) | :leaving(last, _) => last_spot(last)
  }
}

proof fn spots_are_at_its_ends(nodes: [Node], route: Route, a: Spot, b: Spot) {
  require is_drawn(nodes, route)
  claim if has_either(route, a, b) or bottom(nodes, route) < nodes.size {
    times_at(route, first_spot(route, a, b)) > 0
      and node_before(nodes, first_spot(route, a, b)) == top(nodes, route)
  }

  claim if bottom(nodes, route) < nodes.size {
    times_at(route, last_spot(route)) > 0
      and node_after(nodes, last_spot(route)) == bottom(nodes, route)
  }

  if route is :series(one, _, other) | :beside(one, other) | :leaving(one, other) {
    spots_are_at_its_ends(nodes, one, a, b)
    spots_are_at_its_ends(nodes, other, a, b)
  }
}

// Goes through the node between two routes.
spec fn handed_on(
  nodes: [Node],
  upper: Route,
  lower: Route,
  now: Progress,
  a: Spot,
  b: Spot,
) -> Progress {
  if is_double_bar(nodes, top(nodes, lower)) {
    :crossed(now, top(nodes, lower))
  } else {
    :passed(now, last_spot(upper), first_spot(lower, a, b))
  }
}

// Goes down a route as far as it can, if each choice leads toward two spots, and work stays there.
spec fn toward(nodes: [Node], route: Route, now: Progress, a: Spot, b: Spot) -> Progress {
  match route {
    :start | :end(_) | :line(_) => now
    :series(upper, _, lower) | :leaving(upper, lower) => {
      halfway = toward(nodes, upper, now, a, b)
      if goes_on(route, a, b) {
        toward(nodes, lower, handed_on(nodes, upper, lower, halfway, a, b), a, b)
      } else {
        halfway
      }
    }
    :beside(left, right) => if not is_choice(nodes, route) {
      toward(nodes, right, toward(nodes, left, now, a, b), a, b)
    } else if has_either(right, a, b) {
      toward(nodes, right, now, a, b)
    } else {
      toward(nodes, left, now, a, b)
    }
  }
}

spec fn goes_on(route: Route, a: Spot, b: Spot) -> Bool {
  (route is :series(upper, _, _) and not has_either(upper, a, b))
    or (route is :leaving(_, options) and has_either(options, a, b))
}

spec fn is_entered(nodes: [Node], route: Route, now: Progress, a: Spot, b: Spot) -> Bool {
  if is_double_bar(nodes, top(nodes, route)) {
    every spot: Spot {
      if times_at(route, spot) > 0 and node_before(nodes, spot) == top(nodes, route) {
        work_at(nodes, now, spot) > 0
      }
    }
  } else {
    work_at(nodes, now, first_spot(route, a, b)) > 0
  }
}

spec fn is_at_bottom(nodes: [Node], route: Route, now: Progress) -> Bool {
  if is_double_bar(nodes, bottom(nodes, route)) {
    every spot: Spot {
      if times_at(route, spot) > 0 and node_after(nodes, spot) == bottom(nodes, route) {
        work_at(nodes, now, spot) > 0
      }
    }
  } else {
    work_at(nodes, now, last_spot(route)) > 0
  }
}

// No work has been taken from outside the route.
spec fn spares_others(nodes: [Node], route: Route, before: Progress, now: Progress) -> Bool {
  every spot: Spot {
    if times_at(route, spot) == 0 { work_at(nodes, now, spot) >= work_at(nodes, before, spot) }
  }
}

proof fn can_hand_on(
  chart: Drawing,
  nodes: [Node],
  route: Route,
  upper: Route,
  lower: Route,
  now: Progress,
  a: Spot,
  b: Spot,
) {
  require is_self_contained(nodes, route),
    route == :series(upper, top(nodes, lower), lower) or route == :leaving(upper, lower)
  require is_possible(chart, nodes, now), is_at_bottom(nodes, upper, now)
  require has_either(lower, a, b) or bottom(nodes, lower) < nodes.size

  spec later = handed_on(nodes, upper, lower, now, a, b)
  claim is_possible(chart, nodes, later)
  claim is_entered(nodes, lower, later, a, b)
  claim spares_others(nodes, route, now, later)

  possible_has_no_debts(chart, nodes, now)
  spots_are_at_its_ends(nodes, upper, a, b)
  spots_are_at_its_ends(nodes, lower, a, b)
  lies_between_its_ends(nodes, lower)
  if is_double_bar(nodes, top(nodes, lower)) {
    prove every spot: Spot {
      if node_after(nodes, spot) == top(nodes, lower) {
        times_at(route, spot) > 0 and times_at(lower, spot) == 0
      }
    }
  }
}

proof fn both_get_to_run(
  chart: Drawing,
  nodes: [Node],
  route: Route,
  now: Progress,
  a: Spot,
  b: Spot,
) {
  require is_self_contained(nodes, route),
    is_possible(chart, nodes, now),
    is_entered(nodes, route, now, a, b)
  require has_either(route, a, b) or bottom(nodes, route) < nodes.size
  require if times_at(route, a) > 0 and times_at(route, b) > 0 { are_abreast(nodes, route, a, b) }

  spec later = toward(nodes, route, now, a, b)
  claim is_possible(chart, nodes, later)
  claim spares_others(nodes, route, now, later)
  claim has_either(route, a, b) or is_at_bottom(nodes, route, later)
  claim if times_at(route, a) > 0 { work_at(nodes, later, a) > 0 }
  claim if times_at(route, b) > 0 { work_at(nodes, later, b) > 0 }

  parts_are_self_contained(nodes, route)
  prove times_at(route, a) <= 1 and times_at(route, b) <= 1
  if route is :series(upper, _, lower) | :leaving(upper, lower) {
    lies_between_its_ends(nodes, upper)
    both_get_to_run(chart, nodes, upper, now, a, b)
    if goes_on(route, a, b) {
      halfway = toward(nodes, upper, now, a, b)
      can_hand_on(chart, nodes, route, upper, lower, halfway, a, b)
      both_get_to_run(chart, nodes, lower, handed_on(nodes, upper, lower, halfway, a, b), a, b)
    }
  }

  if route is :beside(left, right) {
    if not is_choice(nodes, route) {
      prove every spot: Spot {
        times_at(route, spot) == times_at(left, spot) + times_at(right, spot) <= 1
      }

      both_get_to_run(chart, nodes, left, now, a, b)
      both_get_to_run(chart, nodes, right, toward(nodes, left, now, a, b), a, b)
    } else if has_either(right, a, b) {
      both_get_to_run(chart, nodes, right, now, a, b)
    } else {
      both_get_to_run(chart, nodes, left, now, a, b)
    }
  }
}

// The spot that leads into a step, if the route has that step.
spec fn spot_into(nodes: [Node], route: Route, id: StepId) -> Spot {
  match route {
    :start | :end(_) | :line(_) => :done
    :series(upper, at, _) if step_at(nodes, at) == id => last_spot(upper)
    :series(one, _, other) | :beside(one, other) | :leaving(one, other) => if times_on(
      nodes, one, id,
    ) > 0 {
      spot_into(nodes, one, id)
    } else {
      spot_into(nodes, other, id)
    }
  }
}

proof fn step_has_a_spot(chart: Drawing, nodes: [Node], route: Route, id: StepId) {
  require is_drawn(nodes, route), has_each_step(nodes, chart), times_on(nodes, route, id) > 0
  claim is_spot_of(nodes, spot_into(nodes, route, id), id)

  if route is :series(upper, at, _) and step_at(nodes, at) == id {
    spots_are_at_its_ends(nodes, upper, :done, :done)
  } else if route is :series(one, _, other) | :beside(one, other) | :leaving(one, other) {
    if times_on(nodes, one, id) > 0 {
      step_has_a_spot(chart, nodes, one, id)
    } else {
      step_has_a_spot(chart, nodes, other, id)
    }
  }
}

proof fn parallel_can_run_at_once(
  chart: Drawing,
  nodes: [Node],
  route: Route,
  a: StepId,
  b: StepId,
) {
  require is_sound(chart, nodes, route),
    has_each_step(nodes, chart),
    are_parallel(nodes, route, a, b)
  claim can_run_at_once(chart, nodes, a, b) and can_run_at_once(chart, nodes, b, a)

  (one, other) = (spot_into(nodes, route, a), spot_into(nodes, route, b))
  step_has_a_spot(chart, nodes, route, a)
  step_has_a_spot(chart, nodes, route, b)  // The same goes for the other step.
  spot_goes_with_step(nodes, route, one, a)
  parallel_is_abreast(nodes, route, one, other, a, b)
  spots_are_at_its_ends(nodes, route, one, other)
  both_get_to_run(chart, nodes, route, :at_start, one, other)

  // This is the run that has them both going.
  now = toward(nodes, route, :at_start, one, other)
  prove is_running(nodes, now, a) and is_running(nodes, now, b)  // So they can run at once.
}

pub proof fn parallel_is_at_once(
  chart: Drawing,
  nodes: [Node],
  whole: Block,
  a: StepId,
  b: StepId,
) {
  require is_accepted(chart, nodes, whole)
  claim can_run_at_once(chart, nodes, a, b)
    == (parted_by(whole, :parallel, a, b) or parted_by(whole, :parallel, b, a))

  if whole is :sequence(blocks) {
    prove every route: Route {
      if is_route_of(nodes, route, whole) {
        can_run_at_once(chart, nodes, a, b)
          == (parted_by(whole, :parallel, a, b) or parted_by(whole, :parallel, b, a))
      }
    } by {
      accepted_is_sound(chart, nodes, whole, route)
      blocks_agree(nodes, route, blocks, a, b)
      blocks_agree(nodes, route, blocks, b, a)
      if are_parallel(nodes, route, a, b) { parallel_can_run_at_once(chart, nodes, route, a, b) }

      // Either step may be the one on the left.
      if are_parallel(nodes, route, b, a) { parallel_can_run_at_once(chart, nodes, route, b, a) }
      prove every now: Progress {
        if a != b
            and is_possible(chart, nodes, now)
            and is_running(nodes, now, a)
            and is_running(nodes, now, b) {
          are_parallel(nodes, route, a, b) or are_parallel(nodes, route, b, a)
        }
      } by {
        at_once_is_parallel(chart, nodes, route, now, a, b)
      }
    }
  }
}
