// Two steps can run at once exactly when a parallel group has them in different branches.
part of cycle

spec fn times_on(nodes: [Node], route: Route, id: StepId) -> Int {
  claim result >= 0

  match route {
    :start | :end(_) | :line(_) => 0
    :series(upper, at, lower) => times_on(nodes, upper, id)
      + (if step_at(nodes, at) is some(found) and found == id { 1 } else { 0 })
      + times_on(nodes, lower, id)
    :beside(left, right) | :exits(left, right) =>
      times_on(nodes, left, id) + times_on(nodes, right, id)
  }
}

// This is `parted_by` a parallel group, for a route.
spec fn are_parallel(nodes: [Node], route: Route, a: StepId, b: StepId) -> Bool {
  claim if result {
    times_on(nodes, route, a) > 0 and times_on(nodes, route, b) > 0
  }

  claim if result and a == b { times_on(nodes, route, a) > 1 }

  match route {
    :start | :end(_) | :line(_) => false
    :series(upper, _, lower) | :exits(upper, lower) =>
      are_parallel(nodes, upper, a, b) or are_parallel(nodes, lower, a, b)
    :beside(left, right) => are_parallel(nodes, left, a, b)
      or are_parallel(nodes, right, a, b)
      or (not is_choice(nodes, route)
        and times_on(nodes, left, a) > 0
        and times_on(nodes, right, b) > 0)
  }
}

proof fn blocks_agree(nodes: [Node], route: Route, blocks: [Block], a: StepId, b: StepId) {
  require is_drawn(nodes, route), reads_as(nodes, route, blocks)
  decreases 2 * line_count(route)
  claim times_on(nodes, route, a) == blocks.sum(inner => times_in(inner, a))
  claim times_on(nodes, route, b) == blocks.sum(inner => times_in(inner, b))
  claim are_parallel(nodes, route, a, b)
    == any inner in blocks { parted_by(inner, :parallel, a, b) }

  if route is :series(upper, at, lower) {
    cut = blocks.size - block_count(nodes, lower)
    end = if step_at(nodes, at) is none { cut } else { cut - 1 }
    blocks_agree(nodes, upper, blocks[..end], a, b)
    blocks_agree(nodes, lower, blocks[cut..], a, b)
  }

  if route is :beside(left, right)
      and blocks is [:group(_, branches)]
      and branches.last() is some(:sequence(last)) {
    branches_agree(nodes, left, branches[..branches.size - 1], a, b)
    blocks_agree(nodes, right, last, a, b)
    one_more_branch(branches, a, b)
  }
}

proof fn branches_agree(nodes: [Node], route: Route, branches: [Block], a: StepId, b: StepId) {
  require is_drawn(nodes, route), reads_as_branches(nodes, route, branches)
  decreases 2 * line_count(route) + 1
  claim times_on(nodes, route, a) == branches.sum(inner => times_in(inner, a))
  claim times_on(nodes, route, b) == branches.sum(inner => times_in(inner, b))
  claim are_parallel(nodes, route, a, b)
    == ((not is_choice(nodes, route) and in_two_branches(branches, a, b))
      or any inner in branches { parted_by(inner, :parallel, a, b) })

  if branches.last() is some(:sequence(last)) {
    one_more_branch(branches, a, b)
    if branches.size == 1 {
      blocks_agree(nodes, route, last, a, b)
    } else if route is :beside(left, right) {
      branches_agree(nodes, left, branches[..branches.size - 1], a, b)
      blocks_agree(nodes, right, last, a, b)
    }
  }
}

proof fn one_more_branch(branches: [Block], a: StepId, b: StepId) {
  require branches.size > 0

  spec (earlier, last) = (branches[..branches.size - 1], branches[branches.size - 1])
  claim in_two_branches(branches, a, b)
    == (in_two_branches(earlier, a, b)
      or (earlier.sum(inner => times_in(inner, a)) > 0 and times_in(last, b) > 0))
}

// This is `is_running`, for a route.
spec fn runs_on(nodes: [Node], route: Route, now: Progress, id: StepId) -> Bool {
  claim if result { times_on(nodes, route, id) > 0 }

  match route {
    :start | :end(_) | :line(_) => false
    :series(upper, at, lower) => runs_on(nodes, upper, now, id)
      or runs_on(nodes, lower, now, id)
      or (step_at(nodes, at) is some(found)
        and found == id
        and is_finished(nodes, upper, now)
        and not is_entered(lower, now))
    :beside(left, right) | :exits(left, right) =>
      runs_on(nodes, left, now, id) or runs_on(nodes, right, now, id)
  }
}

proof fn running_agrees(nodes: [Node], route: Route, now: Progress, id: StepId) {
  require is_self_contained(nodes, route)
  claim runs_on(nodes, route, now, id) == any at, node in nodes {
    times_through(route, at) > 0
      and node is :step(found, _, _)
      and found == id
      and is_ready(node, now)
      and not now.has_any(node.below())
  }

  parts_are_self_contained(nodes, route)
  if route is :series(one, _, other) | :beside(one, other) {
    running_agrees(nodes, one, now, id)
    running_agrees(nodes, other, now, id)
  }

  if route is :series(upper, at, lower) { at_the_joint(nodes, upper, at, lower, now) }
}

proof fn running_is_under_way(nodes: [Node], route: Route, now: Progress, id: StepId) {
  require is_orderly(nodes, route, now)
  claim if runs_on(nodes, route, now, id) {
    is_entered(route, now) and not is_finished(nodes, route, now)
  }

  if route is :series(one, _, other) | :beside(one, other) {
    running_is_under_way(nodes, one, now, id)
    running_is_under_way(nodes, other, now, id)
    entered_comes_first(nodes, one, now)
    entered_comes_first(nodes, other, now)
  }
}

proof fn at_once_is_parallel(nodes: [Node], route: Route, now: Progress, a: StepId, b: StepId) {
  require is_orderly(nodes, route, now)
  claim if a != b and runs_on(nodes, route, now, a) and runs_on(nodes, route, now, b) {
    are_parallel(nodes, route, a, b) or are_parallel(nodes, route, b, a)
  }

  if route is :series(one, _, other) | :beside(one, other) {
    at_once_is_parallel(nodes, one, now, a, b)
    at_once_is_parallel(nodes, other, now, a, b)
    running_is_under_way(nodes, one, now, a)
  }
}

spec fn has_either(nodes: [Node], route: Route, a: StepId, b: StepId) -> Bool {
  times_on(nodes, route, a) > 0 or times_on(nodes, route, b) > 0
}

// The lines that are reached if each choice leads toward two steps, and neither step ends.
spec fn toward(nodes: [Node], route: Route, a: StepId, b: StepId) -> [Wire] {
  claim every wire in result { times_along(route, wire) > 0 }

  match route {
    :start | :end(_) => []
    :line(wire) => [wire]
    :exits(upper, _) => toward(nodes, upper, a, b)
    :series(upper, at, lower) => {
      is_held_up =
        has_either(nodes, upper, a, b) or (step_at(nodes, at) is some(id) and (id == a or id == b))
      if is_held_up {
        toward(nodes, upper, a, b)
      } else {
        toward(nodes, upper, a, b) + toward(nodes, lower, a, b)
      }
    }
    :beside(left, right) => if not is_choice(nodes, route) {
      toward(nodes, left, a, b) + toward(nodes, right, a, b)
    } else if has_either(nodes, right, a, b) {
      toward(nodes, right, a, b)
    } else {
      toward(nodes, left, a, b)
    }
  }
}

proof fn idle_is_orderly(nodes: [Node], route: Route, now: Progress) {
  require is_drawn(nodes, route), top(nodes, route) >= 0
  require every wire in now.reached { times_along(route, wire) == 0 }
  claim is_orderly(nodes, route, now) and not is_entered(route, now)

  if route is :series(one, _, other) | :beside(one, other) {
    idle_is_orderly(nodes, one, now)
    idle_is_orderly(nodes, other, now)
  }
}

proof fn both_get_to_run(nodes: [Node], route: Route, now: Progress, a: StepId, b: StepId) {
  require is_drawn(nodes, route), every wire: Wire { times_along(route, wire) <= 1 }
  require times_on(nodes, route, a) <= 1, times_on(nodes, route, b) <= 1, a != b
  require if times_on(nodes, route, a) > 0 and times_on(nodes, route, b) > 0 {
    are_parallel(nodes, route, a, b)
  }

  require every wire: Wire {
    if times_along(route, wire) > 0 {
      now.reached.has(wire) == toward(nodes, route, a, b).has(wire)
    }
  }

  claim is_orderly(nodes, route, now)
  claim if bottom(nodes, route) < nodes.size {
    is_entered(route, now) and (has_either(nodes, route, a, b) or is_finished(nodes, route, now))
  }

  claim if times_on(nodes, route, a) > 0 { runs_on(nodes, route, now, a) }
  claim if times_on(nodes, route, b) > 0 { runs_on(nodes, route, now, b) }

  if route is :series(upper, at, lower) {
    both_get_to_run(nodes, upper, now, a, b)
    if has_either(nodes, upper, a, b) or (step_at(nodes, at) is some(id) and (id == a or id == b)) {
      idle_is_orderly(nodes, lower, now)
    } else {
      both_get_to_run(nodes, lower, now, a, b)
    }
  }

  if route is :beside(left, right) {
    if not is_choice(nodes, route) {
      both_get_to_run(nodes, left, now, a, b)
      both_get_to_run(nodes, right, now, a, b)
    } else if has_either(nodes, right, a, b) {
      idle_is_orderly(nodes, left, now)
      both_get_to_run(nodes, right, now, a, b)
    } else {
      both_get_to_run(nodes, left, now, a, b)
      idle_is_orderly(nodes, right, now)
    }
  }
}

proof fn parallel_can_run_at_once(nodes: [Node], route: Route, a: StepId, b: StepId) {
  require is_wired(nodes), is_whole_chart(nodes, route)
  require times_on(nodes, route, a) <= 1,
    times_on(nodes, route, b) <= 1,
    are_parallel(nodes, route, a, b)
  claim can_run_at_once(nodes, a, b) and can_run_at_once(nodes, b, a)

  now = Progress { reached: toward(nodes, route, a, b) }
  possible_is_orderly(nodes, route, now)
  both_get_to_run(nodes, route, now, a, b)
  running_agrees(nodes, route, now, a)
  running_agrees(nodes, route, now, b)
}

pub proof fn parallel_is_at_once(nodes: [Node], whole: Block, a: StepId, b: StepId) {
  require is_wired(nodes),
    is_structure_of(nodes, whole),
    times_in(whole, a) <= 1,
    times_in(whole, b) <= 1
  claim can_run_at_once(nodes, a, b)
    == (parted_by(whole, :parallel, a, b) or parted_by(whole, :parallel, b, a))

  if whole is :sequence(blocks) {
    prove every route: Route {
      if is_whole_chart(nodes, route) and reads_as(nodes, route, blocks) {
        can_run_at_once(nodes, a, b)
          == (parted_by(whole, :parallel, a, b) or parted_by(whole, :parallel, b, a))
      }
    } by {
      blocks_agree(nodes, route, blocks, a, b)
      blocks_agree(nodes, route, blocks, b, a)
      if are_parallel(nodes, route, a, b) { parallel_can_run_at_once(nodes, route, a, b) }

      // Either step may be the one on the left.
      if are_parallel(nodes, route, b, a) { parallel_can_run_at_once(nodes, route, b, a) }
      prove every now: Progress {
        if a != b
            and is_possible(nodes, now)
            and is_running(nodes, now, a)
            and is_running(nodes, now, b) {
          are_parallel(nodes, route, a, b) or are_parallel(nodes, route, b, a)
        }
      } by {
        possible_is_orderly(nodes, route, now)
        running_agrees(nodes, route, now, a)
        running_agrees(nodes, route, now, b)
        at_once_is_parallel(nodes, route, now, a, b)
      }
    }
  }
}
