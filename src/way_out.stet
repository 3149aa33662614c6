// Finds a loop that the robot could never get out of, by working back from where the cycle ends.
part rules/way_out, proofs/way_out

import ./drawing { Drawing, StepId }
import ./route { step_at }
import ./wiring { Node, are_bottoms_of, bottom_of, is_wired, is_wired_at }

// Returns the first jump after which no choices could lead to the last step or to a stop.
pub fn first_trapped_jump(chart: Drawing, nodes: [Node]) -> StepId? {
  proved require is_wired(nodes)
  claim if result is none { all_lead_out(chart, nodes) }
  claim if result is some(id) { chart.has_jump(id) }

  way_out = search(chart, nodes)
  var trapped = List<StepId>()
  for at, node in nodes {
    if node is :step(id, _, _) and chart.steps[id].is_jump() and not way_out.is_found[at] {
      trapped.push(id)
    }
  }

  proof if trapped.is_empty() {
    jumps_are_enough(chart, nodes, Ranking { nodes: way_out.found }, nodes.size)
  }

  trapped.min()
}

// Returns, for each node, the positions of those that come straight after it, by a line or a jump.
fn next_nodes(chart: Drawing, nodes: [Node]) -> List<List<Size>> {
  proved require is_wired(nodes)
  claim are_next_nodes(chart, nodes, result)

  var positions = Map<StepId, Size>()
  for at, node in nodes {
    invariant every id, position in positions { step_at(nodes, position) == id }

    if node is :step(id, _, _) { positions[id] = at }
  }

  var next = wiring.nodes_below(nodes)
  for at, node in nodes {
    invariant next.size == nodes.size and every other in 0..nodes.size {
      if other < at {
        come_next(chart, nodes, nodes[other], next[other])
      } else {
        are_bottoms_of(nodes, nodes[other].below(), next[other])
      }
    }

    if node is :step(id, _, none) and chart.target_of(chart.steps[id]) is some(target) {
      next[at] = [positions[target]]
    }
  }

  next
}

// `found` has the nodes with a way out, each after those that its way goes on to.
data Search { found: List<Int>, is_found: List<Bool>, unchecked: List<List<Size>> }

fn search(chart: Drawing, nodes: [Node]) -> Search {
  proved require is_wired(nodes)
  claim result.is_sound(chart, nodes)

  next = next_nodes(chart, nodes)
  var previous = List.filled(nodes.size, List<Size>())
  for at, afterward in next {
    for later in afterward { previous[later].push(at) }
  }

  spec all_next = next
  var state = Search { found: [], is_found: List.filled(nodes.size, false), unchecked: next }
  var to_try: List<Size> = List.filled_by(nodes.size, at => at)
  while to_try.pop() is some(at) {
    invariant state.is_sound(chart, nodes) and state.unchecked.size == nodes.size
    invariant every node in 0..nodes.size {
      is_rest_of(all_next[node], state.unchecked[node], state.is_found)
    }

    decreases (state.is_found.count(is_found => not is_found), to_try.size)

    if not state.is_found[at] and leads_out(nodes[at], edit state.unchecked[at], state.is_found) {
      prove come_next(chart, nodes, nodes[at], all_next[at])
      prove leads_out_by(chart, nodes, at, state.found)
      spec nearer = state.found
      state.is_found[at] = true
      state.found.push(at)
      prove state.found[..state.found.size - 1] == nearer
      to_try.extend(previous[at])
    }
  }

  state
}

// A single bar needs a way out by one of its lines, and anything else by all of them. Those that
// have one are dropped from `next`, so that a wide double bar isn't gone through again and again.
fn leads_out(node: Node, edit next: List<Size>, is_found: [Bool]) -> Bool {
  claim is_rest_of(old next, next, is_found)
  claim if result {
    if node is :bar(bar, _, _) and bar.kind is :choice {
      any at in next { is_found.get(at) is some(true) }
    } else {
      next.is_empty()
    }
  }

  if node is :bar(bar, _, _) and bar.kind is :choice { return next.any(at => is_found[at]) }

  while next.last() is some(at) and is_found[at] { _ = next.pop() }
  next.is_empty()
}
