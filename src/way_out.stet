// Finds a loop that the robot could never get out of, by working back from where the cycle ends.
import ./drawing { Drawing, StepId }
import ./wiring { Node }

// Returns the first jump after which no choices could lead to the last step or to a stop.
pub fn first_trapped_jump(chart: Drawing, nodes: [Node]) -> StepId? {
  has_way_out = search(nodes, next_nodes(chart, nodes)).is_found
  var trapped = List<StepId>()
  for at, node in nodes {
    if node is :step(id, _, _) and chart.steps[id].is_jump() and not has_way_out[at] {
      trapped.push(id)
    }
  }

  trapped.min()
}

// Returns, for each node, the positions of those that come straight after it, by a line or a jump.
fn next_nodes(chart: Drawing, nodes: [Node]) -> List<List<Size>> {
  var positions = Map<StepId, Size>()
  for at, node in nodes {
    if node is :step(id, _, _) { positions[id] = at }
  }

  var next = wiring.nodes_below(nodes)
  for at, node in nodes {
    if node is :step(id, _, none) and chart.target_of(chart.steps[id]) is some(target) {
      next[at] = [positions[target]]
    }
  }

  next
}

// `found` has the nodes with a way out, each after those that its way goes on to.
data Search { found: List<Size>, is_found: List<Bool>, unchecked: List<List<Size>> }

fn search(nodes: [Node], next: List<List<Size>>) -> Search {
  var previous = List.filled(nodes.size, List<Size>())
  for at, afterward in next {
    for later in afterward { previous[later].push(at) }
  }

  var state = Search { found: [], is_found: List.filled(nodes.size, false), unchecked: next }
  var to_try: List<Size> = List.filled_by(nodes.size, at => at)
  while to_try.pop() is some(at) {
    if not state.is_found[at] and leads_out(nodes[at], edit state.unchecked[at], state.is_found) {
      state.is_found[at] = true
      state.found.push(at)
      to_try.extend(previous[at])
    }
  }

  state
}

// A single bar needs a way out by one of its lines, and anything else by all of them. Those that
// have one are dropped from `next`, so that a wide double bar isn't gone through again and again.
fn leads_out(node: Node, edit next: List<Size>, is_found: [Bool]) -> Bool {
  if node is :bar(bar, _, _) and bar.kind is :choice { return next.any(at => is_found[at]) }

  while next.last() is some(at) and is_found[at] { _ = next.pop() }
  next.is_empty()
}
