part of way_out

spec fn come_next(chart: Drawing, nodes: [Node], node: Node, next: [Size]) -> Bool {
  if node is :step(id, _, none) and chart.target_by_id(id) is some(target) {
    next is [later] and step_at(nodes, later) == target
  } else {
    are_bottoms_of(nodes, node.below(), next)
  }
}

spec fn are_next_nodes(chart: Drawing, nodes: [Node], next: [List<Size>]) -> Bool {
  next.size == nodes.size and every at, node in nodes { come_next(chart, nodes, node, next[at]) }
}

spec fn Search.is_sound(self, chart: Drawing, nodes: [Node]) -> Bool {
  is_ranked(chart, nodes, @found)
    and @is_found.size == nodes.size
    and every at, is_found in @is_found {
      if is_found { @found.has(at) }
    }
}

// All that's been dropped from `next` has been found.
spec fn is_rest_of(next: [Size], unchecked: [Size], is_found: [Bool]) -> Bool {
  unchecked.is_prefix_of(next)
    and every index in unchecked.size..next.size { is_found.get(next[index]) is some(true) }
}

// Lines only go down, so if every jump has a way out, then so has every node.
pub proof fn jumps_are_enough(chart: Drawing, nodes: [Node], ranking: Ranking, from: Int) {
  require is_wired(nodes), is_ranked(chart, nodes, ranking.nodes), 0 <= from <= nodes.size
  require every at, node in nodes {
    if at >= from or (node is :step(id, _, _) and chart.has_jump(id)) { ranking.nodes.has(at) }
  }

  decreases from
  claim all_lead_out(chart, nodes)

  if from > 0 {
    prove is_wired_at(nodes, from - 1)
    prove every wire in nodes[from - 1].below() { ranking.nodes.has(bottom_of(nodes, wire)) }
    prove leads_out_by(chart, nodes, from - 1, ranking.nodes)
    longer = ranking.nodes + [from - 1]
    prove longer[..longer.size - 1] == ranking.nodes
    jumps_are_enough(chart, nodes, Ranking { nodes: longer }, from - 1)
  }
}
