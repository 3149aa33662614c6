// Says what it is for each node to have a way out, with no loop in it.
part of way_out

// The cycle ends at this node, or work can go on from it to just the nodes in `nearer`.
pub spec fn leads_out_by(chart: Drawing, nodes: [Node], at: Int, nearer: [Int]) -> Bool {
  node = nodes.get(at) else return false
  match node {
    :step(id, _, none) => chart.target_by_id(id) is none
      or any later in nearer { step_at(nodes, later) == chart.target_by_id(id) }
    :bar(bar, _, below) if bar.kind is :choice => any wire in below {
      nearer.has(bottom_of(nodes, wire))
    }
    else => every wire in node.below() { nearer.has(bottom_of(nodes, wire)) }
  }
}

// Each of these nodes leads out by those that are listed before it.
pub spec fn is_ranked(chart: Drawing, nodes: [Node], ranking: [Int]) -> Bool {
  last = ranking.last() else return true
  nearer = ranking[..ranking.size - 1]
  leads_out_by(chart, nodes, last, nearer) and is_ranked(chart, nodes, nearer)
}

pub spec data Ranking { nodes: List<Int> }

pub spec fn all_lead_out(chart: Drawing, nodes: [Node]) -> Bool {
  any ranking: Ranking {
    is_ranked(chart, nodes, ranking.nodes) and every at in 0..nodes.size { ranking.nodes.has(at) }
  }
}
