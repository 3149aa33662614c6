// Says how the robot goes through a chart, from SPEC.md's words and the lines alone: a single bar
// chooses one branch, and a double bar starts or waits for all its branches. Only claims use this.
part proofs/cycle, proofs/at_once

import ./block { Block, times_in }
import ./competition { in_two_branches, parted_by }
import ./drawing { Kind, StepId }
import ./route {
  Route, bottom, is_drawn, is_structure_of, is_whole_chart, block_count, kind_at, line_count,
  reads_as, reads_as_branches, step_at, times_along, times_through, top,
}
import ./wiring { Node, Wire, bottom_of, has_no_repeats, is_wired, is_wired_at, top_of }

// The lines that work has got to so far, in one pass of the cycle.
pub spec data Progress { reached: List<Wire> }

spec fn Progress.has_any(self, wires: [Wire]) -> Bool {
  any wire in wires { @reached.has(wire) }
}

spec fn Progress.has_all(self, wires: [Wire]) -> Bool {
  every wire in wires { @reached.has(wire) }
}

spec fn Progress.has_two(self, wires: [Wire]) -> Bool {
  any one in wires {
    any other in wires { one != other and @reached.has(one) and @reached.has(other) }
  }
}

spec fn is_single_bar(node: Node) -> Bool { node is :bar(bar, _, _) and bar.kind is :choice }

// A single bar needs one of the lines above it. Anything else waits for them all.
spec fn is_ready(node: Node, now: Progress) -> Bool {
  if is_single_bar(node) { now.has_any(node.above()) } else { now.has_all(node.above()) }
}

// Work only leaves a node that's ready. It leaves a single bar by one line, and a double bar by
// all.
spec fn is_obeyed(node: Node, now: Progress) -> Bool {
  if now.has_any(node.below()) {
    is_ready(node, now)
      and if is_single_bar(node) {
        not now.has_two(node.below())
      } else {
        now.has_all(node.below())
      }
  }
}

// The robot could get this far, by some choices and some timing.
pub spec fn is_possible(nodes: [Node], now: Progress) -> Bool {
  every node in nodes { is_obeyed(node, now) }
}

// The robot can get no further.
spec fn is_at_rest(nodes: [Node], now: Progress) -> Bool {
  every node in nodes {
    if is_ready(node, now) and node.below().size > 0 { now.has_any(node.below()) }
  }
}

// A double bar has one of its lines, and the others will never come.
pub spec fn waits_forever(nodes: [Node], now: Progress) -> Bool {
  is_at_rest(nodes, now)
    and any node in nodes { now.has_any(node.above()) and not is_ready(node, now) }
}

// Two branches have both reached a single bar, which would let the first go on without the other.
pub spec fn meets_at_single_bar(nodes: [Node], now: Progress) -> Bool {
  any node in nodes { is_single_bar(node) and now.has_two(node.above()) }
}

// Whatever is chosen, and however long each step takes, the branches rejoin in the right way.
pub spec fn always_rejoins(nodes: [Node]) -> Bool {
  every now: Progress {
    if is_possible(nodes, now) {
      not waits_forever(nodes, now) and not meets_at_single_bar(nodes, now)
    }
  }
}

// Work has got to this step, and hasn't left it.
spec fn is_running(nodes: [Node], now: Progress, id: StepId) -> Bool {
  any node in nodes {
    node is :step(found, _, _)
      and found == id
      and is_ready(node, now)
      and not now.has_any(node.below())
  }
}

pub spec fn can_run_at_once(nodes: [Node], a: StepId, b: StepId) -> Bool {
  a != b and any now: Progress {
    is_possible(nodes, now) and is_running(nodes, now, a) and is_running(nodes, now, b)
  }
}

// `always_rejoins` does rule out a split that's closed by the other kind of bar.
pub proof fn mismatch_never_passes(nodes: [Node], into: Wire, left: Wire, right: Wire, out: Wire) {
  require nodes is [
    :step(_, none, some(first)),
    :bar(split, to_split, from_split),
    :bar(join, to_join, from_join),
    :step(_, some(last), none),
  ]
    and first == into
    and to_split == [into]
    and from_split == [left, right]
    and to_join == [left, right]
    and from_join == [out]
    and last == out
    and split.kind != join.kind
  require has_no_repeats([into, left, right, out])
  claim not always_rejoins(nodes)

  now = Progress {
    reached: if is_single_bar(nodes[1]) { [into, left] } else { [into, left, right] },
  }

  prove is_possible(nodes, now)
  prove if is_single_bar(nodes[1]) {
    waits_forever(nodes, now)
  } else {
    meets_at_single_bar(nodes, now)
  }
}
