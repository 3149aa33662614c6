// Says which marks touch, and so what each line joins, as README.md describes it.
part of wiring

spec fn share_a_column(one: Mark, other: Mark) -> Bool {
  one.place.column < other.place.column + other.width
    and other.place.column < one.place.column + one.width
}

spec fn row_at(chart: Drawing, line: Int) -> [Mark] {
  if 1 <= line <= chart.rows.size { chart.rows[line - 1] } else { [] }
}

spec fn neighbors(chart: Drawing, mark: Mark, side: Side) -> [Mark] {
  line = if side is :above { mark.place.line - 1 } else { mark.place.line + 1 }
  row_at(chart, line).filter(other => share_a_column(mark, other))
}

spec fn pieces_at(chart: Drawing, mark: Mark, side: Side) -> [Mark] {
  neighbors(chart, mark, side).filter(other => other.shape is :line)
}

// Follows a vertical line down to its last piece.
spec fn lowest(chart: Drawing, piece: Mark) -> Mark {
  decreases chart.rows.size - piece.place.line

  if neighbors(chart, piece, :below) is [next]
      and next.shape is :line
      and next.place.line == piece.place.line + 1 {
    lowest(chart, next)
  } else {
    piece
  }
}

spec fn touches_only_lines(chart: Drawing, mark: Mark) -> Bool {
  (every other in neighbors(chart, mark, :above) { other.shape is :line })
    and every other in neighbors(chart, mark, :below) { other.shape is :line }
}

spec fn is_jump_mark(chart: Drawing, mark: Mark) -> Bool {
  mark.shape is :step(id) and chart.has_jump(id)
}

// The node has the mark's shape, and the lines that touch the mark. Nothing else touches a bar, so
// no link that's drawn to one is left out.
spec fn is_node_of(chart: Drawing, mark: Mark, node: Node) -> Bool {
  node.above() == pieces_at(chart, mark, :above).map(piece => piece.place)
    and node.below() == pieces_at(chart, mark, :below).map(piece => lowest(chart, piece).place)
    and match node {
      :step(id, above, below) => mark.shape is :step(marked)
        and marked == id
        and if is_jump_mark(chart, mark) { above is not none and below is none }
      :bar(bar, above, below) => mark.shape is :bar(kind)
        and bar.kind == kind
        and bar.place == mark.place
        and above.size > 0
        and below.size > 0
        and touches_only_lines(chart, mark)
    }
}

spec fn steps_and_bars(rows: [List<Mark>]) -> [Mark] {
  rows.flat_map(row => row.filter(mark => mark.shape is not :line))
}

// There's a node for each step and bar that's drawn, in reading order.
pub spec fn are_nodes_of(chart: Drawing, nodes: [Node]) -> Bool {
  are_nodes_at(chart, steps_and_bars(chart.rows), nodes)
}

spec fn are_nodes_at(chart: Drawing, marks: [Mark], nodes: [Node]) -> Bool {
  nodes.size == marks.size and every at, mark in marks { is_node_of(chart, mark, nodes[at]) }
}

pub spec fn Node.above(self) -> [Wire] {
  match self {
    :step(_, above, _) => if above is some(wire) { [wire] } else { [] }
    :bar(_, above, _) => above
  }
}

pub spec fn Node.below(self) -> [Wire] {
  match self {
    :step(_, _, below) => if below is some(wire) { [wire] } else { [] }
    :bar(_, _, below) => below
  }
}

spec fn has_problem(chart: Drawing, mark: Mark, problem: Problem) -> Bool {
  (above, below) = (neighbors(chart, mark, :above).size, neighbors(chart, mark, :below).size)
  (lines_in, lines_out) = (pieces_at(chart, mark, :above).size, pieces_at(chart, mark, :below).size)
  match problem {
    :nothing_above_line => mark.shape is :line and above == 0
    :nothing_below_line => mark.shape is :line and below == 0
    :line_touches_two => mark.shape is :line and (above > 1 or below > 1)
    :branches_without_bar => mark.shape is :step(_) and (lines_in > 1 or lines_out > 1)
    :loose_bar => mark.shape is :bar(_) and (lines_in == 0 or lines_out == 0)
    :loose_jump => is_jump_mark(chart, mark) and (lines_in != 1 or lines_out > 0)
    :bar_touches_jump => mark.shape is :bar(_)
      and ((any other in neighbors(chart, mark, :above) { is_jump_mark(chart, other) })
        or any other in neighbors(chart, mark, :below) { is_jump_mark(chart, other) })
    :crowded_bar => mark.shape is :bar(_) and not touches_only_lines(chart, mark)
    :double_bar_without_branches =>
      mark.shape is :bar(:parallel) and lines_in == 1 and lines_out == 1
    else => false
  }
}

// The refusal points at a mark that has the problem.
pub spec fn is_miswired(chart: Drawing, reason: Refusal) -> Bool {
  any mark in row_at(chart, reason.place.line) {
    mark.place == reason.place and has_problem(chart, mark, reason.problem)
  }
}

// Each piece of line touches just one thing at each end.
spec fn is_attached(chart: Drawing, mark: Mark) -> Bool {
  mark.shape is not :line
    or (neighbors(chart, mark, :above).size == 1 and neighbors(chart, mark, :below).size == 1)
}

spec fn are_lines_attached(chart: Drawing) -> Bool {
  every row in chart.rows {
    every mark in row { is_attached(chart, mark) }
  }
}

// The position of the node that a wire leaves, or -1.
pub spec fn top_of(nodes: [Node], wire: Wire) -> Int {
  opaque

  claim -1 <= result < nodes.size and (result == -1 or nodes[result].below().has(wire))
  claim every at, node in nodes {
    if node.below().has(wire) { 0 <= result <= at }
  }

  nodes.find_where(node => node.below().has(wire)) else -1
}

// The position of the node that a wire leads to, or -1.
pub spec fn bottom_of(nodes: [Node], wire: Wire) -> Int {
  opaque

  claim -1 <= result < nodes.size and (result == -1 or nodes[result].above().has(wire))
  claim every at, node in nodes {
    if node.above().has(wire) { 0 <= result <= at }
  }

  nodes.find_where(node => node.above().has(wire)) else -1
}

pub spec fn has_no_repeats(wires: [Wire]) -> Bool {
  every later in 0..wires.size {
    every earlier in 0..later { wires[earlier] != wires[later] }
  }
}

// Each of this node's wires has its other end at just one node, in the right direction.
pub spec fn is_wired_at(nodes: [Node], at: Int) -> Bool {
  nodes.get(at) is some(node)
    and (node is :step(_, _, _) or (node.above().size > 0 and node.below().size > 0))
    and has_no_repeats(node.above())
    and has_no_repeats(node.below())
    and (every wire in node.above() {
      bottom_of(nodes, wire) == at and 0 <= top_of(nodes, wire) < at
    })
    and (every wire in node.below() { top_of(nodes, wire) == at and bottom_of(nodes, wire) > at })
}

pub spec fn is_wired(nodes: [Node]) -> Bool {
  every at in 0..nodes.size { is_wired_at(nodes, at) }
}

pub spec fn times_wired(nodes: [Node], id: StepId) -> Int {
  nodes.count(node => node is :step(found, _, _) and found == id)
}

// The nodes have each of the chart's steps once, and no others.
pub spec fn has_each_step(nodes: [Node], chart: Drawing) -> Bool {
  every id: StepId {
    times_wired(nodes, id) == if 0 <= Int(id) < chart.steps.size { 1 } else { 0 }
  }
}

// No line goes on down from a jump.
pub spec fn jumps_end_lines(chart: Drawing, nodes: [Node]) -> Bool {
  every node in nodes {
    if node is :step(id, _, some(_)) { not chart.has_jump(id) }
  }
}

// For each node, `next` has the positions of the nodes at the bottom of its lines.
pub spec fn are_nodes_below(nodes: [Node], next: [List<Size>]) -> Bool {
  next.size == nodes.size
    and every at, node in nodes { are_bottoms_of(nodes, node.below(), next[at]) }
}

pub spec fn are_bottoms_of(nodes: [Node], wires: [Wire], bottoms: [Size]) -> Bool {
  bottoms.size == wires.size
    and every index, wire in wires { bottoms[index] == bottom_of(nodes, wire) }
}
