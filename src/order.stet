// Chooses the order in which a chart's structure is swept. An option that leaves may be drawn on
// far below the place where the others go their way, but the sweep has to know by then that it has
// left. So it's moved up to just after its split, and the rest stays in reading order.
part proofs/order

import ./drawing { Drawing, is_laid_out }
import ./wiring {
  Node, Wire, are_nodes_below, bottom_of, has_each_step, is_miswired, is_wired, is_wired_at,
  jumps_end_lines, top_of,
}

// Returns the chart's nodes, each after all that lead to it.
pub fn nodes(chart: Drawing) -> List<Node> {
  proved require is_laid_out(chart)
  claim if succeeds {
    wiring.nodes(chart) returns drawn and is_permutation(result, drawn)
  }

  claim if succeeds { is_wired(result) and has_each_step(result, chart) }
  claim if succeeds { jumps_end_lines(chart, result) }
  claim if fails reason { is_miswired(chart, reason) }

  drawn = wiring.nodes(chart)
  if not chart.steps.any(step => step.is_jump()) { return drawn }

  next = wiring.nodes_below(drawn)
  in_turn(drawn, turns_of(next, pieces_of(chart, drawn, next)))
}

fn in_turn(drawn: [Node], turns: [Int]) -> List<Node> {
  proved require is_wired(drawn) and turns.size == drawn.size
  proved require every wire: Wire {
    if 0 <= top_of(drawn, wire) < bottom_of(drawn, wire) {
      turns[top_of(drawn, wire)] <= turns[bottom_of(drawn, wire)]
    }
  }

  claim is_permutation(result, drawn) and is_wired(result)

  var positions: List<Int> = List.filled_by(drawn.size, at => at)
  prove positions == range_list(0, drawn.size)
  positions.sort_by(at => (turns[at], at))
  moved = positions.map(at => drawn[at])
  prove is_downward(drawn, positions)
  prove every at in 0..moved.size { is_wired_at(moved, at) } by {
    stays_wired(drawn, positions, moved, at)
  }

  moved
}

// Some nodes that are joined by lines from one node down, without the options that leave them. It's
// kept at the position of that top node.
data Piece {
  // The top of a larger piece that has taken this one in.
  part_of: Size? = none,
  // How many lines come into it from further up.
  lines_in: Int,
  has_first_or_last_step: Bool,
  // It's an option that leaves, or several that rejoin each other and then leave.
  leaves: Bool = false,
  // How many nodes it has, with those of its options that leave.
  size: Int = 1,
  // How many of those are in options that leave from its top node.
  leaving_size: Int = 0,
}

// Goes up the chart, joining each node to the pieces below it. A piece leaves if all the lines into
// it come from one split, and every way down it ends in a jump.
fn pieces_of(chart: Drawing, drawn: [Node], next: [List<Size>]) -> List<Piece> {
  proved require every at in 0..next.size {
    every below in next[at] { below > at }
  }

  claim go_upward(result, 0)

  var pieces = drawn.map(node => piece_of(chart, node))
  for at in reverse 0..drawn.size {
    invariant go_upward(pieces, at)

    for below in next[at] {
      top = top_of_piece(edit pieces, below)
      pieces[top].lines_in -= 1
    }

    for below in next[at] {
      invariant go_upward(pieces, at)

      top = top_of_piece(edit pieces, below)
      lower = pieces[top]
      if top == at or lower.leaves { continue }

      pieces[at].size += lower.size
      if next[at].size > 1 and lower.lines_in == 0 and not lower.has_first_or_last_step {
        pieces[top].leaves = true
        pieces[at].leaving_size += lower.size
      } else {
        pieces[top].part_of = at
        pieces[at].lines_in += lower.lines_in
        if lower.has_first_or_last_step { pieces[at].has_first_or_last_step = true }
      }
    }
  }

  pieces
}

fn piece_of(chart: Drawing, node: Node) -> Piece {
  match node {
    :step(_, none, _) => Piece { lines_in: 0, has_first_or_last_step: true }
    :step(id, some(_), below) => Piece {
      lines_in: 1,
      has_first_or_last_step: below is none and not chart.steps[id].is_jump(),
    }
    :bar(_, above, _) => Piece { lines_in: above.size, has_first_or_last_step: false }
  }
}

// Returns the top of the largest piece that has a node, and shortens the way there for next time.
fn top_of_piece(edit pieces: [Piece], node: Size) -> Size {
  proved require go_upward(pieces, 0)
  claim every highest: Int {
    if go_upward(old pieces, highest) {
      go_upward(pieces, highest) and result >= min(node, highest)
    }
  }

  var at = node
  while pieces[at].part_of is some(larger) {
    decreases at

    further = pieces[larger].part_of else return larger
    pieces[at].part_of = further
    at = further
  }

  at
}

// A node's turn is no earlier than that of any node that leads to it. A split holds up the rest of
// its own piece until the options that leave it have had their turns.
fn turns_of(next: [List<Size>], take pieces: List<Piece>) -> List<Int> {
  proved require go_upward(pieces, 0)
  proved require every at in 0..next.size {
    every below in next[at] { below > at }
  }

  claim result.size == next.size and every at in 0..next.size {
    every below in next[at] { below < next.size and result[at] <= result[below] }
  }

  var turns = List.filled(next.size, 0), held_until = List.filled(next.size, 0)
  for at in 0..next.size {
    top = top_of_piece(edit pieces, at)
    turn = max(turns[at], held_until[top])
    turns[at] = turn
    held_until[top] = turn + pieces[at].leaving_size
    for below in next[at] {
      invariant turns.size == next.size and turns[at] == turn
      invariant every done in 0..at {
        every lower in next[done] { lower < next.size and turns[done] <= turns[lower] }
      }

      turns[below] = max(turns[below], turn)
    }
  }

  turns
}
