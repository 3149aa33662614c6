// Chooses the order in which a chart's structure is swept. An option that leaves may be drawn on
// far below the place where the others go their way, but the sweep has to know by then that it has
// left. So it's moved up to just after its split, and the rest stays in reading order.
import ./drawing { Drawing, is_laid_out }
import ./wiring { Node }

// Returns the chart's nodes, each after all that lead to it.
pub fn nodes(chart: Drawing) -> List<Node> {
  proved require is_laid_out(chart)

  drawn = wiring.nodes(chart)
  if not chart.steps.any(step => step.is_jump()) { return drawn }

  next = wiring.nodes_below(drawn)
  turns = turns_of(next, pieces_of(chart, drawn, next))
  List.filled_by(drawn.size, at => at).sorted_by(at => (turns[at], at)).map(at => drawn[at])
}

// Some nodes that are joined by lines from one node down, without the options that leave them. It's
// kept at the position of that top node.
data Piece {
  // The top of a larger piece that has taken this one in.
  part_of: Size? = none,
  // How many lines come into it from further up.
  lines_in: Int,
  has_first_or_last_step: Bool,
  // It's an option that leaves, or several that rejoin each other and then leave.
  leaves: Bool = false,
  // How many nodes it has, with those of its options that leave.
  size: Int = 1,
  // How many of those are in options that leave from its top node.
  leaving_size: Int = 0,
}

// Goes up the chart, joining each node to the pieces below it. A piece leaves if all the lines into
// it come from one split, and every way down it ends in a jump.
fn pieces_of(chart: Drawing, drawn: [Node], next: [List<Size>]) -> List<Piece> {
  var pieces = drawn.map(node => piece_of(chart, node))
  for at in reverse 0..drawn.size {
    for below in next[at] {
      top = top_of_piece(edit pieces, below)
      pieces[top].lines_in -= 1
    }

    for below in next[at] {
      top = top_of_piece(edit pieces, below)
      lower = pieces[top]
      if top == at or lower.leaves { continue }

      pieces[at].size += lower.size
      if next[at].size > 1 and lower.lines_in == 0 and not lower.has_first_or_last_step {
        pieces[top].leaves = true
        pieces[at].leaving_size += lower.size
      } else {
        pieces[top].part_of = at
        pieces[at].lines_in += lower.lines_in
        if lower.has_first_or_last_step { pieces[at].has_first_or_last_step = true }
      }
    }
  }

  pieces
}

fn piece_of(chart: Drawing, node: Node) -> Piece {
  match node {
    :step(_, none, _) => Piece { lines_in: 0, has_first_or_last_step: true }
    :step(id, some(_), below) => Piece {
      lines_in: 1,
      has_first_or_last_step: below is none and not chart.steps[id].is_jump(),
    }
    :bar(_, above, _) => Piece { lines_in: above.size, has_first_or_last_step: false }
  }
}

// Returns the top of the largest piece that has a node, and shortens the way there for next time.
fn top_of_piece(edit pieces: [Piece], node: Size) -> Size {
  var at = node
  while pieces[at].part_of is some(larger) {
    further = pieces[larger].part_of else return larger
    pieces[at].part_of = further
    at = further
  }

  at
}

// A node's turn is no earlier than that of any node that leads to it. A split holds up the rest of
// its own piece until the options that leave it have had their turns.
fn turns_of(next: [List<Size>], take pieces: List<Piece>) -> List<Int> {
  var turns = List.filled(next.size, 0), held_until = List.filled(next.size, 0)
  for at in 0..next.size {
    top = top_of_piece(edit pieces, at)
    turn = max(turns[at], held_until[top])
    turns[at] = turn
    held_until[top] = turn + pieces[at].leaving_size
    for below in next[at] { turns[below] = max(turns[below], turn) }
  }

  turns
}
