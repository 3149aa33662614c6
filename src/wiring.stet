// Follows the vertical lines, to find what leads into and out of each step and bar.
part rules/wiring, proofs/wiring

import ./drawing { Drawing, Kind, Mark, StepId, is_in_place, is_laid_out, is_row, times_marked }
import ./refusal { Place, Problem, Refusal }

// A whole vertical line is known by the place of its lowest piece.
pub type Wire = Place

pub data Bar { kind: Kind, place: Place }

// A bar's wires are listed from left to right, and it has at least one on each side.
pub type Node =
  | step(id: StepId, above: Wire?, below: Wire?)
  | bar(bar: Bar, above: List<Wire>, below: List<Wire>)

// Returns the nodes in reading order, so each comes after all that lead to it.
pub fn nodes(chart: Drawing) -> List<Node> {
  proved require is_laid_out(chart)
  claim if succeeds { are_nodes_of(chart, result) and are_lines_attached(chart) }
  claim if succeeds { is_wired(result) and has_each_step(result, chart) }
  claim if fails reason { is_miswired(chart, reason) }

  // A column has 64 bits, which is the only limit.
  claim never panics except [Mark.end_column]

  // A line that's out of place explains more than the step that it misses, so it's reported first.
  for index, row in chart.rows {
    invariant every done in chart.rows[..index] {
      every mark in done { is_attached(chart, mark) }
    }

    for mark in row {
      if mark.shape is :line { check_line(chart, mark) }
    }
  }

  var found = List<Node>()
  for index, row in chart.rows {
    invariant are_nodes_at(chart, steps_and_bars(chart.rows[..index]), found)

    for at, mark in row {
      invariant are_nodes_at(
        chart,
        steps_and_bars(chart.rows[..index]) + row[..at].filter(done => done.shape is not :line),
        found,
      )

      if node_at(chart, mark) is some(node) { found.push(node) }
    }
  }

  prove every at in 0..found.size { is_wired_at(found, at) } by { node_is_wired(chart, found, at) }
  prove every id: StepId {
    times_wired(found, id) == chart.rows.sum(row => times_marked(row, id))
  } by {
    steps_are_kept(chart, steps_and_bars(chart.rows), found, id)
    steps_are_marked(chart.rows, id)
  }

  found
}

// Returns, for each node, the positions of the nodes that its lines lead down to.
pub fn nodes_below(all: [Node]) -> List<List<Size>> {
  proved require is_wired(all)
  claim are_nodes_below(all, result)

  var bottoms = Map<Wire, Size>()
  for at, node in all {
    invariant every wire, bottom in bottoms { bottom == bottom_of(all, wire) }

    match node {
      :step(_, above, _) => if above is some(wire) { bottoms[wire] = at }
      :bar(_, above, _) => for wire in above { bottoms[wire] = at }
    }
  }

  all.map(node => match node {
    :step(_, _, none) => List<Size>()
    :step(_, _, some(wire)) => [bottoms[wire]]
    :bar(_, _, below) => below.map(wire => bottoms[wire])
  })
}

table Side | offset: Int {
  above    | -1
  below    | 1
}

// Returns the marks in the next row up or down that share a column with `mark`.
fn touching(chart: Drawing, mark: Mark, side: Side) -> [Mark] {
  proved require is_within(chart, mark)
  claim result == neighbors(chart, mark, side)

  row = chart.rows.get(mark.place.line - 1 + side.offset) else return []
  start = row.partition_point(other => other.end_column() <= mark.place.column)
  end = row.partition_point(other => other.place.column < mark.end_column())
  prove start == 0 or row[start - 1].place.column + row[start - 1].width <= mark.place.column
  prove start == row.size or row[start].place.column + row[start].width > mark.place.column
  prove end == 0 or row[end - 1].place.column < mark.place.column + mark.width
  prove end == row.size or row[end].place.column >= mark.place.column + mark.width
  prove is_row(row, mark.place.line + side.offset)
  proof filter_is_slice(row, mark, start, end)
  row[start..end]
}

fn lines_touching(chart: Drawing, mark: Mark, side: Side) -> List<Mark> {
  proved require is_within(chart, mark)
  claim result == pieces_at(chart, mark, side)

  touching(chart, mark, side).filter(other => other.shape is :line)
}

fn is_crowded(chart: Drawing, mark: Mark, side: Side) -> Bool {
  proved require is_within(chart, mark)

  touching(chart, mark, side).any(other => other.shape is not :line)
}

fn touches_jump(chart: Drawing, mark: Mark, side: Side) -> Bool {
  proved require is_within(chart, mark)

  touching(chart, mark, side).any(other => other.shape is :step(id) and chart.steps[id].is_jump())
}

fn check_line(chart: Drawing, piece: Mark) {
  proved require is_within(chart, piece) and piece.shape is :line
  claim if succeeds { is_attached(chart, piece) }
  claim if fails reason {
    reason.place == piece.place and has_problem(chart, piece, reason.problem)
  }

  above = touching(chart, piece, :above).size
  below = touching(chart, piece, :below).size
  if above == 0 {
    fail Refusal { place: piece.place, problem: :nothing_above_line }
  }

  if below == 0 {
    fail Refusal { place: piece.place, problem: :nothing_below_line }
  }

  if above > 1 or below > 1 {
    fail Refusal { place: piece.place, problem: :line_touches_two }
  }
}

fn wire_from(chart: Drawing, top: Mark) -> Wire {
  proved require is_within(chart, top)
  claim result == lowest(chart, top).place

  var piece = top
  while touching(chart, piece, :below) is [next] and next.shape is :line {
    invariant is_within(chart, piece) and lowest(chart, piece) == lowest(chart, top)
    decreases chart.rows.size - piece.place.line

    piece = next
  }

  piece.place
}

fn node_at(chart: Drawing, mark: Mark) -> Node? {
  proved require is_within(chart, mark) and is_in_place(mark, chart.steps)
  claim if succeeds {
    if result is some(node) { is_node_of(chart, mark, node) } else { mark.shape is :line }
  }

  claim if fails reason {
    reason.place == mark.place and has_problem(chart, mark, reason.problem)
  }

  if mark.shape is :line { return none }

  place = mark.place
  above = lines_touching(chart, mark, :above).map(piece => piece.place)
  below = lines_touching(chart, mark, :below).map(piece => wire_from(chart, piece))
  match mark.shape {
    :line => none
    :step(id) => {
      if chart.steps[id].is_jump() and (above.size != 1 or below.size > 0) {
        fail Refusal { place, problem: :loose_jump }
      }

      if above.size > 1 or below.size > 1 { fail Refusal { place, problem: :branches_without_bar } }
      :step(id, above.first(), below.first())
    }
    :bar(kind) => {
      if above.is_empty() or below.is_empty() { fail Refusal { place, problem: :loose_bar } }

      if touches_jump(chart, mark, :above) or touches_jump(chart, mark, :below) {
        fail Refusal { place, problem: :bar_touches_jump }
      }

      // A bar or a step that's right against this one might be meant to join it, so don't guess.
      if is_crowded(chart, mark, :above) or is_crowded(chart, mark, :below) {
        fail Refusal { place, problem: :crowded_bar }
      }

      // A single bar may just carry a line sideways, but a double one has to mean something.
      if kind is :parallel and above.size == 1 and below.size == 1 {
        fail Refusal { place, problem: :double_bar_without_branches }
      }

      :bar(Bar { kind, place }, above, below)
    }
  }
}
