part of wiring

spec fn is_within(chart: Drawing, mark: Mark) -> Bool {
  is_laid_out(chart) and 1 <= mark.place.line <= chart.rows.size
}

proof fn filter_is_slice(row: [Mark], mark: Mark, start: Int, end: Int) {
  require 0 <= start <= end <= row.size
  require every at, other in row { share_a_column(mark, other) == (start <= at < end) }
  claim row.filter(other => share_a_column(mark, other)) == row[start..end]

  prove row[..start].filter(other => share_a_column(mark, other)).size == 0
  prove row[end..].filter(other => share_a_column(mark, other)).size == 0
}

spec fn is_drawn(chart: Drawing, mark: Mark) -> Bool { row_at(chart, mark.place.line).has(mark) }

spec fn is_before(one: Mark, other: Mark) -> Bool {
  one.place.line < other.place.line
    or (one.place.line == other.place.line and one.place.column < other.place.column)
}

spec fn is_in_order(marks: [Mark]) -> Bool {
  every later in 0..marks.size {
    every earlier in 0..later { is_before(marks[earlier], marks[later]) }
  }
}

// Follows a vertical line up to its first piece.
spec fn highest(chart: Drawing, piece: Mark) -> Mark {
  decreases piece.place.line

  if neighbors(chart, piece, :above) is [next]
      and next.shape is :line
      and next.place.line == piece.place.line - 1 {
    highest(chart, next)
  } else {
    piece
  }
}

proof fn steps_are_kept(chart: Drawing, marks: [Mark], nodes: [Node], id: StepId) {
  require are_nodes_at(chart, marks, nodes)
  claim times_wired(nodes, id) == times_marked(marks, id)

  if marks.size > 0 {
    steps_are_kept(chart, marks[..marks.size - 1], nodes[..nodes.size - 1], id)
  }
}

proof fn steps_are_marked(rows: [List<Mark>], id: StepId) {
  claim times_marked(steps_and_bars(rows), id) == rows.sum(row => times_marked(row, id))

  if rows.size > 0 { steps_are_marked(rows[..rows.size - 1], id) }
}

proof fn marks_are_in_order(rows: [List<Mark>]) {
  require every index, row in rows { is_row(row, index + 1) }
  claim is_in_order(steps_and_bars(rows))
  claim every mark: Mark {
    steps_and_bars(rows).has(mark)
      == (mark.shape is not :line
        and 1 <= mark.place.line <= rows.size
        and rows[mark.place.line - 1].has(mark))
  }

  if rows.last() is some(row) { marks_are_in_order(rows[..rows.size - 1]) }
}

proof fn place_has_one_mark(chart: Drawing, one: Mark, other: Mark) {
  require is_laid_out(chart), is_drawn(chart, one), is_drawn(chart, other)
  claim if one.place == other.place { one == other }
}

// Of two marks that touch, each is the other's neighbor. For a line, it's the only one on that
// side.
proof fn touch_is_mutual(chart: Drawing, upper: Mark, lower: Mark) {
  require is_laid_out(chart), are_lines_attached(chart)
  require (is_drawn(chart, upper) and neighbors(chart, upper, :below).has(lower))
    or (is_drawn(chart, lower) and neighbors(chart, lower, :above).has(upper))
  claim is_drawn(chart, upper)
    and is_drawn(chart, lower)
    and lower.place.line == upper.place.line + 1
  claim neighbors(chart, upper, :below).has(lower) and neighbors(chart, lower, :above).has(upper)
  claim if upper.shape is :line { neighbors(chart, upper, :below) == [lower] }
  claim if lower.shape is :line { neighbors(chart, lower, :above) == [upper] }
}

proof fn going_down(chart: Drawing, piece: Mark) {
  require is_laid_out(chart),
    are_lines_attached(chart),
    is_drawn(chart, piece),
    piece.shape is :line
  decreases chart.rows.size - piece.place.line

  spec end = lowest(chart, piece)
  claim is_drawn(chart, end) and end.shape is :line and end.place.line >= piece.place.line
  claim neighbors(chart, end, :below) is [next] and next.shape is not :line
  claim highest(chart, end) == highest(chart, piece)

  prove is_attached(chart, piece)
  next = neighbors(chart, piece, :below)[0]
  if next.shape is :line { going_down(chart, next) }
}

proof fn going_up(chart: Drawing, piece: Mark) {
  require is_laid_out(chart),
    are_lines_attached(chart),
    is_drawn(chart, piece),
    piece.shape is :line
  decreases piece.place.line

  spec end = highest(chart, piece)
  claim is_drawn(chart, end) and end.shape is :line and end.place.line <= piece.place.line
  claim neighbors(chart, end, :above) is [next] and next.shape is not :line
  claim lowest(chart, end) == lowest(chart, piece)

  prove is_attached(chart, piece)
  next = neighbors(chart, piece, :above)[0]
  if next.shape is :line { going_up(chart, next) }
}

// The vertical line from `first` to `last` runs from one step or bar down to another.
spec fn is_line(chart: Drawing, top: Mark, first: Mark, last: Mark, bottom: Mark) -> Bool {
  is_drawn(chart, top)
    and is_drawn(chart, last)
    and is_drawn(chart, bottom)
    and top.shape is not :line
    and bottom.shape is not :line
    and top.place.line < bottom.place.line
    and pieces_at(chart, top, :below).has(first)
    and pieces_at(chart, bottom, :above).has(last)
    and lowest(chart, first) == last
}

// Returns the step or bar at one end of the line that a piece is part of.
spec fn end_of(chart: Drawing, piece: Mark, side: Side) -> Mark {
  end = if side is :above { highest(chart, piece) } else { lowest(chart, piece) }
  neighbors(chart, end, side).first() else piece
}

proof fn line_from_top(chart: Drawing, top: Mark, first: Mark) {
  require is_laid_out(chart), are_lines_attached(chart)
  require is_drawn(chart, top), top.shape is not :line, pieces_at(chart, top, :below).has(first)

  spec last = lowest(chart, first)
  claim is_line(chart, top, first, last, end_of(chart, first, :below))
  claim highest(chart, last) == first and end_of(chart, last, :above) == top

  touch_is_mutual(chart, top, first)
  going_down(chart, first)
  touch_is_mutual(chart, last, end_of(chart, first, :below))
}

proof fn line_from_bottom(chart: Drawing, last: Mark, bottom: Mark) {
  require is_laid_out(chart), are_lines_attached(chart)
  require is_drawn(chart, bottom),
    bottom.shape is not :line,
    pieces_at(chart, bottom, :above).has(last)
  claim is_line(chart, end_of(chart, last, :above), highest(chart, last), last, bottom)
  claim end_of(chart, last, :below) == bottom

  touch_is_mutual(chart, last, bottom)
  going_up(chart, last)
  touch_is_mutual(chart, end_of(chart, last, :above), highest(chart, last))
}

// The wire that's named after a line is listed by the nodes at the line's two ends, and by no
// others.
proof fn wire_has_two_ends(
  chart: Drawing,
  nodes: [Node],
  top: Mark,
  first: Mark,
  last: Mark,
  bottom: Mark,
) {
  require is_laid_out(chart), are_lines_attached(chart), are_nodes_of(chart, nodes)
  require is_line(chart, top, first, last, bottom)

  spec marks = steps_and_bars(chart.rows)
  spec (upper, lower) = (top_of(nodes, last.place), bottom_of(nodes, last.place))
  claim 0 <= upper < lower and marks[upper] == top and marks[lower] == bottom

  marks_are_in_order(chart.rows)
  line_from_top(chart, top, first)
  line_from_bottom(chart, last, bottom)
  prove marks.has(top) and marks.has(bottom)
  i = marks.find(top) else 0
  j = marks.find(bottom) else 0
  prove is_node_of(chart, top, nodes[i]) and is_node_of(chart, bottom, nodes[j])
  prove is_node_of(chart, marks[upper], nodes[upper])
    and is_node_of(chart, marks[lower], nodes[lower])
  prove marks.has(marks[upper]) and marks.has(marks[lower])
  prove every piece in pieces_at(chart, marks[upper], :below) {
    if lowest(chart, piece).place == last.place { marks[upper] == top }
  } by {
    line_from_top(chart, marks[upper], piece)
    place_has_one_mark(chart, lowest(chart, piece), last)
  }

  prove every piece in pieces_at(chart, marks[lower], :above) {
    if piece.place == last.place { marks[lower] == bottom }
  } by {
    line_from_bottom(chart, piece, marks[lower])
    place_has_one_mark(chart, piece, last)
  }
}

proof fn pieces_are_in_order(chart: Drawing, mark: Mark, side: Side) {
  require is_laid_out(chart)
  claim is_in_order(pieces_at(chart, mark, side))

  prove is_in_order(neighbors(chart, mark, side))
}

proof fn node_is_wired(chart: Drawing, nodes: [Node], at: Int) {
  require is_laid_out(chart), are_lines_attached(chart), are_nodes_of(chart, nodes)
  require 0 <= at < nodes.size
  claim is_wired_at(nodes, at)

  marks = steps_and_bars(chart.rows)
  (mark, node) = (marks[at], nodes[at])
  (above, below) = (pieces_at(chart, mark, :above), pieces_at(chart, mark, :below))
  marks_are_in_order(chart.rows)
  pieces_are_in_order(chart, mark, :above)
  pieces_are_in_order(chart, mark, :below)
  prove is_node_of(chart, mark, node) and marks.has(mark)
  prove every last in above {
    bottom_of(nodes, last.place) == at and 0 <= top_of(nodes, last.place) < at
  } by {
    line_from_bottom(chart, last, mark)
    wire_has_two_ends(chart, nodes, end_of(chart, last, :above), highest(chart, last), last, mark)
  }

  prove every first in below {
    last = lowest(chart, first)
    top_of(nodes, last.place) == at
      and bottom_of(nodes, last.place) > at
      and is_drawn(chart, last)
      and highest(chart, last) == first
  } by {
    line_from_top(chart, mark, first)
    wire_has_two_ends(chart, nodes, mark, first, lowest(chart, first), end_of(chart, first, :below))
  }

  prove every later in 0..below.size {
    every earlier in 0..later {
      lowest(chart, below[earlier]).place != lowest(chart, below[later]).place
    }
  }
}
