// Follows the vertical lines, to find what leads into and out of each step and bar.
import ./drawing { Drawing, Kind, Mark, StepId }
import ./refusal { Place, Refusal }

// A whole vertical line is known by the place of its lowest piece.
pub type Wire = Place

pub data Bar { kind: Kind, place: Place }

// A bar's wires are listed from left to right, and it has at least one on each side.
pub type Node =
  | step(id: StepId, above: Wire?, below: Wire?)
  | bar(bar: Bar, above: List<Wire>, below: List<Wire>)

// Returns the nodes in reading order, so each comes after all that lead to it.
pub fn nodes(chart: Drawing) -> List<Node> {
  // A line that's out of place explains more than the step that it misses, so it's reported first.
  for row in chart.rows {
    for mark in row {
      if mark.shape is :line { check_line(chart, mark) }
    }
  }

  chart.rows.flat_map(row => row.filter_map(mark => node_at(chart, mark)))
}

table Side | offset: Int {
  above    | -1
  below    | 1
}

// Returns the marks in the next row up or down that share a column with `mark`.
fn touching(chart: Drawing, mark: Mark, side: Side) -> [Mark] {
  row = chart.rows.get(mark.place.line - 1 + side.offset) else return []
  start = row.partition_point(other => other.end_column() <= mark.place.column)
  end = row.partition_point(other => other.place.column < mark.end_column())
  row[start..end]
}

fn lines_touching(chart: Drawing, mark: Mark, side: Side) -> List<Mark> {
  touching(chart, mark, side).filter(other => other.shape is :line)
}

fn check_line(chart: Drawing, piece: Mark) {
  above = touching(chart, piece, :above).size
  below = touching(chart, piece, :below).size
  if above == 0 {
    fail Refusal { place: piece.place, problem: :nothing_above_line }
  }

  if below == 0 {
    fail Refusal { place: piece.place, problem: :nothing_below_line }
  }

  if above > 1 or below > 1 {
    fail Refusal { place: piece.place, problem: :line_touches_two }
  }
}

fn wire_from(chart: Drawing, top: Mark) -> Wire {
  var piece = top
  while touching(chart, piece, :below) is [next] and next.shape is :line { piece = next }
  piece.place
}

fn node_at(chart: Drawing, mark: Mark) -> Node? {
  if mark.shape is :line { return none }

  place = mark.place
  above = lines_touching(chart, mark, :above).map(piece => piece.place)
  below = lines_touching(chart, mark, :below).map(piece => wire_from(chart, piece))
  match mark.shape {
    :line => none
    :step(id) => {
      if above.size > 1 or below.size > 1 { fail Refusal { place, problem: :branches_without_bar } }
      :step(id, above.first(), below.first())
    }
    :bar(kind) => {
      if above.is_empty() or below.is_empty() { fail Refusal { place, problem: :loose_bar } }

      // A single bar may just carry a line sideways, but a double one has to mean something.
      if kind is :parallel and above.size == 1 and below.size == 1 {
        fail Refusal { place, problem: :double_bar_without_branches }
      }

      :bar(Bar { kind, place }, above, below)
    }
  }
}
