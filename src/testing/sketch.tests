// Builds a chart as a plain graph and draws it, without using any of the program's code.
import unicode
import ../refusal { Place }

// A jump with no target stops the cycle.
pub type Part = step(claims: List<Text>) | bar(is_double: Bool) | jump(target: Int?)

// Wires are numbered as they're made. A step's number is its node's position in the sketch.
pub data Node { part: Part, inputs: List<Int>, outputs: List<Int> }

pub data Sketch {
  nodes: List<Node> = [],
  // The wires that run on below the last node, from left to right.
  lanes: List<Int> = [],
  // Each wire is drawn in a track, and `track_order` lists the tracks from left to right.
  track_of: List<Int> = [],
  track_order: List<Int> = [0],
}

pub fn Sketch.started() -> Sketch {
  var sketch = Sketch {}
  sketch.add(:step([]), lane: 0, inputs: 0, outputs: 1)
  sketch
}

pub fn Sketch.finished(take self) -> Sketch {
  @add(:step([]), lane: 0, inputs: 1, outputs: 0)
  self
}

// Adds a node that takes in some neighboring lanes, and puts new ones in their place.
pub fn Sketch.add(edit self, take part: Part, lane: Int, inputs: Int, outputs: Int) {
  var node = Node { part, inputs: @lanes[lane..lane + inputs], outputs: [] }
  first_track = if inputs == 0 { 0 } else { @track_of[@lanes[lane]] }
  position = @track_order.find(first_track) else panic("every track has a position")
  @lanes.remove_range(lane, lane + inputs)
  for index in 0..outputs {
    track = if index == 0 { first_track } else { @track_order.size }
    if index > 0 { @track_order.insert(position + index, track) }
    node.outputs.push(@track_of.size)
    @lanes.insert(lane + index, @track_of.size)
    @track_of.push(track)
  }

  @nodes.push(node)
}

pub table Pen | line: Str | single: Str | double: Str | label: Str  | arrow: Str | stop: Str {
  ascii       | "|"       | "-"         | "="         | "Go"        | "> "       | "END"
  boxes       | "│"       | "─"         | "═"         | "Move 2 mm" | "→"        | "end"
  full_width  | "｜"      | "－"        | "＝"        | "搬送"      | "＞"       | "終了"
}

pub fn title(number: Int, claims: [Text], pen: Pen) -> Text {
  "{number} {pen.label}" + claims.map(name => "[{name}]").join("")
}

const track_width = 24

pub fn Sketch.picture(self, pen: Pen) -> Text {
  var rows = List<Text>(), passing = List<Int>()
  for number, node in @nodes {
    passing.retain(wire => not node.inputs.has(wire))
    columns = @columns_of(node)
    text = match node.part {
      :step(claims) => title(number, claims, pen)
      :jump(some(target)) => "{pen.arrow}{target}"
      :jump(none) => "{pen.arrow}{pen.stop}"
      :bar(is_double) => {
        stroke = if is_double { pen.double } else { pen.single }
        stroke.repeat((columns[columns.size - 1] - columns[0]) / unicode.display_width(stroke) + 1)
      }
    }

    rows.push(row_of(@lines(passing, pen) + [(columns[0], text)]))
    passing.extend(node.outputs)
    rows.push(row_of(@lines(passing, pen)))
  }

  rows.join("\n")
}

// Returns where a node's lines are, from left to right, counting from 0.
pub fn Sketch.columns_of(self, node: Node) -> List<Int> {
  (node.inputs + node.outputs).map(wire => @column_of(wire)).sorted()
}

fn Sketch.column_of(self, wire: Int) -> Int {
  track_width * (@track_order.find(@track_of[wire]) else panic("every track has a position"))
}

fn Sketch.lines(self, wires: [Int], pen: Pen) -> List<(Int, Text)> {
  wires.map(wire => (@column_of(wire), "{pen.line}"))
}

fn row_of(pieces: [(Int, Text)]) -> Text {
  var row = "", width = 0
  for (column, text) in pieces.sorted() {
    row.add(" ".repeat(column - width) + text)
    width = column + unicode.display_width(text)
  }

  row
}

pub fn place_of(drawn: Sketch, number: Int) -> Place {
  Place { line: line_of(number), column: drawn.columns_of(drawn.nodes[number])[0] + 1 }
}

pub fn line_of(number: Int) -> Int { 2 * number + 1 }
pub fn mention(number: Int) -> Text { "step {number} (line {line_of(number)})" }
