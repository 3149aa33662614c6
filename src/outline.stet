// Writes a chart's structure as an indented outline.
import ./block { Bars, Block }
import ./drawing { Drawing, Kind, StepId }

pub type Item = step(StepId) | group(Bars) | branch(Kind, number: Int)
pub data Entry { depth: Int, item: Item }

// Returns an entry for each line of the outline.
pub fn entries(whole: Block) -> List<Entry> {
  var outline = List<Entry>()
  add_entries(edit outline, whole, 0)
  outline
}

fn add_entries(edit outline: List<Entry>, part: Block, depth: Int) {
  match part {
    :step(id) => outline.push(Entry { depth, item: :step(id) })
    :sequence(parts) => for inner in parts { add_entries(edit outline, inner, depth) }
    :group(bars, branches) => {
      outline.push(Entry { depth, item: :group(bars) })
      for index, branch in branches {
        outline.push(Entry { depth: depth + 1, item: :branch(bars.kind(), index + 1) })
        add_entries(edit outline, branch, depth + 2)
      }
    }
  }
}

pub fn Entry.line(self, chart: Drawing) -> Text {
  "  ".repeat(@depth) + match @item {
    :step(id) => chart.steps[id].title()
    :group(bars) => "{bars.kind()} (lines {bars.split.place.line}-{bars.join.place.line})"
    :branch(:choice, number) => "option {number}"
    :branch(:parallel, number) => "branch {number}"
  }
}
