// Writes a chart's structure as an indented outline.
import ./block { Bars, Block, times_in }
import ./drawing { Drawing, Kind, StepId }

pub type Item = step(StepId) | group(Bars) | branch(Kind, number: Int)
pub data Entry { depth: Int, item: Item }

pub spec fn times_listed(outline: [Entry], id: StepId) -> Int {
  outline.count(entry => entry.item is :step(listed) and listed == id)
}

// Returns an entry for each line of the outline.
pub fn entries(whole: Block) -> List<Entry> {
  // The outline neither drops a step nor repeats one.
  claim every id: StepId { times_listed(result, id) == times_in(whole, id) }

  var outline = List<Entry>()
  add_entries(edit outline, whole, 0)
  outline
}

fn add_entries(edit outline: List<Entry>, part: Block, depth: Int) {
  claim every id: StepId {
    times_listed(outline, id) == times_listed(old outline, id) + times_in(part, id)
  }

  match part {
    :step(id) => outline.push(Entry { depth, item: :step(id) })
    :sequence(parts) => for index, inner in parts {
      invariant every id: StepId {
        times_listed(outline, id)
          == times_listed(old outline, id) + parts[..index].sum(done => times_in(done, id))
      }

      add_entries(edit outline, inner, depth)
    }
    :group(bars, branches) => {
      outline.push(Entry { depth, item: :group(bars) })
      for index, branch in branches {
        invariant every id: StepId {
          times_listed(outline, id)
            == times_listed(old outline, id) + branches[..index].sum(done => times_in(done, id))
        }

        outline.push(Entry { depth: depth + 1, item: :branch(bars.kind(), index + 1) })
        add_entries(edit outline, branch, depth + 2)
      }
    }
  }
}

pub fn Entry.line(self, chart: Drawing) -> Text {
  "  ".repeat(@depth) + match @item {
    :step(id) => chart.steps[id].title()
    :group(bars) => "{bars.kind()} (lines {bars.split.place.line}-{bars.join.place.line})"
    :branch(:choice, number) => "option {number}"
    :branch(:parallel, number) => "branch {number}"
  }
}
