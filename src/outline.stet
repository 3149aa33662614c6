// Writes a chart's structure as an indented outline.
part rules/outline, proofs/outline

import ./block { Bars, Block, Fork, times_in }
import ./drawing { Drawing, Kind, Step, StepId }
import ./wiring { Bar }

// A choice has no closing bar if fewer than two options stay. If one does, it holds just
// `carry_on`.
pub type Item = step(StepId) | group(split: Bar, join: Bar?) | branch(Kind, number: Int) | carry_on
pub data Entry { depth: Int, item: Item }

// A choice or some parallel work as it's listed, with all its branches from left to right.
data Group { split: Bar, join: Bar?, branches: List<Branch> }
type Branch = holds([Block]) | carry_on

// Returns an entry for each line of the outline.
pub fn entries(chart: Drawing, trunk: [Block]) -> List<Entry> {
  // The outline neither drops a step or a jump nor repeats one.
  claim every id: StepId { times_listed(result, id) == times_in_all(trunk, id) }

  var outline = List<Entry>()
  add_blocks(edit outline, chart, trunk, 0)
  outline
}

fn add_blocks(edit outline: List<Entry>, chart: Drawing, parts: [Block], depth: Int) {
  decreases (size_of_all(parts), 0)
  claim every id: StepId {
    times_listed(outline, id) == times_listed(old outline, id) + times_in_all(parts, id)
  }

  var unlisted = parts
  while not unlisted.is_empty() {
    invariant size_of_all(unlisted) <= size_of_all(parts)
    invariant every id: StepId {
      times_listed(outline, id) + times_in_all(unlisted, id)
        == times_listed(old outline, id) + times_in_all(parts, id)
    }

    decreases unlisted.size

    part = unlisted[0]
    unlisted = unlisted[1..]
    match part {
      :step(id) => outline.push(Entry { depth, item: :step(id) })
      :sequence(inner) => add_blocks(edit outline, chart, inner, depth)
      :group(bars, branches) => add_group(edit outline, chart, group_of(bars, branches), depth)
      :leaving(fork, options) => {
        (choice, after) = whole_choice(chart, fork, options, unlisted)
        add_group(edit outline, chart, choice, depth)
        unlisted = after
      }
    }
  }
}

fn add_group(edit outline: List<Entry>, chart: Drawing, group: Group, depth: Int) {
  decreases (size_among(group.branches), 1)
  claim every id: StepId {
    times_listed(outline, id) == times_listed(old outline, id) + times_among(group.branches, id)
  }

  outline.push(Entry { depth, item: :group(group.split, group.join) })
  for index, branch in group.branches {
    outline.push(Entry { depth: depth + 1, item: :branch(group.split.kind, index + 1) })
    match branch {
      :holds(parts) => add_blocks(edit outline, chart, parts, depth + 2)
      :carry_on => outline.push(Entry { depth: depth + 2, item: :carry_on })
    }
  }
}

fn group_of(bars: Bars, branches: [Block]) -> Group {
  Group { split: bars.split, join: bars.join, branches: branches_of(branches) }
}

fn branches_of(parts: [Block]) -> List<Branch> {
  claim hold_just(result, [], parts)

  var branches = List<Branch>()
  for at in 0..parts.size {
    invariant hold_just(branches, [], parts[..at])

    branches.push(:holds(parts[at..at + 1]))
  }

  branches
}

// Puts the options that leave together with the others, which are in the blocks `below` them.
// Returns that choice, and the blocks that are listed after it.
fn whole_choice(chart: Drawing, fork: Fork, leaving: [Block], below: [Block]) -> (Group, [Block]) {
  if block.ends_in_jump(chart, below) {
    // No option stays, and all that's below is one more that leaves.
    (choice_of(fork, leaving, [:holds(below)], join: none), [])
  } else if below.first() is some(:group(bars, staying)) and bars.split == fork.split {
    (choice_of(fork, leaving, branches_of(staying), bars.join), below[1..])
  } else {
    (choice_of(fork, leaving, [:carry_on], join: none), below)
  }
}

// Places the options that leave among the others, as they're drawn.
fn choice_of(fork: Fork, leaving: [Block], take others: List<Branch>, join: Bar?) -> Group {
  claim hold_just(result.branches, others, leaving)

  var branches = List<Branch>(), placed = 0
  for at, other in others {
    invariant 0 <= placed <= leaving.size and hold_just(branches, others[..at], leaving[..placed])

    to_its_left = fork.leaving_before[at]
    branches.append(branches_of(leaving[placed..to_its_left]))
    branches.push(other)
    placed = to_its_left
  }

  branches.append(branches_of(leaving[placed..]))
  Group { split: fork.split, join, branches }
}

pub fn Entry.line(self, chart: Drawing) -> Text {
  var line = "  ".repeat(@depth)
  match @item {
    :step(id) => line.add(title(chart, chart.steps[id]))
    :group(split, some(join)) =>
      line.add("{split.kind} (lines {split.place.line}-{join.place.line})")
    :group(split, none) => line.add("{split.kind} (line {split.place.line})")
    :branch(:choice, number) => line.add("option {number}")
    :branch(:parallel, number) => line.add("branch {number}")
    :carry_on => line.add("continue")
  }

  line
}

fn title(chart: Drawing, step: Step) -> Text {
  match step.action {
    :work(number, label) => if label.is_empty() { number } else { "{number} {label}" }
    :go_to(_) => {
      target = chart.target_of(step) else panic("a jump to no step is refused")
      number = chart.steps[target].number() else panic("a jump finds its step by its number")
      "go to {number}"
    }
    :stop => "stop"
  }
}
