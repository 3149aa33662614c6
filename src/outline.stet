// Writes a chart's structure as an indented outline.
import ./block { Block, Fork, times_in }
import ./drawing { Drawing, Kind, Step, StepId }
import ./wiring { Bar }

// A choice has no closing bar if fewer than two options stay. If one does, it holds just
// `carry_on`.
pub type Item = step(StepId) | group(split: Bar, join: Bar?) | branch(Kind, number: Int) | carry_on
pub data Entry { depth: Int, item: Item }

pub spec fn times_listed(outline: [Entry], id: StepId) -> Int {
  outline.count(entry => entry.item is :step(listed) and listed == id)
}

// The outline has gained each step in these blocks, and no others.
spec fn has_added(outline: [Entry], before: [Entry], parts: [Block]) -> Bool {
  every id: StepId {
    times_listed(outline, id) == times_listed(before, id) + parts.sum(inner => times_in(inner, id))
  }
}

spec fn size_of(part: Block) -> Int {
  claim result > 0

  match part {
    :step(_) => 1
    :sequence(parts) | :group(_, parts) | :leaving(_, parts) =>
      1 + parts.sum(inner => size_of(inner))
  }
}

spec fn size_of_all(parts: [Block]) -> Int { parts.sum(inner => size_of(inner)) }

// Returns an entry for each line of the outline.
pub fn entries(chart: Drawing, whole: Block) -> List<Entry> {
  // The outline neither drops a step or a jump nor repeats one.
  claim every id: StepId { times_listed(result, id) == times_in(whole, id) }

  var outline = List<Entry>()
  add_entries(edit outline, chart, whole, 0)
  outline
}

fn add_entries(edit outline: List<Entry>, chart: Drawing, part: Block, depth: Int) {
  decreases (size_of(part), 0)
  claim every id: StepId {
    times_listed(outline, id) == times_listed(old outline, id) + times_in(part, id)
  }

  match part {
    :step(id) => outline.push(Entry { depth, item: :step(id) })
    :sequence(parts) => add_sequence(edit outline, chart, parts, depth)
    :group(bars, branches) => {
      outline.push(Entry { depth, item: :group(bars.split, bars.join) })
      add_branches(edit outline, chart, bars.kind(), branches, depth, first_number: 1)
    }
    :leaving(_, _) => panic("options that leave are listed with the rest of their sequence")
  }
}

fn add_branches(
  edit outline: List<Entry>,
  chart: Drawing,
  kind: Kind,
  branches: [Block],
  depth: Int,
  first_number: Int,
) {
  decreases (size_of_all(branches), 1)
  claim has_added(outline, old outline, branches)

  for index, branch in branches {
    outline.push(Entry { depth: depth + 1, item: :branch(kind, first_number + index) })
    add_entries(edit outline, chart, branch, depth + 2)
  }
}

fn add_sequence(edit outline: List<Entry>, chart: Drawing, parts: [Block], depth: Int) {
  decreases (size_of_all(parts), 1)
  claim has_added(outline, old outline, parts)

  var at = 0
  while at < parts.size {
    invariant 0 <= at <= parts.size and has_added(outline, old outline, parts[..at])

    if parts[at] is :leaving(fork, leaving) {
      at += 1 + add_choice(edit outline, chart, fork, leaving, parts[at + 1..], depth)
    } else {
      add_entries(edit outline, chart, parts[at], depth)
      at += 1
    }
  }
}

// Lists a choice with options that leave. Returns how many later blocks went under its heading.
fn add_choice(
  edit outline: List<Entry>,
  chart: Drawing,
  fork: Fork,
  leaving: [Block],
  rest: [Block],
  depth: Int,
) -> Size {
  decreases (size_of_all(leaving) + size_of_all(rest), 2)
  claim result <= rest.size and has_added(outline, old outline, leaving + rest[..result])

  rest_leaves = block.ends_in_jump(chart, rest)
  if not rest_leaves and rest.first() is some(:group(bars, staying)) and bars.split == fork.split {
    outline.push(Entry { depth, item: :group(bars.split, bars.join) })
    add_interleaved(edit outline, chart, fork, leaving, staying, depth)
    return 1
  }

  cut = fork.leaving_before[0]
  outline.push(Entry { depth, item: :group(fork.split, none) })
  add_branches(edit outline, chart, :choice, leaving[..cut], depth, first_number: 1)
  outline.push(Entry { depth: depth + 1, item: :branch(:choice, cut + 1) })
  if rest_leaves {
    add_sequence(edit outline, chart, rest, depth + 2)
  } else {
    outline.push(Entry { depth: depth + 2, item: :carry_on })
  }

  add_branches(edit outline, chart, :choice, leaving[cut..], depth, first_number: cut + 2)
  if rest_leaves { rest.size } else { 0 }
}

// Lists the options that leave among those that stay, from left to right.
fn add_interleaved(
  edit outline: List<Entry>,
  chart: Drawing,
  fork: Fork,
  leaving: [Block],
  staying: [Block],
  depth: Int,
) {
  decreases (size_of_all(leaving) + size_of_all(staying), 2)
  claim has_added(outline, old outline, leaving + staying)

  var done = 0
  for at in 0..staying.size {
    invariant 0 <= done <= leaving.size
      and has_added(outline, old outline, leaving[..done] + staying[..at])

    cut = fork.leaving_before[at]
    add_branches(edit outline, chart, :choice, leaving[done..cut], depth, done + at + 1)
    add_branches(edit outline, chart, :choice, staying[at..at + 1], depth, cut + at + 1)
    done = cut
  }

  add_branches(edit outline, chart, :choice, leaving[done..], depth, done + staying.size + 1)
}

pub fn Entry.line(self, chart: Drawing) -> Text {
  "  ".repeat(@depth) + match @item {
    :step(id) => title(chart, chart.steps[id])
    :group(split, some(join)) => "{split.kind} (lines {split.place.line}-{join.place.line})"
    :group(split, none) => "{split.kind} (line {split.place.line})"
    :branch(:choice, number) => "option {number}"
    :branch(:parallel, number) => "branch {number}"
    :carry_on => "continue"
  }
}

fn title(chart: Drawing, step: Step) -> Text {
  match step.action {
    :work => if step.label.is_empty() { step.number } else { "{step.number} {step.label}" }
    :go_to => {
      target = chart.target_of(step) else panic("a jump to no step is refused")
      "go to {chart.steps[target].number}"
    }
    :stop => "stop"
  }
}
