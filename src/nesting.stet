// Recovers a chart's nested structure in one sweep from top to bottom. Each wire carries the blocks
// since its branch began, and a bar that joins wires folds them into a group.
import ./block { Bars, Block, times_in }
import ./drawing { Drawing, StepId, is_laid_out }
import ./refusal { Place, Refusal }
import ./wiring { Bar, Wire }

type SplitId = index of Sweep.splits

// A branch that's under way. The chart's trunk is the one with no split.
type Branch { split: SplitId?, blocks: List<Block> }

// `parent` is the branch that ran into the bar. It resumes once all the others have rejoined.
type Split { bar: Bar, parent: Branch?, open_branches: Int }

// Neighboring branches of one split, which have reached the same bar.
type Siblings { split: SplitId?, branches: List<Branch> }

type Sweep { on_wire: Map<Wire, Branch> = Map(), splits: List<Split> = [] }

pub fn recover(chart: Drawing) -> Block {
  proved require is_laid_out(chart)

  // The result has each drawn step exactly once, and no others.
  claim if succeeds {
    every id: StepId {
      times_in(result, id) == if 0 <= Int(id) < chart.steps.size { 1 } else { 0 }
    }
  }

  whole = sweep_down(chart)
  if not has_each_once(whole.steps(), chart.steps.size) {
    panic("the sweep lost or repeated a step")
  }

  whole
}

fn has_each_once(ids: [StepId], step_count: Size) -> Bool {
  claim if result {
    every id: StepId {
      ids.count_of(id) == if 0 <= Int(id) < step_count { 1 } else { 0 }
    }
  }

  var seen = List.filled(step_count, false)
  for at, id in ids {
    invariant every other: StepId {
      ids[..at].count_of(other)
        == if 0 <= Int(other) < step_count and seen[Int(other)] { 1 } else { 0 }
    }

    if Int(id) >= step_count or seen[Int(id)] { return false }
    seen[Int(id)] = true
  }

  seen.all(is_seen => is_seen)
}

fn sweep_down(chart: Drawing) -> Block {
  proved require is_laid_out(chart)

  nodes = wiring.nodes(chart)
  start = chart.steps.first()
    else fail Refusal { place: Place { line: 1, column: 1 }, problem: :no_steps }
  var sweep = Sweep {}, trunk: Branch? = none
  for node in nodes {
    match node {
      :step(id, above, below) => {
        place = chart.steps[id].place
        if above is none and place != start.place {
          fail Refusal { place, problem: :second_start(start.place) }
        }

        var branch = if above is some(wire) {
          sweep.take_from(wire)
        } else {
          Branch { split: none, blocks: [] }
        }

        branch.blocks.push(:step(id))
        if below is some(wire) {
          sweep.on_wire[wire] = branch
        } else if branch.split is some(split) {
          fail Refusal { place, problem: :never_rejoins(sweep.splits[split].bar.place) }
        } else {
          trunk = branch
        }
      }
      :bar(bar, above, below) => sweep.send_down(sweep.join(bar, above), bar, below)
    }
  }

  (trunk else panic("the lowest node is a step with no line below it")).into_block()
}

fn Branch.into_block(take self) -> Block { :sequence(take @blocks) }

fn Sweep.take_from(edit self, wire: Wire) -> Branch {
  @on_wire.swap_remove(wire) else panic("a wire's top is visited before its bottom")
}

fn Sweep.send_down(edit self, take branch: Branch, bar: Bar, wires: [Wire]) {
  if wires is [only] {
    @on_wire[only] = branch
    return
  }

  @splits.push(Split { bar, parent: branch, open_branches: wires.size })
  split = SplitId.at(@splits, @splits.size - 1)
  for wire in wires { @on_wire[wire] = Branch { split, blocks: [] } }
}

// Folds the branches that reach a bar into one. The bar may close several nested splits, and it may
// join only some branches of the outermost.
fn Sweep.join(edit self, bar: Bar, wires: [Wire]) -> Branch {
  var waiting = List<Siblings>()
  for wire in wires {
    add_arrival(edit waiting, @take_from(wire))
    while @is_whole_split(waiting[waiting.size - 1]) {
      add_arrival(edit waiting, @close(waiting.remove(waiting.size - 1), bar))
    }
  }

  if waiting.size > 1 {
    innermost =
      waiting.filter_map(siblings => siblings.split).max() else panic("the trunk runs alone")
    fail Refusal { place: bar.place, problem: :crosses_out_of(@splits[innermost].bar.place) }
  }

  var siblings = waiting.remove(0)
  if siblings.branches.size == 1 {
    siblings.branches.remove(0)
  } else {
    @merge_early(siblings, bar)
  }
}

// Lines never cross, so the branches of one split always arrive next to each other.
fn add_arrival(edit waiting: List<Siblings>, take branch: Branch) {
  if waiting.is_empty() or waiting[waiting.size - 1].split != branch.split {
    waiting.push(Siblings { split: branch.split, branches: [] })
  }

  waiting[waiting.size - 1].branches.push(branch)
}

fn Sweep.is_whole_split(self, siblings: Siblings) -> Bool {
  siblings.split is some(split) and siblings.branches.size == @splits[split].open_branches
}

// Joins all of a split's open branches, and resumes the branch that they came from.
fn Sweep.close(edit self, take siblings: Siblings, bar: Bar) -> Branch {
  edit split = @split_of(siblings.split)
  var parent = split.parent.take() else panic("a split is closed once")
  parent.blocks.push(group(Bars(split.bar, bar), take siblings.branches))
  parent
}

// Joins some of a split's branches, which carry on as one branch of it.
fn Sweep.merge_early(edit self, take siblings: Siblings, bar: Bar) -> Branch {
  edit split = @split_of(siblings.split)
  split.open_branches -= siblings.branches.size - 1
  Branch { split: siblings.split, blocks: [group(Bars(split.bar, bar), take siblings.branches)] }
}

fn Sweep.split_of(self, id: SplitId?) -> edit Split {
  @splits[id else panic("the trunk runs alone")]
}

fn group(bars: Bars, take branches: List<Branch>) -> Block {
  var blocks = List<Block>()
  for branch in take branches { blocks.push(branch.into_block()) }
  :group(bars, blocks)
}
