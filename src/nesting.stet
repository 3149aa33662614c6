// Recovers a chart's nested structure in one sweep from top to bottom. Each wire carries the blocks
// since its branch began, and a bar that joins wires folds them into a group.
part proofs/nesting

import ./block { Bars, Block, times_in }
import ./drawing { Drawing, StepId }
import ./refusal { Place, Refusal }
import ./wiring {
  Bar, Node, Wire, bottom_of, has_each_step, has_no_repeats, is_wired, is_wired_at, times_wired,
  top_of,
}

type SplitId = index of Sweep.splits

// A branch that's under way. The chart's trunk is the one with no split.
type Branch { split: SplitId?, blocks: List<Block> }

// `parent` is the branch that ran into the bar. It resumes once all the others have rejoined.
type Split { bar: Bar, parent: Branch?, open_branches: Int }

// Neighboring branches of one split, which have reached the same bar.
type Siblings { split: SplitId?, branches: List<Branch> }

// `trunk` is set by the last step.
type Sweep { on_wire: Map<Wire, Branch> = Map(), splits: List<Split> = [], trunk: Branch? = none }

pub fn recover(chart: Drawing, nodes: [Node]) -> Block {
  proved require is_wired(nodes) and has_each_step(nodes, chart)

  // A SplitId has 32 bits, which is the only limit.
  claim never panics except [Sweep.add_split]

  // The result has each drawn step exactly once, and no others.
  claim if succeeds {
    every id: StepId {
      times_in(result, id) == if 0 <= Int(id) < chart.steps.size { 1 } else { 0 }
    }
  }

  if nodes.is_empty() {
    fail Refusal { place: Place { line: 1, column: 1 }, problem: :no_steps }
  }

  var sweep = Sweep {}
  for at, node in nodes {
    invariant sweep.has_passed(nodes, at)

    prove is_wired_at(nodes, at)
    match node {
      :step(_, _, _) => sweep.pass_step(chart, nodes, at)
      :bar(_, _, _) => sweep.pass_bar(nodes, at)
    }
  }

  proof ends_with_trunk(sweep, nodes)
  trunk = take sweep.trunk else never
  prove every id: StepId { trunk.count(:step(id)) == times_wired(nodes, id) }
  trunk.into_block()
}

fn Sweep.pass_step(edit self, chart: Drawing, nodes: [Node], at: Size) {
  proved require is_wired(nodes) and has_each_step(nodes, chart) and @has_passed(nodes, at)
  proved require nodes.get(at) is some(:step(_, _, _))
  claim if succeeds { @has_passed(nodes, at + 1) }

  :step(id, above, below) = nodes[at] else never
  prove is_wired_at(nodes, at) and is_wired_at(nodes, 0)
  prove times_wired(nodes, id) > 0
  place = chart.steps[id].place
  if above is none and at > 0 {
    :step(first, _, _) = nodes[0] else never
    prove times_wired(nodes, first) > 0
    fail Refusal { place, problem: :second_start(chart.steps[first].place) }
  }

  var branch = if above is some(wire) {
    @take_from(wire)
  } else {
    Branch { split: none, blocks: [] }
  }

  spec arrived = branch
  branch.blocks.push(:step(id))
  prove every item: Item {
    @surplus(item) + branch.count(item) == passed(nodes, at + 1, item)
  }

  prove @surplus(:branch_of(branch.split)) + 1 == passed(nodes, at + 1, :branch_of(branch.split))
  prove @held(:branch_of(branch.split)) >= 0
  if below is some(wire) {
    @put_on(wire, branch)
  } else if branch.split is some(split) {
    fail Refusal { place, problem: :never_rejoins(@splits[split].bar.place) }
  } else {
    @trunk = branch
  }
}

fn Sweep.pass_bar(edit self, nodes: [Node], at: Size) {
  proved require is_wired(nodes) and @has_passed(nodes, at)
  proved require nodes.get(at) is some(:bar(_, _, _))
  claim if succeeds { @has_passed(nodes, at + 1) }

  :bar(bar, above, below) = nodes[at] else never
  prove is_wired_at(nodes, at)
  branch = @join(bar, above)
  prove @held(:branch_of(branch.split)) >= 0
  prove @surplus(:branch_of(branch.split)) + 1 == passed(nodes, at, :branch_of(branch.split))
  @send_down(branch, bar, below)
}

fn Branch.into_block(take self) -> Block { :sequence(take @blocks) }

fn Sweep.take_from(edit self, wire: Wire) -> Branch {
  proved require @on_wire.has(wire)
  claim every other: Wire {
    @on_wire.has(other) == ((old @on_wire).has(other) and other != wire)
  }

  claim every item: Item {
    @surplus(item) + result.count(item) == (old self).surplus(item)
  }

  @on_wire.swap_remove(wire) else never
}

fn Sweep.put_on(edit self, wire: Wire, take branch: Branch) {
  proved require not @on_wire.has(wire)
  claim every other: Wire {
    @on_wire.has(other) == ((old @on_wire).has(other) or other == wire)
  }

  claim every item: Item {
    @surplus(item) == (old self).surplus(item) + branch.count(item)
  }

  @on_wire[wire] = branch
}

fn Sweep.send_down(edit self, take branch: Branch, bar: Bar, wires: [Wire]) {
  proved require wires.size > 0
    and has_no_repeats(wires)
    and every wire in wires { not @on_wire.has(wire) }
  proved require are_nested(@splits)
    and if branch.split is some(split) { Int(split) < @splits.size }
  claim are_nested(@splits)
  claim every wire: Wire {
    @on_wire.has(wire) == ((old @on_wire).has(wire) or wires.has(wire))
  }

  claim every item: Item {
    @surplus(item) == (old self).surplus(item) + branch.count(item)
  }

  if wires is [only] { return @put_on(only, branch) }

  spec parent = branch
  split = @add_split(Split { bar, parent: branch, open_branches: wires.size })
  for at, wire in wires {
    invariant every other: Wire {
      @on_wire.has(other) == ((old @on_wire).has(other) or wires[..at].has(other))
    }

    invariant every item: Item {
      @surplus(item)
        == (old self).surplus(item)
          + parent.count(item)
          - if item == :branch_of(split) { wires.size - at } else { 0 }
    }

    @put_on(wire, Branch { split, blocks: [] })
  }
}

fn Sweep.add_split(edit self, take split: Split) -> SplitId {
  @splits.push(split)
  SplitId.at(@splits, @splits.size - 1)
}

// Folds the branches that reach a bar into one. The bar may close several nested splits, and it may
// join only some branches of the outermost.
fn Sweep.join(edit self, bar: Bar, wires: [Wire]) -> Branch {
  proved require wires.size > 0
    and has_no_repeats(wires)
    and every wire in wires { @on_wire.has(wire) }
  proved require are_nested(@splits) and @is_balanced([])
  claim if succeeds { are_nested(@splits) }
  claim if succeeds {
    every wire: Wire {
      @on_wire.has(wire) == ((old @on_wire).has(wire) and not wires.has(wire))
    }
  }

  claim if succeeds {
    every item: Item {
      @surplus(item) + result.count(item) == (old self).surplus(item)
    }
  }

  var waiting = List<Siblings>()
  for at, wire in wires {
    invariant are_nested(@splits) and are_sorted_out(waiting) and (waiting.size > 0) == (at > 0)
    invariant every other: Wire {
      @on_wire.has(other) == ((old @on_wire).has(other) and not wires[..at].has(other))
    }

    invariant every item: Item {
      @surplus(item) + count_waiting(waiting, item) == (old self).surplus(item)
    }

    invariant if waiting.last() is some(last) {
      last.split is none or last.branches.size < expected(@splits, :branch_of(last.split))
    }

    add_arrival(edit waiting, @take_from(wire))
    @close_whole_splits(edit waiting, bar)
  }

  proof are_expected(self, waiting)
  if waiting.size > 1 {
    prove waiting[0].split != waiting[1].split
    innermost = waiting.filter_map(siblings => siblings.split).max() else never
    fail Refusal { place: bar.place, problem: :crosses_out_of(@splits[innermost].bar.place) }
  }

  var siblings = waiting.remove(0)
  if siblings.branches.size == 1 {
    siblings.branches.remove(0)
  } else {
    @merge_early(siblings, bar)
  }
}

// Lines never cross, so the branches of one split always arrive next to each other.
fn add_arrival(edit waiting: List<Siblings>, take branch: Branch) {
  proved require are_sorted_out(waiting)
  claim are_sorted_out(waiting) and waiting.size > 0
  claim every item: Item {
    count_waiting(waiting, item) == count_waiting(old waiting, item) + branch.count(item)
  }

  if waiting.is_empty() or waiting[waiting.size - 1].split != branch.split {
    waiting.push(Siblings { split: branch.split, branches: [] })
  }

  waiting[waiting.size - 1].branches.push(branch)
}

// Closing a split resumes its parent, which may be the last branch that its own split waits for.
fn Sweep.close_whole_splits(edit self, edit waiting: List<Siblings>, bar: Bar) {
  proved require are_nested(@splits)
    and are_sorted_out(waiting)
    and waiting.size > 0
    and @is_balanced(waiting)
  claim if succeeds {
    are_nested(@splits) and are_sorted_out(waiting) and waiting.size > 0
  }

  claim if succeeds {
    every item: Item {
      @surplus(item) + count_waiting(waiting, item)
        == (old self).surplus(item) + count_waiting(old waiting, item)
    }
  }

  claim if succeeds and waiting.last() is some(last) {
    last.split is none or last.branches.size < expected(@splits, :branch_of(last.split))
  }

  loop {
    invariant are_nested(@splits) and are_sorted_out(waiting) and waiting.size > 0
    invariant every item: Item {
      @surplus(item) + count_waiting(waiting, item)
        == (old self).surplus(item) + count_waiting(old waiting, item)
    }

    proof are_expected(self, waiting)
    if not @is_whole_split(waiting[waiting.size - 1]) { return }
    add_arrival(edit waiting, @close(waiting.remove(waiting.size - 1), bar))
  }
}

fn Sweep.is_whole_split(self, siblings: Siblings) -> Bool {
  siblings.split is some(split) and siblings.branches.size == @splits[split].open_branches
}

// Joins all of a split's open branches, and resumes the branch that they came from.
fn Sweep.close(edit self, take siblings: Siblings, bar: Bar) -> Branch {
  proved require are_nested(@splits) and siblings.are_of_one_split() and siblings.split is not none
  proved require siblings.branches.size == expected(@splits, :branch_of(siblings.split))
  claim if succeeds { are_nested(@splits) }
  claim if succeeds {
    every item: Item {
      @surplus(item) + result.count(item)
        == (old self).surplus(item) + count_in(siblings.branches, item)
    }
  }

  proof counts_of_siblings(siblings)
  edit split = @splits[siblings.split else never]
  var parent = split.parent.take() else never
  parent.blocks.push(group(Bars(split.bar, bar), take siblings.branches))
  parent
}

// Joins some of a split's branches, which carry on as one branch of it.
fn Sweep.merge_early(edit self, take siblings: Siblings, bar: Bar) -> Branch {
  proved require are_nested(@splits) and siblings.are_of_one_split() and siblings.split is not none
  proved require 1 < siblings.branches.size < expected(@splits, :branch_of(siblings.split))
  claim if succeeds { are_nested(@splits) }
  claim if succeeds {
    every item: Item {
      @surplus(item) + result.count(item)
        == (old self).surplus(item) + count_in(siblings.branches, item)
    }
  }

  proof counts_of_siblings(siblings)
  edit split = @splits[siblings.split else never]
  split.open_branches -= siblings.branches.size - 1
  Branch { split: siblings.split, blocks: [group(Bars(split.bar, bar), take siblings.branches)] }
}

fn group(bars: Bars, take branches: List<Branch>) -> Block {
  claim every id: StepId { times_in(result, id) == count_in(branches, :step(id)) }

  var blocks = List<Block>()
  for at, branch in take branches {
    invariant every id: StepId {
      blocks.sum(done => times_in(done, id)) == count_in((old branches)[..at], :step(id))
    }

    blocks.push(branch.into_block())
  }

  :group(bars, blocks)
}
