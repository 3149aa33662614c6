// The sweep only moves things from one place to another. So its proof counts each thing wherever it
// may be, and shows that every move keeps the total.
part of nesting

spec type Item = step(StepId) | branch_of(SplitId?)

spec fn Branch.count(self, item: Item) -> Int {
  claim result >= 0

  match item {
    :step(id) => @blocks.sum(inner => times_in(inner, id))
    :branch_of(split) => if @split == split { 1 } else { 0 }
  }
}

spec fn count_if_any(branch: Branch?, item: Item) -> Int {
  claim result >= 0

  if branch is some(found) { found.count(item) } else { 0 }
}

spec fn count_in(branches: [Branch], item: Item) -> Int {
  claim result >= 0

  branches.sum(branch => branch.count(item))
}

spec fn count_waiting(waiting: [Siblings], item: Item) -> Int {
  claim result >= 0

  waiting.sum(siblings => count_in(siblings.branches, item))
}

spec fn Sweep.held(self, item: Item) -> Int {
  claim result >= 0

  @on_wire.values().sum(branch => branch.count(item))
    + @splits.sum(split => count_if_any(split.parent, item))
    + count_if_any(@trunk, item)
}

// How many branches a split says that it has.
spec fn expected(splits: [Split], item: Item) -> Int {
  if item is :branch_of(some(id))
      and splits.get(Int(id)) is some(split)
      and split.parent is not none {
    split.open_branches
  } else {
    0
  }
}

spec fn Sweep.surplus(self, item: Item) -> Int { @held(item) - expected(@splits, item) }

// What the nodes before `end` have put into the sweep.
spec fn passed(nodes: [Node], end: Int, item: Item) -> Int {
  require 0 <= end <= nodes.size

  match item {
    :step(id) => times_wired(nodes[..end], id)
    :branch_of(split) => if split is none and end > 0 { 1 } else { 0 }
  }
}

// There's one trunk, and each split has as many branches as it says.
spec fn Sweep.is_balanced(self, waiting: [Siblings]) -> Bool {
  every split: SplitId? {
    @surplus(:branch_of(split)) + count_waiting(waiting, :branch_of(split))
      == if split is none { 1 } else { 0 }
  }
}

// Each open split is inside an earlier one, and has at least two branches.
spec fn are_nested(splits: [Split]) -> Bool {
  splits.size <= 1 << 32 and every at, split in splits {
    if split.parent is some(parent) {
      split.open_branches >= 2 and if parent.split is some(outer) { Int(outer) < at }
    }
  }
}

spec fn Sweep.has_passed(self, nodes: [Node], end: Int) -> Bool {
  0 <= end <= nodes.size
    and are_nested(@splits)
    and (if @trunk is some(trunk) { trunk.split is none })
    and (every wire: Wire {
      @on_wire.has(wire) == (0 <= top_of(nodes, wire) < end <= bottom_of(nodes, wire))
    })
    and every item: Item { @surplus(item) == passed(nodes, end, item) }
}

spec fn Siblings.are_of_one_split(self) -> Bool {
  @branches.size > 0 and every branch in @branches { branch.split == @split }
}

spec fn are_sorted_out(waiting: [Siblings]) -> Bool {
  (every siblings in waiting { siblings.are_of_one_split() })
    and every at in 1..waiting.size { waiting[at - 1].split != waiting[at].split }
}

proof fn counts_of_siblings(siblings: Siblings) {
  require siblings.are_of_one_split()
  claim every split: SplitId? {
    count_in(siblings.branches, :branch_of(split))
      == if split == siblings.split { siblings.branches.size } else { 0 }
  }
}

proof fn are_expected(sweep: Sweep, waiting: [Siblings]) {
  require sweep.is_balanced(waiting), are_sorted_out(waiting)
  claim every siblings in waiting {
    siblings.branches.size
      <= if siblings.split is none { 1 } else { expected(sweep.splits, :branch_of(siblings.split)) }
  } by {
    counts_of_siblings(siblings)
    prove count_in(siblings.branches, :branch_of(siblings.split))
      <= count_waiting(waiting, :branch_of(siblings.split))
  }
}

// With nothing on a wire, the innermost open split would have no branches. `loose` may be one.
proof fn none_is_open(sweep: Sweep, loose: Branch?, from: Int) {
  require sweep.on_wire.is_empty(), are_nested(sweep.splits), 0 <= from <= sweep.splits.size
  require if sweep.trunk is some(trunk) { trunk.split is none }
  require every id: SplitId {
    sweep.surplus(:branch_of(id)) + count_if_any(loose, :branch_of(id)) == 0
  }

  decreases sweep.splits.size - from
  claim every at in from..sweep.splits.size { sweep.splits[at].parent is none }

  if from < sweep.splits.size {
    none_is_open(sweep, loose, from + 1)
    item = Item.branch_of(SplitId.at(sweep.splits, from))
    prove every split in sweep.splits { count_if_any(split.parent, item) == 0 }
    prove sweep.held(item) == 0
  }
}

proof fn ends_with_trunk(sweep: Sweep, nodes: [Node]) {
  require nodes.size > 0, sweep.has_passed(nodes, nodes.size)
  claim sweep.trunk is some(trunk)
    and every item: Item { trunk.count(item) == passed(nodes, nodes.size, item) }

  prove every wire, _ in sweep.on_wire { not sweep.on_wire.has(wire) }

  none_is_open(sweep, none, 0)
  prove every item: Item { sweep.surplus(item) == count_if_any(sweep.trunk, item) }
  prove sweep.surplus(:branch_of(none)) == 1
}
