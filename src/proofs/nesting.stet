// The sweep only moves things from one place to another. So its proof counts each thing wherever it
// may be, and shows that every move keeps the total.
part of nesting

spec type Item = step(StepId) | branch_of(SplitId?) | wire(Wire) | node(Int)

spec fn Branch.count(self, item: Item) -> Int {
  claim result >= 0

  match item {
    :step(id) => @blocks.sum(inner => times_in(inner, id))
    :branch_of(split) => if @split == split { 1 } else { 0 }
    :wire(wire) => times_along(@route, wire)
    :node(at) => times_through(@route, at)
  }
}

spec fn count_if_any(branch: Branch?, item: Item) -> Int {
  claim result >= 0

  if branch is some(found) { found.count(item) } else { 0 }
}

// A split's bar becomes part of a route when the split is closed.
spec fn Split.count(self, item: Item) -> Int {
  claim result >= 0

  count_if_any(@parent, item)
    + count_ended(@leaving, item)
    + if @parent is not none and item == :node(@node) { 1 } else { 0 }
}

spec fn count_bar(at: Int, below: [Wire], item: Item) -> Int {
  if item == :node(at) or (item is :wire(wire) and below.has(wire)) { 1 } else { 0 }
}

spec fn count_in(branches: [Branch], item: Item) -> Int {
  claim result >= 0

  branches.sum(branch => branch.count(item))
}

// What's in some branches that their split no longer waits for.
spec fn count_ended(branches: [Branch], item: Item) -> Int {
  claim result >= 0

  if item is :branch_of(_) { 0 } else { count_in(branches, item) }
}

spec fn count_waiting(waiting: [Siblings], item: Item) -> Int {
  claim result >= 0

  waiting.sum(siblings => count_in(siblings.branches, item))
}

spec fn Sweep.held(self, item: Item) -> Int {
  claim result >= 0

  @on_wire.values().sum(branch => branch.count(item))
    + @splits.sum(split => split.count(item))
    + count_if_any(@trunk, item)
}

// How many branches a split says that it has.
spec fn expected(splits: [Split], item: Item) -> Int {
  if item is :branch_of(some(id))
      and splits.get(Int(id)) is some(split)
      and split.parent is not none {
    split.open_branches
  } else {
    0
  }
}

spec fn Sweep.open_with(self, branch: Branch) -> Int { expected(@splits, :branch_of(branch.split)) }

spec fn Sweep.trunk_blocks(self) -> [Block] {
  if @trunk is some(trunk) { trunk.blocks } else { [] }
}

spec fn Sweep.surplus(self, item: Item) -> Int { @held(item) - expected(@splits, item) }

// What the nodes before `end` have put into the sweep.
spec fn passed(nodes: [Node], end: Int, item: Item) -> Int {
  require 0 <= end <= nodes.size

  match item {
    :step(id) => times_wired(nodes[..end], id)
    :branch_of(split) => if split is none and end > 0 { 1 } else { 0 }
    :wire(wire) => if 0 <= top_of(nodes, wire) < end { 1 } else { 0 }
    :node(at) => if 0 <= at < end { 1 } else { 0 }
  }
}

spec fn is_bar_at(nodes: [Node], at: Int, bar: Bar) -> Bool {
  nodes.get(at) is some(:bar(found, _, _)) and found == bar
}

spec fn tops(splits: [Split]) -> [Int] { splits.map(split => split.node) }

spec fn are_above(splits: [Int], at: Int) -> Bool {
  every node in splits { node < at }
}

// The branch's blocks are what's drawn on its route, between these two nodes.
spec fn Branch.spans(self, nodes: [Node], from: Int, to: Int) -> Bool {
  is_drawn(nodes, @route)
    and reads_as(nodes, @route, @blocks)
    and top(nodes, @route) == from
    and bottom(nodes, @route) == to
}

// The branch runs from its split down to the node `at`.
spec fn is_branch(nodes: [Node], splits: [Int], branch: Branch, at: Int) -> Bool {
  match branch.split {
    some(id) => Int(id) < splits.size and branch.spans(nodes, splits[Int(id)], at)
    none => branch.spans(nodes, -1, at)
  }
}

spec fn Sweep.leads_to(self, branch: Branch, at: Int) -> Bool {
  is_branch(@nodes, tops(@splits), branch, at)
}

// An open split is inside an earlier one, and has a branch that hasn't left.
spec fn Sweep.is_sound_split(self, split: Split, id: Int) -> Bool {
  is_bar_at(@nodes, split.node, split.bar)
    and @nodes[split.node].below().size > 1
    and (split.leaving.is_empty() or (split.parent is not none and split.bar.kind is :choice))
    and (every option in split.leaving { option.spans(@nodes, split.node, @nodes.size) })
    and if split.parent is some(parent) {
      @leads_to(parent, split.node)
        and split.open_branches >= 1
        and if parent.split is some(outer) { Int(outer) < id }
    }
}

spec fn Sweep.is_sound(self) -> Bool {
  is_wired(@nodes)
    and @splits.size <= 1 << 32
    and (every later in 0..@splits.size {
      every earlier in 0..later { @splits[earlier].node < @splits[later].node }
    })
    and (every id, split in @splits { @is_sound_split(split, id) })
    and (every wire, branch in @on_wire { @leads_to(branch, bottom_of(@nodes, wire)) })
    and if @trunk is some(trunk) { trunk.split is none and @leads_to(trunk, @nodes.size) }
}

// Some branches were given to the sweep, and others taken from it, and nothing was lost.
spec fn Sweep.trades(self, before: Sweep, given: [Branch], taken: [Branch]) -> Bool {
  @is_sound() and tops(@splits) == tops(before.splits) and every item: Item {
    @surplus(item) + count_in(taken, item) == before.surplus(item) + count_in(given, item)
  }
}

// The wires that start above one node, and reach another or pass it, each have a branch.
spec fn Sweep.has_wires(self, above: Int, reaching: Int) -> Bool {
  every wire: Wire {
    @on_wire.has(wire)
      == (0 <= top_of(@nodes, wire) < above and bottom_of(@nodes, wire) >= reaching)
  }
}

// What's true between one node and the next.
spec fn Sweep.has_passed(self, end: Int) -> Bool {
  0 <= end <= @nodes.size
    and are_above(tops(@splits), end)
    and @is_sound()
    and @has_wires(end, end)
    and every item: Item { @surplus(item) == passed(@nodes, end, item) }
}

// The line that leads on from a step, or else its end.
spec fn route_below(nodes: [Node], at: Int) -> Route {
  if nodes.get(at) is some(:step(_, _, some(wire))) { :line(wire) } else { :end(at) }
}

// What's true once a branch has been given a step or a jump with no line below it.
spec fn Sweep.is_ending(self, at: Int, branch: Branch) -> Bool {
  @nodes.get(at) is some(:step(id, _, none))
    and branch.blocks.last() is some(:step(last))
    and last == id
    and branch.route is :series(_, node, _)
    and node == at
    and @is_sound()
    and @has_wires(at + 1, at + 1)
    and are_above(tops(@splits), at)
    and @leads_to(branch, @nodes.size)
    and (branch.split is none or @open_with(branch) >= 2)
    and every item: Item {
      @surplus(item) + branch.count(item) == passed(@nodes, at + 1, item)
    }
}

// What's true while a bar's upper lines arrive.
spec fn Sweep.is_joining(self, at: Int, waiting: [Siblings]) -> Bool {
  0 < at < @nodes.size
    and @is_sound()
    and are_sorted_out(waiting)
    and are_above(tops(@splits), at)
    and (every siblings in waiting {
      every branch in siblings.branches { @leads_to(branch, at) }
    })
    and every item: Item {
      @surplus(item) + count_waiting(waiting, item) == passed(@nodes, at, item)
    }
}

// What's true once they've been folded into one branch.
spec fn Sweep.has_joined(self, at: Int, branch: Branch) -> Bool {
  0 < at < @nodes.size
    and @is_sound()
    and @has_wires(at, at + 1)
    and are_above(tops(@splits), at)
    and @leads_to(branch, at)
    and every item: Item {
      @surplus(item) + branch.count(item) == passed(@nodes, at, item)
    }
}

spec fn Sweep.is_complete(self, siblings: Siblings) -> Bool {
  siblings.branches.size == expected(@splits, :branch_of(siblings.split))
}

spec fn share_nothing(branches: [Branch]) -> Bool {
  every item: Item {
    item is :step(_) | :branch_of(_) or count_in(branches, item) <= 1
  }
}

spec fn Sweep.can_join(self, siblings: Siblings, bar: Bar, at: Int) -> Bool {
  @is_sound()
    and is_bar_at(@nodes, at, bar)
    and siblings.are_of_one_split()
    and share_nothing(siblings.branches)
    and siblings.branches.size <= max(1, expected(@splits, :branch_of(siblings.split)))
    and every branch in siblings.branches { @leads_to(branch, at) }
}

spec fn has_one_more(waiting: [Siblings], before: [Siblings], added: Branch) -> Bool {
  (every item: Item {
    count_waiting(waiting, item) == count_waiting(before, item) + added.count(item)
  })
    and every at, siblings in waiting {
      every index, branch in siblings.branches {
        identical(branch, added)
          or (at < before.size
            and index < before[at].branches.size
            and identical(branch, before[at].branches[index]))
      }
    }
}

spec fn are_blocks_of(blocks: [Block], branches: [Branch]) -> Bool {
  blocks.size == branches.size
    and every at, branch in branches { blocks[at] is :sequence(parts) and parts == branch.blocks }
}

spec fn side_by_side(branches: [Branch]) -> Route {
  last = branches.last() else return :start
  if branches.size == 1 {
    last.route
  } else {
    :beside(side_by_side(branches[..branches.size - 1]), last.route)
  }
}

spec fn Siblings.are_of_one_split(self) -> Bool {
  @branches.size > 0 and every branch in @branches { branch.split == @split }
}

spec fn are_sorted_out(waiting: [Siblings]) -> Bool {
  (every siblings in waiting { siblings.are_of_one_split() })
    and every at in 1..waiting.size { waiting[at - 1].split != waiting[at].split }
}

proof fn counts_of_siblings(siblings: Siblings) {
  require siblings.are_of_one_split()
  claim every split: SplitId? {
    count_in(siblings.branches, :branch_of(split))
      == if split == siblings.split { siblings.branches.size } else { 0 }
  }
}

proof fn are_expected(sweep: Sweep, at: Int, waiting: [Siblings]) {
  require sweep.is_joining(at, waiting)
  claim every siblings in waiting { share_nothing(siblings.branches) }

  claim every siblings in waiting {
    siblings.branches.size
      <= if siblings.split is none { 1 } else { expected(sweep.splits, :branch_of(siblings.split)) }
  } by {
    counts_of_siblings(siblings)
  }
}

proof fn siblings_close_their_split(sweep: Sweep, siblings: Siblings, bar: Bar, at: Int) {
  require sweep.can_join(siblings, bar, at), siblings.branches.size > 1
  claim siblings.split is some(id)
    and sweep.splits.get(Int(id)) is some(split)
    and closes(sweep.nodes, at, split.bar.place, split.bar.kind)

  (one, other) = (siblings.branches[0], siblings.branches[1])

  branches_are_apart(sweep.nodes, one, other)
}

proof fn branches_are_apart(nodes: [Node], one: Branch, other: Branch) {
  require every item: Item {
    item is :step(_) | :branch_of(_) or one.count(item) + other.count(item) <= 1
  }

  claim are_apart(nodes, one.route, other.route)

  prove every wire: Wire { one.count(:wire(wire)) + other.count(:wire(wire)) <= 1 }
  prove every at in 0..nodes.size { one.count(:node(at)) + other.count(:node(at)) <= 1 }
}

// The siblings next to those of the innermost split come from a split above it.
proof fn crosses_out(
  sweep: Sweep,
  at: Int,
  waiting: [Siblings],
  innermost: SplitId,
  advice: Advice?,
) {
  require sweep.is_joining(at, waiting), waiting.size > 1
  require any siblings in waiting { siblings.split == innermost }
  require every siblings in waiting {
    if siblings.split is some(id) { id <= innermost }
  }

  claim sweep.splits.get(Int(innermost)) is some(split)
    and if is_advice_for_join(sweep.nodes, split.node, at, advice) {
      is_bad_join(sweep.nodes, at, :crosses_out_of(split.bar.place, advice))
    }

  inner = waiting.find_where(siblings => siblings.split == innermost) else 0
  outer = if inner == 0 { 1 } else { inner - 1 }
  (branch, outsider) = (waiting[inner].branches[0], waiting[outer].branches[0])
  prove every item: Item {
    branch.count(item) + outsider.count(item) <= count_waiting(waiting, item)
  }

  branches_are_apart(sweep.nodes, branch, outsider)
  prove sweep.leads_to(branch, at) and sweep.leads_to(outsider, at)
}

// Branches that run between the same two bars of one kind can go side by side.
proof fn fit_side_by_side(nodes: [Node], branches: [Branch], blocks: [Block], from: Int, to: Int) {
  require branches.size > 0, are_blocks_of(blocks, branches)
  require can_run_between(nodes, from, to)
  require every branch in branches { branch.spans(nodes, from, to) }

  spec route = side_by_side(branches)
  claim is_drawn(nodes, route) and top(nodes, route) == from and bottom(nodes, route) == to
  claim reads_as_branches(nodes, route, blocks)
  claim every wire: Wire { times_along(route, wire) == count_in(branches, :wire(wire)) }
  claim every item: Item {
    if item is :node(node) { times_through(route, node) == count_in(branches, item) }
  }

  claim every id: StepId {
    blocks.sum(inner => times_in(inner, id)) == count_in(branches, :step(id))
  }

  if branches.size > 1 {
    fit_side_by_side(nodes, branches[..branches.size - 1], blocks[..blocks.size - 1], from, to)
  }
}

proof fn make_a_group(sweep: Sweep, branches: [Branch], at: Int, joined: Block) {
  require branches.size >= 2, sweep.is_sound()
  require every branch in branches {
    sweep.leads_to(branch, at) and branch.split == branches[0].split
  }

  require branches[0].split is some(id)
    and Int(id) < sweep.splits.size
    and joined is :group(bars, blocks)
    and are_blocks_of(blocks, branches)
    and bars.split == sweep.splits[id].bar
    and is_bar_at(sweep.nodes, at, bars.join)

  spec route = side_by_side(branches)
  claim is_drawn(sweep.nodes, route)
    and reads_as(sweep.nodes, route, [joined])
    and route is :beside(_, _)
  claim top(sweep.nodes, route) == top(sweep.nodes, branches[0].route)
    and bottom(sweep.nodes, route) == at
  claim every wire: Wire { times_along(route, wire) == count_in(branches, :wire(wire)) }
  claim every item: Item {
    if item is :node(node) { times_through(route, node) == count_in(branches, item) }
  }

  claim every step: StepId { times_in(joined, step) == count_in(branches, :step(step)) }

  if joined is :group(_, inner) {
    fit_side_by_side(sweep.nodes, branches, inner, top(sweep.nodes, branches[0].route), at)
  }
}

// With nothing on a wire, the innermost open split would have no branches. `loose` may be one.
proof fn none_is_open(sweep: Sweep, loose: Branch?, from: Int) {
  require sweep.on_wire.is_empty(), sweep.is_sound(), 0 <= from <= sweep.splits.size
  require every id: SplitId {
    sweep.surplus(:branch_of(id)) + count_if_any(loose, :branch_of(id)) == 0
  }

  require if loose is some(branch) { sweep.open_with(branch) >= 2 }
  decreases sweep.splits.size - from
  claim every at in from..sweep.splits.size { sweep.splits[at].parent is none }

  if from < sweep.splits.size { none_is_open(sweep, loose, from + 1) }
}

// The trunk ends only once. Any other branch comes from its split, and ends beside another line.
proof fn where_branch_ends(sweep: Sweep, at: Int, branch: Branch) {
  require sweep.is_ending(at, branch)
  claim if branch.split is none { sweep.trunk is none }
  claim if branch.split is some(id) {
    branch.route is :series(arrived, _, _)
      and sweep.splits.get(Int(id)) is some(split)
      and runs_from(sweep.nodes, arrived, split.bar.place, at)
      and any wire, _ in sweep.on_wire {
        0 <= top_of(sweep.nodes, wire) < at < bottom_of(sweep.nodes, wire)
      }
  }

  own = Item.branch_of(branch.split)
  prove sweep.surplus(own) + 1 == passed(sweep.nodes, at + 1, own)
  if branch.split is some(id) and sweep.on_wire.is_empty() { none_is_open(sweep, branch, Int(id)) }
}

proof fn ends_with_trunk(sweep: Sweep) {
  require sweep.nodes.size > 0, sweep.has_passed(sweep.nodes.size)
  claim sweep.trunk is some(trunk) and every item: Item {
    trunk.count(item) == passed(sweep.nodes, sweep.nodes.size, item)
  }

  none_is_open(sweep, none, 0)
  prove sweep.surplus(:branch_of(none)) == 1
}
