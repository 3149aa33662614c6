// Recovers a chart's nested structure in one sweep from top to bottom. Each wire carries the blocks
// since its branch began, and a bar that joins wires folds them into a group. An option that ends
// in a jump is set aside, and order.stet sees to it that this happens before the others go on.
part rules/nesting, proofs/nesting

import ./block { Bars, Block, Fork, times_in }
import ./drawing { Drawing, Kind, StepId }
import ./jumps { is_bad_jump }
import ./refusal { Advice, Place, Problem, Refusal }
import ./route {
  Route, bottom, can_run_between, is_drawn, is_structure_of, is_whole_chart, kind_at, reads_as,
  reads_as_branches, step_at, times_along, times_through, top,
}
import ./wiring {
  Bar, Node, Wire, bottom_of, has_each_step, is_wired, is_wired_at, times_wired, top_of,
}

type SplitId = index of Sweep.splits

// A branch that's under way. The chart's trunk is the one with no split.
type Branch {
  split: SplitId?,
  // Which of the split's lines it starts from, or for branches that have rejoined, one for each.
  lanes: Lanes,
  blocks: List<Block>,
  route: ProofOnly<Route>,
}

type Lanes = List<Int> where it.size > 0

// `parent` is the branch that ran into the bar. It resumes once all the others have rejoined or
// left. `leaving` has the options that have left.
type Split {
  bar: Bar,
  parent: Branch?,
  open_branches: Int,
  leaving: List<Branch> = [],
  node: ProofOnly<Int>,
}

// Neighboring branches of one split, which have reached the same bar.
type Siblings { split: SplitId?, branches: List<Branch> }

type Sweep {
  on_wire: Map<Wire, Branch> = Map(),
  splits: List<Split> = [],
  trunk: Branch? = none,  // once the last step has ended it
  nodes: ProofOnly<List<Node>>,
}

// A parallel branch in which every way down ends in a jump, such as `last`. The sweep fails with
// this in place of a Refusal, since finding the jump at fault takes recursion. That could run out
// of stack, and the sweep is proved never to panic.
type LostBranch { branch: Block, last: StepId }

// Returns a chart's structure, or refuses the chart. The claims on `sweep_down` say what that is.
pub fn recover(chart: Drawing, nodes: [Node]) -> Block {
  proved require is_wired(nodes) and has_each_step(nodes, chart)
  claim if fails reason {
    is_misjoined(chart, nodes, reason) or is_bad_jump(chart, reason)
  }

  sweep_down(chart, nodes) catch LostBranch(lost) {
    fail jumps.refusal_for_branch(chart, lost.branch, lost.last)
  }
}

fn sweep_down(chart: Drawing, nodes: [Node]) -> Block {
  proved require is_wired(nodes) and has_each_step(nodes, chart)

  // A SplitId has 32 bits, which is the only limit.
  claim never panics except [Sweep.add_split]

  // The result has each drawn step exactly once, and no others.
  claim if succeeds {
    every id: StepId {
      times_in(result, id) == if 0 <= Int(id) < chart.steps.size { 1 } else { 0 }
    }
  }

  // It's what the lines draw, so each step is in its own branch, and each split has its own join.
  claim if succeeds { is_structure_of(nodes, result) }

  // Whatever leaves ends in jumps, so there's at most one last step.
  claim if succeeds {
    result is :sequence(trunk) and ends_only_in_trunk(chart, nodes, trunk)
  }

  // A refusal points at a step or a bar that has the problem, and names a split that it comes from.
  claim if fails Refusal(reason) { is_misjoined(chart, nodes, reason) }
  claim if fails LostBranch(lost) { chart.has_jump(lost.last) }

  if nodes.is_empty() {
    fail Refusal { place: Place { line: 1, column: 1 }, problem: :no_steps }
  }

  var sweep = Sweep { nodes: proof_only(nodes) }
  for at, node in nodes {
    // Each line that's under way has a branch, which holds what's drawn since its split.
    invariant sweep.nodes == nodes and sweep.has_passed(at)

    match node {
      :step(_, _, _) => sweep.pass_step(chart, nodes, at)
      :bar(bar, above, below) => {
        branch = sweep.join(bar, above, proof_only(at))
        sweep.send_down(branch, bar, below, proof_only(at))
      }
    }
  }

  proof ends_with_trunk(sweep)
  trunk = take sweep.trunk else never
  prove every id: StepId { trunk.count(:step(id)) == times_wired(nodes, id) }
  prove every wire: Wire { times_along(trunk.route, wire) == trunk.count(:wire(wire)) }
  prove every at in 0..nodes.size { times_through(trunk.route, at) == trunk.count(:node(at)) }
  prove is_whole_chart(nodes, trunk.route)
  trunk.into_block()
}

fn Sweep.pass_step(edit self, chart: Drawing, nodes: [Node], at: Size) {
  proved require @nodes == nodes and has_each_step(nodes, chart) and @has_passed(at)
  proved require nodes.get(at) is some(:step(_, _, _))
  proved require ends_only_in_trunk(chart, nodes[..at], @trunk_blocks())
  claim if succeeds { @has_passed(at + 1) }
  claim if succeeds { ends_only_in_trunk(chart, nodes[..at + 1], @trunk_blocks()) }
  claim if fails Refusal(reason) { is_step_at_fault(chart, nodes, at, reason) }
  claim if fails LostBranch(lost) { chart.has_jump(lost.last) }

  :step(id, above, below) = nodes[at] else never
  prove is_wired_at(nodes, at)
  var branch = match above {
    some(wire) => @resume_while_alone(@take_from(wire), proof_only(at))
    none => start_trunk(chart, nodes, at)
  }

  prove @is_sound() and @leads_to(branch, at)
  branch.add_step(id, @nodes, proof_only(at))
  prove every item: Item {
    @surplus(item) + branch.count(item) == passed(nodes, at + 1, item)
  }

  match below {
    some(wire) => @put_on(wire, branch)
    none => @end_branch(branch, chart, nodes, at)
  }
}

// Returns the branch for a step with no line above it, which only the first step may be.
fn start_trunk(chart: Drawing, nodes: [Node], at: Size) -> Branch {
  proved require is_wired(nodes) and has_each_step(nodes, chart)
  proved require nodes.get(at) is some(:step(_, none, _))
  claim if fails reason { is_step_at_fault(chart, nodes, at, reason) }

  if at > 0 {
    :step(first, _, _) = nodes[0] else never
    :step(second, _, _) = nodes[at] else never
    place = chart.steps[second].place
    fail Refusal { place, problem: :second_start(chart.steps[first].place) }
  }

  Branch { split: none, lanes: [0], blocks: [], route: proof_only(:start) }
}

fn Branch.add_step(edit self, id: StepId, nodes: ProofOnly<List<Node>>, at: ProofOnly<Int>) {
  spec from = top(nodes, old @route)
  proved require is_wired_at(nodes, at) and step_at(nodes, at) == id and @spans(nodes, from, at)
  claim @spans(nodes, from, bottom(nodes, route_below(nodes, at)))

  @blocks.push(:step(id))
  @route = proof_only(:series(@route, at, route_below(nodes, at)))
}

// Ends a branch at a step or a jump with no line below it. Only the trunk, or an option that
// leaves, may end without rejoining.
fn Sweep.end_branch(edit self, take branch: Branch, chart: Drawing, nodes: [Node], at: Size) {
  proved require @nodes == nodes and has_each_step(nodes, chart) and @is_ending(at, branch)
  proved require ends_only_in_trunk(chart, nodes[..at], @trunk_blocks())
  claim if succeeds { @has_passed(at + 1) }
  claim if succeeds { ends_only_in_trunk(chart, nodes[..at + 1], @trunk_blocks()) }
  claim if fails Refusal(reason) { is_step_at_fault(chart, nodes, at, reason) }
  claim if fails LostBranch(lost) { chart.has_jump(lost.last) }

  :step(last, _, _) = nodes[at] else never
  prove times_wired(nodes, last) > 0
  proof where_branch_ends(self, at, branch)
  split = branch.split else {
    @trunk = branch
    return
  }

  bar = @splits[split].bar
  if not chart.steps[last].is_jump() {
    advice = advice_for_end(chart, nodes, last, bar.kind)
    fail Refusal { place: chart.steps[last].place, problem: :never_rejoins(bar.place, advice) }
  }

  match bar.kind {
    :choice => @leave(branch)
    :parallel => fail LostBranch { branch: branch.into_block(), last }
  }
}

// An option that ends at a step may hold the real last step, if an alarm elsewhere has no stop,
// or is shared with another choice.
fn advice_for_end(chart: Drawing, nodes: [Node], end: StepId, split: Kind) -> Advice? {
  proved require has_each_step(nodes, chart)
  claim is_advice_for_end(chart, nodes, end, split, result)

  if split is :parallel { return none }

  other_ends = nodes.filter_map(node => match node {
    :step(id, _, none) if id != end and not chart.steps[id].is_jump() => chart.steps[id].place
    else => none
  })

  // The nodes aren't always in reading order.
  first = other_ends.min_by(place => (place.line, place.column)) else return :share_by_jump
  :stop_the_alarm(first)
}

// An option that meets an outside line at a single bar may be meant to share a step with it.
fn advice_for_join(split: Kind, join: Kind) -> Advice? {
  if split is :choice and join is :choice { :share_by_jump } else { none }
}

fn Branch.into_block(take self) -> Block { :sequence(take @blocks) }

fn Sweep.take_from(edit self, wire: Wire) -> Branch {
  proved require @is_sound() and @on_wire.has(wire)
  claim @trades(old self, given: [], taken: [result]) and @leads_to(result, bottom_of(@nodes, wire))
  claim every other: Wire {
    @on_wire.has(other) == ((old @on_wire).has(other) and other != wire)
  }

  @on_wire.swap_remove(wire) else never
}

fn Sweep.put_on(edit self, wire: Wire, take branch: Branch) {
  proved require @is_sound()
    and not @on_wire.has(wire)
    and @leads_to(branch, bottom_of(@nodes, wire))
  claim @trades(old self, given: [branch], taken: [])
  claim every other: Wire {
    @on_wire.has(other) == ((old @on_wire).has(other) or other == wire)
  }

  @on_wire[wire] = branch
}

fn Sweep.send_down(edit self, take branch: Branch, bar: Bar, wires: [Wire], at: ProofOnly<Int>) {
  proved require is_bar_at(@nodes, at, bar)
    and wires == @nodes[at].below()
    and @has_joined(at, branch)
  claim @has_passed(at + 1)

  prove is_wired_at(@nodes, at)
  prove every wire: Wire { wires.has(wire) == (top_of(@nodes, wire) == at) }
  prove every item: Item {
    passed(@nodes, at + 1, item) == passed(@nodes, at, item) + count_bar(at, wires, item)
  }

  if wires is [only] {
    branch.route = proof_only(:series(branch.route, at, :line(only)))
    prove reads_as(@nodes, branch.route, branch.blocks)
    return @put_on(only, branch)
  }

  split = @add_split(Split { bar, parent: branch, open_branches: wires.size, node: at })
  for done, wire in wires {
    invariant @is_sound()
    invariant every other: Wire {
      @on_wire.has(other) == ((old @on_wire).has(other) or wires[..done].has(other))
    }

    invariant every item: Item {
      @surplus(item) + (if item == :branch_of(split) { wires.size - done } else { 0 })
        == passed(@nodes, at, item) + count_bar(at, wires[..done], item)
    }

    @put_on(wire, Branch { split, lanes: [done], blocks: [], route: proof_only(:line(wire)) })
  }
}

fn Sweep.add_split(edit self, take split: Split) -> SplitId {
  proved require @is_sound()
    and @is_sound_split(split, @splits.size)
    and are_above(tops(@splits), split.node)
  claim @is_sound() and @splits == old @splits + [split] and Int(result) == old @splits.size

  @splits.push(split)
  SplitId.at(@splits, @splits.size - 1)
}

// Folds the branches that reach a bar into one. The bar may close several nested splits, and it may
// join only some branches of the outermost.
fn Sweep.join(edit self, bar: Bar, wires: [Wire], at: ProofOnly<Int>) -> Branch {
  proved require is_bar_at(@nodes, at, bar) and wires == @nodes[at].above() and @has_passed(at)
  claim if succeeds { @has_joined(at, result) }
  claim if fails reason { is_bar_at_fault(@nodes, at, reason) }

  prove is_wired_at(@nodes, at) and is_wired_at(@nodes, 0)
  prove every wire: Wire { wires.has(wire) == (bottom_of(@nodes, wire) == at) }
  var waiting = List<Siblings>()
  for done, wire in wires {
    invariant @is_joining(at, waiting) and (waiting.size > 0) == (done > 0)
    invariant if waiting.last() is some(last) { not @is_complete(last) }
    invariant every other: Wire {
      @on_wire.has(other) == ((old @on_wire).has(other) and not wires[..done].has(other))
    }

    add_arrival(edit waiting, @take_from(wire))
    @close_whole_splits(edit waiting, bar, at)
  }

  proof are_expected(self, at, waiting)
  if waiting.size > 1 {
    innermost = waiting.filter_map(siblings => siblings.split).max() else never
    split = @splits[innermost].bar
    advice = advice_for_join(split.kind, bar.kind)
    proof crosses_out(self, at, waiting, innermost, advice)
    fail Refusal { place: bar.place, problem: :crosses_out_of(split.place, advice) }
  }

  @merge(waiting.remove(0), bar, at)
}

// Lines never cross, so the branches of one split always arrive next to each other.
fn add_arrival(edit waiting: List<Siblings>, take branch: Branch) {
  proved require are_sorted_out(waiting)
  claim are_sorted_out(waiting) and waiting.size > 0 and has_one_more(waiting, old waiting, branch)
  claim waiting[waiting.size - 1].split == branch.split

  if waiting.is_empty() or waiting[waiting.size - 1].split != branch.split {
    waiting.push(Siblings { split: branch.split, branches: [] })
  }

  waiting[waiting.size - 1].branches.push(branch)
}

// Closing a split resumes its parent, which may be the last branch that its own split waits for.
fn Sweep.close_whole_splits(edit self, edit waiting: List<Siblings>, bar: Bar, at: ProofOnly<Int>) {
  proved require is_bar_at(@nodes, at, bar) and @is_joining(at, waiting) and waiting.size > 0
  claim if succeeds {
    @is_joining(at, waiting) and waiting.last() is some(last) and not @is_complete(last)
  }

  claim if fails reason { is_bar_at_fault(@nodes, at, reason) }

  loop {
    invariant @is_joining(at, waiting) and waiting.size > 0
    decreases if waiting[waiting.size - 1].split is some(id) { Int(id) + 1 } else { 0 }

    proof are_expected(self, at, waiting)
    if not @is_whole_split(waiting[waiting.size - 1]) { return }
    merged = @merge(waiting.remove(waiting.size - 1), bar, at)
    add_arrival(edit waiting, @resume(merged, at))
  }
}

fn Sweep.is_whole_split(self, siblings: Siblings) -> Bool {
  siblings.split is some(split) and siblings.branches.size == @splits[split].open_branches
}

// Sets aside an option that has ended in a jump, so that its choice no longer waits for it.
fn Sweep.leave(edit self, take option: Branch) {
  proved require @is_sound() and @leads_to(option, @nodes.size) and @open_with(option) >= 2
  proved require kind_at(@nodes, top(@nodes, option.route)) is some(:choice)
  claim @trades(old self, given: [option], taken: [])

  edit split = @splits[option.split else never]
  split.open_branches -= 1
  split.leaving.push(option)
  prove tops(@splits) == tops(old @splits)
}

// Once a choice's other options have left, the last one counts as the line that entered it.
fn Sweep.resume_while_alone(edit self, take branch: Branch, at: ProofOnly<Int>) -> Branch {
  proved require @has_joined(at, branch)
  claim @has_joined(at, result) and (result.split is none or @open_with(result) >= 2)

  while branch.split is some(split) and @splits[split].open_branches == 1 {
    invariant @has_joined(at, branch)
    decreases if branch.split is some(id) { Int(id) + 1 } else { 0 }

    branch = @resume(branch, at)
  }

  branch
}

// Closes a split that's down to one open branch, and returns its parent with that branch added.
fn Sweep.resume(edit self, take last: Branch, at: ProofOnly<Int>) -> Branch {
  proved require @is_sound() and @leads_to(last, at) and @open_with(last) == 1
  claim @trades(old self, given: [last], taken: [result]) and @leads_to(result, at)
  claim if result.split is some(outer) { last.split is some(inner) and outer < inner }

  edit split = @splits[last.split else never]
  var parent = split.parent.take() else never
  if not split.leaving.is_empty() {
    parent.add_leaving(split.bar, replace(edit split.leaving, []), last.lanes, @nodes)
  }

  parent.extend(last, @nodes)
  prove tops(@splits) == tops(old @splits)
  parent
}

fn Branch.add_leaving(
  edit self,
  split: Bar,
  take leaving: List<Branch>,
  staying: [Int],
  nodes: ProofOnly<List<Node>>,
) {
  spec from = top(nodes, old @route)
  spec to = bottom(nodes, old @route)
  proved require @spans(nodes, from, to) and is_bar_at(nodes, to, split) and split.kind is :choice
  proved require leaving.size > 0
    and every option in leaving { option.spans(nodes, to, nodes.size) }
  claim @spans(nodes, from, to)
  claim every item: Item {
    @count(item) == (old self).count(item) + count_ended(old leaving, item)
  }

  leaving.sort_by(option => option.lanes[0])
  leaving_before =
    staying.map(lane => Int(leaving.partition_point(option => option.lanes[0] < lane)))
  spec sorted = leaving
  options = blocks_of(leaving)
  proof fit_side_by_side(nodes, sorted, options, to, nodes.size)
  @blocks.push(:leaving(Fork { split, leaving_before }, options))
  @route = proof_only(:leaving(@route, side_by_side(sorted)))
  prove @blocks[..@blocks.size - 1] == old @blocks
}

fn Branch.extend(edit self, take lower: Branch, nodes: ProofOnly<List<Node>>) {
  spec from = top(nodes, old @route)
  spec joint = bottom(nodes, old @route)
  spec to = bottom(nodes, (old lower).route)
  proved require @spans(nodes, from, joint)
    and lower.spans(nodes, joint, to)
    and step_at(nodes, joint) is none
  claim @spans(nodes, from, to)
  claim every item: Item {
    @count(item)
      == (old self).count(item) + count_bar(joint, [], item) + count_ended([old lower], item)
  }

  @route = proof_only(:series(@route, joint, lower.route))
  @blocks.append(take lower.blocks)
}

// Joins some or all of a split's branches, which carry on as one branch of it.
fn Sweep.merge(edit self, take siblings: Siblings, bar: Bar, at: ProofOnly<Int>) -> Branch {
  proved require @can_join(siblings, bar, at)
  claim if succeeds {
    @trades(old self, given: siblings.branches, taken: [result]) and @leads_to(result, at)
  }

  claim if succeeds { result.split == siblings.split }
  claim if succeeds and (old self).is_complete(siblings) { @open_with(result) == 1 }
  claim if fails reason { is_bar_at_fault(@nodes, at, reason) }

  spec (before, branches) = (self, siblings.branches)
  proof counts_of_siblings(siblings)
  proof if branches.size > 1 { siblings_close_their_split(self, siblings, bar, at) }
  var arrived = take siblings.branches
  if arrived.size == 1 { return arrived.remove(0) }

  edit split = @splits[siblings.split else never]
  split.open_branches -= arrived.size - 1
  lanes = arrived.map(branch => branch.lanes[0])
  joined = Block.group(Bars(split.bar, bar), blocks_of(arrived))
  proof make_a_group(before, branches, at, joined)
  prove tops(@splits) == tops(old @splits)
  Branch {
    split: siblings.split,
    lanes,
    blocks: [joined],
    route: proof_only(side_by_side(branches)),
  }
}

fn blocks_of(take branches: List<Branch>) -> List<Block> {
  claim are_blocks_of(result, branches)

  var blocks = List<Block>()
  for branch in take branches { blocks.push(branch.into_block()) }
  blocks
}
