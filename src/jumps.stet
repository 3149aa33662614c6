// Checks that a chart's jumps always let the cycle finish.
part rules/jumps

import ./block { Block, times_in }
import ./drawing { Drawing, StepId }
import ./refusal { Problem, Refusal }
import ./way_out { all_lead_out }
import ./wiring { Node, is_wired }

pub fn check(chart: Drawing, nodes: [Node], whole: Block) {
  proved require is_wired(nodes)
  claim if succeeds { are_jumps_local(chart, whole) and all_lead_out(chart, nodes) }
  claim if fails reason { is_bad_jump(chart, reason) }

  proof if every step in chart.steps { not step.is_jump() } {
    way_out.jumps_are_enough(chart, nodes, way_out.Ranking { nodes: [] }, nodes.size)
  }

  last_jump = chart.steps.last_where(step => step.is_jump()) else return
  check_targets(chart, whole, is_parallel_branch: false)
  if way_out.first_trapped_jump(chart, nodes) is some(id) {
    fail Refusal { place: chart.steps[id].place, problem: :no_way_out }
  }

  if whole is :sequence(parts) and block.ends_in_jump(chart, parts) {
    fail Refusal { place: last_jump.place, problem: :no_last_step }
  }
}

// Finds the jump at fault in a parallel branch whose every way down ends in one, such as `last`.
pub fn refusal_for_branch(chart: Drawing, branch: Block, last: StepId) -> Refusal {
  claim if chart.has_jump(last) { is_bad_jump(chart, result) }

  check_targets(chart, branch, is_parallel_branch: true) catch reason { return reason }

  // All its jumps stay inside it, so none of them has a way out.
  var first = last
  for id in branch.steps() {
    if id < first and chart.steps[id].is_jump() { first = id }
  }

  Refusal { place: chart.steps[first].place, problem: :no_way_out }
}

// Refuses the first jump that has no step to go to, or that would upset parallel work.
fn check_targets(chart: Drawing, part: Block, is_parallel_branch: Bool) {
  claim if succeeds { are_jumps_local(chart, part) }
  claim if fails reason {
    is_bad_jump(chart, reason) and (is_parallel_branch or not are_jumps_local(chart, part))
  }

  var local_jumps = Set<StepId>()
  level = level_of(edit local_jumps, chart, part)
  ids = part.steps().sorted()
  prove every id: StepId { ids.has(id) == (times_in(part, id) > 0) }
  for at, id in ids {
    invariant every done in ids[..at] { is_local(chart, part, done) }

    step = chart.steps[id]
    problem: Problem = match step.action {
      :go_to(_) if chart.target_of(step) is none => :no_such_step
      :go_to(_) if not local_jumps.has(id) => :jump_across_parallel
      :stop if is_parallel_branch or not level.has(id) => :stop_in_parallel
      :work(_, _) | :go_to(_) | :stop => continue
    }

    fail Refusal { place: step.place, problem }
  }
}

// Returns a block's level, which is its steps and jumps that are outside all its parallel groups.
// A jump is local if its step is on the same level, and this adds those at any depth.
fn level_of(edit local_jumps: Set<StepId>, chart: Drawing, part: Block) -> Set<StepId> {
  claim every id: StepId { result.has(id) == (times_on_level(part, id) > 0) }
  claim every id: StepId {
    local_jumps.has(id)
      == ((old local_jumps).has(id)
        or jumps_within_branch(chart, part, id)
        or (chart.target_by_id(id) is some(target) and are_on_level(part, id, target)))
  }

  var level = Set<StepId>()
  add_to_level(edit level, edit local_jumps, chart, part)
  for id in level {
    if chart.target_of(chart.steps[id]) is some(target) and level.has(target) {
      local_jumps.add(id)
    }
  }

  level
}

fn add_to_level(
  edit level: Set<StepId>,
  edit local_jumps: Set<StepId>,
  chart: Drawing,
  part: Block,
) {
  claim every id: StepId {
    level.has(id) == ((old level).has(id) or times_on_level(part, id) > 0)
  }

  claim every id: StepId {
    local_jumps.has(id) == ((old local_jumps).has(id) or jumps_within_branch(chart, part, id))
  }

  match part {
    :step(id) => level.add(id)
    :group(bars, branches) if bars.kind() is :parallel => for branch in branches {
      _ = level_of(edit local_jumps, chart, branch)
    }
    :sequence(parts) | :group(_, parts) | :leaving(_, parts) => for inner in parts {
      add_to_level(edit level, edit local_jumps, chart, inner)
    }
  }
}
