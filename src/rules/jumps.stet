// Says where a jump may go, by the parallel branches of the chart's structure.
part of jumps

// How many times a step appears in a block, outside all of that block's parallel groups.
pub spec fn times_on_level(part: Block, id: StepId) -> Int {
  claim result >= 0

  match part {
    :step(found) => if found == id { 1 } else { 0 }
    :group(bars, _) if bars.split.kind is :parallel => 0
    :sequence(parts) | :group(_, parts) | :leaving(_, parts) =>
      parts.sum(inner => times_on_level(inner, id))
  }
}

pub spec fn are_on_level(part: Block, a: StepId, b: StepId) -> Bool {
  times_on_level(part, a) > 0 and times_on_level(part, b) > 0
}

// Some parallel branch is the innermost one around both steps.
pub spec fn share_a_branch(part: Block, a: StepId, b: StepId) -> Bool {
  match part {
    :step(_) => false
    :sequence(parts) | :leaving(_, parts) => any inner in parts { share_a_branch(inner, a, b) }
    :group(bars, branches) => any branch in branches {
      share_a_branch(branch, a, b) or (bars.split.kind is :parallel and are_on_level(branch, a, b))
    }
  }
}

// A jump is inside exactly the same parallel branches as its step, and a stop is outside them all.
pub spec fn are_jumps_local(chart: Drawing, whole: Block) -> Bool {
  every id: StepId {
    if times_in(whole, id) > 0 { is_local(chart, whole, id) }
  }
}

pub spec fn is_local(chart: Drawing, whole: Block, id: StepId) -> Bool {
  step = chart.steps.get(Int(id)) else return true
  match step.action {
    :work(_, _) => true
    :go_to(_) => chart.target_by_id(id) is some(target)
      and (are_on_level(whole, id, target) or share_a_branch(whole, id, target))
    :stop => times_on_level(whole, id) > 0
  }
}

spec fn jumps_within_branch(chart: Drawing, part: Block, id: StepId) -> Bool {
  chart.target_by_id(id) is some(target) and share_a_branch(part, id, target)
}

// The refusal points at a jump of the right kind. That it really does cross between branches, or
// has no way out, is only tested.
pub spec fn is_bad_jump(chart: Drawing, reason: Refusal) -> Bool {
  any step in chart.steps {
    step.is_jump() and step.place == reason.place and match reason.problem {
      :no_such_step => step.action is :go_to(_) and chart.target_of(step) is none
      :jump_across_parallel => chart.target_of(step) is not none
      :stop_in_parallel => step.action is :stop
      :no_way_out | :no_last_step => true
      else => false
    }
  }
}
