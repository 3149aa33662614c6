// Says how the robot goes through a chart, from the lines and the jumps alone: a single bar chooses
// one branch, a double bar starts or waits for all its branches, and a jump goes to its step. Only
// claims use this.
part proofs/route, proofs/cycle, proofs/levels, proofs/at_once, proofs/finishing, proofs/repeating

import ./block { Block, times_in }
import ./competition { in_two_branches, parted_by }
import ./dittos {
  has_bad_ditto, has_ditto, has_one_step_before, position_of, step_above, step_up_from,
}
import ./drawing { Drawing, StepId, is_index_of }
import ./jumps { are_jumps_local, is_local, share_a_branch, times_on_level }
import ./nesting { ends_only_in_trunk }
import ./route {
  Route, bottom, is_drawn, is_structure_of, is_whole_chart, block_count, kind_at, line_count,
  reads_as, reads_as_branches, step_at, times_along, times_through, top,
}
import ./way_out { Ranking, all_lead_out, is_ranked, leads_out_by }
import ./wiring {
  Node, Wire, bottom_of, has_each_step, has_no_repeats, is_wired, is_wired_at, jumps_end_lines,
  times_wired, top_of,
}

// Where some work can be. It's `done` once it has gone through the last step or a stop.
pub spec type Spot = start | line(Wire) | done

// All that has happened so far, in order. Work passes through one step, jump or single bar at a
// time, or crosses a double bar.
pub spec type Progress =
  | at_start
  | passed(before: Progress, from: Spot, to: Spot)
  | crossed(before: Progress, bar: Int)

// The position of the node that a spot leads into.
spec fn node_after(nodes: [Node], spot: Spot) -> Int {
  match spot {
    :start => 0
    :line(wire) => bottom_of(nodes, wire)
    :done => nodes.size
  }
}

spec fn node_before(nodes: [Node], spot: Spot) -> Int {
  if spot is :line(wire) { top_of(nodes, wire) } else { -1 }
}

spec fn is_single_bar(nodes: [Node], at: Int) -> Bool { kind_at(nodes, at) is some(:choice) }
spec fn is_double_bar(nodes: [Node], at: Int) -> Bool { kind_at(nodes, at) is some(:parallel) }

// How many branches are now at a spot.
spec fn work_at(nodes: [Node], now: Progress, spot: Spot) -> Int {
  match now {
    :at_start => one_if(spot is :start)
    :passed(before, from, to) =>
      work_at(nodes, before, spot) - one_if(spot == from) + one_if(spot == to)
    :crossed(before, bar) => work_at(nodes, before, spot)
      - one_if(node_after(nodes, spot) == bar)
      + one_if(node_before(nodes, spot) == bar)
  }
}

spec fn one_if(condition: Bool) -> Int {
  if condition { 1 } else { 0 }
}

// Work that passes through the node `at` may go on to this spot.
spec fn leads_to(chart: Drawing, nodes: [Node], at: Int, to: Spot) -> Bool {
  match nodes.get(at) {
    some(:step(id, _, none)) => match chart.target_by_id(id) {
      some(target) => step_at(nodes, node_after(nodes, to)) == target
      none => to is :done
    }
    some(_) => not is_double_bar(nodes, at) and node_before(nodes, to) == at
    none => false
  }
}

// A double bar waits for all the lines above it. Anything else needs just one.
spec fn is_ready(nodes: [Node], now: Progress, at: Int) -> Bool {
  0 <= at < nodes.size
    and if is_double_bar(nodes, at) {
      every spot: Spot {
        if node_after(nodes, spot) == at { work_at(nodes, now, spot) > 0 }
      }
    } else {
      has_arrival(nodes, now, at)
    }
}

spec fn has_arrival(nodes: [Node], now: Progress, at: Int) -> Bool {
  any spot: Spot {
    node_after(nodes, spot) == at and work_at(nodes, now, spot) > 0
  }
}

// The robot could get this far, by some choices and some timing.
pub spec fn is_possible(chart: Drawing, nodes: [Node], now: Progress) -> Bool {
  match now {
    :at_start => true
    :passed(before, from, to) => is_possible(chart, nodes, before)
      and work_at(nodes, before, from) > 0
      and leads_to(chart, nodes, node_after(nodes, from), to)
    :crossed(before, bar) => is_possible(chart, nodes, before)
      and is_double_bar(nodes, bar)
      and is_ready(nodes, before, bar)
  }
}

// The robot can get no further.
spec fn is_at_rest(nodes: [Node], now: Progress) -> Bool {
  every at in 0..nodes.size { not is_ready(nodes, now, at) }
}

// A double bar has one of its lines, and the others will never come.
pub spec fn waits_forever(nodes: [Node], now: Progress) -> Bool {
  is_at_rest(nodes, now) and any at in 0..nodes.size { has_arrival(nodes, now, at) }
}

// Two branches have both reached a single bar, which would let the first go on without the other.
pub spec fn meets_at_single_bar(nodes: [Node], now: Progress) -> Bool {
  any one: Spot {
    any other: Spot {
      is_single_bar(nodes, node_after(nodes, one))
        and node_after(nodes, other) == node_after(nodes, one)
        and work_at(nodes, now, one) > 0
        and work_at(nodes, now, other) > one_if(one == other)
    }
  }
}

// Whatever is chosen, and however long each step takes, the branches rejoin in the right way.
pub spec fn always_rejoins(chart: Drawing, nodes: [Node]) -> Bool {
  every now: Progress {
    if is_possible(chart, nodes, now) {
      not waits_forever(nodes, now) and not meets_at_single_bar(nodes, now)
    }
  }
}

// The cycle has ended, with no branch left running and no double bar left waiting.
spec fn is_finished(nodes: [Node], now: Progress) -> Bool {
  every spot: Spot { work_at(nodes, now, spot) == one_if(spot is :done) }
}

// The last step or a stop has ended the cycle while there's still work somewhere else.
spec fn ends_too_soon(nodes: [Node], now: Progress) -> Bool {
  work_at(nodes, now, :done) > 0 and not is_finished(nodes, now)
}

spec fn follows(later: Progress, now: Progress) -> Bool {
  later == now or (later is :passed(before, _, _) | :crossed(before, _) and follows(before, now))
}

spec fn can_finish(chart: Drawing, nodes: [Node], now: Progress) -> Bool {
  any later: Progress {
    follows(later, now) and is_possible(chart, nodes, later) and is_finished(nodes, later)
  }
}

// Whatever has been chosen so far, some further choices finish the cycle.
pub spec fn can_always_finish(chart: Drawing, nodes: [Node]) -> Bool {
  every now: Progress {
    if is_possible(chart, nodes, now) {
      can_finish(chart, nodes, now) and not ends_too_soon(nodes, now)
    }
  }
}

// Work has got to this step, and hasn't left it.
spec fn is_running(nodes: [Node], now: Progress, id: StepId) -> Bool {
  any spot: Spot {
    step_at(nodes, node_after(nodes, spot)) == id and work_at(nodes, now, spot) > 0
  }
}

pub spec fn can_run_at_once(chart: Drawing, nodes: [Node], a: StepId, b: StepId) -> Bool {
  a != b and any now: Progress {
    is_possible(chart, nodes, now) and is_running(nodes, now, a) and is_running(nodes, now, b)
  }
}

// The work that last got to a spot had run this step, and no other since. A jump does no work.
// Below a double bar that waits, each of its branches has such a step.
spec fn ran_last(chart: Drawing, nodes: [Node], now: Progress, spot: Spot, id: StepId) -> Bool {
  match now {
    :at_start => false
    :passed(before, from, to) if to == spot => match step_at(nodes, node_after(nodes, from)) {
      some(step) if not chart.has_jump(step) => step == id
      else => ran_last(chart, nodes, before, from, id)
    }
    :crossed(before, bar) if node_before(nodes, spot) == bar => any from: Spot {
      node_after(nodes, from) == bar and ran_last(chart, nodes, before, from, id)
    }
    :passed(before, _, _) | :crossed(before, _) => ran_last(chart, nodes, before, spot, id)
  }
}

// However the robot gets to a step with a ditto, the step that it repeats ran just before it, and
// no other did.
pub spec fn dittos_repeat_what_ran(chart: Drawing, nodes: [Node]) -> Bool {
  every now: Progress {
    every spot: Spot {
      if is_possible(chart, nodes, now)
          and work_at(nodes, now, spot) > 0
          and step_at(nodes, node_after(nodes, spot)) is some(id)
          and has_ditto(chart, id) {
        every last: StepId {
          ran_last(chart, nodes, now, spot, last) == (step_above(nodes, id) == last)
        }
      }
    }
  }
}

// `always_rejoins` does rule out a split that's closed by the other kind of bar.
pub proof fn mismatch_never_passes(
  chart: Drawing,
  nodes: [Node],
  into: Wire,
  left: Wire,
  right: Wire,
  out: Wire,
) {
  require nodes is [
    :step(_, none, some(first)),
    :bar(split, to_split, from_split),
    :bar(join, to_join, from_join),
    :step(_, some(last), none),
  ]
    and first == into
    and to_split == [into]
    and from_split == [left, right]
    and to_join == [left, right]
    and from_join == [out]
    and last == out
    and split.kind != join.kind
  require has_no_repeats([into, left, right, out])
  claim not always_rejoins(chart, nodes)

  prove nodes[0].below().has(into) and nodes[1].above().has(into)
  prove every wire in [left, right] { nodes[1].below().has(wire) and nodes[2].above().has(wire) }
  prove top_of(nodes, into) == 0 and bottom_of(nodes, into) == 1
  prove every wire in [left, right] { top_of(nodes, wire) == 1 and bottom_of(nodes, wire) == 2 }

  at_split = Progress.passed(:at_start, :start, :line(into))
  prove is_possible(chart, nodes, at_split)
  prove every spot: Spot {
    work_at(nodes, at_split, spot) == one_if(spot == :line(into))
  }

  now: Progress = if is_single_bar(nodes, 1) {
    :passed(at_split, :line(into), :line(left))
  } else {
    :crossed(at_split, 1)
  }

  prove is_possible(chart, nodes, now)
  prove work_at(nodes, now, :line(left)) == 1
  prove work_at(nodes, now, :line(right)) == one_if(is_double_bar(nodes, 1))
  prove has_arrival(nodes, now, 2)
  prove if is_single_bar(nodes, 1) {
    waits_forever(nodes, now)
  } else {
    meets_at_single_bar(nodes, now)
  }
}
