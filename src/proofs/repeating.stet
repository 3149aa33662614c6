part of cycle

pub proof fn accepted_dittos_repeat(chart: Drawing, nodes: [Node]) {
  require is_wired(nodes), has_each_step(nodes, chart), jumps_end_lines(chart, nodes)
  require is_index_of(chart.steps, chart.by_number)
  require every id: StepId { not has_bad_ditto(chart, nodes, id) }
  claim dittos_repeat_what_ran(chart, nodes)

  prove every now: Progress {
    if is_possible(chart, nodes, now) { comes_from_above(chart, nodes, now) }
  } by {
    always_comes_from_above(chart, nodes, now)
  }

  prove every at in 0..nodes.size {
    if step_at(nodes, at) is some(id) { position_of(nodes, id) == at }
  } by {
    dittos.has_one_position(chart, nodes, at)
  }
}

// Wherever the lines and jumps lead back to just one step, that's the one that ran last.
spec fn comes_from_above(chart: Drawing, nodes: [Node], now: Progress) -> Bool {
  every spot: Spot { came_from_above(chart, nodes, now, spot) }
}

spec fn came_from_above(chart: Drawing, nodes: [Node], now: Progress, spot: Spot) -> Bool {
  at = node_after(nodes, spot)
  above = step_up_from(nodes, at) else return true
  if step_at(nodes, at) is some(id) and not has_one_step_before(chart, nodes, id) { return true }
  work_at(nodes, now, spot) <= 0
    or every last: StepId { ran_last(chart, nodes, now, spot, last) == (last == above) }
}

proof fn always_comes_from_above(chart: Drawing, nodes: [Node], now: Progress) {
  require is_wired(nodes), has_each_step(nodes, chart), jumps_end_lines(chart, nodes)
  require is_index_of(chart.steps, chart.by_number), is_possible(chart, nodes, now)
  claim comes_from_above(chart, nodes, now)

  match now {
    :at_start => {}
    :passed(before, from, to) => {
      always_comes_from_above(chart, nodes, before)
      (left, reached) = (node_after(nodes, from), node_after(nodes, to))
      dittos.has_one_position(chart, nodes, left)
      dittos.has_one_position(chart, nodes, reached)
      prove every id: StepId {
        if chart.target_by_id(id) is some(target) { not chart.has_jump(target) }
      } by {
        unfold chart.target_by_id(id)
      }

      prove came_from_above(chart, nodes, before, from)
      prove came_from_above(chart, nodes, now, to)
    }
    :crossed(before, bar) => {
      always_comes_from_above(chart, nodes, before)
      prove is_wired_at(nodes, bar)
      if nodes[bar].above() is [wire] {
        prove every from: Spot { (node_after(nodes, from) == bar) == (from == :line(wire)) }
        prove came_from_above(chart, nodes, before, :line(wire))
      }
    }
  }
}
