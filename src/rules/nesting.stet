// Says what's wrong with the lines at the place where a chart's structure is refused.
part of nesting

pub spec fn is_misjoined(chart: Drawing, nodes: [Node], reason: Refusal) -> Bool {
  if reason.problem is :no_steps {
    chart.steps.is_empty() and reason.place == Place { line: 1, column: 1 }
  } else {
    any at in 0..nodes.size {
      is_step_at_fault(chart, nodes, at, reason) or is_bar_at_fault(nodes, at, reason)
    }
  }
}

spec fn place_of_step(chart: Drawing, nodes: [Node], at: Int) -> Place? {
  if step_at(nodes, at) is some(id) and chart.steps.get(Int(id)) is some(step) {
    step.place
  } else {
    none
  }
}

spec fn is_step_at_fault(chart: Drawing, nodes: [Node], at: Int, reason: Refusal) -> Bool {
  0 <= at < nodes.size
    and place_of_step(chart, nodes, at) == reason.place
    and match reason.problem {
      :second_start(first) =>
        at > 0 and nodes[at].above().is_empty() and place_of_step(chart, nodes, 0) == first

      // A branch of the split ends here, while another line goes on past.
      :never_rejoins(split, advice) => nodes[at] is :step(id, _, none)
        and (any branch: Route {
          runs_from(nodes, branch, split, at)
            and kind_at(nodes, top(nodes, branch)) is some(kind)
            and is_advice_for_end(chart, nodes, id, kind, advice)
        })
        and any wire: Wire { 0 <= top_of(nodes, wire) < at < bottom_of(nodes, wire) }
      else => false
    }
}

// Only a single bar's branch gets advice, which names the first other step with no line below it,
// if there is one.
spec fn is_advice_for_end(
  chart: Drawing,
  nodes: [Node],
  end: StepId,
  split: Kind,
  advice: Advice?,
) -> Bool {
  match advice {
    some(:stop_the_alarm(first)) => split is :choice
      and (any node in nodes { place_if_other_end(chart, node, end) == first })
      and every node in nodes {
        if place_if_other_end(chart, node, end) is some(other) {
          first.line < other.line or (first.line == other.line and first.column <= other.column)
        }
      }
    none => split is :parallel
    some(:share_by_jump) => split is :choice
      and every node in nodes { place_if_other_end(chart, node, end) is none }
  }
}

spec fn place_if_other_end(chart: Drawing, node: Node, end: StepId) -> Place? {
  :step(id, _, none) = node else return none
  step = try chart.steps.get(Int(id))
  if id != end and step.action is :work(_, _) { step.place } else { none }
}

spec fn is_bar_at_fault(nodes: [Node], at: Int, reason: Refusal) -> Bool {
  nodes.get(at) is some(:bar(bar, _, _))
    and bar.place == reason.place
    and is_bad_join(nodes, at, reason.problem)
}

spec fn is_bad_join(nodes: [Node], at: Int, problem: Problem) -> Bool {
  match problem {
    :choice_closed_by_double_bar(split) =>
      kind_at(nodes, at) is some(:parallel) and closes(nodes, at, split, :choice)
    :parallel_closed_by_single_bar(split) =>
      kind_at(nodes, at) is some(:choice) and closes(nodes, at, split, :parallel)

    // A branch of the split meets a line that has come from above the split without going through
    // it. That the split's other branches haven't all come too is only tested.
    :crosses_out_of(split, advice) => any branch: Route {
      runs_from(nodes, branch, split, at)
        and is_advice_for_join(nodes, top(nodes, branch), at, advice)
        and any outsider: Route {
          is_drawn(nodes, outsider)
            and bottom(nodes, outsider) == at
            and top(nodes, outsider) < top(nodes, branch)
            and are_apart(nodes, branch, outsider)
        }
    }
    else => false
  }
}

// A jump is advised just where the split and the join are both single bars.
spec fn is_advice_for_join(nodes: [Node], split: Int, join: Int, advice: Advice?) -> Bool {
  if kind_at(nodes, split) is some(:choice) and kind_at(nodes, join) is some(:choice) {
    advice is some(:share_by_jump)
  } else {
    advice is none
  }
}

// Two branches leave a split of this kind, and first meet again at the node `at`.
spec fn closes(nodes: [Node], at: Int, split: Place, kind: Kind) -> Bool {
  any one: Route {
    runs_from(nodes, one, split, at)
      and kind_at(nodes, top(nodes, one)) == kind
      and any other: Route {
        runs_from(nodes, other, split, at)
          and top(nodes, other) == top(nodes, one)
          and are_apart(nodes, one, other)
      }
  }
}

spec fn runs_from(nodes: [Node], route: Route, split: Place, to: Int) -> Bool {
  is_drawn(nodes, route)
    and bottom(nodes, route) == to
    and nodes.get(top(nodes, route)) is some(:bar(bar, _, below))
    and bar.place == split
    and below.size > 1
}

// The routes share nothing but their ends.
spec fn are_apart(nodes: [Node], one: Route, other: Route) -> Bool {
  (every wire: Wire { times_along(one, wire) + times_along(other, wire) <= 1 })
    and every at in 0..nodes.size { times_through(one, at) + times_through(other, at) <= 1 }
}

// Of these nodes, only the one that ends the trunk is a step with no line below it and no jump.
pub spec fn ends_only_in_trunk(chart: Drawing, nodes: [Node], trunk: [Block]) -> Bool {
  every node in nodes {
    if node is :step(id, _, none) and not chart.has_jump(id) {
      trunk.last() is some(:step(last)) and last == id
    }
  }
}
