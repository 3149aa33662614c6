// All that's worked out about a drawing, with the promises that hold from end to end.
import ./block { Block }
import ./competition { Clash, is_exclusive, is_shared, parted_by }
import ./cycle { always_rejoins, can_always_finish, can_run_at_once, dittos_repeat_what_ran }
import ./dittos { has_bad_ditto, is_first_bad_ditto }
import ./drawing { Drawing, StepId, is_index_of, is_laid_out }
import ./jumps { are_jumps_local, is_bad_jump }
import ./nesting { is_misjoined }
import ./order
import ./outline { Entry, times_listed }
import ./route { is_structure_of }
import ./wiring { is_miswired }

pub data Findings { structure: Block, outline: List<Entry>, clashes: List<Clash> }

pub fn examine(chart: Drawing) -> Findings {
  proved require is_laid_out(chart) and is_index_of(chart.steps, chart.by_number)

  // The structure is the one that the chart's lines draw.
  claim if succeeds {
    order.nodes(chart) returns nodes and is_structure_of(nodes, result.structure)
  }

  // A chart is refused if a double bar could wait forever, as one that closes a choice would, or if
  // a single bar could be reached by two branches.
  claim if succeeds {
    order.nodes(chart) returns nodes and always_rejoins(chart, nodes)
  }

  // Whatever has been chosen so far, the cycle can still finish, with nothing left running or
  // waiting.
  claim if succeeds {
    order.nodes(chart) returns nodes and can_always_finish(chart, nodes)
  }

  // No jump goes into, out of or between parallel branches, and no stop is inside one.
  claim if succeeds { are_jumps_local(chart, result.structure) }

  // Each ditto has one step to repeat, which claims something.
  claim if succeeds {
    order.nodes(chart) returns nodes and every id: StepId { not has_bad_ditto(chart, nodes, id) }
  }

  // In every run, retries included, that's the step which ran just before it.
  claim if succeeds {
    order.nodes(chart) returns nodes and dittos_repeat_what_ran(chart, nodes)
  }

  // Every step and jump is in the outline exactly once.
  claim if succeeds {
    every id: StepId {
      times_listed(result.outline, id) == if 0 <= Int(id) < chart.steps.size { 1 } else { 0 }
    }
  }

  // Two steps are reported exactly when they're in parallel branches and claim the same resource,
  // by its name or by a ditto.
  claim if succeeds {
    order.nodes(chart) returns nodes and every clash: Clash {
      result.clashes.has(clash)
        == (is_shared(chart, nodes, clash)
          and parted_by(result.structure, :parallel, clash.first, clash.second))
    }
  }

  // Steps in different branches of a choice are never reported, and nor is a step against itself.
  claim if succeeds {
    every clash in result.clashes {
      not is_exclusive(result.structure, clash.first, clash.second) and clash.first != clash.second
    }
  }

  // By the lines and jumps, two steps with a shared claim are reported exactly when some choices
  // and some timing would have both running at the same moment.
  claim if succeeds {
    order.nodes(chart) returns nodes and every clash: Clash {
      (result.clashes.has(clash)
          or result.clashes.has(Clash { ..clash, first: clash.second, second: clash.first }))
        == (is_shared(chart, nodes, clash)
          and can_run_at_once(chart, nodes, clash.first, clash.second))
    }
  }

  // A refusal points at a line, a step, a jump or a bar that has the problem.
  claim if fails reason {
    is_miswired(chart, reason)
      or is_bad_jump(chart, reason)
      or (order.nodes(chart) returns nodes
        and (is_misjoined(chart, nodes, reason) or is_first_bad_ditto(chart, nodes, reason)))
  }

  claim terminates

  nodes = order.nodes(chart)
  structure = nesting.recover(chart, nodes)
  jumps.check(chart, nodes, structure)
  proof cycle.accepted_chart_rejoins(chart, nodes, structure)
  proof cycle.accepted_chart_finishes(chart, nodes, structure)

  claims = dittos.resolve(chart, nodes)
  proof cycle.accepted_dittos_repeat(chart, nodes)

  clashes = competition.clashes(claims, structure)
  prove every clash in clashes {
    not is_exclusive(structure, clash.first, clash.second) and clash.first != clash.second
  } by {
    competition.parallel_is_not_exclusive(structure, clash.first, clash.second)
  }

  prove every clash: Clash {
    can_run_at_once(chart, nodes, clash.first, clash.second)
      == (parted_by(structure, :parallel, clash.first, clash.second)
        or parted_by(structure, :parallel, clash.second, clash.first))
  } by {
    cycle.parallel_is_at_once(chart, nodes, structure, clash.first, clash.second)
  }

  :sequence(trunk) = structure else never
  entries = outline.entries(chart, trunk)
  Findings { structure, outline: entries, clashes }
}
