// Says what a step claims once its ditto is written out as names, as README.md describes it.
part of dittos

// The position of a step's or a jump's node, or -1.
pub spec fn position_of(nodes: [Node], id: StepId) -> Int {
  nodes.find_where(node => node is :step(found, _, _) and found == id) else -1
}

// Follows the line up from a node to a step, through splits and sideways bars, but not through a
// bar where lines rejoin.
pub spec fn step_up_from(nodes: [Node], at: Int) -> StepId? {
  decreases at + 1
  claim if result is some(id) { 0 <= position_of(nodes, id) < at }

  node = try nodes.get(at)
  [wire] = node.above() else return none
  top = top_of(nodes, wire)
  if top >= at { return none }
  step_at(nodes, top) else step_up_from(nodes, top)
}

pub spec fn step_above(nodes: [Node], id: StepId) -> StepId? {
  step_up_from(nodes, position_of(nodes, id))
}

// The step names the resource, or it has a ditto and the step above it claims the resource.
pub spec fn is_claimed(chart: Drawing, nodes: [Node], id: StepId, resource: ResourceId) -> Bool {
  decreases position_of(nodes, id)

  step = chart.steps.get(Int(id)) else return false
  step.named.has(resource)
    or (step.has_ditto
      and step_above(nodes, id) is some(repeated)
      and is_claimed(chart, nodes, repeated, resource))
}

pub spec fn Claims.are_of(self, chart: Drawing, nodes: [Node]) -> Bool {
  every id: StepId {
    every resource: ResourceId { @has(id, resource) == is_claimed(chart, nodes, id, resource) }
  }
}

pub spec fn has_ditto(chart: Drawing, id: StepId) -> Bool {
  chart.steps.get(Int(id)) is some(step) and step.has_ditto
}

// A step's line and all the jumps to it come from the same step.
pub spec fn has_one_step_before(chart: Drawing, nodes: [Node], id: StepId) -> Bool {
  step_above(nodes, id) is not none and every jump: StepId {
    if chart.target_by_id(jump) == id { step_above(nodes, jump) == step_above(nodes, id) }
  }
}

spec fn follows_a_claim(chart: Drawing, nodes: [Node], id: StepId) -> Bool {
  step_above(nodes, id) is some(repeated)
    and any resource: ResourceId { is_claimed(chart, nodes, repeated, resource) }
}

pub spec fn has_bad_ditto(chart: Drawing, nodes: [Node], id: StepId) -> Bool {
  has_ditto(chart, id)
    and not (has_one_step_before(chart, nodes, id) and follows_a_claim(chart, nodes, id))
}

// The refusal points at the first step with a bad ditto, and gives the right reason.
pub spec fn is_first_bad_ditto(chart: Drawing, nodes: [Node], reason: Refusal) -> Bool {
  any id: StepId {
    has_bad_ditto(chart, nodes, id)
      and is_at(chart, id, reason.place)
      and (every earlier: StepId {
        if earlier < id { not has_bad_ditto(chart, nodes, earlier) }
      })
      and match reason.problem {
        :no_step_to_repeat => not has_one_step_before(chart, nodes, id)
        :nothing_to_repeat(place) => has_one_step_before(chart, nodes, id)
          and step_above(nodes, id) is some(repeated)
          and is_at(chart, repeated, place)
        else => false
      }
  }
}

spec fn is_at(chart: Drawing, id: StepId, place: Place) -> Bool {
  chart.steps.get(Int(id)) is some(step) and step.place == place
}
