// Says what a step claims once its ditto is written out as names, as README.md describes it.
part of dittos

// The position of a step's or a jump's node, or -1.
pub spec fn position_of(nodes: [Node], id: StepId) -> Int {
  nodes.find_where(node => node is :step(found, _, _) and found == id) else -1
}

// Follows the line up from a node to a step, through splits and sideways bars, but not through a
// bar where lines rejoin.
pub spec fn step_up_from(nodes: [Node], at: Int) -> StepId? {
  claim if result is some(id) { 0 <= position_of(nodes, id) < at }

  node = try nodes.get(at)
  [wire] = node.above() else return none
  top = top_of(nodes, wire)
  if top >= at { return none }
  step_at(nodes, top) else step_up_from(nodes, top)
}

pub spec fn step_above(nodes: [Node], id: StepId) -> StepId? {
  step_up_from(nodes, position_of(nodes, id))
}

// The step names the resource, or it has a ditto and the step above it claims the resource.
pub spec fn is_claimed(chart: Drawing, nodes: [Node], id: StepId, resource: ResourceId) -> Bool {
  decreases position_of(nodes, id)

  step = chart.steps.get(Int(id)) else return false
  step.named.has(resource)
    or (step.has_ditto
      and step_above(nodes, id) is some(repeated)
      and is_claimed(chart, nodes, repeated, resource))
}
