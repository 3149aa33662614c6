// Works out what each ditto stands for, which is all that the step before it claimed.
part rules/dittos

import ./drawing { Drawing, Step, StepId }
import ./refusal { Refusal }
import ./resources { ResourceId }
import ./route { step_at }
import ./wiring { Node, Wire, top_of }

// What each step claims. Only those with a ditto have an entry in `written_out`.
pub type Claims { steps: [Step], written_out: Map<StepId, List<ResourceId>> = Map() }

pub fn Claims.of_step(self, id: StepId) -> [ResourceId] {
  if @written_out.get(id) is some(all) { all } else { @steps[Int(id)].named }
}

pub spec fn Claims.has(self, id: StepId, resource: ResourceId) -> Bool {
  Int(id) < @steps.size and @of_step(id).has(resource)
}

pub fn resolve(chart: Drawing, nodes: [Node]) -> Claims {
  var claims = Claims { steps: chart.steps }
  if not chart.steps.any(step => step.has_ditto) { return claims }

  above = steps_above(nodes)
  for node in nodes {
    if node is :step(id, _, _) and chart.steps[id].has_ditto and above.get(id) is some(repeated) {
      claims.written_out[id] = union(chart.steps[id].named, claims.of_step(repeated))
    }
  }

  check(chart, above, claims)
  claims
}

// Refuses the first ditto that stands for nothing. The steps are in reading order, which the nodes
// may not be.
fn check(chart: Drawing, above: Map<StepId, StepId>, claims: Claims) {
  unsure = entered_from_elsewhere(chart, above)
  for at, step in chart.steps {
    if not step.has_ditto { continue }

    place = step.place
    id = StepId.at(chart.steps, at)
    repeated = above.get(id) else fail Refusal { place, problem: :no_step_to_repeat }
    if unsure.has(id) { fail Refusal { place, problem: :no_step_to_repeat } }
    if claims.of_step(repeated).is_empty() {
      fail Refusal { place, problem: :nothing_to_repeat(chart.steps[repeated].place) }
    }
  }
}

// Returns the step that leads down to each step or jump. The first step has none, and nor does one
// where lines have rejoined with no step since.
fn steps_above(nodes: [Node]) -> Map<StepId, StepId> {
  var above = Map<StepId, StepId>(), last_steps = Map<Wire, StepId>()
  for node in nodes {
    match node {
      :step(id, into, out) => {
        if into is some(wire) and last_steps.get(wire) is some(last) { above[id] = last }
        if out is some(wire) { last_steps[wire] = id }
      }
      :bar(_, [into], below) => if last_steps.get(into) is some(last) {
        for wire in below { last_steps[wire] = last }
      }
      :bar(_, _, _) => {}
    }
  }

  above
}

// Returns the steps that have a jump to them which doesn't come straight from the step above them.
fn entered_from_elsewhere(chart: Drawing, above: Map<StepId, StepId>) -> Set<StepId> {
  var found = Set<StepId>()
  for at, step in chart.steps {
    target = chart.target_of(step) else continue
    if above.get(StepId.at(chart.steps, at)) != above.get(target) { found.add(target) }
  }

  found
}

fn union(named: [ResourceId], repeated: [ResourceId]) -> List<ResourceId> {
  own = Set.of(named)
  named + repeated.filter(resource => not own.has(resource))
}
