// Works out what each ditto stands for, which is all that the step before it claimed.
part rules/dittos, proofs/dittos

import ./drawing { Drawing, Step, StepId }
import ./refusal { Place, Refusal }
import ./resources { ResourceId }
import ./route { step_at }
import ./wiring { Node, Wire, has_each_step, is_wired, is_wired_at, times_wired, top_of }

// What each step claims. Only those with a ditto have an entry in `written_out`.
pub type Claims { steps: [Step], written_out: Map<StepId, List<ResourceId>> = Map() }

pub fn Claims.of_step(self, id: StepId) -> [ResourceId] {
  if @written_out.get(id) is some(all) { all } else { @steps[Int(id)].named }
}

pub spec fn Claims.has(self, id: StepId, resource: ResourceId) -> Bool {
  (Int(id) < @steps.size or @written_out.has(id)) and @of_step(id).has(resource)
}

pub fn resolve(chart: Drawing, nodes: [Node]) -> Claims {
  proved require is_wired(nodes) and has_each_step(nodes, chart)
  claim if succeeds { result.are_of(chart, nodes) }
  claim if succeeds {
    every id: StepId { not has_bad_ditto(chart, nodes, id) }
  }

  claim if fails reason { is_first_bad_ditto(chart, nodes, reason) }

  var claims = Claims { steps: chart.steps }
  if not chart.steps.any(step => step.has_ditto) { return claims }

  prove every at in 0..nodes.size {
    if step_at(nodes, at) is some(id) { position_of(nodes, id) == at }
  } by {
    has_one_position(chart, nodes, at)
  }

  above = steps_above(nodes)
  for at, node in nodes {
    invariant claims.steps == chart.steps and every id: StepId {
      every resource: ResourceId {
        if position_of(nodes, id) < at {
          claims.has(id, resource) == is_claimed(chart, nodes, id, resource)
        }
      }
    }

    invariant every id, _ in claims.written_out { position_of(nodes, id) < at }

    if node is :step(id, _, _) and chart.steps[id].has_ditto and above.get(id) is some(repeated) {
      claims.written_out[id] = union(chart.steps[id].named, claims.of_step(repeated))
    }
  }

  check(chart, proof_only(nodes), above, claims)
  claims
}

// Refuses the first ditto that stands for nothing. The steps are in reading order, which the nodes
// may not be.
fn check(chart: Drawing, nodes: ProofOnly<List<Node>>, above: Map<StepId, StepId>, claims: Claims) {
  proved require every id: StepId { above.get(id) == step_above(nodes, id) }
  proved require claims.are_of(chart, nodes)
  claim if succeeds {
    every id: StepId { not has_bad_ditto(chart, nodes, id) }
  }

  claim if fails reason { is_first_bad_ditto(chart, nodes, reason) }

  unsure = entered_from_elsewhere(chart, above)
  for at, step in chart.steps {
    invariant every done: StepId {
      if Int(done) < at { not has_bad_ditto(chart, nodes, done) }
    }

    if not step.has_ditto { continue }

    place = step.place
    id = StepId.at(chart.steps, at)
    prove has_ditto(chart, id) and is_at(chart, id, place)
    prove has_one_step_before(chart, nodes, id) == (above.has(id) and not unsure.has(id))
    repeated = above.get(id) else fail Refusal { place, problem: :no_step_to_repeat }
    if unsure.has(id) { fail Refusal { place, problem: :no_step_to_repeat } }
    if claims.of_step(repeated).is_empty() {
      fail Refusal { place, problem: :nothing_to_repeat(chart.steps[repeated].place) }
    }

    prove is_claimed(chart, nodes, repeated, claims.of_step(repeated)[0])
  }
}

// Returns the step that leads down to each step or jump. The first step has none, and nor does one
// where lines have rejoined with no step since.
fn steps_above(nodes: [Node]) -> Map<StepId, StepId> {
  proved require is_wired(nodes) and every at in 0..nodes.size {
    if step_at(nodes, at) is some(id) { position_of(nodes, id) == at }
  }

  claim every id: StepId { result.get(id) == step_above(nodes, id) }

  var above = Map<StepId, StepId>(), last_steps = Map<Wire, StepId>()
  for at, node in nodes {
    invariant every id: StepId {
      above.get(id) == if position_of(nodes, id) < at { step_above(nodes, id) } else { none }
    }

    invariant every wire: Wire {
      top = top_of(nodes, wire)
      last_steps.get(wire)
        == if top < at { step_at(nodes, top) else step_up_from(nodes, top) } else { none }
    }

    prove is_wired_at(nodes, at)
    match node {
      :step(id, into, out) => {
        if into is some(wire) and last_steps.get(wire) is some(last) { above[id] = last }
        if out is some(wire) { last_steps[wire] = id }
      }
      :bar(_, [into], below) => if last_steps.get(into) is some(last) {
        spec before = last_steps
        for done, wire in below {
          invariant every other: Wire {
            last_steps.get(other) == if below[..done].has(other) { last } else { before.get(other) }
          }

          last_steps[wire] = last
        }
      }
      :bar(_, _, _) => {}
    }
  }

  above
}

// Returns the steps that have a jump to them which doesn't come straight from the step above them.
fn entered_from_elsewhere(chart: Drawing, above: Map<StepId, StepId>) -> Set<StepId> {
  claim every id: StepId {
    result.has(id) == any jump: StepId {
      chart.target_by_id(jump) == id and above.get(jump) != above.get(id)
    }
  }

  var found = Set<StepId>()
  for at, step in chart.steps {
    invariant every id: StepId {
      found.has(id) == any jump: StepId {
        Int(jump) < at and chart.target_by_id(jump) == id and above.get(jump) != above.get(id)
      }
    }

    target = chart.target_of(step) else continue
    if above.get(StepId.at(chart.steps, at)) != above.get(target) { found.add(target) }
  }

  found
}

fn union(named: [ResourceId], repeated: [ResourceId]) -> List<ResourceId> {
  own = Set.of(named)
  named + repeated.filter(resource => not own.has(resource))
}
