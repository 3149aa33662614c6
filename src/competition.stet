// Finds the steps that could want the same gripper or fixture at the same time.
part proofs/competition

import ./block { Block, times_in }
import ./dittos { Claims, is_claimed }
import ./drawing { Drawing, Kind, StepId }
import ./resources { ResourceId }
import ./wiring { Node }

// `first` is the step that the outline lists first.
pub data Clash { resource: ResourceId, first: StepId, second: StepId }

// Some group of this kind has `a` in one branch and `b` in a later one.
pub spec fn parted_by(part: Block, kind: Kind, a: StepId, b: StepId) -> Bool {
  match part {
    :step(_) => false
    :sequence(parts) => any inner in parts { parted_by(inner, kind, a, b) }
    :leaving(_, options) => (kind is :choice and in_two_branches(options, a, b))
      or any option in options { parted_by(option, kind, a, b) }
    :group(bars, branches) => (bars.split.kind == kind and in_two_branches(branches, a, b))
      or any branch in branches { parted_by(branch, kind, a, b) }
  }
}

pub spec fn is_exclusive(whole: Block, a: StepId, b: StepId) -> Bool {
  parted_by(whole, :choice, a, b) or parted_by(whole, :choice, b, a)
}

pub spec fn in_two_branches(branches: [Block], a: StepId, b: StepId) -> Bool {
  any right in 0..branches.size {
    times_in(branches[right], b) > 0 and any left in 0..right { times_in(branches[left], a) > 0 }
  }
}

spec fn both_claim(claims: Claims, clash: Clash) -> Bool {
  claims.has(clash.first, clash.resource) and claims.has(clash.second, clash.resource)
}

// Both steps would name the resource, if the chart's dittos were written out.
pub spec fn is_shared(chart: Drawing, nodes: [Node], clash: Clash) -> Bool {
  is_claimed(chart, nodes, clash.first, clash.resource)
    and is_claimed(chart, nodes, clash.second, clash.resource)
}

// Returns the clashes by resource, and then in the order that their steps are drawn.
pub fn clashes(claims: Claims, whole: Block) -> List<Clash> {
  // Two steps are reported exactly when they're in parallel branches and claim the same resource.
  claim every clash: Clash {
    result.has(clash)
      == (both_claim(claims, clash) and parted_by(whole, :parallel, clash.first, clash.second))
  }

  var found = List<Clash>()
  add_within(edit found, claims, whole)
  found.sort_by(clash => (clash.resource, clash.first, clash.second))
  found
}

fn add_within(edit found: List<Clash>, claims: Claims, part: Block) {
  claim every clash: Clash {
    found.has(clash)
      == ((old found).has(clash)
        or (both_claim(claims, clash) and parted_by(part, :parallel, clash.first, clash.second)))
  }

  match part {
    :step(_) => {}
    :sequence(parts) | :leaving(_, parts) => for inner in parts {
      add_within(edit found, claims, inner)
    }
    :group(bars, branches) => {
      if bars.kind() is :parallel { add_between(edit found, claims, branches) }
      for branch in branches { add_within(edit found, claims, branch) }
    }
  }
}

// One step's claim on one resource.
data Use { resource: ResourceId, step: StepId }

fn uses_in(claims: Claims, part: Block) -> List<Use> {
  claim every use: Use {
    result.has(use) == (times_in(part, use.step) > 0 and claims.has(use.step, use.resource))
  }

  var found = List<Use>()
  steps = part.steps()
  for at, step in steps {
    invariant every use: Use {
      found.has(use) == (steps[..at].has(use.step) and claims.has(use.step, use.resource))
    }

    add_uses(edit found, step, claims.of_step(step))
  }

  found
}

fn add_uses(edit found: List<Use>, step: StepId, claimed: [ResourceId]) {
  claim every use: Use {
    found.has(use) == ((old found).has(use) or (use.step == step and claimed.has(use.resource)))
  }

  for resource in claimed { found.push(Use { resource, step }) }
}

// Each branch is looked up in an index of those before it, so steps that don't clash cost nothing.
fn add_between(edit found: List<Clash>, claims: Claims, branches: [Block]) {
  claim every clash: Clash {
    found.has(clash)
      == ((old found).has(clash)
        or (both_claim(claims, clash) and in_two_branches(branches, clash.first, clash.second)))
  }

  var earlier = Users {}
  for at, branch in branches {
    invariant every use: Use {
      earlier.has(use)
        == (claims.has(use.step, use.resource)
          and any left in 0..at { times_in(branches[left], use.step) > 0 })
    }

    later = uses_in(claims, branch)
    add_against(edit found, earlier, later)
    earlier.add_all(later)
  }
}

type Users { by_resource: Map<ResourceId, List<StepId>> = Map() }

spec fn Users.has(self, use: Use) -> Bool {
  @by_resource.get(use.resource) is some(steps) and steps.has(use.step)
}

fn Users.add_all(edit self, uses: [Use]) {
  claim every use: Use { @has(use) == ((old self).has(use) or uses.has(use)) }

  for at, added in uses {
    invariant every use: Use { @has(use) == ((old self).has(use) or uses[..at].has(use)) }

    @by_resource.get_or_insert(added.resource, []).push(added.step)
  }
}

fn add_against(edit found: List<Clash>, earlier: Users, later: [Use]) {
  claim every clash: Clash {
    found.has(clash)
      == ((old found).has(clash)
        or (earlier.has(Use { resource: clash.resource, step: clash.first })
          and later.has(Use { resource: clash.resource, step: clash.second })))
  }

  for use in later {
    rivals = earlier.by_resource.get(use.resource) else continue
    spec before = found
    for done, first in rivals {
      invariant every clash: Clash {
        found.has(clash)
          == (before.has(clash)
            or (clash.resource == use.resource
              and clash.second == use.step
              and rivals[..done].has(clash.first)))
      }

      found.push(Clash { resource: use.resource, first, second: use.step })
    }
  }
}

pub fn Clash.line(self, chart: Drawing) -> Text {
  name = chart.resources.names[@resource]
  "{name}: {mention(chart, @first)} and {mention(chart, @second)}"
}

fn mention(chart: Drawing, id: StepId) -> Text {
  step = chart.steps[id]
  number = step.number() else panic("a jump claims nothing")
  "step {number} (line {step.place.line})"
}
