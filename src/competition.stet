// Finds the steps that could want the same gripper or fixture at the same time.
import ./block { Block }
import ./drawing { Drawing, StepId }
import ./resources { ResourceId }

// `first` is the step that the outline lists first.
pub data Clash { resource: ResourceId, first: StepId, second: StepId }

// Returns the clashes by resource, and then in the order that their steps are drawn.
pub fn clashes(chart: Drawing, whole: Block) -> List<Clash> {
  var found = List<Clash>()
  add_within(edit found, chart, whole)
  found.sort_by(clash => (clash.resource, clash.first, clash.second))
  found
}

fn add_within(edit found: List<Clash>, chart: Drawing, part: Block) {
  match part {
    :step(_) => {}
    :sequence(parts) => for inner in parts { add_within(edit found, chart, inner) }
    :group(bars, branches) => {
      if bars.kind() is :parallel { add_between(edit found, chart, branches) }
      for branch in branches { add_within(edit found, chart, branch) }
    }
  }
}

// One step's claim on one resource.
data Use { resource: ResourceId, step: StepId }

fn uses_in(chart: Drawing, part: Block) -> List<Use> {
  var found = List<Use>()
  for step in part.steps() {
    for resource in chart.steps[step].claims { found.push(Use { resource, step }) }
  }

  found
}

// Each branch is looked up in an index of those before it, so steps that don't clash cost nothing.
fn add_between(edit found: List<Clash>, chart: Drawing, branches: [Block]) {
  var earlier = Map<ResourceId, List<StepId>>()
  for branch in branches {
    later = uses_in(chart, branch)
    for use in later {
      rivals = earlier.get(use.resource) else continue
      for first in rivals {
        found.push(Clash { resource: use.resource, first, second: use.step })
      }
    }

    for use in later { earlier.get_or_insert(use.resource, []).push(use.step) }
  }
}

pub fn Clash.line(self, chart: Drawing) -> Text {
  name = chart.resources.names[@resource]
  "{name}: {mention(chart, @first)} and {mention(chart, @second)}"
}

fn mention(chart: Drawing, id: StepId) -> Text {
  step = chart.steps[id]
  "step {step.number} (line {step.place.line})"
}
