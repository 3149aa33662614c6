// Checks that a chart's jumps always let the cycle finish.
import ./block { Block }
import ./drawing { Drawing }
import ./refusal { Refusal }

pub fn check(chart: Drawing, whole: Block) {
  last_jump = chart.steps.last_where(step => step.is_jump()) else return
  for step in chart.steps {
    if step.action is :go_to and chart.target_of(step) is none {
      fail Refusal { place: step.place, problem: :no_such_step }
    }
  }

  if whole is :sequence(parts) and block.ends_in_jump(chart, parts) {
    fail Refusal { place: last_jump.place, problem: :no_last_step }
  }
}
