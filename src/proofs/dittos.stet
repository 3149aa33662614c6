part of dittos

pub proof fn has_one_position(chart: Drawing, nodes: [Node], at: Int) {
  require has_each_step(nodes, chart)
  claim if step_at(nodes, at) is some(id) {
    position_of(nodes, id) == at and Int(id) < chart.steps.size
  }
}
