// Says what a sketch with jumps means, slowly and from the words of the rules for jumps.
import ./sketch { Pen, Sketch }

// The nodes that some wires lead down to, above the node `until`.
fn reached(chart: Sketch, wires: [Int], until: Int) -> List<Int> {
  var inside = Set.of(wires), found = List<Int>()
  for number, node in chart.nodes[..until] {
    if node.inputs.any(wire => inside.has(wire)) {
      found.push(number)
      inside.extend(node.outputs)
    }
  }

  found
}

// Every way down ends in a jump without meeting a line from outside.
fn leaves(chart: Sketch, wires: [Int]) -> Bool {
  nodes = reached(chart, wires, chart.nodes.size).map(number => chart.nodes[number])
  inside = wires + nodes.flat_map(node => node.outputs)
  nodes.all(
    node => (node.part is :jump(_) or node.outputs.size > 0)
      and node.inputs.all(wire => inside.has(wire))
  )
}

// Sorts a bar's wires into those that rejoin each other above the node `until`.
fn rejoining(chart: Sketch, wires: [Int], until: Int) -> List<List<Int>> {
  var sets = List<List<Int>>()
  for wire in wires {
    own = reached(chart, [wire], until)
    met = sets.filter(others => reached(chart, others, until).any(number => own.has(number)))
    sets.retain(others => not met.has(others))
    sets.push((met.flat_map(others => others) + [wire]).sorted())
  }

  sets
}

// A line of the outline. Each parallel branch that it's inside is known by its wires.
pub data Line { text: Text, node: Int? = none, inside: List<List<Int>> = [] }

// Returns the outline of a well nested chart.
pub fn outline(chart: Sketch, pen: Pen) -> List<Line> { from_node(chart, pen, 0, chart.nodes.size) }

fn from_node(chart: Sketch, pen: Pen, number: Int, until: Int) -> List<Line> {
  if number == until { return [] }

  node = chart.nodes[number]
  own: List<Line> = match node.part {
    :step(claims) => [Line { text: sketch.title(number, claims, pen), node: number }]
    :jump(some(target)) => [Line { text: "go to {target}", node: number }]
    :jump(none) => [Line { text: "stop", node: number }]
    :bar(_) => []
  }

  own + from_wires(chart, pen, number, node.outputs, until)
}

fn from_wires(chart: Sketch, pen: Pen, top: Int, wires: [Int], until: Int) -> List<Line> {
  end = chart.nodes.size
  if wires.is_empty() { return [] }
  if wires.size == 1 {
    return from_node(chart, pen, reached(chart, wires, end)[0], until)
  }

  leaving = rejoining(chart, wires, end)
    .filter(option => option.size < wires.size and leaves(chart, option))
  staying = wires.filter(wire => not leaving.any(option => option.has(wire)))
  join = reached(chart, staying, end)
      .filter(number => staying.all(wire => reached(chart, [wire], end).has(number)))
      .min()
    else end
  is_parallel = chart.nodes[top].part is :bar(true)
  (group, heading) = if is_parallel { ("parallel", "branch") } else { ("choice", "option") }
  span = if staying.size > 1 { "lines {2 * top + 1}-{2 * join + 1}" } else { "line {2 * top + 1}" }
  var lines: List<Line> = [Line { text: "{group} ({span})" }]
  for index, option in (leaving + rejoining(chart, staying, join)).sorted() {
    lines.push(Line { text: "  {heading} {index + 1}" })
    inner: List<Line> = if option == staying {
      [Line { text: "continue" }]
    } else {
      from_wires(chart, pen, top, option, if leaving.has(option) { end } else { join })
    }

    for line in inner {
      inside = if is_parallel { line.inside + [option] } else { line.inside }
      lines.push(Line { text: "    {line.text}", node: line.node, inside })
    }
  }

  if staying.is_empty() { lines } else { lines + from_node(chart, pen, join, until) }
}

// The wires that have work on them, in order. The first step's is -1.
pub type State = List<Int>

pub fn wire_into(chart: Sketch, step: Int) -> Int { chart.nodes[step].inputs.first() else -1 }

fn next_states(chart: Sketch, now: State) -> List<State> {
  var found = List<State>()
  for number, node in chart.nodes {
    var needs: List<State> = [node.inputs], gives: List<State> = [node.outputs]
    match node.part {
      :step(_) => needs = [[wire_into(chart, number)]]
      :jump(some(target)) => gives = [[wire_into(chart, target)]]
      :bar(false) => {
        needs = node.inputs.map(wire => List.filled(1, wire))
        gives = node.outputs.map(wire => List.filled(1, wire))
      }
      :jump(none) | :bar(true) => {}
    }

    for taken in needs.filter(wires => wires.all(wire => now.has(wire))) {
      for given in gives {
        found.push((now.filter(wire => not taken.has(wire)) + given).sorted())
      }
    }
  }

  found
}

// Returns all that could happen from here, by any choices and any timing.
pub fn states_from(chart: Sketch, start: State) -> List<State> {
  var states: List<State> = [start], done = 0
  while done < states.size {
    for state in next_states(chart, states[done]) {
      expect Set.of(state).size == state.size
      states.push_unique(state)
    }

    done += 1
  }

  states
}

pub fn can_finish(chart: Sketch, now: State) -> Bool {
  states_from(chart, now).any(state => state.is_empty())
}
