// Says what a sketch means, slowly and from the spec's words: a single bar chooses one branch, and
// a double bar starts or waits for all its branches.
import ./sketch { Sketch, mention }

// A chart is well nested if it shrinks to one line.
pub fn is_well_nested(chart: Sketch) -> Bool {
  chart.lanes.is_empty() and shrunk(chart, chart.nodes.size - 1).size == 1
}

// Returns the first node whose lines don't shrink to one, given just what's drawn down to there, or
// that ends while other lines go on.
pub fn first_at_fault(chart: Sketch) -> Int? {
  for number in 1..chart.nodes.size {
    lines = shrunk(chart, number)
    if lines.count(line => line.1 == number) > 1 { return number }
    if chart.nodes[number].outputs.is_empty() and lines.size > 1 { return number }
  }

  none
}

// Returns what's left of the lines down to the node `last`, by dropping a line that runs between
// the same two bars as another, if they're of one kind, and by removing whatever a line only passes
// through. A line that goes on past `last` gets an end of its own. An option that has shrunk to
// just a jump is dropped too, if its choice has another.
fn shrunk(chart: Sketch, last: Int) -> List<(Int, Int)> {
  var lines = List<(Int, Int)>()
  for from, node in chart.nodes[..last] {
    for wire in node.outputs {
      to = chart.nodes[..=last].find_where(other => other.inputs.has(wire))
      lines.push((from, to else chart.nodes.size + wire))
    }
  }

  while lines.size > 1 {
    size_before = lines.size
    lines.sort()
    for index in reverse 1..lines.size {
      (from, to) = lines[index]
      if lines[index - 1] == (from, to) and chart.nodes[from].part == chart.nodes[to].part {
        _ = lines.remove(index)
      }
    }

    for index in reverse 0..lines.size {
      (from, to) = lines[index]
      is_option = chart.nodes[from].part is :bar(false) and lines.count(line => line.0 == from) > 1
      if is_option and chart.nodes.get(to)?.part is some(:jump(_)) { _ = lines.remove(index) }
    }

    for node in 0..chart.nodes.size {
      [(from, _)] = lines.filter(line => line.1 == node) else continue
      [(_, to)] = lines.filter(line => line.0 == node) else continue
      lines.retain(line => line.0 != node and line.1 != node)
      lines.push((from, to))
    }

    if lines.size == size_before { break }
  }

  lines
}

// One way that the robot could go through the chart.
pub data Run {
  // For each step that ran, the steps that had to finish before it.
  waited_for: Map<Int, Set<Int>> = Map(),
  // For each wire that was reached, the steps that had finished by then.
  reached: Map<Int, Set<Int>> = Map(),
  // A double bar waited for a branch that never came, or a single bar let two through.
  went_wrong: Bool = false,
}

pub fn all_runs(chart: Sketch) -> List<Run> {
  var runs: List<Run> = [Run {}]
  for number in 0..chart.nodes.size {
    runs = runs.flat_map(run => continuations(run, chart, number))
  }

  runs
}

fn continuations(take run: Run, chart: Sketch, number: Int) -> List<Run> {
  node = chart.nodes[number]
  arrivals = node.inputs.filter(wire => run.reached.has(wire))
  if number > 0 and arrivals.is_empty() { return [run] }

  var finished = Set<Int>()
  for wire in arrivals { finished.add_all(run.reached[wire]) }
  match node.part {
    :step(_) => {
      run.waited_for[number] = finished
      finished.add(number)
    }
    :jump(_) => panic("a chart that may loop is run by jump_model")
    :bar(true) => if arrivals.size < node.inputs.size { run.went_wrong = true }
    :bar(false) => {
      if arrivals.size > 1 { run.went_wrong = true }
      return node.outputs.map(wire => {
        var chosen = run
        chosen.reached[wire] = finished
        chosen
      })
    }
  }

  for wire in node.outputs { run.reached[wire] = finished }
  [run]
}

pub type Relation = earlier | later | at_once | never_both

pub fn relation(runs: [Run], a: Int, b: Int) -> Relation {
  with_both = runs.filter(run => run.waited_for.has(a) and run.waited_for.has(b))
  if with_both.is_empty() { return :never_both }
  if with_both.all(run => run.waited_for[b].has(a)) { return :earlier }
  if with_both.all(run => run.waited_for[a].has(b)) { return :later }
  :at_once
}

// Returns the lines about competing steps, for a chart whose steps are drawn in the outline's
// order.
pub fn expected_pairs(drawn: Sketch) -> List<Text> {
  runs = all_runs(drawn)
  var users = Map<Text, List<Int>>(), lines = List<Text>()
  for number, node in drawn.nodes {
    :step(claims) = node.part else continue
    for name in claims { users.get_or_insert(name, []).push(number) }
  }

  for name, steps in users {
    for index, a in steps {
      for b in steps[index + 1..] {
        if relation(runs, a, b) is :at_once { lines.push("{name}: {mention(a)} and {mention(b)}") }
      }
    }
  }

  lines
}
