// Draws many charts, and compares the program's reading of each with the model's.
import random
import ./drawing
import ./findings
import ./testing/model { Relation }
import ./testing/random_charts { deeper_chart }
import ./testing/sketch { Pen, Sketch, mention, place_of }

// A step's line in the printed outline, with the headings above it as positions in that outline.
data Listed { number: Int, position: Int, headings: List<Int> }

fn listed_steps(lines: [Text]) -> List<Listed> {
  var listed = List<Listed>(), headings = List<Int>()
  for position, line in lines {
    headings.truncate(line.skip(0, " ") / 2)
    if line.trim().cut(' ').0.to_int() is some(number) {
      listed.push(Listed { number, position, headings })
    } else {
      headings.push(position)
    }
  }

  listed
}

// What a reader of the outline would conclude about two steps, where `a` is listed first.
fn relation_shown(lines: [Text], a: Listed, b: Listed) -> Relation {
  for level in 1..min(a.headings.size, b.headings.size) by 2 {
    group = a.headings[level - 1]
    if group == b.headings[level - 1] and a.headings[level] != b.headings[level] {
      return if lines[group].contains("choice") { :never_both } else { :at_once }
    }
  }

  :earlier
}

fn claims_of(drawn: Sketch, number: Int) -> [Text] {
  :step(claims) = drawn.nodes[number].part else panic("only steps are listed")
  claims
}

// Returns whether the chart was accepted.
fn compare_with_model(drawn: Sketch, pen: Pen) -> Bool {
  chart = drawing.read(drawn.picture(pen))
  found = findings.examine(chart) catch reason {
    expect not model.is_well_nested(drawn)
    expect model.first_at_fault(drawn) is some(number) and reason.place == place_of(drawn, number)
    return false
  }

  runs = model.all_runs(drawn)
  expect model.is_well_nested(drawn) and model.first_at_fault(drawn) is none
  expect not runs.any(run => run.went_wrong)

  lines = found.outline.map(entry => entry.line(chart))
  listed = listed_steps(lines)
  var numbers = List<Int>()
  for number, node in drawn.nodes {
    if node.part is :step(_) { numbers.push(number) }
  }

  expect listed.map(step => step.number).sorted() == numbers

  var expected = List<Text>()
  for index, a in listed {
    for b in listed[index + 1..] {
      relation = model.relation(runs, a.number, b.number)
      expect relation_shown(lines, a, b) == relation
      for name in claims_of(drawn, a.number) {
        if relation is :at_once and claims_of(drawn, b.number).has(name) {
          expected.push("{name}: {mention(a.number)} and {mention(b.number)}")
        }
      }
    }
  }

  expect found.clashes.map(clash => clash.line(chart)).sorted() == expected.sorted()
  true
}

const max_lanes = 4

// Returns every way to go on with up to `bars` more bars and end in one line. Each line that leaves
// a bar gets a step, and all of those claim the same gripper.
fn completions(drawn: Sketch, bars: Int) -> List<Sketch> {
  lanes = drawn.lanes.size
  var found: List<Sketch> = if lanes == 1 { [drawn.finished()] } else { [] }
  if bars == 0 { return found }

  for inputs in 1..=lanes {
    for outputs in 1..=max_lanes - (lanes - inputs) {
      if inputs == 1 and outputs == 1 { continue }
      for lane in 0..=lanes - inputs {
        for is_double in [false, true] {
          var next = drawn
          next.add(:bar(is_double), lane, inputs, outputs)
          for index in 0..outputs { next.add(:step(["hand"]), lane + index, 1, 1) }
          found.append(completions(next, bars - 1))
        }
      }
    }
  }

  found
}

test "every chart of up to four bars and four lanes agrees with the model" {
  set_time_limit(120s)
  charts = completions(Sketch.started(), 4)
  accepted = charts.count(drawn => compare_with_model(drawn, :ascii))

  // These counts show that both verdicts were tried.
  expect charts.size == 7117 and accepted == 809
}

test "a deeper chart is accepted, until any one of its bars is changed" (seed: u64, pen: Pen) {
  (drawn, _) = deeper_chart(seed, pen)
  expect compare_with_model(drawn, pen)

  for number, node in drawn.nodes {
    :bar(is_double) = node.part else continue
    var changed = copy drawn
    changed.nodes[number].part = :bar(not is_double)
    expect findings.examine(drawing.read(changed.picture(pen))) fails _
  }
}

// Adds a node anywhere, whether or not it suits the bars above it. Most are of the chart's usual
// kind of bar, or nearly every chart would be refused at its first join.
fn add_any_node(edit drawn: Sketch, edit rng: random.Rng, is_usually_double: Bool) {
  lanes = drawn.lanes.size
  inputs = 1 + rng.below(min(lanes, 4))
  lane = rng.below(lanes - inputs + 1)
  outputs = 1 + rng.below(3)
  if inputs == 1 and outputs == 1 {
    is_dead_end = lanes > 1 and rng.below(4) == 0
    drawn.add(:step(["hand"]), lane, 1, if is_dead_end { 0 } else { 1 })
  } else {
    drawn.add(:bar(is_usually_double != (rng.below(8) == 0)), lane, inputs, outputs)
  }
}

test "a tangled chart is refused at its first fault" (seed: u64, pen: Pen, is_double: Bool) {
  var rng = random.new(seed), drawn = Sketch.started()
  for _ in 0..rng.below(10) { add_any_node(edit drawn, edit rng, is_double) }
  if drawn.lanes.size > 1 {
    drawn.add(:bar(is_double), lane: 0, inputs: drawn.lanes.size, outputs: 1)
  }

  _ = compare_with_model(drawn.finished(), pen)
}
