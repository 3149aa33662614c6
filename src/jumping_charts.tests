// Draws many charts with jumps, and compares the program's reading of each with the models'.
import random
import ./drawing
import ./findings
import ./testing/helpers { refusal_from }
import ./testing/jump_model { Line, can_finish, wire_into }
import ./testing/model
import ./refusal { Problem, Refusal }
import ./testing/sketch { Pen, Sketch }
import ./whole_charts { mention, place_of }

// Returns a chart of single bars, whose lanes split, join and end anywhere. One ends at the last
// step, and the others stop.
pub fn any_shape(edit rng: random.Rng) -> Sketch {
  var drawn = Sketch.started(), splits_left = 1 + rng.below(4), ends = List<Int>()

  // Parallel work is only possible where some lanes are kept going until they rejoin.
  keeps_two = rng.below(4) > 0
  while drawn.lanes.size > 0 {
    lanes = drawn.lanes.size
    lane = rng.below(lanes)
    inputs = 1 + rng.below(min(lanes - lane, 3))
    if splits_left > 0 and (lanes == 1 or rng.below(3) == 0) {
      outputs = if rng.below(2) == 0 { 2 } else { 2 + rng.below(3) }
      drawn.add(:bar(false), lane, if rng.below(4) == 0 { inputs } else { 1 }, outputs)
      for index in 0..outputs {
        if rng.below(3) > 0 { drawn.add(:step(["hand"]), lane + index, 1, 1) }
      }

      splits_left -= 1
    } else if inputs > 1 and rng.below(3) > 0 {
      drawn.add(:bar(false), lane, inputs, 1)
    } else if rng.below(4) == 0 or (keeps_two and lanes == 2) {
      drawn.add(:step(["hand"]), lane, 1, 1)
    } else {
      ends.push(drawn.nodes.size)
      drawn.add(:jump(none), lane, 1, 0)
    }
  }

  last = ends[if keeps_two { ends.size - 1 } else { rng.below(ends.size) }]
  drawn.nodes[last].part = :step(["hand"])
  drawn
}

// Doubles some pairs of bars that suit each other, and now and then a pair that doesn't.
pub fn double_some_bars(edit drawn: Sketch, edit rng: random.Rng) {
  for join in 0..drawn.nodes.size {
    for split in 0..join {
      if drawn.nodes[split].outputs.size < 2 or drawn.nodes[join].inputs.size < 2 { continue }

      var changed = drawn
      for number in [split, join] { changed.nodes[number].part = :bar(true) }
      if rng.below(40) == 0 or (rng.below(4) > 0 and model.is_well_nested(changed)) {
        drawn = changed
      }
    }
  }
}

// Most jumps go to a step in their own parallel branches, or few charts would be accepted.
pub fn aim_jumps(edit drawn: Sketch, edit rng: random.Rng) {
  lines = jump_model.outline(drawn, :ascii)
  steps = lines.filter(line => line.node is some(number) and drawn.nodes[number].part is :step(_))
  for line in lines {
    number = line.node else continue
    if drawn.nodes[number].part is not :jump(_) or rng.below(6) == 0 { continue }

    near = steps.filter(step => step.inside == line.inside).filter_map(step => step.node)
    anywhere = rng.below(drawn.nodes.size)
    drawn.nodes[number].part =
      :jump(if rng.below(8) == 0 { anywhere } else { rng.choice(near) else anywhere })
  }
}

// Returns the refusal that a well nested chart should get.
fn jump_at_fault(drawn: Sketch, lines: [Line]) -> Refusal? {
  inside = Map.of(lines, line => (line.node, line.inside))
  for number, node in drawn.nodes {
    problem: Problem = match node.part {
      :jump(some(target)) if drawn.nodes[target].part is not :step(_) => :no_such_step
      :jump(some(target)) if inside[target] != inside[number] => :jump_across_parallel
      :jump(none) if inside[number].size > 0 => :stop_in_parallel
      else => continue
    }

    return Refusal { place: place_of(drawn, number), problem }
  }

  states = jump_model.states_from(drawn, [-1])
  for number, node in drawn.nodes {
    if node.part is :jump(_)
        and not states.any(now => now.has(node.inputs[0]) and can_finish(drawn, now)) {
      return Refusal { place: place_of(drawn, number), problem: :no_way_out }
    }
  }

  none
}

type Verdict = tangled | bad_jump(Problem) | sound | competing

fn compare_with_models(seed: u64, pen: Pen) -> Verdict {
  var rng = random.new(seed)
  var drawn = any_shape(edit rng)
  double_some_bars(edit drawn, edit rng)
  if not model.is_well_nested(drawn) {
    expect findings.examine(drawing.read(drawn.picture(pen))) fails _
    return :tangled
  }

  aim_jumps(edit drawn, edit rng)
  chart = drawing.read(drawn.picture(pen))
  lines = jump_model.outline(drawn, pen)
  if jump_at_fault(drawn, lines) is some(reason) {
    expect refusal_from(() => { _ = findings.examine(chart) }) == reason
    return :bad_jump(reason.problem)
  }

  found = findings.examine(chart)
  expect found.outline.map(entry => entry.line(chart)) == lines.map(line => line.text)

  states = jump_model.states_from(drawn, [-1])
  expect states.all(now => can_finish(drawn, now))

  users = lines
    .filter_map(line => line.node)
    .filter(number => drawn.nodes[number].part == :step(["hand"]))
  var expected = List<Text>()
  for index, a in users {
    for b in users[index + 1..] {
      if states.any(now => now.has(wire_into(drawn, a)) and now.has(wire_into(drawn, b))) {
        expected.push("hand: {mention(a)} and {mention(b)}")
      }
    }
  }

  expect found.clashes.map(clash => clash.line(chart)).sorted() == expected.sorted()
  if expected.is_empty() { :sound } else { :competing }
}

test "a chart with jumps gets the outline, the pairs or the refusal that it should" (
  seed: u64,
  pen: Pen,
) {
  _ = compare_with_models(seed, pen)
}

test "thousands of charts with jumps agree with the models, on every kind of verdict" {
  set_time_limit(120s)
  verdicts = List.filled_by(3000, seed => compare_with_models(u64(seed), :ascii))
  kinds: List<Verdict> = [
    :tangled,
    :sound,
    :competing,
    :bad_jump(:no_such_step),
    :bad_jump(:jump_across_parallel),
    :bad_jump(:stop_in_parallel),
    :bad_jump(:no_way_out),
  ]
  for kind in kinds { expect verdicts.count(verdict => verdict == kind) >= 20 }
}
