// Draws many charts with jumps, and compares the program's reading of each with the models'.
import random
import ./drawing
import ./findings
import ./refusal { Problem, Refusal }
import ./testing/helpers { refusal_of }
import ./testing/jump_model { Line, can_finish, wire_into }
import ./testing/model
import ./testing/random_charts { aim_jumps, any_shape, double_some_bars }
import ./testing/sketch { Pen, Sketch, mention, place_of }

// Returns the refusal that a well nested chart should get.
fn jump_at_fault(drawn: Sketch, lines: [Line]) -> Refusal? {
  inside = Map.of(lines, line => (line.node, line.inside))
  for number, node in drawn.nodes {
    problem: Problem = match node.part {
      :jump(some(target)) if drawn.nodes[target].part is not :step(_) => :no_such_step
      :jump(some(target)) if inside[target] != inside[number] => :jump_across_parallel
      :jump(none) if inside[number].size > 0 => :stop_in_parallel
      else => continue
    }

    return Refusal { place: place_of(drawn, number), problem }
  }

  states = jump_model.states_from(drawn, [-1])
  for number, node in drawn.nodes {
    if node.part is :jump(_)
        and not states.any(now => now.has(node.inputs[0]) and can_finish(drawn, now)) {
      return Refusal { place: place_of(drawn, number), problem: :no_way_out }
    }
  }

  none
}

type Verdict = tangled | bad_jump(Problem) | sound | competing

fn compare_with_models(seed: u64, pen: Pen) -> Verdict {
  var rng = random.new(seed)
  var drawn = any_shape(edit rng)
  double_some_bars(edit drawn, edit rng)
  if not model.is_well_nested(drawn) {
    expect findings.examine(drawing.read(drawn.picture(pen))) fails _
    return :tangled
  }

  aim_jumps(edit drawn, edit rng)
  lines = jump_model.outline(drawn, pen)
  if jump_at_fault(drawn, lines) is some(reason) {
    expect refusal_of(drawn.picture(pen)) == reason
    return :bad_jump(reason.problem)
  }

  chart = drawing.read(drawn.picture(pen))
  found = findings.examine(chart)
  expect found.outline.map(entry => entry.line(chart)) == lines.map(line => line.text)

  states = jump_model.states_from(drawn, [-1])
  expect states.all(now => can_finish(drawn, now))

  users = lines
    .filter_map(line => line.node)
    .filter(number => drawn.nodes[number].part == :step(["hand"]))
  var expected = List<Text>()
  for index, a in users {
    for b in users[index + 1..] {
      if states.any(now => now.has(wire_into(drawn, a)) and now.has(wire_into(drawn, b))) {
        expected.push("hand: {mention(a)} and {mention(b)}")
      }
    }
  }

  expect found.clashes.map(clash => clash.line(chart)).sorted() == expected.sorted()
  if expected.is_empty() { :sound } else { :competing }
}

test "a chart with jumps gets the outline, the pairs or the refusal that it should" (
  seed: u64,
  pen: Pen,
) {
  _ = compare_with_models(seed, pen)
}

test "thousands of charts with jumps agree with the models, on every kind of verdict" {
  set_time_limit(120s)
  verdicts = List.filled_by(3000, seed => compare_with_models(u64(seed), :ascii))
  kinds: List<Verdict> = [
    :tangled,
    :sound,
    :competing,
    :bad_jump(:no_such_step),
    :bad_jump(:jump_across_parallel),
    :bad_jump(:stop_in_parallel),
    :bad_jump(:no_way_out),
  ]
  for kind in kinds { expect verdicts.count(verdict => verdict == kind) >= 20 }
}
