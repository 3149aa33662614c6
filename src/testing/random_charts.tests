// Makes the random charts that several files of tests use.
import random
import ./jump_model
import ./model
import ./sketch { Pen, Sketch, line_of }

const resources: List<Text> = ["hand", "治具"]

// Returns a well nested chart, and its outline.
pub fn deeper_chart(seed: u64, pen: Pen) -> (Sketch, List<Text>) {
  var rng = random.new(seed)
  var drawn = Sketch.started()
  var outline: List<Text> = [sketch.title(0, [], pen)]
  for _ in 0..2 {
    outline.append(add_work(edit drawn, edit rng, pen, lane: 0, depth: 3))
  }

  outline.push(sketch.title(drawn.nodes.size, [], pen))
  (drawn.finished(), outline)
}

// Adds well nested work to one lane, and returns the outline that it should get. Branches may be
// empty, and lines may have a single bar on them.
fn add_work(
  edit drawn: Sketch,
  edit rng: random.Rng,
  pen: Pen,
  lane: Int,
  depth: Int,
) -> List<Text> {
  var outline = List<Text>()
  for _ in 0..rng.below(3) {
    number = drawn.nodes.size
    if depth == 0 or rng.below(2) == 0 {
      claims = resources.filter(_ => rng.below(2) == 0)
      outline.push(sketch.title(number, claims, pen))
      drawn.add(:step(claims), lane, 1, 1)
      continue
    }

    count = 1 + rng.below(3)
    is_double = count > 1 and rng.below(3) > 0
    var branches = List<List<Text>>()
    drawn.add(:bar(is_double), lane, 1, count)
    for index in 0..count {
      branches.push(add_work(edit drawn, edit rng, pen, lane + index, depth - 1))
    }

    span = "lines {line_of(number)}-{line_of(drawn.nodes.size)}"
    drawn.add(:bar(is_double), lane, count, 1)
    outline.append(
      if branches is [only] { only } else { outline_of_group(is_double, span, branches) }
    )
  }

  outline
}

fn outline_of_group(is_double: Bool, span: Str, branches: [List<Text>]) -> List<Text> {
  (group, heading) = if is_double { ("parallel", "branch") } else { ("choice", "option") }
  var outline: List<Text> = ["{group} ({span})"]
  for index, branch in branches {
    outline.push("  {heading} {index + 1}")
    for line in branch { outline.push("    {line}") }
  }

  outline
}

// Returns a chart of single bars, whose lanes split, join and end anywhere. One ends at the last
// step, and the others stop.
pub fn any_shape(edit rng: random.Rng) -> Sketch {
  var drawn = Sketch.started(), splits_left = 1 + rng.below(4), ends = List<Int>()

  // Parallel work is only possible where some lanes are kept going until they rejoin.
  keeps_two = rng.below(4) > 0
  while drawn.lanes.size > 0 {
    lanes = drawn.lanes.size
    lane = rng.below(lanes)
    inputs = 1 + rng.below(min(lanes - lane, 3))
    if splits_left > 0 and (lanes == 1 or rng.below(3) == 0) {
      outputs = if rng.below(2) == 0 { 2 } else { 2 + rng.below(3) }
      drawn.add(:bar(false), lane, if rng.below(4) == 0 { inputs } else { 1 }, outputs)
      for index in 0..outputs {
        if rng.below(3) > 0 { drawn.add(:step(["hand"]), lane + index, 1, 1) }
      }

      splits_left -= 1
    } else if inputs > 1 and rng.below(3) > 0 {
      drawn.add(:bar(false), lane, inputs, 1)
    } else if rng.below(4) == 0 or (keeps_two and lanes == 2) {
      drawn.add(:step(["hand"]), lane, 1, 1)
    } else {
      ends.push(drawn.nodes.size)
      drawn.add(:jump(none), lane, 1, 0)
    }
  }

  last = ends[if keeps_two { ends.size - 1 } else { rng.below(ends.size) }]
  drawn.nodes[last].part = :step(["hand"])
  drawn
}

// Doubles some pairs of bars that suit each other, and now and then a pair that doesn't.
pub fn double_some_bars(edit drawn: Sketch, edit rng: random.Rng) {
  for join in 0..drawn.nodes.size {
    for split in 0..join {
      if drawn.nodes[split].outputs.size < 2 or drawn.nodes[join].inputs.size < 2 { continue }

      var changed = drawn
      for number in [split, join] { changed.nodes[number].part = :bar(true) }
      if rng.below(40) == 0 or (rng.below(4) > 0 and model.is_well_nested(changed)) {
        drawn = changed
      }
    }
  }
}

// Most jumps go to a step in their own parallel branches, or few charts would be accepted.
pub fn aim_jumps(edit drawn: Sketch, edit rng: random.Rng) {
  lines = jump_model.outline(drawn, :ascii)
  steps = lines.filter(line => line.node is some(number) and drawn.nodes[number].part is :step(_))
  for line in lines {
    number = line.node else continue
    if drawn.nodes[number].part is not :jump(_) or rng.below(6) == 0 { continue }

    near = steps.filter(step => step.inside == line.inside).filter_map(step => step.node)
    anywhere = rng.below(drawn.nodes.size)
    drawn.nodes[number].part =
      :jump(if rng.below(8) == 0 { anywhere } else { rng.choice(near) else anywhere })
  }
}
