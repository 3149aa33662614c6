// Draws many charts with dittos, and compares each with the same chart with its dittos written out.
import random
import ./drawing
import ./findings
import ./refusal { Refusal }
import ./testing/helpers { refusal_of }
import ./testing/model
import ./testing/random_charts
import ./testing/sketch { Sketch, place_of }

const marks: List<Text> = ["\u{3003}", "同上", "\""]
const names: List<Text> = ["a", "A", "b", "c"]

// Returns a chart with or without jumps, whose steps name up to two resources each.
fn any_chart(edit rng: random.Rng, seed: u64) -> Sketch {
  var drawn = random_charts.deeper_chart(seed, :ascii).0
  if rng.below(4) > 0 {
    drawn = random_charts.any_shape(edit rng)
    random_charts.double_some_bars(edit drawn, edit rng)
    if model.is_well_nested(drawn) { random_charts.aim_jumps(edit drawn, edit rng) }
  }

  for edit node in drawn.nodes {
    if node.part is not :step(_) { continue }

    count = if rng.below(8) == 0 { 0 } else { 1 + rng.below(2) }
    node.part = :step(List.filled_by(count, _ => names[rng.below(names.size)]))
  }

  drawn
}

// Most dittos go where there's one step to repeat, or few charts would be accepted.
fn with_dittos(take drawn: Sketch, edit rng: random.Rng) -> Sketch {
  for number in 0..drawn.nodes.size {
    :step(own) = drawn.nodes[number].part else continue
    odds = if ran_before(drawn, number) is [some(_)] { 2 } else { 12 }
    if rng.below(odds) > 0 { continue }

    var claims = own.filter(_ => rng.below(3) == 0)
    claims.insert(rng.below(claims.size + 1), marks[rng.below(marks.size)])
    drawn.nodes[number].part = :step(claims)
  }

  drawn
}

// Returns each step that can have run just before a node, by a line or a jump. It has none for the
// start of the cycle, and for lines that rejoin.
fn ran_before(drawn: Sketch, number: Int) -> List<Int?> {
  [wire] = drawn.nodes[number].inputs else return [none]
  is_step = drawn.nodes[number].part is :step(_)
  var found = Set<Int?>()
  for from, node in drawn.nodes {
    if node.outputs.has(wire) or (is_step and node.part == :jump(number)) {
      if node.part is :step(_) { found.add(from) } else { found.extend(ran_before(drawn, from)) }
    }
  }

  found.keys()
}

// Fails with the refusal that the chart should get, if a ditto can't be written out.
fn written_out(take drawn: Sketch) -> Sketch {
  for number in 0..drawn.nodes.size {
    :step(own) = drawn.nodes[number].part else continue
    at = own.find_where(name => marks.has(name)) else continue
    place = place_of(drawn, number)
    [some(before)] = ran_before(drawn, number)
      else fail Refusal { place, problem: :no_step_to_repeat }
    :step(repeated) = drawn.nodes[before].part else panic("only steps run")
    if repeated.is_empty() {
      fail Refusal { place, problem: :nothing_to_repeat(place_of(drawn, before)) }
    }

    // Each spelling is written once, so that the label fits beside the next line.
    drawn.nodes[number].part = :step(Set.of(own[..at] + repeated + own[at + 1..]).keys())
  }

  drawn
}

fn reported_pairs(drawn: Sketch) -> List<Text> {
  chart = drawing.read(drawn.picture(:ascii))
  findings.examine(chart).clashes.map(clash => clash.line(chart))
}

type Verdict = other_fault | no_step | jumped_to | nothing_claimed | sound | competing

fn compare_with_written_out(seed: u64) -> Verdict {
  var rng = random.new(seed)
  plain = any_chart(edit rng, seed)
  drawn = with_dittos(plain, edit rng)
  if refusal_of(plain.picture(:ascii)) is some(reason) {
    expect refusal_of(drawn.picture(:ascii)) == reason
    return :other_fault
  }

  written = written_out(drawn) catch reason {
    expect refusal_of(drawn.picture(:ascii)) == reason
    if reason.problem is :nothing_to_repeat(_) { return :nothing_claimed }

    is_target =
      drawn.nodes.any(node => node.part is :jump(some(to)) and place_of(drawn, to) == reason.place)
    return if is_target { :jumped_to } else { :no_step }
  }

  expected = reported_pairs(written)
  expect reported_pairs(drawn) == expected
  if expected.is_empty() { :sound } else { :competing }
}

test "a chart with dittos gets the pairs or the refusal that it should" (seed: u64) {
  _ = compare_with_written_out(seed)
}

test "thousands of charts agree with their dittos written out, on every kind of verdict" {
  set_time_limit(120s)
  verdicts = List.filled_by(3000, seed => compare_with_written_out(u64(seed)))
  for kind in Verdict.all { expect verdicts.count(verdict => verdict == kind) >= 50 }
}
