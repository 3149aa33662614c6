// Draws many charts whose branches don't rejoin, and checks the whole reason that each is given.
import random
import ./testing/helpers { refusal_of }
import ./testing/random_charts
import ./testing/sketch { Pen, Sketch, place_of }

// Returns a chart of any shape, whose lines end at steps or stops, and with some double bars.
fn slipshod_chart(seed: u64) -> Sketch {
  var rng = random.new(seed)
  var drawn = random_charts.any_shape(edit rng)
  for edit node in drawn.nodes {
    if node.outputs.is_empty() {
      node.part = if rng.below(2) == 0 { :step([]) } else { :jump(none) }
    }

    if node.part is :bar(_) and rng.below(5) == 0 { node.part = :bar(true) }
  }

  drawn
}

type Verdict =
  | other_answer
  | parallel_end
  | one_of_several_ends
  | only_end
  | joined_out_of_parallel
  | joined_by_double_bar
  | joined_between_choices

const use_a_jump = "to share a step between options, use a jump"

// Returns the reason that a branch should get for ending at the node `at`.
fn reason_for_end(drawn: Sketch, split: Int, at: Int) -> (Text, Verdict) {
  reason = "this branch of the bar at {place_of(drawn, split)} ends without rejoining the others"
  if drawn.nodes[split].part is :bar(true) { return (reason, :parallel_end) }

  for number, node in drawn.nodes {
    if number != at and node.part is :step(_) and node.outputs.is_empty() {
      other = "the step at {place_of(drawn, number)} has no line below it either"
      return ("{reason}; {other}, and an alarm needs > END", :one_of_several_ends)
    }
  }

  ("{reason}; {use_a_jump}", :only_end)
}

// Returns the reason that a branch should get for meeting an outside line at the bar `at`.
fn reason_for_join(drawn: Sketch, split: Int, at: Int) -> (Text, Verdict) {
  reason = "this bar joins a branch of the bar at {place_of(drawn, split)} to an outside line, "
    + "before those branches have all rejoined"
  if drawn.nodes[split].part is :bar(true) { return (reason, :joined_out_of_parallel) }
  if drawn.nodes[at].part is :bar(true) { return (reason, :joined_by_double_bar) }
  ("{reason}; {use_a_jump}", :joined_between_choices)
}

fn find_node(drawn: Sketch, is_it: fn(Int) -> Bool) -> Int? {
  List.filled_by(drawn.nodes.size, number => number).find_where(is_it)
}

fn check_reason(seed: u64, pen: Pen) -> Verdict {
  drawn = slipshod_chart(seed)
  refusal = refusal_of(drawn.picture(pen)) else return :other_answer
  message = refusal.problem.message()
  if not message.contains("branch of the bar") { return :other_answer }

  at = find_node(drawn, number => place_of(drawn, number) == refusal.place)
    else panic("a refusal points at a node")
  split = find_node(drawn, number => message.contains("the bar at {place_of(drawn, number)} "))
    else panic("the reason names a split")
  (expected, verdict) = if drawn.nodes[at].part is :bar(_) {
    reason_for_join(drawn, split, at)
  } else {
    reason_for_end(drawn, split, at)
  }

  expect message == expected
  verdict
}

test "a branch that doesn't rejoin gets the advice that it should" (seed: u64, pen: Pen) {
  _ = check_reason(seed, pen)
}

test "thousands of charts get the advice that they should, of every kind" {
  set_time_limit(120s)
  verdicts = List.filled_by(5000, seed => check_reason(u64(seed), :ascii))
  for kind in Verdict.all { expect verdicts.count(verdict => verdict == kind) >= 20 }
}
