// Why a chart is refused, and where.

// Both count from 1. A column is a position on screen, so a full-width character takes two.
pub data Place { line: Int, column: Int }

pub Place is Shown {
  fn text(self) -> Text { "line {@line}, column {@column}" }
}

pub data Refusal { place: Place, problem: Problem }

pub type Problem =
  | not_utf8
  | tab
  | control_character
  | stray_text
  | line_beside_bar
  | step_beside_bar
  | bars_end_to_end
  | mixed_bar
  | only_joints
  | no_space_after_number
  | repeated_number(number: Text, first: Place)
  | nothing_above_line
  | nothing_below_line
  | line_touches_two
  | branches_without_bar
  | loose_bar
  | crowded_bar
  | double_bar_without_branches
  | no_steps
  | second_start(first: Place)
  | never_rejoins(split: Place, advice: Advice?)
  | crosses_out_of(split: Place, advice: Advice?)
  | choice_closed_by_double_bar(split: Place)
  | parallel_closed_by_single_bar(split: Place)
  | unpaired_bracket
  | missing_resource_name
  | ditto_in_name
  | bar_touches_jump
  | loose_jump
  | no_last_step
  | no_such_step
  | jump_across_parallel
  | stop_in_parallel
  | no_way_out
  | no_step_to_repeat
  | nothing_to_repeat(step: Place)

// What may have been meant, where a choice's options don't rejoin.
pub type Advice = stop_the_alarm(other_end: Place) | share_by_jump

pub fn Problem.message(self) -> Text {
  match self {
    :not_utf8 => "this isn't UTF-8; if the file is in Shift_JIS, save it again as UTF-8"
    :tab => "a tab has no fixed width; line the chart up with spaces"
    :control_character => "a chart can't hold control characters"
    :stray_text => "this isn't a step, a line or a bar; a label ends at two spaces in a row"
    :line_beside_bar =>
      "this line touches a bar from the side; write + to join them, or leave a gap"
    :step_beside_bar =>
      "this step touches a bar from the side; join them with a vertical line, or leave a gap"
    :bars_end_to_end => "one bar ends here and another begins; leave a gap, or draw them as one"
    :mixed_bar => "this bar is partly single and partly double"
    :only_joints => "this bar is neither single nor double; draw it with - or ="
    :no_space_after_number => "a step's number needs a space after it"
    :repeated_number(number, first) => "step {number} is already drawn at {first}"
    :nothing_above_line => "this line has no step number or bar above it"
    :nothing_below_line => "this line has no step number or bar below it"
    :line_touches_two => "this wide line touches two things in one row; move them apart"
    :branches_without_bar => "lines can only split or join at a bar, not at a step"
    :loose_bar => "a bar needs a vertical line above it and one below it"
    :crowded_bar =>
      "this bar touches a bar or a step in the next row up or down; put a row of lines between them"
    :double_bar_without_branches => "a double bar has to start or wait for at least two branches"
    :no_steps => "the chart has no steps"
    :second_start(first) => "no line leads to this step, and the chart already starts at {first}"
    :never_rejoins(split, advice) =>
      "this branch of the bar at {split} ends without rejoining the others" + clause_for(advice)
    :crosses_out_of(split, advice) =>
      "this bar joins a branch of the bar at {split} to an outside line, "
        + "before those branches have all rejoined"
        + clause_for(advice)
    :choice_closed_by_double_bar(split) =>
      "this double bar would wait forever, since the choice at {split} runs only one branch"
    :parallel_closed_by_single_bar(split) =>
      "this single bar doesn't wait for all the parallel branches that start at {split}"
    :unpaired_bracket => "this bracket has no partner in its label"
    :missing_resource_name => "a gripper's or fixture's name is missing before this"
    :ditto_in_name => "the name before this holds a ditto; set the ditto apart with a comma"
    :bar_touches_jump => "a bar can't touch a jump; join them with a vertical line, or leave a gap"
    :loose_jump => "a jump needs one vertical line above its arrow, and none below it"
    :no_such_step => "no step has the number that this jump goes to"
    :jump_across_parallel => "this jump goes into, out of or between parallel branches"
    :stop_in_parallel =>
      "this stops the cycle inside a parallel branch, while others may be running"
    :no_way_out => "after this jump, no choices could ever lead to the last step or to a stop"
    :no_last_step =>
      "every way down ends in a jump; a chart needs a last step with no line below it"
    :no_step_to_repeat => "this step's ditto has no one step to repeat; write the names out"
    :nothing_to_repeat(step) => "this step's ditto repeats the step at {step}, which claims nothing"
  }
}

fn clause_for(advice: Advice?) -> Text {
  match advice {
    some(:stop_the_alarm(other_end)) =>
      "; the step at {other_end} has no line below it either, and an alarm needs > END"
    some(:share_by_jump) => "; to share a step between options, use a jump"
    none => ""
  }
}
