import ./findings
import ./helpers { refusal_from, refused }

fn refusal_of(picture: Str) -> Refusal? {
  refusal_from(() => { _ = findings.examine(drawing.read(picture)) })
}

test "a chart that can stop still needs a last step" {
  expect refusal_of("1\n|\n> END") == refused(3, 1, :no_last_step)
}

// Steps 2 and 3 rejoin first, so the jump is in a branch with 5 and 6, and they're in deeper ones.
fn after_early_join(target: Str) -> Text {
  """
    1
    |
    ==============
    |  |         |
    2  3         4
    |  |         |
    ====         |
    |            |
    5            |
    |            |
    ----         |
    |  |         |
    6  > {target.pad_end(3)}     |
    |            |
    ==============
    |
    7
    """
}

test "a jump and its step are inside exactly the same parallel branches" {
  expect refusal_of(after_early_join(each("5", "6"))) is none
  expect refusal_of(after_early_join(each("1", "2", "3", "4", "7")))
    == refused(13, 4, :jump_across_parallel)
  expect refusal_of(after_early_join("8")) == refused(13, 4, :no_such_step)
  expect refusal_of(after_early_join("END")) == refused(13, 4, :stop_in_parallel)
}

fn branch_that_only_jumps(left: Str, right: Str) -> Text {
  """
    1
    |
    ====
    |  |
    2  3
       |
       -------
       |     |
       > {left.pad_end(3)} > {right}
    """
}

test "a parallel branch that only jumps is refused at the jump that's at fault" {
  expect refusal_of(branch_that_only_jumps("1", "3")) == refused(9, 4, :jump_across_parallel)
  expect refusal_of(branch_that_only_jumps("3", "2")) == refused(9, 10, :jump_across_parallel)
  expect refusal_of(branch_that_only_jumps("END", "3")) == refused(9, 4, :stop_in_parallel)
  expect refusal_of(branch_that_only_jumps("3", "9")) == refused(9, 10, :no_such_step)
  expect refusal_of(branch_that_only_jumps("3", "3")) == refused(9, 4, :no_way_out)
}
