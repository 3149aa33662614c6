import ./testing/helpers { refusal_of, refused }

test "a chart that can stop still needs a last step" {
  expect refusal_of("1\n|\n> END") == refused(3, 1, :no_last_step)
}

// Steps 2 and 3 rejoin first, so the jump is in a branch with 5 and 6, and they're in deeper ones.
fn after_early_join(target: Str) -> Text {
  """
    1
    |
    ==============
    |  |         |
    2  3         4
    |  |         |
    ====         |
    |            |
    5            |
    |            |
    ----         |
    |  |         |
    6  > {target.pad_end(3)}     |
    |            |
    ==============
    |
    7
    """
}

test "a jump and its step are inside exactly the same parallel branches" {
  expect refusal_of(after_early_join(each("5", "6"))) is none
  expect refusal_of(after_early_join(each("1", "2", "3", "4", "7")))
    == refused(13, 4, :jump_across_parallel)
  expect refusal_of(after_early_join("8")) == refused(13, 4, :no_such_step)
  expect refusal_of(after_early_join("END")) == refused(13, 4, :stop_in_parallel)
}

fn branch_that_only_jumps(left: Str, right: Str) -> Text {
  """
    1
    |
    ====
    |  |
    2  3
       |
       -------
       |     |
       > {left.pad_end(3)} > {right}
    """
}

test "a parallel branch that only jumps is refused at the jump that's at fault" {
  expect refusal_of(branch_that_only_jumps("1", "3")) == refused(9, 4, :jump_across_parallel)
  expect refusal_of(branch_that_only_jumps("3", "2")) == refused(9, 10, :jump_across_parallel)
  expect refusal_of(branch_that_only_jumps("END", "3")) == refused(9, 4, :stop_in_parallel)
  expect refusal_of(branch_that_only_jumps("3", "9")) == refused(9, 10, :no_such_step)
  expect refusal_of(branch_that_only_jumps("3", "3")) == refused(9, 4, :no_way_out)
}

// The right option has a sound retry in a parallel branch, and then two more jumps.
fn retry_within_loop(left: Str, right: Str) -> Text {
  """
    1
    |
    ----
    |  |
    2  3
       |
       ===
       | |
       | 4
       | |
       | ---
       | | |
       | | > 4
       | |
       ===
       |
       -------
       |     |
       > {left.pad_end(3)} > {right}
    """
}

test "a loop is sound if it has a way out, to the last step or to a stop" {
  expect refusal_of(retry_within_loop("3", each("1", "2", "END"))) is none
}

test "a jump has no way out if all that it leads to is a loop with none" {
  expect refusal_of(retry_within_loop("3", "3")) == refused(13, 8, :no_way_out)
  expect refusal_of("1\n|\n> 1") == refused(3, 1, :no_way_out)
}

test "a jump's other faults come before an earlier one's having no way out" {
  expect refusal_of(retry_within_loop("3", "9")) == refused(19, 10, :no_such_step)
  expect refusal_of(retry_within_loop("3", "4")) == refused(19, 10, :jump_across_parallel)
}
