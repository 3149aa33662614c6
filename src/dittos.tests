import ./testing/helpers { refusal_of, refused }

test "lines have rejoined even if they were empty, or their bar splits again" {
  bar = each("-------", "=======")
  rejoined = "1 [a]\n|\n{bar}\n|     |\n{bar}\n"
  expect refusal_of("{rejoined}|\n2 [\"]") == refused(7, 1, :no_step_to_repeat)
  expect refusal_of("{rejoined}|\n---\n  |\n  2 [\"]") == refused(9, 3, :no_step_to_repeat)
  expect refusal_of("{rejoined}|     |\n|     2 [\"]\n|     |\n{bar}\n|\n3")
    == refused(7, 7, :no_step_to_repeat)
  expect refusal_of("{rejoined}|\n2 [b]\n|\n3 [\"]") is none
}

test "names beside a ditto don't make up for a step that claims nothing" {
  expect refusal_of("1\n|\n2 [a, \"]") == refused(3, 1, :nothing_to_repeat(helpers.at(1, 1)))
}

test "a ditto's fault comes after every other" {
  start = each("1 [\"]\n|\n2\n|\n", "1\n|\n2 [\"]\n|\n")
  expect refusal_of("{start}3 [") == refused(5, 3, :unpaired_bracket)
  expect refusal_of(start) == refused(4, 1, :nothing_below_line)
  expect refusal_of("{start}---\n| |\n===\n|\n3")
    == refused(7, 1, :choice_closed_by_double_bar(helpers.at(5, 1)))
  expect refusal_of("{start}> 9") == refused(5, 1, :no_such_step)
  expect refusal_of("{start}> 1") == refused(5, 1, :no_way_out)
  expect refusal_of("{start}> END") == refused(5, 1, :no_last_step)
}

test "the first bad ditto in reading order is given, even beside an option that leaves" {
  picture = """
    1
    |
    --------
    |      |
    2 ["]  3 ["]
           |
           > END
    """
  expect refusal_of(picture) == refused(5, 1, :nothing_to_repeat(helpers.at(1, 1)))
}

fn retry(target: Int) -> Text {
  """
    1 [a]
    |
    2 ["]
    |
    --------
    |      |
    3 ["]  4 [", b]
    |      |
    5 [c]  > {target}
    """
}

test "a ditto has no one step to repeat if a jump comes to it from another" {
  expect refusal_of(retry(each(1, 5))) is none
  expect refusal_of(retry(2)) == refused(3, 1, :no_step_to_repeat)
  expect refusal_of(retry(3)) == refused(7, 1, :no_step_to_repeat)
  expect refusal_of(retry(4)) == refused(9, 8, :no_way_out)
  expect refusal_of("1 [a]\n|\n2 [\"]\n|\n----\n|  |\n3  > 2") == refused(3, 1, :no_step_to_repeat)
}

test "a jump doesn't give the first step one to repeat" {
  expect refusal_of("1 [\"]\n|\n2 [a]\n|\n----\n|  |\n3  > 1") == refused(1, 1, :no_step_to_repeat)
}

test "a jump may come from the step that a ditto repeats, unless lines rejoin on the way" {
  straight = """
    1 [a]
    |
    --------
    |      |
    2 ["]  > 2
    """
  expect refusal_of(straight) is none

  rejoining = """
    1 [a]
    |
    ----------
    |      | |
    2 ["]  ---
           |
           > 2
    """
  expect refusal_of(rejoining) == refused(5, 1, :no_step_to_repeat)
}
