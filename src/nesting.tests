import ./testing/helpers { at, refusal_from, refused }
import ./order

// Writes a choice as (a | b), parallel branches as (a & b), and options that leave as <a | b>.
fn formula(chart: Drawing, whole: Block) -> Text {
  match whole {
    :step(id) => match chart.steps[id].action {
      :work(number, _) | :go_to(number) => number
      :stop => "END"
    }
    :sequence(parts) => parts.map(part => formula(chart, part)).join(" ")
    :leaving(_, options) => "<{options.map(option => formula(chart, option)).join(" | ")}>"
    :group(bars, branches) => {
      separator = if bars.kind() is :choice { " | " } else { " & " }
      "({branches.map(branch => formula(chart, branch)).join(separator)})"
    }
  }
}

fn formula_of(picture: Str) -> Text {
  chart = drawing.read(picture)
  formula(chart, recover(chart, order.nodes(chart)))
}

fn refusal_of(picture: Str) -> Refusal? {
  refusal_from(() => { _ = formula_of(picture) })
}

fn two_branches(split: Str, join: Str) -> Text {
  """
    1
    |
    {split}
    |  |
    2  3
    |  |
    {join}
    |
    4
    """
}

// The right branch splits again, and one bar joins all three.
fn one_bar_closes_two(outer: Str, inner: Str, join: Str) -> Text {
  """
    1
    |
    {outer}
    |  |
    2  {inner}
    |  |  |
    |  3  4
    |  |  |
    {join}
    |
    5
    """
}

test "steps in a line are a sequence, whatever their numbers" {
  expect formula_of("1") == "1"
  expect formula_of("3\n|\n1\n|\n+-+\n  |\n  2") == "3 1 2"
}

test "a split is closed by a bar of its own kind" {
  expect formula_of(two_branches("+--+", "+--+")) == "1 (2 | 3) 4"
  expect formula_of(two_branches("+==+", "+==+")) == "1 (2 & 3) 4"
  expect refusal_of(two_branches("+--+", "+==+"))
    == refused(7, 1, :choice_closed_by_double_bar(at(3, 1)))
  expect refusal_of(two_branches("+==+", "+--+"))
    == refused(7, 1, :parallel_closed_by_single_bar(at(3, 1)))
}

test "a branch may be empty" {
  picture = """
    1
    |
    ---
    | |
    | 2
    | |
    ---
    |
    3
    """
  expect formula_of(picture) == "1 ( | 2) 3"
}

test "one bar closes nested splits only if all are of its kind" {
  expect formula_of(one_bar_closes_two("----", "----", "-------")) == "1 (2 | (3 | 4)) 5"
  expect formula_of(one_bar_closes_two("====", "====", "=======")) == "1 (2 & (3 & 4)) 5"
  expect refusal_of(one_bar_closes_two("====", "----", "======="))
    == refused(9, 1, :choice_closed_by_double_bar(at(5, 4)))
  expect refusal_of(one_bar_closes_two("----", "====", "======="))
    == refused(9, 1, :choice_closed_by_double_bar(at(3, 1)))
}

fn early_join(bar: Str) -> Text {
  """
    1
    |
    -------
    |  |  |
    2  3  4
    |  |  |
    {bar}
    |     |
    5     |
    |     |
    -------
    |
    6
    """
}

test "some branches may rejoin before the others, at a bar of the same kind" {
  expect formula_of(early_join("----  |")) == "1 ((2 | 3) 5 | 4) 6"
  expect refusal_of(early_join("====  |")) == refused(7, 1, :choice_closed_by_double_bar(at(3, 1)))
}

test "one bar can join and split again" {
  picture = """
    1
    |
    ====
    |  |
    2  3
    |  |
    ====
    |  |
    4  5
    |  |
    ====
    |
    6
    """
  expect formula_of(picture) == "1 (2 & 3) (4 & 5) 6"
}

test "a branch can't cross over into its neighbor" {
  picture = """
    1
    |
    ====
    |  |
    2  ====
    |  |  |
    ====  3
    |     |
    =======
    |
    4
    """
  expect refusal_of(picture) == refused(7, 1, :crosses_out_of(at(5, 4), none))
}

test "a choice can't run straight into a double bar" {
  picture = """
    1
    │
    ╞════════╤═══╕
    │        │   │
    ├────┐   │   │
    │    ╘═══╧═══╡
    │            │
    2            3
    │            │
    ╞════════════╛
    │
    4
    """
  expect refusal_of(picture) == refused(5, 1, :crowded_bar)
}

test "a branch can't jump sideways into its neighbor's step" {
  picture = """
    1
    |
    +=====+
    |     |
    +-----3
    |     |
    2     |
    |     |
    +=====+
    |
    4
    """
  expect refusal_of(picture) == refused(5, 7, :step_beside_bar)
}

test "a chart has one start and one end" {
  expect refusal_of(each("", "# only a comment")) == refused(1, 1, :no_steps)
  expect refusal_of("1\n|\n2\n\n3") == refused(5, 1, :second_start(at(1, 1)))
  expect refusal_of("1  2\n|  |\n====\n|\n3") == refused(1, 4, :second_start(at(1, 1)))
  expect refusal_of("1\n|\n----\n|  |\n2  3\n|\n4")
    == refused(5, 4, :never_rejoins(at(3, 1), :stop_the_alarm(at(7, 1))))
}

// The right branch has a choice whose middle option jumps. `third` is the end of its last option.
fn retry_before_double_bar(third: Str, below: Str) -> Text {
  """
    1
    |
    ====
    |  |
    2  -------
    |  | |   |
    |  | > 7 {third}
    |  |     {below}
    ==========
    |
    4
    """
}

test "a choice may go straight on to a double bar only if just one option stays" {
  expect formula_of(retry_before_double_bar("> 8", "")) == "1 (2 & <7 | 8>) 4"
  expect refusal_of(retry_before_double_bar("3", "|"))
    == refused(9, 1, :choice_closed_by_double_bar(at(5, 4)))
}

// Step 3's option is still going when step 2's meets a line from outside their choice.
fn ends_lower_down(ending: Str) -> Text {
  """
    1
    |
    ====
    |  |
    |  ----
    |  |  |
    |  2  3
    |  |  |
    ====  |
    |     |
    4     |
          {ending}
    """
}

test "an option that leaves may be drawn past the end of everything else" {
  expect formula_of(ends_lower_down("> 2")) == "1 ( & <3 2> 2) 4"
  expect refusal_of(ends_lower_down("5")) == refused(9, 1, :crosses_out_of(at(5, 4), none))
}

test "a fault in an option that leaves isn't blamed on the last step" {
  picture = """
    1
    |
    -------
    |  |  |
    2  3  4
       |  |
       ====
       |
       > 1
    """
  expect refusal_of(picture) == refused(7, 4, :choice_closed_by_double_bar(at(3, 1)))
}

test "of two last steps, the first is refused, even if it comes after a jump" {
  picture = """
    1
    |
    --------
    |      |
    ----   |
    |  |   |
    2  > 1 |
           3
    """
  expect refusal_of(picture) == refused(7, 1, :never_rejoins(at(3, 1), :stop_the_alarm(at(8, 8))))
}

test "of several other ends in one row, the leftmost step is named" {
  picture = """
    1
    |
    -------------
    |  |    |   |
    2  |    |   |
       > 1  30  4
    """
  expect refusal_of(picture) == refused(5, 1, :never_rejoins(at(3, 1), :stop_the_alarm(at(6, 9))))
}
