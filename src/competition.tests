import ./testing/helpers { refusal_from, refused }
import ./findings

fn clashes_in(picture: Str) -> List<Text> {
  chart = drawing.read(picture)
  findings.examine(chart).clashes.map(clash => {
    name = chart.resources.names[clash.resource]
    numbers = [clash.first, clash.second].filter_map(id => chart.steps[id].number())
    "{name} {numbers.join(" ")}"
  })
}

// Steps 2 and 3 are on the left, and the right branch splits again into 4 and 5.
fn nested(outer: Str, inner: Str) -> Text {
  """
    1 [a]
    |
    {outer.repeat(9)}
    |       |
    2 [a]   {inner.repeat(9)}
    |       |       |
    3 [a]   4 [a]   5 [a]
    |       |       |
    |       {inner.repeat(9)}
    |       |
    {outer.repeat(9)}
    |
    6 [a]
    """
}

test "two steps compete only if it's a double bar that parts them" {
  expect clashes_in(nested("-", "-")).is_empty()
  expect clashes_in(nested("-", "=")) == ["a 4 5"]
  expect clashes_in(nested("=", "-")) == ["a 2 4", "a 2 5", "a 3 4", "a 3 5"]
  expect clashes_in(nested("=", "=")) == ["a 2 4", "a 2 5", "a 3 4", "a 3 5", "a 4 5"]
}

test "a pair is listed once for each resource that it shares" {
  picture = """
    1
    |
    ===========================
    |            |            |
    2 [a, b, A]  3 [c]        4 [b, a, d]
    |            |            |
    ===========================
    |
    5
    """
  expect clashes_in(picture) == ["a 2 4", "b 2 4"]
}

test "a step after a wait-for-all bar doesn't compete with those that it waited for" {
  picture = """
    1
    |
    ===============
    |      |      |
    2 [a]  3      4 [a]
    |      |      |
    ========      |
    |             |
    5 [a]         |
    |             |
    ===============
    |
    6
    """
  expect clashes_in(picture) == ["a 2 4", "a 5 4"]
}

// Read as one bar, lines 5 and 9 would make step 6 wait for step 2.
test "two bars that meet end to end don't hide competing steps" {
  picture = """
    1
    │
    ╞═══════╕
    │       │
    ╞══════╕╞══════╕
    │      ││      │
    2 [a]  │3      4
    │      ││      │
    ╞══════╛╞══════╛
    │       │
    5       6 [a]
    │       │
    ╞═══════╛
    │
    7
    """
  expect refusal_from(() => { _ = clashes_in(picture) }) == refused(5, 9, :bars_end_to_end)
}

test "a resource that a step both names and repeats counts once" {
  picture = """
    1 [a, b]
    |
    ===============
    |             |
    2 [B, ", "]   3 [", c, A]
    |             |
    ===============
    |
    4
    """
  expect clashes_in(picture) == ["a 2 3", "b 2 3"]
}
