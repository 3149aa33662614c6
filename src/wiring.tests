import ./testing/helpers { at, refusal_from, refused }

fn nodes_in(rows: [Str]) -> List<Node> { nodes(drawing.read(rows.join("\n"))) }

fn refusal_of(rows: [Str]) -> Refusal? {
  refusal_from(() => { _ = nodes_in(rows) })
}

test "a wire has the same name at both of its ends" {
  found = nodes_in(["1", "|", "+=+", "| |", "| 2", "3"])
  expect found.size == 4
  expect found[0] is :step(_, none, some(wire)) and wire == at(2, 1)
  expect found[1]
    == :bar(Bar { kind: :parallel, place: at(3, 1) }, [at(2, 1)], [at(5, 1), at(4, 3)])
  expect found[2] is :step(_, some(short), none) and short == at(4, 3)
  expect found[3] is :step(_, some(long), none) and long == at(5, 1)
}

test "a line may touch any digit of a number" {
  expect refusal_of(["120", each("|", " |", "  |", " ｜"), "３0"]) is none
}

test "a line that misses is refused at its loose end" {
  expect refusal_of(["1", "|", " 2"]) == refused(2, 1, :nothing_below_line)
  expect refusal_of(["1", "|", "", "|", "2"]) == refused(2, 1, :nothing_below_line)
  expect refusal_of(["1", "|"]) == refused(2, 1, :nothing_below_line)
  expect refusal_of(["|", "1"]) == refused(1, 1, :nothing_above_line)
}

test "a step that runs into its neighbor's label isn't lost" {
  expect refusal_of(["1", "|", "+====+", "|    |", "2 Go 3 Stop"])
    == refused(4, 6, :nothing_below_line)
}

test "lines split and join only at bars" {
  expect refusal_of(["100", "| |", "2 A"]) == refused(2, 3, :nothing_below_line)
  expect refusal_of(["1000", "|  |", "2  3"]) == refused(1, 1, :branches_without_bar)
  expect refusal_of(["2  3", "|  |", "1000"]) == refused(3, 1, :branches_without_bar)
  expect refusal_of(["1", "｜", "||", "10"]) == refused(2, 1, :line_touches_two)
}

test "a bar needs lines on both sides, and a double bar needs branches" {
  expect refusal_of(["1", "---", "|", "2"]) == refused(2, 1, :loose_bar)
  expect refusal_of(["1", "|", "==="]) == refused(3, 1, :loose_bar)
  expect refusal_of(["1", "|", "===", "|", "2"]) == refused(3, 1, :double_bar_without_branches)
  expect refusal_of(["1", "|", "+-+", "  |", "  2"]) is none
}

test "a bar can't touch another bar or a step, above or below" {
  expect refusal_of(["1    2", "|    |", "+-+  |", "| +--+", "|    |", "3    4"])
    == refused(3, 1, :crowded_bar)
  expect refusal_of(["1   2", "|   |", "| +-+", "300 |", "    4"]) == refused(3, 3, :crowded_bar)
  expect refusal_of(["1   2", "|   |", "300 |", "| +-+", "4   |", "    5"])
    == refused(4, 3, :crowded_bar)
}

test "bars in neighboring rows that share no column don't touch" {
  expect refusal_of(["1    2", "|    |", "+-+  |", "|  +-+", "|    |", "3    4"]) is none
}

test "a jump has one line above its arrow, and none below" {
  expect refusal_of(["1", "|", "> 1"]) is none
  expect refusal_of(["1", "> 1"]) == refused(2, 1, :loose_jump)
  expect refusal_of(["1", "|", "> 1", "|", "2"]) == refused(3, 1, :loose_jump)
  expect refusal_of(["1", "|", "--", "||", "＞1"]) == refused(5, 1, :loose_jump)
  expect refusal_of(["  1", "  |", "> 1"]) == refused(2, 3, :nothing_below_line)
}

test "a bar can't touch a jump's arrow, above or below" {
  expect refusal_of(["1", "|", "+--+", "|  > 1", "2"]) == refused(3, 1, :bar_touches_jump)
  expect refusal_of(["1  2", "|  |", "|  > 1", "+--+", "|", "3"])
    == refused(4, 1, :bar_touches_jump)
  expect refusal_of(["1   2", "|   |", "> 1 |", "  +-+", "  |", "  3"]) is none
}
