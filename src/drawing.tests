import ./helpers { at, refusal_from, refused }

fn steps_in(row: Str) -> List<Text> { read(row).steps.map(step => "{step.number}:{step.label}") }
fn shapes_in(row: Str) -> List<Shape> { read(row).rows[0].map(mark => mark.shape) }

fn refusal_of(chart: Str) -> Refusal? {
  refusal_from(() => { _ = read(chart) })
}

test "a label ends at two spaces, a line or the end of the row" {
  expect steps_in("1 Move 20 mm  2  3 Pre-heat + wait | 010 End")
    == ["1:Move 20 mm", "2:", "3:Pre-heat + wait", "010:End"]
}

test "a step can be typed in full-width characters" {
  expect steps_in("１２\u{3000}ワーク\u{3000}搬送\u{3000}\u{3000}３ 待機")
    == ["12:ワーク\u{3000}搬送", "3:待機"]
}

test "a step's mark covers its number and not its label" {
  expect read("  １０ 搬送  | 7 Go").rows[0].map(mark => (mark.place.column, mark.width))
    == [(3, 4), (14, 1), (16, 1)]
}

test "a mark is at least one column wide, whatever accent it has" {
  accent = each("", "\u{301}", "\u{3099}", "\u{200d}", "\u{fe0e}", "\u{fe0f}", "\u{20e3}")
  symbol = each("|", "｜", "│", "-", "ー", "═", "1", "１")
  expect read("{symbol}{accent}").rows[0] is [mark] and mark.width >= 1
}

test "bars are single or double in every alphabet" {
  expect shapes_in(each("-", "+--+--+", "＋－＋", "ーー", "┌─┴─┐")) == [:bar(:choice)]
  expect shapes_in(each("=", "==+==", "＝＝", "╒═╧═╕", "╠══╗")) == [:bar(:parallel)]
}

test "a row can hold several bars and lines" {
  expect shapes_in("+-+ | == ｜│") == [:bar(:choice), :line, :bar(:parallel), :line, :line]
}

test "a bar whose meaning is in doubt is refused" {
  expect refusal_of("+--+==+") == refused(1, 5, :mixed_bar)
  expect refusal_of(" ++") == refused(1, 2, :only_joints)
  expect refusal_of("|--+") == refused(1, 1, :line_beside_bar)
  expect refusal_of("==|==") == refused(1, 3, :line_beside_bar)
}

test "no text is skipped" {
  expect refusal_of("1 Pick\nPlace") == refused(2, 1, :stray_text)
  expect refusal_of("1 Pick  up") == refused(1, 9, :stray_text)
  expect refusal_of("1.5 Pick") == refused(1, 2, :no_space_after_number)
}

test "a number is used once, however it's written" {
  expect refusal_of("7 Pick\n ０７ Place") == refused(2, 2, :repeated_number("07", at(1, 1)))
  expect refusal_of("0  10  100  99999999999999999999999") is none
}

test "steps that name the same resource share it" {
  expect read("1 [hand]  2 Go [jig, Hand]  3").steps.map(step => step.claims.map(id => Int(id)))
    == [[0], [1, 0], []]
}
