fn columns(line: Str) -> List<Int> { cells(line, 1).map(cell => cell.place.column) }

test "a full-width character takes two columns, and a half-width kana one" {
  expect columns("a治具|") == [1, 2, 4, 6]
  expect columns("ｱ\u{3000}|") == [1, 2, 4]
}

test "symbols take two columns only in a Japanese font" {
  line = "{each("─", "→", "①", "φ", "℃", "×")}a治|"
  expect columns(line) == [1, 2, 3, 5]
  expect cells(line, 1, :wide).map(cell => cell.place.column) == [1, 3, 4, 6]
}

test "a voicing mark takes a column only when it's half-width" {
  expect columns("か\u{3099}|") == [1, 3]
  expect columns("ｶﾞ|") == [1, 3]
}

test "full-width forms stand for their ASCII characters" {
  expect cells("１｜＝\u{3000}［治", 1).map(cell => cell.symbol) == ['1', '|', '=', ' ', '[', '治']
}

test "Windows line endings and a byte order mark are dropped" {
  expect lines("\u{feff}a\r\n\r\nb").map(line => line.utf8_lossy()) == ["a", "", "b"]
}

test "only a whole line is a comment" {
  expect columns("  # 1\tnote").is_empty() and columns("\u{3000}＃メモ").is_empty()
  expect columns("1 #2").size == 4
}

test "what has no certain width is refused where it stands" {
  place = Place { line: 7, column: 3 }
  expect cells("治\t|", 7) fails Refusal { place, problem: :tab }
  expect cells("治\u{1b}[0m", 7) fails Refusal { place, problem: :control_character }
  expect cells(['1', ' ', 0x8e, 0xa1], 7) fails Refusal { place, problem: :not_utf8 }
  expect columns("|\t") == [1]
}

table Sample | text: Str    | narrow: Int | wide: Int {
  letter     | "a"          | 1           | 1
  space      | " "          | 1           | 1
  kanji      | "治"         | 2           | 2
  half_width | "ｶﾞ"         | 2           | 2
  voiced     | "か\u{3099}" | 2           | 2
  arrow      | "→"          | 1           | 2
  box_line   | "─"          | 1           | 2
}

test "a bad character's column is the width of what's before it" (
  before: List<Sample>,
  symbols: Symbols,
) {
  start = before.map(sample => sample.text).join("")
  column = 1 + before.sum(sample => if symbols is :wide { sample.wide } else { sample.narrow })
  place = Place { line: 2, column }
  expect cells("{start}\t|", 2, symbols) fails Refusal { place, problem: :tab }
  expect cells("{start}\r|", 2, symbols) fails Refusal { place, problem: :control_character }
  expect cells(concat([start, [0x8e, '|']]), 2, symbols) fails Refusal { place, problem: :not_utf8 }
}
