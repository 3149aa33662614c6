import unicode
import ./testing/helpers { at, refusal_from, refused }

fn steps_in(row: Str) -> List<Text> {
  read(row).steps.map(step => match step.action {
    :work(number, label) => "{number}:{label}"
    :go_to(_) | :stop => "jump"
  })
}

fn shapes_in(row: Str) -> List<Shape> { read(row).rows[0].map(mark => mark.shape) }

fn refusal_of(chart: Str) -> Refusal? {
  refusal_from(() => { _ = read(chart) })
}

test "a label ends at two spaces, a line or the end of the row" {
  expect steps_in("1 Move 20 mm  2  3 Pre-heat + wait | 010 End")
    == ["1:Move 20 mm", "2:", "3:Pre-heat + wait", "010:End"]
}

test "a step can be typed in full-width characters" {
  expect steps_in("１２\u{3000}ワーク\u{3000}搬送\u{3000}\u{3000}３ 待機")
    == ["12:ワーク\u{3000}搬送", "3:待機"]
}

test "a step's mark covers its number and not its label" {
  expect read("  １０ 搬送  | 7 Go").rows[0].map(mark => (mark.place.column, mark.width))
    == [(3, 4), (14, 1), (16, 1)]
}

test "a mark is at least one column wide, whatever accent it has" {
  accent = each("", "\u{301}", "\u{3099}", "\u{200d}", "\u{fe0e}", "\u{fe0f}", "\u{20e3}")
  symbol = each("|", "｜", "│", "-", "ー", "═", "1", "１")
  expect read("{symbol}{accent}").rows[0] is [mark] and mark.width >= 1
}

test "bars are single or double in every alphabet" {
  expect shapes_in(each("-", "+--+--+", "＋－＋", "ーー", "┌─┴─┐")) == [:bar(:choice)]
  expect shapes_in(each("=", "==+==", "＝＝", "╒═╧═╕", "╠══╗")) == [:bar(:parallel)]
}

// The claims take it on trust what each character draws, so all that could be mistaken are tried.
test "each character draws its own kind of mark, or is refused" {
  for (first, last) in [(0x21, 0x7e), (0x2010, 0x30ff), (0xff01, 0xffef)] {
    for code in first..=last {
      symbol = "{Char.of(u32(code)) else panic("these are all characters")}"
      expected: List<Shape>? = if "|｜│║".contains(symbol) {
        [:line]
      } else if "-－−ー―─┌┬┐├┼┤└┴┘".contains(symbol) {
        [:bar(:choice)]
      } else if "=＝═╒╤╕╞╪╡╘╧╛╔╦╗╠╬╣╚╩╝".contains(symbol) {
        [:bar(:parallel)]
      } else if "#＃\u{3000}".contains(symbol) {
        []
      } else {
        none
      }

      if "0123456789０１２３４５６７８９".contains(symbol) {
        expect shapes_in(symbol) is [:step(_)]
      } else if expected is some(shapes) {
        expect shapes_in(symbol) == shapes
      } else {
        expect refusal_of(symbol) is some(reason) and reason.place == at(1, 1)
      }
    }
  }
}

// The characters of each kind of bar, by the sides that their strokes reach.
table Alphabet | kind: Kind | both: Str      | only_right: Str | only_left: Str {
  single       | :choice    | "-－−ー―─┬┼┴+" | "┌├└"           | "┐┤┘"
  double       | :parallel  | "=＝═╤╪╧╦╬╩+"  | "╒╞╘╔╠╚"        | "╕╡╛╗╣╝"
}

test "two characters are one bar only if their strokes meet" {
  alphabet = each(Alphabet.all)
  stroke = if alphabet is :single { "-" } else { "=" }
  symbols = (alphabet.both + alphabet.only_right + alphabet.only_left).char_list()
  for left in symbols {
    for right in symbols {
      start = if alphabet.only_right.contains("{left}") { "{left}" } else { "{stroke}{left}" }
      row = "{start}{right}"
      if alphabet.only_left.contains("{left}") or alphabet.only_right.contains("{right}") {
        expect refusal_of(row) == refused(1, 1 + unicode.display_width(start), :bars_end_to_end)
      } else {
        expect shapes_in(row) == [:bar(alphabet.kind)]
      }
    }
  }
}

test "a row can hold several bars and lines" {
  expect shapes_in("+-+ | == ｜│") == [:bar(:choice), :line, :bar(:parallel), :line, :line]
}

test "a bar whose meaning is in doubt is refused" {
  expect refusal_of("+--+==+") == refused(1, 5, :mixed_bar)
  expect refusal_of(" ++") == refused(1, 2, :only_joints)
  expect refusal_of("|--+") == refused(1, 1, :line_beside_bar)
  expect refusal_of("==|==") == refused(1, 3, :line_beside_bar)
}

test "no text is skipped" {
  expect refusal_of("1 Pick\nPlace") == refused(2, 1, :stray_text)
  expect refusal_of("1 Pick  up") == refused(1, 9, :stray_text)
  expect refusal_of("1.5 Pick") == refused(1, 2, :no_space_after_number)
}

test "a comment doesn't hide the lines after a lone carriage return" {
  expect refusal_of("1 Pick\n|\n2 Place\n# Then\r3 Drill\r|\r4 Unload\r")
    == refused(4, 7, :control_character)
}

// Everything that Unicode says must end a line.
table Ending     | text: Str {
  line_feed      | "\n"
  windows        | "\r\n"
  old_mac        | "\r"
  vertical_tab   | "\u{b}"
  form_feed      | "\u{c}"
  next_line      | "\u{85}"
  line_separator | "\u{2028}"
  paragraph      | "\u{2029}"
}

type Row = step | blank | comment | indented_comment

test "however the lines end, each step is read or the chart is refused" (
  rows: List<(Row, Ending)>,
) {
  var file = "", numbers = List<Text>()
  for index, (row, ending) in rows {
    if row is :step { numbers.push("{index}") }
    file.add(match row {
      :step => "{index} Go"
      :blank => ""
      :comment => "# 1 note"
      :indented_comment => "\u{3000}＃メモ"
    })

    file.add(ending.text)
  }

  chart = read(file) catch reason {
    expect reason.problem is :control_character
    expect rows.any(((_, ending)) => ending is not :line_feed | :windows)
    return
  }

  expect chart.steps.map(step => step.action) == numbers.map(number => Action.work(number, "Go"))
}

test "a number is used once, however it's written" {
  expect refusal_of("7 Pick\n ０７ Place") == refused(2, 2, :repeated_number("07", at(1, 1)))
  expect refusal_of("0  10  100  99999999999999999999999") is none
}

test "steps that name the same resource share it" {
  expect read("1 [hand]  2 Go [jig, Hand]  3").steps.map(step => step.named.map(id => Int(id)))
    == [[0], [1, 0], []]
}

table Name | spelling: Str | respelling: Str {
  hand     | "hand"        | "ＨＡＮＤ"
  jig_1    | "jig 1"       | "Jig1"
  jig_11   | "jig 11"      | "jig １１"
  clamp    | "クランプ"    | "ｸﾗﾝﾌﾟ"
  table    | "台"          | " 台 "
  camera   | "camera (2)"  | "CAMERA（2）"
  x        | "x"           | "X"
}

table Brackets | open: Str | comma: Str | close: Str {
  ascii        | "["       | ","        | "]"
  full_width   | "［"      | "，"       | "］"
  lenticular   | "【"      | "、"       | "】"
  corner       | "「"      | "・"       | "」"
  half_width   | "｢"       | "､"        | "｣"
  mixed        | "["       | "･"        | "」"
}

table Word | text: Str {
  english  | "Move 20 mm,"
  japanese | "搬送、待機・確認"
  dashes   | "pre-heat+=#"
  aside    | "(hand)『台』“x”"
}

table Gap    | text: Str {
  spaces     | "  "
  full_width | "\u{3000}\u{3000}"
  no_break   | "\u{a0}\u{a0}"
  line       | " | "
}

data Mention { name: Name, is_respelled: Bool }
type Mentions = List<Mention> where it.size > 0
type Piece = word(Word) | claims(Brackets, Mentions)

fn written(piece: Piece) -> Text {
  match piece {
    :word(word) => word.text
    :claims(brackets, mentions) => {
      names = mentions.map(each => if each.is_respelled {
        each.name.respelling
      } else {
        each.name.spelling
      })

      "{brackets.open}{names.join(brackets.comma)}{brackets.close}"
    }
  }
}

test "each step in a row keeps its whole label, and all its claims" (
  labels: List<List<Piece>>,
  gap: Gap,
) {
  texts = labels.map(label => label.map(written).join(" "))
  var row = "", seen = List<Name>()
  for index, text in texts { row.add("{index} {text}".trim() + gap.text) }
  steps = read(row).steps
  expect steps.size == labels.size

  for index, label in labels {
    var claimed = List<Int>()
    for piece in label {
      :claims(_, mentions) = piece else continue
      for mention in mentions {
        seen.push_unique(mention.name)
        claimed.push_unique(seen.find(mention.name) else panic("it has just been added"))
      }
    }

    expect steps[index].action == :work("{index}", texts[index])
    expect steps[index].named.map(id => Int(id)) == claimed
  }
}

test "a jump is an arrow, at most one space, and a number or a word that stops the cycle" {
  start = each(">", "＞", "→") + each("", " ", "\u{3000}")
  after = each("", " ", "\u{3000}", " |", " ---")
  for number in ["7", "007", "０７"] {
    chart = read("70  07  {start}{number}{after}")
    expect chart.steps is [_, _, jump] and chart.target_of(jump) is some(id) and Int(id) == 1
  }

  for word in ["END", "end", "eNd", "ＥＮｄ", "終了"] {
    expect read("{start}{word}{after}").steps is [jump] and jump.action is :stop
  }
}

test "a jump's number isn't a step's, and starts no label" {
  chart = read("> 0 >00 0 Go [hand]  > 1")
  expect chart.steps.map(step => chart.target_of(step).map(id => Int(id))) == [2, 2, none, none]
  expect refusal_of(each("> 1 Retry", "> 1 [hand]")) == refused(1, 5, :stray_text)
}

test "a jump's mark covers only its arrow" {
  expect read("> 10 ＞END →1").rows[0].map(mark => (mark.place.column, mark.width))
    == [(1, 1), (6, 2), (12, 1)]
  expect read("→1", :wide).rows[0] is [mark] and mark.width == 2
}

test "an arrow in a label is plain text" {
  expect steps_in("1 > 2  2 搬出 →1  3 a >END") == ["1:> 2", "2:搬出 →1", "3:a >END"]
}

test "an arrow that doesn't begin a whole jump is stray text" {
  row = each(
    ">",
    ">  3",
    "> 3a",
    "> 3|",
    ">3-",
    ">1>2",
    ">>1",
    "> -1",
    ">EN",
    ">ENDS",
    ">終",
    ">終了1",
  )
  expect refusal_of(row) == refused(1, 1, :stray_text)
}

test "only the three arrows begin a jump" {
  for (first, last) in [(0x21, 0x7e), (0x2010, 0x30ff), (0xff01, 0xffef)] {
    for code in first..=last {
      symbol = "{Char.of(u32(code)) else panic("these are all characters")}"
      is_jump = read("{symbol} 1").steps.any(step => step.is_jump()) catch _ { false }
      expect is_jump == ">＞→".contains(symbol)
    }
  }
}

test "a bar can't run into a jump from the side" {
  expect refusal_of(each("+--> 1", "===>END")) == refused(1, 4, :bar_touches_jump)
}
