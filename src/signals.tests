import ./testing/helpers { refused }
import ./refusal { Refusal }
import ./testing/labels {
  closing_brackets, has_ditto, is_bracket, is_refused_for_a_ditto, names_in, opening_brackets,
  printable_characters, refusal_in, texts_from, visible_characters,
}

fn is_a_to_z(c: Char) -> Bool { c is 'A'..='Z' | 'a'..='z' | 'Ａ'..='Ｚ' | 'ａ'..='ｚ' }

test "only a number that's alone in its brackets, or has a comment, takes in the letters before them" {
  set_time_limit(120s)
  for before in texts_from("Dｏ治1 \u{301}\u{200b}", 3) {
    (_, run) = unicode.split_suffix_where(before, c => is_a_to_z(c) or c == '\u{200b}')
    (_, letters) = unicode.split_prefix_where(run, c => c == '\u{200b}')
    for inside in texts_from("1２ a.,:", 3) {
      parts = inside.split(',').map(part => part.trim())
      number = inside.cut(':').0.trim()
      label = "{before}[{inside}]"
      if letters != "" and number != "" and number.chars.all(c => c is '1' | '２' | ' ') {
        expect names_in("{label} [{letters} {number}] [{number}]")
          == ["{letters}[{inside}]", number]
      } else if parts.has("") {
        expect refusal_in(label) is some(Refusal { problem: :missing_resource_name, .. })
      } else {
        expect names_in(label) == Set.of(parts.map(part => "{part}")).keys()
      }
    }
  }
}

test "of all characters, only A to Z join the number after them" {
  set_time_limit(120s)
  for c in printable_characters() {
    // A few signs make one character of themselves and whatever follows.
    hides_bracket = unicode.grapheme_count("{c}[") == 1
    if hides_bracket or is_bracket(c) { continue }
    expect names_in("x {c}[1]") == [if is_a_to_z(c) { "{c}[1]" } else { "1" }]
  }
}

test "of all characters, a signal's number holds just those that match a digit or nothing" {
  set_time_limit(120s)
  for c in printable_characters() {
    if c is ':' | '：' or refusal_in("DO[1{c}2]") is not none { continue }
    expect (names_in("DO[1{c}2]") == ["DO[1{c}2]"]) == is_number(key_of("1{c}2"))
  }
}

test "letters and their number are one name in any brackets, shown as they were typed" {
  open = each(opening_brackets.char_list())
  close = each(closing_brackets.char_list())
  number = each("12", "１２", "\u{3000}1 2 ", "⑫", "1\u{200b}2")
  name = "ｄO{open}{number}{close}"
  expect names_in("No.{name}=ON [do 12] DO[12]") == [name]
  expect names_in("[DO 12] {name}") == ["DO 12"]
  expect names_in("{name}[3]R[4]") == [name, "3", "R[4]"]
}

test "whatever a signal's comment says, the label claims what it would without it" {
  set_time_limit(120s)
  (open, colon, close) = each(("[", ":", "]"), ("「", "：", "】"), ("［", " : ", "｣"))
  for comment in texts_from("a2 ,・:\u{3003}\"同上", 4) {
    signal = "DO{open}01{colon}{comment}{close}"
    label = "[b, c] {signal} [do 1, d] DO[1:other] DI[1:{comment}]"
    expect names_in(label) == ["b", "c", signal, "d", "DI[1:{comment}]"] and not has_ditto(label)
  }
}

test "of all characters, only a colon in either width begins a comment" {
  set_time_limit(120s)
  begin_one = visible_characters()
    .filter(c => refusal_in("DO[1{c}x]") is none and names_in("DO[1] DO[1{c}x]") == ["DO[1]"])
  expect begin_one == [':', '：']
}

test "any other colon is part of a name" {
  expect names_in("DO [1:a,b] DO[2,3:c,d] DO[e:4,f] DO[:g] [a:b]")
    == ["1:a", "b", "2", "3:c", "d", "e:4", "f", ":g", "a:b"]
  expect names_in("DO[1][2:a,b] [c,DO 1:d] [e]1:f") == ["DO[1]", "2:a", "b", "c", "DO 1:d", "e"]
  expect is_refused_for_a_ditto("DO [1:\u{3003}", "]")
}

test "brackets don't nest in a comment, and still need their partners" {
  expect refusal_in(each("DO[1:a[b]]", "DO[1:「a」]", "DO[1:a", "DO[1:a,,\u{3003}b,"))
    == refused(1, 3, :unpaired_bracket)
  expect refusal_in("DO[1:a]b]") == refused(1, 9, :unpaired_bracket)
}
