import unicode
import ./testing/helpers { refused }
import ./testing/labels {
  closing_brackets, has_ditto, is_bracket, is_refused_for_a_ditto, names_in, opening_brackets,
  printable_characters, refusal_in, separators, texts_from,
}

test "a label claims what's in its brackets" {
  expect names_in("Wait, then go (slowly)").is_empty()
  expect names_in("Drill [ gripper A,fixture 1 ] slowly, [tool]")
    == ["gripper A", "fixture 1", "tool"]
  expect names_in("穴あけ［ハンド、治具１，治具２］【台】") == ["ハンド", "治具１", "治具２", "台"]
}

// The claims take it on trust which characters are brackets, so all of Unicode is tried.
test "each character opens a claim, closes one or is plain text" {
  set_time_limit(120s)
  for c in printable_characters() {
    if opening_brackets.chars.has(c) {
      expect names_in("x {c}a] y") == ["a"]
    } else if closing_brackets.chars.has(c) {
      expect names_in("x [a{c} y") == ["a"]
    } else {
      expect names_in("x {c} y").is_empty()
    }
  }
}

test "in brackets, each character separates two names or is part of one" {
  set_time_limit(120s)
  for c in printable_characters().filter(c => not is_bracket(c)) {
    if c == '\u{3003}' {
      expect refusal_in("[a{c}b]") == refused(1, 6, :ditto_in_name)
    } else {
      expected: List<Text> = if separators.chars.has(c) { ["a", "b"] } else { ["a{c}b"] }
      expect names_in("[a{c}b]") == expected
    }
  }
}

test "every separator needs a name on both sides" {
  comma = each(separators.char_list())
  inside = each("{comma}a", "a{comma}", "a{comma} {comma}b")
  expect refusal_in("[{inside}]") is some(Refusal { problem: :missing_resource_name, .. })
}

test "a slip in the brackets is refused, whatever their kind" {
  open = each(opening_brackets.char_list())
  close = each(closing_brackets.char_list())
  inside = 4 + unicode.char_width(open)
  expect refusal_in("Go {open}hand") == refused(1, 4, :unpaired_bracket)
  expect refusal_in("Go {open}a [b{close}") == refused(1, 4, :unpaired_bracket)
  expect refusal_in("Go [a {open}b{close}") == refused(1, 4, :unpaired_bracket)
  expect refusal_in("Go hand{close}") == refused(1, 8, :unpaired_bracket)
  expect refusal_in("Go {open}{close}") == refused(1, inside, :missing_resource_name)
  expect refusal_in("Go {open}a, ,b{close}") == refused(1, inside + 3, :missing_resource_name)
}

test "a ditto is matched like any name, and isn't a resource" {
  open = each(opening_brackets.char_list())
  close = each(closing_brackets.char_list())
  mark = each(
    "\u{3003}",
    "同上",
    `"`,
    "\u{ff02}",
    " 同\u{3000}上 ",
    "同㊤",
    "\u{200b}\u{3003}",
    "”",
    "“",
    "\u{2033}",
    "′′",
  )
  alone = "DO{open}{mark}{close}"
  expect has_ditto(alone) and names_in(alone).is_empty()

  among_others = "{open}a・{mark}、b{close} [{mark}] [c]"
  expect has_ditto(among_others) and names_in(among_others) == ["a", "b", "c"]
}

test "a ditto is a whole name, in brackets that claim" {
  name = each(`pin 1/4"`, `"a"`, `""`, "pin 1/4”", "“a”", "\u{2033}\u{2033}", "′", "同", "''", "々")
  label = "\u{3003} 同上 \" (\u{3003}) 『同上』, [{name}] \u{3003}"
  expect not has_ditto(label) and names_in(label) == [name]
}

test "every short name is a ditto, is refused for holding one, or is a resource" {
  set_time_limit(120s)
  for name in texts_from("\u{3003}同上㊤\"”\u{2033}。 \u{200b}", 4) {
    letters = name.replace(" ", "").replace("\u{200b}", "").replace("㊤", "上")
    label = "[{name}]"
    if letters is "\u{3003}" | "同上" | "\"" | "”" | "\u{2033}" {
      expect has_ditto(label) and names_in(label).is_empty()
    } else if letters.contains("\u{3003}") or letters.contains("同上") {
      expect is_refused_for_a_ditto("[{name}", "]")
    } else if letters != "" {
      expect not has_ditto(label) and names_in(label) == [name.trim()]
    }
  }
}

test "a name that holds a ditto is refused when it ends, just as a blank one is" {
  ending = each((closing_brackets + separators).char_list())
  expect is_refused_for_a_ditto("[a, \u{3003} b", "{ending},] [")
  expect refusal_in("[,\u{3003} b{ending}") == refused(1, 2, :missing_resource_name)
  expect refusal_in("[\u{3003} b[{ending}") == refused(1, 1, :unpaired_bracket)
}
