import ./helpers { refusal_from, refused }

fn names_in(label: Str) -> List<Text> {
  var known = Resources()
  claimed = known.claimed_in(grid.cells(label, 1))
  claimed.named.map(id => known.names[id])
}

fn refusal_of(label: Str) -> Refusal? {
  refusal_from(() => { _ = names_in(label) })
}

test "a label claims what's in its brackets" {
  expect names_in("Wait, then go (slowly)").is_empty()
  expect names_in("Drill [ gripper A,fixture 1 ] slowly, [tool]")
    == ["gripper A", "fixture 1", "tool"]
  expect names_in("穴あけ［ハンド、治具１，治具２］【台】") == ["ハンド", "治具１", "治具２", "台"]
}

test "case, width and spaces don't make a different resource" {
  expect names_in("[Gripper A, grippera, ＧＲＩＰＰＥＲ\u{3000}Ａ, grip\u{200b}per a]")
    == ["Gripper A"]
  expect names_in("[グリッパー1, ｸﾞﾘｯﾊﾟｰ１, ク\u{3099}リッパー①]") == ["グリッパー1"]
  expect names_in("[jig 1-1, jig 11, バンド, ハンド]").size == 4
}

test "a hyphen or a voicing mark is the same, whichever way it was typed" {
  expect names_in("[JIG-1, ＪＩＧ－１, ＪＩＧ−１, JIGー1]") == ["JIG-1"]
  expect names_in("[グリッパ, ク゛リッハ゜]") == ["グリッパ"]
}

// Each row has the ways to type one letter, with commas between them.
table Letter | spellings: Str {
  a          | "a,A,ａ,Ａ"
  one        | "1,１,①"
  hyphen     | "-,－,−,ー,ｰ,‐,‑,–,—,―,─"
  tilde      | "~,～,〜"
  ku         | "ク,ｸ"
  gu         | "グ,ｸﾞ,ク\u{3099},ク゛,クﾞ,ｸ ﾞ,ク\u{200b}\u{3099}"
  ha         | "ハ,ﾊ"
  pa         | "パ,ﾊﾟ,ハ゜"
}

table Filler | text: Str {
  nothing    | ""
  space      | " "
  full_width | "\u{3000}"
  zero_width | "\u{200b}"
}

data Key { letter: Letter, spelling: u8, filler: Filler }
type Keys = List<Key> where it.size > 0

fn typed(keys: [Key]) -> Text {
  keys
    .map(key => {
      spellings = key.letter.spellings.split(',').list()
      "{spellings[Int(key.spelling) % spellings.size]}{key.filler.text}"
    })
    .join("")
}

// Returns the letters, without the hyphens that come straight after katakana.
fn letters_that_count(keys: [Key]) -> List<Letter> {
  var letters = List<Letter>()
  for key in keys {
    if key.letter is :hyphen and letters.last() is some(:ku | :gu | :ha | :pa) { continue }
    letters.push(key.letter)
  }

  letters
}

test "names are one resource exactly when the letters that count are the same" (
  one: Keys,
  other: Keys,
) {
  plain =
    typed(letters_that_count(one).map(letter => Key { letter, spelling: 0, filler: :nothing }))
  expect names_in("[{plain},{typed(one)}]") == [plain]

  are_same = letters_that_count(one) == letters_that_count(other)
  expect names_in("[{typed(one)},{typed(other)}]").size == if are_same { 1 } else { 2 }
}

const opening_brackets = "[［【「｢"
const closing_brackets = "]］】」｣"
const separators = ",，、､・･"

fn is_bracket(c: Char) -> Bool {
  opening_brackets.chars.has(c) or closing_brackets.chars.has(c)
}

fn printable_characters() -> List<Char> {
  var found = List<Char>()
  for code in 0..0x110000 {
    if Char.of(u32(code)) is some(c) and unicode.is_printable(c) { found.push(c) }
  }

  found
}

// The claims take it on trust which characters are brackets, so all of Unicode is tried.
test "each character opens a claim, closes one or is plain text" {
  set_time_limit(120s)
  for c in printable_characters() {
    if opening_brackets.chars.has(c) {
      expect names_in("x {c}a] y") == ["a"]
    } else if closing_brackets.chars.has(c) {
      expect names_in("x [a{c} y") == ["a"]
    } else {
      expect names_in("x {c} y").is_empty()
    }
  }
}

test "in brackets, each character separates two names or is part of one" {
  set_time_limit(120s)
  for c in printable_characters().filter(c => not is_bracket(c)) {
    if c == '\u{3003}' {
      expect refusal_of("[a{c}b]") == refused(1, 6, :ditto_in_name)
    } else {
      expected: List<Text> = if separators.chars.has(c) { ["a", "b"] } else { ["a{c}b"] }
      expect names_in("[a{c}b]") == expected
    }
  }
}

test "every separator needs a name on both sides" {
  comma = each(separators.char_list())
  inside = each("{comma}a", "a{comma}", "a{comma} {comma}b")
  expect refusal_of("[{inside}]") is some(Refusal { problem: :missing_resource_name, .. })
}

test "a slip in the brackets is refused, whatever their kind" {
  open = each(opening_brackets.char_list())
  close = each(closing_brackets.char_list())
  inside = 4 + unicode.char_width(open)
  expect refusal_of("Go {open}hand") == refused(1, 4, :unpaired_bracket)
  expect refusal_of("Go {open}a [b{close}") == refused(1, 4, :unpaired_bracket)
  expect refusal_of("Go [a {open}b{close}") == refused(1, 4, :unpaired_bracket)
  expect refusal_of("Go hand{close}") == refused(1, 8, :unpaired_bracket)
  expect refusal_of("Go {open}{close}") == refused(1, inside, :missing_resource_name)
  expect refusal_of("Go {open}a, ,b{close}") == refused(1, inside + 3, :missing_resource_name)
}

// Returns every text of up to `longest` of these characters.
fn texts_from(alphabet: Str, longest: Int) -> List<Text> {
  if longest == 0 { return [""] }
  var texts: List<Text> = [""]
  for rest in texts_from(alphabet, longest - 1) {
    for c in alphabet.chars { texts.push("{c}{rest}") }
  }

  texts
}

fn is_a_to_z(c: Char) -> Bool { c is 'A'..='Z' | 'a'..='z' | 'Ａ'..='Ｚ' | 'ａ'..='ｚ' }

test "only a number that's alone in its brackets, or has a comment, takes in the letters before them" {
  set_time_limit(120s)
  for before in texts_from("Dｏ治1 \u{301}\u{200b}", 3) {
    (_, run) = unicode.split_suffix_where(before, c => is_a_to_z(c) or c == '\u{200b}')
    (_, letters) = unicode.split_prefix_where(run, c => c == '\u{200b}')
    for inside in texts_from("1２ a.,:", 3) {
      parts = inside.split(',').map(part => part.trim())
      number = inside.cut(':').0.trim()
      label = "{before}[{inside}]"
      if letters != "" and number != "" and number.chars.all(c => c is '1' | '２' | ' ') {
        expect names_in("{label} [{letters} {number}] [{number}]")
          == ["{letters}[{inside}]", number]
      } else if parts.has("") {
        expect refusal_of(label) is some(Refusal { problem: :missing_resource_name, .. })
      } else {
        expect names_in(label) == Set.of(parts.map(part => "{part}")).keys()
      }
    }
  }
}

test "of all characters, only A to Z join the number after them" {
  set_time_limit(120s)
  for c in printable_characters() {
    // A few signs make one character of themselves and whatever follows.
    hides_bracket = unicode.grapheme_count("{c}[") == 1
    if hides_bracket or is_bracket(c) { continue }
    expect names_in("x {c}[1]") == [if is_a_to_z(c) { "{c}[1]" } else { "1" }]
  }
}

test "letters and their number are one name in any brackets, shown as they were typed" {
  open = each(opening_brackets.char_list())
  close = each(closing_brackets.char_list())
  number = each("12", "１２", "\u{3000}1 2 ", "⑫", "1\u{200b}2")
  name = "ｄO{open}{number}{close}"
  expect names_in("No.{name}=ON [do 12] DO[12]") == [name]
  expect names_in("[DO 12] {name}") == ["DO 12"]
  expect names_in("{name}[3]R[4]") == [name, "3", "R[4]"]
}

// Expects two of these names to be one resource exactly when they have the same meaning.
fn expect_matched_by(names: [Text], meaning_of: fn(Str) -> Text) {
  var known = Resources(), first_by_meaning = Map<Text, Text>()
  for name in names {
    first = first_by_meaning.get_or_insert(meaning_of(name), name.trim())
    claimed = known.claimed_in(grid.cells("[{name}]", 1))
    expect claimed.named.map(id => known.names[id]) == [first]
  }
}

// Writes a name with no spaces, and with each number as its value, unless it's a fraction.
fn by_value(name: Str) -> Text {
  runs = name.replace(" ", "").bytes.chunks_by(byte => byte.is_digit()).map(run => run.utf8_lossy())
  var written = ""
  for at, run in runs {
    is_fraction = at >= 2 and runs[at - 1] == "."
    written.add(
      if run.parse_digits(10) is some(value) and not is_fraction { "{value}" } else { run }
    )
  }

  written
}

test "numbers in names match by their value, and fractions by their digits" {
  set_time_limit(120s)
  expect_matched_by(texts_from("01.a- ", 6).filter(name => not name.is_blank()), by_value)
}

test "dashes after katakana don't count, and the zeros after them still lead a number" {
  set_time_limit(120s)
  expect_matched_by(texts_from("ドaー01 ", 6).filter(name => not name.is_blank()), name => {
    var written = by_value(name)
    while written.contains("ドー") { written = written.replace("ドー", "ド") }
    written
  })
}

test "zeros and decimal points are the same however they're typed" {
  zero = each("0", "０", "⓪", "0\u{3000}", "0\u{200b}")
  point = each(".", "．", " . ")
  digit = each(1..=9)
  expect names_in("[治具{digit}, 治具{zero}{digit}]") == ["治具{digit}"]
  expect names_in("[DO {digit}] DO[{zero}{digit}]") == ["DO {digit}"]
  expect names_in("[DO 0, DO] DO[{zero}{zero}]") == ["DO 0", "DO"]
  expect names_in("[No.{digit}, No{point}{zero}{digit}]") == ["No.{digit}"]
  expect names_in("[{digit}.05, {zero}{digit}{point}{zero}5]") == ["{digit}.05"]
}

test "a number in a name can be of any length" {
  long = "9".repeat(40)
  expect names_in("[{long}1, 00{long}1, {long}2]") == ["{long}1", "{long}2"]
}

fn visible_characters() -> List<Char> {
  printable_characters().filter(c => c != ' ' and not unicode.is_default_ignorable(c))
}

test "no visible character can be left out of a name" {
  set_time_limit(120s)
  (before, after) = each(("1", "1"), ("", "x"), ("x", ""))
  without = key_of("{before}{after}")
  expect visible_characters().filter(c => key_of("{before}{c}{after}") == without) == []
}

test "of all characters, only katakana letters make a dash after them not count" {
  set_time_limit(120s)
  for c in visible_characters() {
    // This takes in half-width letters, and signs such as ㌢ and ㌍ that stand for whole words.
    ends_in_katakana = unicode.nfkc("{c}").trim_suffix("ー").chars.last() is some('ァ'..='ヺ')
    expect (key_of("x{c}-x") == key_of("x{c}x")) == ends_in_katakana
  }
}

test "a voicing mark goes with its katakana letter, on either side of a dash" {
  mark = each("\u{309a}", "゜", "ﾟ")
  expect names_in("[パ, ハ{mark}ー, ハー{mark}, ハー{mark}ー, ハ]") == ["パ", "ハ"]
  expect names_in("[カ{mark}, カ{mark}ー, は{mark}, は{mark}ー]").size == 3
}

const other_dashes_and_tildes = "‐‒–—―−ー─〜"

test "no two characters match, apart from their case, their form and the kind of dash or tilde" {
  set_time_limit(120s)
  var first_by_key = Map<Text, Char>()
  for c in visible_characters() {
    name = "{c}"
    is_plain = unicode.nfkc(unicode.fold_full(name)) == name
    if is_plain and not other_dashes_and_tildes.chars.has(c) {
      expect first_by_key.get_or_insert(key_of(name), c) == c
    }
  }
}

fn has_ditto(label: Str) -> Bool {
  var known = Resources()
  known.claimed_in(grid.cells(label, 1)).has_ditto
}

test "a ditto is matched like any name, and isn't a resource" {
  open = each(opening_brackets.char_list())
  close = each(closing_brackets.char_list())
  mark = each(
    "\u{3003}",
    "同上",
    `"`,
    "\u{ff02}",
    " 同\u{3000}上 ",
    "同㊤",
    "\u{200b}\u{3003}",
    "”",
    "“",
    "\u{2033}",
    "′′",
  )
  alone = "DO{open}{mark}{close}"
  expect has_ditto(alone) and names_in(alone).is_empty()

  among_others = "{open}a・{mark}、b{close} [{mark}] [c]"
  expect has_ditto(among_others) and names_in(among_others) == ["a", "b", "c"]
}

test "a ditto is a whole name, in brackets that claim" {
  name = each(`pin 1/4"`, `"a"`, `""`, "pin 1/4”", "“a”", "\u{2033}\u{2033}", "′", "同", "''", "々")
  label = "\u{3003} 同上 \" (\u{3003}) 『同上』, [{name}] \u{3003}"
  expect not has_ditto(label) and names_in(label) == [name]
}

test "of all characters, only six are a ditto by themselves" {
  set_time_limit(120s)
  expect visible_characters().filter(c => is_ditto(key_of("{c}")))
    == ['"', '“', '”', '\u{2033}', '\u{3003}', '\u{ff02}']
}

// The refusal points just past `start`, at what ends its last name.
fn is_refused_for_a_ditto(start: Str, rest: Str) -> Bool {
  refusal_of("{start}{rest}") is some(reason)
    and reason.place.column == 1 + unicode.display_width(start)
    and reason.problem.message().ends_with("set the ditto apart with a comma")
}

test "every short name is a ditto, is refused for holding one, or is a resource" {
  set_time_limit(120s)
  for name in texts_from("\u{3003}同上㊤\"”\u{2033}。 \u{200b}", 4) {
    letters = name.replace(" ", "").replace("\u{200b}", "").replace("㊤", "上")
    label = "[{name}]"
    if letters is "\u{3003}" | "同上" | "\"" | "”" | "\u{2033}" {
      expect has_ditto(label) and names_in(label).is_empty()
    } else if letters.contains("\u{3003}") or letters.contains("同上") {
      expect is_refused_for_a_ditto("[{name}", "]")
    } else if letters != "" {
      expect not has_ditto(label) and names_in(label) == [name.trim()]
    }
  }
}

test "a name that holds a ditto is refused when it ends, just as a blank one is" {
  ending = each((closing_brackets + separators).char_list())
  expect is_refused_for_a_ditto("[a, \u{3003} b", "{ending},] [")
  expect refusal_of("[,\u{3003} b{ending}") == refused(1, 2, :missing_resource_name)
  expect refusal_of("[\u{3003} b[{ending}") == refused(1, 1, :unpaired_bracket)
}

test "in a longer name, each kind of quote is a different character" {
  expect names_in("[1/4\", 1/4”, 1/4“, 1/4\u{2033}]").size == 4
}

test "whatever a signal's comment says, the label claims what it would without it" {
  set_time_limit(120s)
  (open, colon, close) = each(("[", ":", "]"), ("「", "：", "】"), ("［", " : ", "｣"))
  for comment in texts_from("a2 ,・:\u{3003}\"同上", 4) {
    signal = "DO{open}01{colon}{comment}{close}"
    label = "[b, c] {signal} [do 1, d] DO[1:other] DI[1:{comment}]"
    expect names_in(label) == ["b", "c", signal, "d", "DI[1:{comment}]"] and not has_ditto(label)
  }
}

test "of all characters, only a colon in either width begins a comment" {
  set_time_limit(120s)
  begin_one = visible_characters()
    .filter(c => refusal_of("DO[1{c}x]") is none and names_in("DO[1] DO[1{c}x]") == ["DO[1]"])
  expect begin_one == [':', '：']
}

test "any other colon is part of a name" {
  expect names_in("DO [1:a,b] DO[2,3:c,d] DO[e:4,f] DO[:g] [a:b]")
    == ["1:a", "b", "2", "3:c", "d", "e:4", "f", ":g", "a:b"]
  expect names_in("DO[1][2:a,b] [c,DO 1:d] [e]1:f") == ["DO[1]", "2:a", "b", "c", "DO 1:d", "e"]
  expect is_refused_for_a_ditto("DO [1:\u{3003}", "]")
}

test "brackets don't nest in a comment, and still need their partners" {
  expect refusal_of(each("DO[1:a[b]]", "DO[1:「a」]", "DO[1:a", "DO[1:a,,\u{3003}b,"))
    == refused(1, 3, :unpaired_bracket)
  expect refusal_of("DO[1:a]b]") == refused(1, 9, :unpaired_bracket)
}
