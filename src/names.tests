import ./brackets
import ./grid
import ./resources { Resources }
import ./testing/labels { names_in, texts_from, visible_characters }

test "case, width and spaces don't make a different resource" {
  expect names_in("[Gripper A, grippera, ＧＲＩＰＰＥＲ\u{3000}Ａ, grip\u{200b}per a]")
    == ["Gripper A"]
  expect names_in("[グリッパー1, ｸﾞﾘｯﾊﾟｰ１, ク\u{3099}リッパー①]") == ["グリッパー1"]
  expect names_in("[jig 1-1, jig 11, バンド, ハンド]").size == 4
}

test "a hyphen or a voicing mark is the same, whichever way it was typed" {
  expect names_in("[JIG-1, ＪＩＧ－１, ＪＩＧ−１, JIGー1]") == ["JIG-1"]
  expect names_in("[グリッパ, ク゛リッハ゜]") == ["グリッパ"]
}

// Each row has the ways to type one letter, with commas between them.
table Letter | spellings: Str {
  a          | "a,A,ａ,Ａ"
  one        | "1,１,①"
  hyphen     | "-,－,−,ー,ｰ,‐,‑,–,—,―,─"
  tilde      | "~,～,〜"
  ku         | "ク,ｸ"
  gu         | "グ,ｸﾞ,ク\u{3099},ク゛,クﾞ,ｸ ﾞ,ク\u{200b}\u{3099}"
  ha         | "ハ,ﾊ"
  pa         | "パ,ﾊﾟ,ハ゜"
}

table Filler | text: Str {
  nothing    | ""
  space      | " "
  full_width | "\u{3000}"
  zero_width | "\u{200b}"
}

data Key { letter: Letter, spelling: u8, filler: Filler }
type Keys = List<Key> where it.size > 0

fn typed(keys: [Key]) -> Text {
  keys
    .map(key => {
      spellings = key.letter.spellings.split(',').list()
      "{spellings[Int(key.spelling) % spellings.size]}{key.filler.text}"
    })
    .join("")
}

// Returns the letters, without the hyphens that come straight after katakana.
fn letters_that_count(keys: [Key]) -> List<Letter> {
  var letters = List<Letter>()
  for key in keys {
    if key.letter is :hyphen and letters.last() is some(:ku | :gu | :ha | :pa) { continue }
    letters.push(key.letter)
  }

  letters
}

test "names are one resource exactly when the letters that count are the same" (
  one: Keys,
  other: Keys,
) {
  plain =
    typed(letters_that_count(one).map(letter => Key { letter, spelling: 0, filler: :nothing }))
  expect names_in("[{plain},{typed(one)}]") == [plain]

  are_same = letters_that_count(one) == letters_that_count(other)
  expect names_in("[{typed(one)},{typed(other)}]").size == if are_same { 1 } else { 2 }
}

test "no visible character can be left out of a name" {
  set_time_limit(120s)
  (before, after) = each(("1", "1"), ("", "x"), ("x", ""))
  without = key_of("{before}{after}")
  expect visible_characters().filter(c => key_of("{before}{c}{after}") == without) == []
}

const other_dashes_and_tildes = "‐‒–—―−ー─〜"

test "no two characters match, apart from their case, their form and the kind of dash or tilde" {
  set_time_limit(120s)
  var first_by_key = Map<Text, Char>()
  for c in visible_characters() {
    name = "{c}"
    is_plain = unicode.nfkc(unicode.fold_full(name)) == name
    if is_plain and not other_dashes_and_tildes.chars.has(c) {
      expect first_by_key.get_or_insert(key_of(name), c) == c
    }
  }
}

// Expects two of these names to be one resource exactly when they have the same meaning.
fn expect_matched_by(names: [Text], meaning_of: fn(Str) -> Text) {
  var known = Resources(), first_by_meaning = Map<Text, Text>()
  for name in names {
    first = first_by_meaning.get_or_insert(meaning_of(name), name.trim())
    claimed = brackets.claimed_in(grid.cells("[{name}]", 1), edit known)
    expect claimed.named.map(id => known.names[id]) == [first]
  }
}

// Writes a name with no spaces, and with each number as its value, unless it's a fraction.
fn by_value(name: Str) -> Text {
  runs = name.replace(" ", "").bytes.chunks_by(byte => byte.is_digit()).map(run => run.utf8_lossy())
  var written = ""
  for at, run in runs {
    is_fraction = at >= 2 and runs[at - 1] == "."
    written.add(
      if run.parse_digits(10) is some(value) and not is_fraction { "{value}" } else { run }
    )
  }

  written
}

test "numbers in names match by their value, and fractions by their digits" {
  set_time_limit(120s)
  expect_matched_by(texts_from("01.a- ", 6).filter(name => not name.is_blank()), by_value)
}

test "zeros and decimal points are the same however they're typed" {
  zero = each("0", "０", "⓪", "0\u{3000}", "0\u{200b}")
  point = each(".", "．", " . ")
  digit = each(1..=9)
  expect names_in("[治具{digit}, 治具{zero}{digit}]") == ["治具{digit}"]
  expect names_in("[DO {digit}] DO[{zero}{digit}]") == ["DO {digit}"]
  expect names_in("[DO 0, DO] DO[{zero}{zero}]") == ["DO 0", "DO"]
  expect names_in("[No.{digit}, No{point}{zero}{digit}]") == ["No.{digit}"]
  expect names_in("[{digit}.05, {zero}{digit}{point}{zero}5]") == ["{digit}.05"]
}

test "a number in a name can be of any length" {
  long = "9".repeat(40)
  expect names_in("[{long}1, 00{long}1, {long}2]") == ["{long}1", "{long}2"]
}

test "dashes after katakana don't count, and the zeros after them still lead a number" {
  set_time_limit(120s)
  expect_matched_by(texts_from("ドaー01 ", 6).filter(name => not name.is_blank()), name => {
    var written = by_value(name)
    while written.contains("ドー") { written = written.replace("ドー", "ド") }
    written
  })
}

test "of all characters, only katakana letters make a dash after them not count" {
  set_time_limit(120s)
  for c in visible_characters() {
    // This takes in half-width letters, and signs such as ㌢ and ㌍ that stand for whole words.
    ends_in_katakana = unicode.nfkc("{c}").trim_suffix("ー").chars.last() is some('ァ'..='ヺ')
    expect (key_of("x{c}-x") == key_of("x{c}x")) == ends_in_katakana
  }
}

test "a voicing mark goes with its katakana letter, on either side of a dash" {
  mark = each("\u{309a}", "゜", "ﾟ")
  expect names_in("[パ, ハ{mark}ー, ハー{mark}, ハー{mark}ー, ハ]") == ["パ", "ハ"]
  expect names_in("[カ{mark}, カ{mark}ー, は{mark}, は{mark}ー]").size == 3
}

test "of all characters, only six are a ditto by themselves" {
  set_time_limit(120s)
  expect visible_characters().filter(c => is_ditto(key_of("{c}")))
    == ['"', '“', '”', '\u{2033}', '\u{3003}', '\u{ff02}']
}

test "in a longer name, each kind of quote is a different character" {
  expect names_in("[1/4\", 1/4”, 1/4“, 1/4\u{2033}]").size == 4
}
