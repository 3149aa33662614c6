import ./helpers { refusal_from, refused }

fn names_in(label: Str) -> List<Text> {
  var known = Resources()
  claimed = known.claimed_in(grid.cells(label, 1))
  claimed.map(id => known.names[id])
}

fn refusal_of(label: Str) -> Refusal? {
  refusal_from(() => { _ = names_in(label) })
}

test "a label claims what's in its brackets" {
  expect names_in("Wait, then go (slowly)").is_empty()
  expect names_in("Drill [ gripper A,fixture 1 ] slowly, [tool]")
    == ["gripper A", "fixture 1", "tool"]
  expect names_in("穴あけ［ハンド、治具１，治具２］【台】") == ["ハンド", "治具１", "治具２", "台"]
}

test "case, width and spaces don't make a different resource" {
  expect names_in("[Gripper A, grippera, ＧＲＩＰＰＥＲ\u{3000}Ａ, grip\u{200b}per a]")
    == ["Gripper A"]
  expect names_in("[グリッパー1, ｸﾞﾘｯﾊﾟｰ１, ク\u{3099}リッパー①]") == ["グリッパー1"]
  expect names_in("[jig 1-1, jig 11, バンド, ハンド]").size == 4
}

test "a hyphen or a voicing mark is the same, whichever way it was typed" {
  expect names_in("[JIG-1, ＪＩＧ－１, ＪＩＧ−１, JIGー1]") == ["JIG-1"]
  expect names_in("[グリッパ, ク゛リッハ゜]") == ["グリッパ"]
}

// Each row has the ways to type one letter, with commas between them.
table Letter | spellings: Str {
  a          | "a,A,ａ,Ａ"
  one        | "1,１,①"
  hyphen     | "-,－,−,ー,ｰ,‐,‑,–,—,―,─"
  tilde      | "~,～,〜"
  ku         | "ク,ｸ"
  gu         | "グ,ｸﾞ,ク\u{3099},ク゛,クﾞ,ｸ ﾞ,ク\u{200b}\u{3099}"
  ha         | "ハ,ﾊ"
  pa         | "パ,ﾊﾟ,ハ゜"
}

table Filler | text: Str {
  nothing    | ""
  space      | " "
  full_width | "\u{3000}"
  zero_width | "\u{200b}"
}

data Key { letter: Letter, spelling: u8, filler: Filler }
type Keys = List<Key> where it.size > 0

fn typed(keys: [Key]) -> Text {
  keys
    .map(key => {
      spellings = key.letter.spellings.split(',').list()
      "{spellings[Int(key.spelling) % spellings.size]}{key.filler.text}"
    })
    .join("")
}

test "names are one resource exactly when they have the same letters" (one: Keys, other: Keys) {
  plain = typed(one.map(key => Key { letter: key.letter, spelling: 0, filler: :nothing }))
  expect names_in("[{plain},{typed(one)}]") == [plain]

  are_same = one.map(key => key.letter) == other.map(key => key.letter)
  expect names_in("[{typed(one)},{typed(other)}]").size == if are_same { 1 } else { 2 }
}

test "a slip in the brackets is refused" {
  expect refusal_of("Go [hand") == refused(1, 4, :unpaired_bracket)
  expect refusal_of("Go [a [b]") == refused(1, 4, :unpaired_bracket)
  expect refusal_of("Go hand]") == refused(1, 8, :unpaired_bracket)
  expect refusal_of("Go []") == refused(1, 5, :missing_resource_name)
  expect refusal_of("Go [a, ,b]") == refused(1, 8, :missing_resource_name)
}
