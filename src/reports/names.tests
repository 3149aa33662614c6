// Checks what the whole command prints about the names in a chart's labels.
import unicode
import server/scenarios
import ../testing/command { expect_refusal, expect_report }

// Draws steps 2 and 3 with these labels, between two bars of this stroke.
fn side_by_side(stroke: Str, left: Str, right: Str) -> Text {
  gap = unicode.display_width(left) + 4
  (bar, lines) = ("+{stroke.repeat(gap)}+", "|{" ".repeat(gap)}|")
  "1 start\n|\n{bar}\n{lines}\n2 {left}   3 {right}\n{lines}\n{bar}\n|\n4 end\n"
}

// Expects the whole report on two parallel steps, which compete for just these names.
fn expect_competition(left: Str, right: Str, names: [Str]) {
  outline =
    "1 start\nparallel (lines 3-7)\n  branch 1\n    2 {left}\n  branch 2\n    3 {right}\n4 end\n"
  pairs = names.map(name => "  {name}: step 2 (line 5) and step 3 (line 5)\n").join("")
  chart = side_by_side("=", left, right)
  if names.is_empty() {
    expect_report(chart, "{outline}\nNo steps compete.\n")
  } else {
    expect_report(chart, "{outline}\nCompeting steps:\n{pairs}", exit_code: 1)
  }
}

test "corner brackets claim, and need their partners" with scenarios {
  expect_competition("クランプ「治具1」『完了』", "清掃｢治具１｣『完了』", ["治具1"])
  expect_refusal("1 Clamp 「jig 1\n|\n2 end\n", "-:1:9: this bracket has no partner in its label")
}

test "a number in brackets goes with the letters before it" with scenarios {
  expect_competition("DO[1]=ON", "J P[1] 100% FINE", [])
  expect_competition("Clamp JIG[1] Load[hand] at [2]", "Clean [jig 1, hand] 治具[2]", [
    "JIG[1]", "hand", "2",
  ])
}

test "a signal's comment isn't part of its name, and claims nothing" with scenarios {
  expect_competition(
    "DO[1:Clamp] RO[2:Open, \u{3003}] GO[3:] AO [4:Air]",
    "DO[01] DI[1:Clamp] [ro 2, open] go［３：段］ AO[4]",
    ["DO[1:Clamp]", "RO[2:Open, \u{3003}]", "GO[3:]"],
  )
  expect_competition("DO[1:Clamp]", "DI[1:Clamp]", [])
}

test "a middle dot separates names, and a slash doesn't" with scenarios {
  expect_competition("検査[治具1・カメラ] [a/b]", "清掃[治具1･台] [a]", ["治具1"])
}

test "zeros at the front of a number don't make a different resource" with scenarios {
  expect_competition("Fit [jig 01, No.01, pin 1.05, cam 00]", "Wipe [jig 1, no.1, pin 1.5, cam]", [
    "jig 01", "No.01",
  ])
}

test "a dash after a katakana letter doesn't make a different resource" with scenarios {
  expect_competition(
    "把持 [グリッパー・センサユニット・ハンド-01・JIG-1]",
    "清掃 [ｸﾞﾘｯﾊﾟ・センサーユニット・ハンド1・JIG1]",
    ["グリッパー", "センサユニット", "ハンド-01"],
  )
  expect_competition("[ビル, コンベヤ]", "[ビール, コンベア]", ["ビル"])
}

test "names that differ in a digit or a punctuation mark don't compete" with scenarios {
  expect_competition("Fit [jig 1.1, arm 10, a_b]", "Wipe [jig 11, arm 1, ab]", [])
}

test "the options of a choice don't compete, however they spell a name" with scenarios {
  expected = """
    1 start
    choice (lines 3-7)
      option 1
        2 クランプ「治具01」
      option 2
        3 清掃[治具1・カメラ]
    4 end

    No steps compete.

    """
  expect_report(side_by_side("-", "クランプ「治具01」", "清掃[治具1・カメラ]"), expected)
}
