// These tests run the real main on a simulated machine.
import tasks
import unicode
import server/scenarios { CommandResult, run_command, start_command, write_file }
import ./sketch { Pen }
import ./whole_charts

const weld: [u8] = embed "../examples/weld.txt"
const drill: [u8] = embed "../examples/drill.txt"
const retry: [u8] = embed "../examples/retry.txt"

fn with_tool(scene: fn()) {
  scenarios.run(main, autostart: false, () => {
    write_file("drill.txt", drill)
    scene()
  })
}

test "a chart's outline is printed, from a file or standard input" with scenarios {
  expected = """
    1 Wait for a part
    parallel (lines 4-14)
      branch 1
        2 Load it [gripper A]
        3 Clamp it [fixture 1]
      branch 2
        4 Fetch the drill [gripper B]
        choice (lines 8-12)
          option 1
            5 Fit 6 mm [gripper B]
          option 2
            6 Fit 8 mm [gripper B]
    7 Drill [fixture 1, gripper B]

    No steps compete.

    """
  with_tool(() => {
    expect run_command("drill.txt") == CommandResult { stdout: expected }
    expect run_command("", input: drill) == CommandResult { stdout: expected }
    expect run_command("-", input: drill) == CommandResult { stdout: expected }
  })
}

test "competing steps follow the outline, and exit with 1" with scenarios {
  expected = """
    1 ワーク投入
    parallel (lines 4-12)
      branch 1
        2 搬送［ハンド］
        3 クランプ［治具１］
      branch 2
        choice (lines 6-10)
          option 1
            4 清掃［治具1］
          option 2
            5 検査［治具1、カメラ］
    6 溶接［治具１］

    Competing steps:
      治具1: step 3 (line 9) and step 4 (line 8)
      治具1: step 3 (line 9) and step 5 (line 8)

    """
  with_tool(() => {
    expect run_command("", input: weld) == CommandResult { exit_code: 1, stdout: expected }
  })
}

// Draws steps 2 and 3 with these labels, between two bars of this stroke.
fn side_by_side(stroke: Str, left: Str, right: Str) -> Text {
  gap = unicode.display_width(left) + 4
  (bar, lines) = ("+{stroke.repeat(gap)}+", "|{" ".repeat(gap)}|")
  "1 start\n|\n{bar}\n{lines}\n2 {left}   3 {right}\n{lines}\n{bar}\n|\n4 end\n"
}

// Expects the whole report on two parallel steps, which compete for just these names.
fn expect_competition(left: Str, right: Str, names: [Str]) {
  outline =
    "1 start\nparallel (lines 3-7)\n  branch 1\n    2 {left}\n  branch 2\n    3 {right}\n4 end\n"
  pairs = names.map(name => "  {name}: step 2 (line 5) and step 3 (line 5)\n").join("")
  expected = if names.is_empty() {
    CommandResult { stdout: "{outline}\nNo steps compete.\n" }
  } else {
    CommandResult { exit_code: 1, stdout: "{outline}\nCompeting steps:\n{pairs}" }
  }

  expect run_command("", input: side_by_side("=", left, right)) == expected
}

test "corner brackets claim, and need their partners" with scenarios {
  with_tool(() => {
    expect_competition("クランプ「治具1」『完了』", "清掃｢治具１｣『完了』", ["治具1"])

    run = run_command("", input: "1 Clamp 「jig 1\n|\n2 end\n")
    expect run.exit_code == 3 and run.stdout.is_empty() and run.stderr.starts_with("-:1:9: ")
  })
}

test "a number in brackets goes with the letters before it" with scenarios {
  with_tool(() => {
    expect_competition("DO[1]=ON", "J P[1] 100% FINE", [])
    expect_competition("Clamp JIG[1] Load[hand] at [2]", "Clean [jig 1, hand] 治具[2]", [
      "JIG[1]", "hand", "2",
    ])
  })
}

test "a signal's comment isn't part of its name, and claims nothing" with scenarios {
  with_tool(() => {
    expect_competition(
      "DO[1:Clamp] RO[2:Open, \u{3003}] GO[3:] AO [4:Air]",
      "DO[01] DI[1:Clamp] [ro 2, open] go［３：段］ AO[4]",
      ["DO[1:Clamp]", "RO[2:Open, \u{3003}]", "GO[3:]"],
    )
    expect_competition("DO[1:Clamp]", "DI[1:Clamp]", [])
  })
}

test "a middle dot separates names, and a slash doesn't" with scenarios {
  with_tool(() => {
    expect_competition("検査[治具1・カメラ] [a/b]", "清掃[治具1･台] [a]", ["治具1"])
  })
}

test "zeros at the front of a number don't make a different resource" with scenarios {
  with_tool(() => {
    expect_competition(
      "Fit [jig 01, No.01, pin 1.05, cam 00]",
      "Wipe [jig 1, no.1, pin 1.5, cam]",
      ["jig 01", "No.01"],
    )
  })
}

test "a dash after a katakana letter doesn't make a different resource" with scenarios {
  with_tool(() => {
    expect_competition(
      "把持 [グリッパー・センサユニット・ハンド-01・JIG-1]",
      "清掃 [ｸﾞﾘｯﾊﾟ・センサーユニット・ハンド1・JIG1]",
      ["グリッパー", "センサユニット", "ハンド-01"],
    )
    expect_competition("[ビル, コンベヤ]", "[ビール, コンベア]", ["ビル"])
  })
}

test "names that differ in a digit or a punctuation mark don't compete" with scenarios {
  with_tool(() => {
    expect_competition("Fit [jig 1.1, arm 10, a_b]", "Wipe [jig 11, arm 1, ab]", [])
  })
}

test "the options of a choice don't compete, however they spell a name" with scenarios {
  expected = """
    1 start
    choice (lines 3-7)
      option 1
        2 クランプ「治具01」
      option 2
        3 清掃[治具1・カメラ]
    4 end

    No steps compete.

    """
  with_tool(() => {
    chart = side_by_side("-", "クランプ「治具01」", "清掃[治具1・カメラ]")
    expect run_command("", input: chart) == CommandResult { stdout: expected }
  })
}

test "a generated chart gets exactly the report that it should" (seed: u64, pen: Pen)
    with scenarios {
  (drawn, outline) = whole_charts.deeper_chart(seed, pen)
  competing = whole_charts.competing_steps(drawn)
  verdict = if competing.is_empty() { "No steps compete." } else { "Competing steps:" }
  lines = outline + ["", verdict] + competing.map(line => "  {line}")
  expected = CommandResult {
    exit_code: if competing.is_empty() { 0 } else { 1 },
    stdout: lines.join("\n") + "\n",
  }

  with_tool(() => {
    expect run_command("", input: drawn.picture(pen)) == expected
  })
}

test "a chart that's lined up in a Japanese font needs --wide" with scenarios {
  picture = "1\n│\n├────┐\n│        │\n2 A→B    3\n│        │\n├────┘\n│\n4"
  with_tool(() => {
    expect run_command("", input: picture).exit_code == 3
    run = run_command("--wide", input: picture)
    expect run.exit_code == 0 and run.stdout.contains("    2 A→B\n  option 2\n    3\n")
  })
}

test "a refused chart gets a location and no outline" with scenarios {
  expected = """
    bad.txt:7:3: this double bar would wait forever, since the choice at line 3, column 1 runs only one branch
      ===
      ^

    """
  with_tool(() => {
    write_file("bad.txt", "1\n|\n-----\n  | |\n  | 2\n  | |\n  ===\n  |\n  3\n")
    expect run_command("bad.txt") == CommandResult { exit_code: 3, stderr: expected }
    expect run_command("")
      == CommandResult { exit_code: 3, stderr: "-:1:1: the chart has no steps\n" }
  })
}

test "the pointer is under a bad byte, even after a tab or a control character" with scenarios {
  unprintable = each("\t", "\u{1b}", "\u{202e}")
  with_tool(() => {
    run = run_command("", input: concat(["#{unprintable}a", [0x8e]]))
    expect run.stderr.starts_with("-:1:4: this isn't UTF-8")
    expect run.stderr.ends_with("\n#\u{fffd}a\u{fffd}\n   ^\n")
  })
}

test "a chart can't send commands to the terminal" with scenarios {
  with_tool(() => {
    run = run_command("", input: "1 Go\u{1b}[8m")
    expect run.exit_code == 3 and run.stderr.starts_with("-:1:5: ") and not run.stderr.has(0x1b)
  })
}

test "a missing file or a wrong option exits with 2" with scenarios {
  with_tool(() => {
    expect run_command("x")
      == CommandResult { exit_code: 2, stderr: "stepchart: \"x\": no such file or folder\n" }
    expect run_command("--nonsense").exit_code == 2
    expect run_command("--help").stdout.contains("usage")
  })
}

test "a reader that goes away ends the tool with 141" with scenarios {
  with_tool(() => {
    process = start_command("drill.txt")
    process.close_output()
    expect process.wait_for_exit(1m) == 141
  })
}

test "a damaged chart is outlined or refused, and never crashes" (position: u16, new_byte: u8?)
    with scenarios {
  chart = each(drill, retry)
  var input = copy chart
  index = Int(position) % input.size
  if new_byte is some(byte) { input[index] = byte } else { input.truncate(index) }
  with_tool(() => {
    run = run_command("", input: input)
    expect run.stdout.is_empty() == (run.exit_code == 3)
    expect run.stderr.is_empty() == (run.exit_code != 3)
  })
}

test "options that leave are listed with those that stay, in full-width characters too"
    with scenarios {
  chart = """
    １ 検査
    ｜
    ＋－－－－－＋－－－－－＋－－－－－＋
    ｜          ｜          ｜          ｜
    ２ 警報     ３ 良品     ４ 手直し   ＞０５
    ｜          ｜          ｜
    →終了       ＋－－－－－＋
                ｜
                ５ 搬出 →1

    """
  expected = """
    1 検査
    choice (lines 3-7)
      option 1
        2 警報
        stop
      option 2
        3 良品
      option 3
        4 手直し
      option 4
        go to 5
    5 搬出 →1

    No steps compete.

    """
  with_tool(() => {
    expect run_command("", input: chart) == CommandResult { stdout: expected }
  })
}

test "a retry and an alarm may be drawn below the last step" with scenarios {
  chart = """
    01 Pick [hand]
    |
    2 Check the grip
    |
    +---------------+
    |               |
    3 Place [hand]  5 Open [hand]
    |               |
    4 Home          +-------+
                    |       |
                    > 1     6 Alarm
                            |
                            >end

    """
  expected = """
    01 Pick [hand]
    2 Check the grip
    choice (line 5)
      option 1
        continue
      option 2
        5 Open [hand]
        choice (line 9)
          option 1
            go to 01
          option 2
            6 Alarm
            stop
    3 Place [hand]
    4 Home

    No steps compete.

    """
  with_tool(() => {
    expect run_command("", input: chart) == CommandResult { stdout: expected }
  })
}

test "options that rejoin each other and then leave are one option" with scenarios {
  chart = """
    1 Inspect
    |
    +---------+----------------+
    |         |                |
    2 Pack    3 Scrap [hand]   4 Set aside [hand]
              |                |
              +----------------+
              |
              5 Log it
              |
              > END

    """
  expected = """
    1 Inspect
    choice (line 3)
      option 1
        continue
      option 2
        choice (lines 3-7)
          option 1
            3 Scrap [hand]
          option 2
            4 Set aside [hand]
        5 Log it
        stop
    2 Pack

    No steps compete.

    """
  with_tool(() => {
    expect run_command("", input: chart) == CommandResult { stdout: expected }
  })
}

test "steps in a retry compete like any others, and a loop lists them once" with scenarios {
  chart = """
    1 Start
    |
    +===============+
    |               |
    2 Clamp [jig]   3 Pick [hand]
    |               |
    |               +-----+
    |               |     |
    |               |     4 Reseat [hand, jig]
    |               |     |
    |               |     > 3
    |               |
    +===============+
    |
    +--------+
    |        |
    5 Weld   > 1

    """
  expected = """
    1 Start
    parallel (lines 3-13)
      branch 1
        2 Clamp [jig]
      branch 2
        3 Pick [hand]
        choice (line 7)
          option 1
            continue
          option 2
            4 Reseat [hand, jig]
            go to 3
    choice (line 15)
      option 1
        continue
      option 2
        go to 1
    5 Weld

    Competing steps:
      jig: step 2 (line 5) and step 4 (line 9)

    """
  with_tool(() => {
    expect run_command("", input: chart) == CommandResult { exit_code: 1, stdout: expected }
  })
}

fn expect_refusal(chart: Str, first_line: Str) {
  run = run_command("", input: chart)
  expect run.exit_code == 3 and run.stdout.is_empty()
  expect run.stderr.lines()[0] == first_line
}

test "an alarm with no stop is named, when the last step is refused for it" with scenarios {
  chart = """
    1 Pick [hand]
    |
    2 Check the grip
    |
    +---------------+
    |               |
    3 Place [hand]  5 Open [hand]
    |               |
    4 Home          +-------+
                    |       |
                    > 1     6 Alarm

    """
  reason = "this branch of the bar at line 5, column 1 ends without rejoining the others"
  advice = "the step at line 11, column 25 has no line below it either, and an alarm needs > END"
  with_tool(() => expect_refusal(chart, "-:9:1: {reason}; {advice}"))
}

const use_a_jump = "to share a step between options, use a jump"

test "a last step that's refused for a shared alarm gets advice to use a jump" with scenarios {
  chart = """
    1 Check the part
    |
    +-------------------+
    |                   |
    2 Check the grip    |
    |                   |
    +---------+         |
    |         |         |
    3 Place   +---------+
              |
              9 Alarm
              |
              > END

    """
  reason = "this branch of the bar at line 7, column 1 ends without rejoining the others"
  with_tool(() => expect_refusal(chart, "-:9:1: {reason}; {use_a_jump}"))
}

test "a bar that joins two checks to one alarm gets advice to use a jump" with scenarios {
  chart = """
    1 Check the part
    |
    +-------------------+
    |                   |
    2 Check the grip    |
    |                   |
    +---------+         |
    |         |         |
    |         +---------+
    |         |
    3 Place   9 Alarm
              |
              > END

    """
  reason = "this bar joins a branch of the bar at line 7, column 1 to an outside line, "
    + "before those branches have all rejoined"
  with_tool(() => expect_refusal(chart, "-:9:11: {reason}; {use_a_jump}"))
}

test "a jump out of a parallel branch is refused" with scenarios {
  chart = """
    1 Start
    |
    +=========+
    |         |
    2 Clamp   3 Pick
    |         |
    |         +-----+
    |         |     |
    |         |     > 1
    |         |
    +=========+
    |
    4 Weld

    """
  with_tool(
    () => expect_refusal(chart, "-:9:17: this jump goes into, out of or between parallel branches")
  )
}

test "a jump into a parallel branch is refused" with scenarios {
  chart = """
    1 Start
    |
    +=========+
    |         |
    2 Clamp   3 Pick
    |         |
    +=========+
    |
    +---------+
    |         |
    4 Weld    > 3

    """
  with_tool(
    () => expect_refusal(chart, "-:11:11: this jump goes into, out of or between parallel branches")
  )
}

test "a stop inside a parallel branch is refused" with scenarios {
  chart = """
    1 Start
    |
    +=========+
    |         |
    2 Clamp   3 Pick
    |         |
    |         +-----+
    |         |     |
    |         |     > END
    |         |
    +=========+
    |
    4 Weld

    """
  with_tool(
    () => expect_refusal(
      chart,
      "-:9:17: this stops the cycle inside a parallel branch, while others may be running",
    )
  )
}

test "a loop with no way out is refused at its first jump" with scenarios {
  chart = """
    1 Start
    |
    +---------+---------+
    |         |         |
    2 Done    3 Wait    4 Blow
              |         |
              > 4       > 3

    """
  with_tool(
    () => expect_refusal(
      chart,
      "-:7:11: after this jump, no choices could ever lead to the last step or to a stop",
    )
  )
}

test "a ditto carries a claim on from step to step, with other names beside it" with scenarios {
  chart = """
    1 Start
    |
    +==================+
    |                  |
    2 Clamp [Jig 1]    5 Blow [jig1]
    |                  |
    3 Drill ["]        6 Look [camera]
    |                  |
    4 Tap [", camera]  |
    |                  |
    +==================+
    |
    7 Done

    """
  expected = """
    1 Start
    parallel (lines 3-11)
      branch 1
        2 Clamp [Jig 1]
        3 Drill ["]
        4 Tap [", camera]
      branch 2
        5 Blow [jig1]
        6 Look [camera]
    7 Done

    Competing steps:
      Jig 1: step 2 (line 5) and step 5 (line 5)
      Jig 1: step 3 (line 7) and step 5 (line 5)
      Jig 1: step 4 (line 9) and step 5 (line 5)
      camera: step 4 (line 9) and step 6 (line 7)

    """
  with_tool(() => {
    expect run_command("", input: chart) == CommandResult { exit_code: 1, stdout: expected }
  })
}

test "the first step of each parallel branch can repeat the step above the split" with scenarios {
  chart = """
    1 把持 [ハンド・治具1]
    |
    +================+
    |                |
    2 搬送 【\u{3003}】    3 確認 「同上、治具１」
    |                |
    +================+
    |
    4 完了

    """
  expected = """
    1 把持 [ハンド・治具1]
    parallel (lines 3-7)
      branch 1
        2 搬送 【\u{3003}】
      branch 2
        3 確認 「同上、治具１」
    4 完了

    Competing steps:
      ハンド: step 2 (line 5) and step 3 (line 5)
      治具1: step 2 (line 5) and step 3 (line 5)

    """
  with_tool(() => {
    expect run_command("", input: chart) == CommandResult { exit_code: 1, stdout: expected }
  })
}

test "a ditto mark within a name or outside the brackets is plain text" with scenarios {
  chart = """
    1 Start
    |
    +================+
    |                |
    2 Grip [hand]    4 Fit [pin 1/4"]
    |                |
    3 Lift [\u{3003}]      5 Press [\u{3003}] "
    |                |
    +================+
    |
    6 Done \u{3003}

    """
  expected = """
    1 Start
    parallel (lines 3-9)
      branch 1
        2 Grip [hand]
        3 Lift [\u{3003}]
      branch 2
        4 Fit [pin 1/4"]
        5 Press [\u{3003}] "
    6 Done \u{3003}

    No steps compete.

    """
  with_tool(() => {
    expect run_command("", input: chart) == CommandResult { stdout: expected }
  })
}

test "a ditto repeats a step across a choice's split and a sideways bar" with scenarios {
  chart = """
    1 Start
    |
    +=========================+
    |                         |
    2 Grip [hand] DO[1]       6 Reset DO[01]
    |                         |
    +------------+            |
    |            |            |
    3 Turn [\u{ff02}]  +--+         |
    |               |         |
    |               4 Go ["]  |
    |               |         |
    +---------------+         |
    |                         |
    +=========================+
    |
    7 Done

    """
  expected = """
    1 Start
    parallel (lines 3-15)
      branch 1
        2 Grip [hand] DO[1]
        choice (lines 7-13)
          option 1
            3 Turn [\u{ff02}]
          option 2
            4 Go ["]
      branch 2
        6 Reset DO[01]
    7 Done

    Competing steps:
      DO[1]: step 2 (line 5) and step 6 (line 5)
      DO[1]: step 3 (line 9) and step 6 (line 5)
      DO[1]: step 4 (line 11) and step 6 (line 5)

    """
  with_tool(() => {
    expect run_command("", input: chart) == CommandResult { exit_code: 1, stdout: expected }
  })
}

const no_step_to_repeat = "this step's ditto has no one step to repeat; write the names out"

test "a ditto on the first step is refused" with scenarios {
  chart = """
    1 Grip [\u{3003}, hand]
    |
    2 Done

    """
  with_tool(() => expect_refusal(chart, "-:1:1: {no_step_to_repeat}"))
}

test "a ditto is refused where lines have just rejoined" with scenarios {
  chart = """
    1 Start
    |
    +---------------+
    |               |
    2 Grip [hand]   3 Suck [pad]
    |               |
    +---------------+
      |
      4 Lift [同上]

    """
  with_tool(() => expect_refusal(chart, "-:9:3: {no_step_to_repeat}"))
}

test "a ditto is refused after a step that claims nothing" with scenarios {
  chart = """
    1 Grip [hand]
    |
    2 Wait
    |
    3 Lift [\u{3003}]
    |
    4 Place [\u{3003}]

    """
  with_tool(
    () => expect_refusal(
      chart,
      "-:5:1: this step's ditto repeats the step at line 3, column 1, which claims nothing",
    )
  )
}

test "curly quotes and a double prime are dittos, but not in a longer name" with scenarios {
  chart = """
    1 Clamp [jig]
    |
    +======================+
    |                      |
    2 Blow [jig]           4 Look [”]
    |                      |
    3 Fit [pin 1/4"]       5 Probe [“, pin 1/4”]
    |                      |
    |                      6 Mark [\u{2033}]
    |                      |
    +======================+
    |
    7 Done

    """
  expected = """
    1 Clamp [jig]
    parallel (lines 3-11)
      branch 1
        2 Blow [jig]
        3 Fit [pin 1/4"]
      branch 2
        4 Look [”]
        5 Probe [“, pin 1/4”]
        6 Mark [\u{2033}]
    7 Done

    Competing steps:
      jig: step 2 (line 5) and step 4 (line 5)
      jig: step 2 (line 5) and step 5 (line 7)
      jig: step 2 (line 5) and step 6 (line 9)

    """
  with_tool(() => {
    expect run_command("", input: chart) == CommandResult { exit_code: 1, stdout: expected }
  })
}

test "a longer name that holds a ditto is refused where it ends" with scenarios {
  chart = """
    1 Clamp [jig]
    |
    +==============+
    |              |
    2 Blow [jig]   3 Look [\u{3003} camera]
    |              |
    +==============+
    |
    4 Done

    """
  reason = "the name before this holds a ditto; set the ditto apart with a comma"
  with_tool(() => {
    expect_refusal(chart, "-:5:33: {reason}")
    expect_refusal("1 把持 [治具]\n|\n2 確認 [同上。・カメラ]\n", "-:3:15: {reason}")
  })
}
