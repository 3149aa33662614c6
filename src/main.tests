// Checks the command's arguments, streams and exit codes. Each feature's cases are in reports/.
import server/scenarios { CommandResult, run_command, start_command, write_file }
import ./testing/command { expect_report, with_tool }
import ./testing/model
import ./testing/random_charts
import ./testing/sketch { Pen }

const weld: [u8] = embed "../examples/weld.txt"
const drill: [u8] = embed "../examples/drill.txt"
const retry: [u8] = embed "../examples/retry.txt"

test "a chart's outline is printed, from a file or standard input" with scenarios {
  expected = """
    1 Wait for a part
    parallel (lines 4-14)
      branch 1
        2 Load it [gripper A]
        3 Clamp it [fixture 1]
      branch 2
        4 Fetch the drill [gripper B]
        choice (lines 8-12)
          option 1
            5 Fit 6 mm [gripper B]
          option 2
            6 Fit 8 mm [gripper B]
    7 Drill [fixture 1, gripper B]

    No steps compete.

    """
  with_tool(() => {
    write_file("drill.txt", drill)
    expect run_command("drill.txt") == CommandResult { stdout: expected }
    expect run_command("", input: drill) == CommandResult { stdout: expected }
    expect run_command("-", input: drill) == CommandResult { stdout: expected }
  })
}

test "competing steps follow the outline, and exit with 1" with scenarios {
  expected = """
    1 ワーク投入
    parallel (lines 4-12)
      branch 1
        2 搬送［ハンド］
        3 クランプ［治具１］
      branch 2
        choice (lines 6-10)
          option 1
            4 清掃［治具1］
          option 2
            5 検査［治具1、カメラ］
    6 溶接［治具１］

    Competing steps:
      治具1: step 3 (line 9) and step 4 (line 8)
      治具1: step 3 (line 9) and step 5 (line 8)

    """
  expect_report(weld, expected, exit_code: 1)
}

test "a generated chart gets exactly the report that it should" (seed: u64, pen: Pen)
    with scenarios {
  (drawn, outline) = random_charts.deeper_chart(seed, pen)
  competing = model.expected_pairs(drawn)
  verdict = if competing.is_empty() { "No steps compete." } else { "Competing steps:" }
  lines = outline + ["", verdict] + competing.map(line => "  {line}")
  exit_code = if competing.is_empty() { 0 } else { 1 }
  expect_report(drawn.picture(pen), lines.join("\n") + "\n", exit_code)
}

test "a chart that's lined up in a Japanese font needs --wide" with scenarios {
  picture = "1\n│\n├────┐\n│        │\n2 A→B    3\n│        │\n├────┘\n│\n4"
  with_tool(() => {
    expect run_command("", input: picture).exit_code == 3
    run = run_command("--wide", input: picture)
    expect run.exit_code == 0 and run.stdout.contains("    2 A→B\n  option 2\n    3\n")
  })
}

test "a chart that's saved on Windows is read, with its byte order mark" with scenarios {
  chart = """
    # 検査
    1 検査
    │
    ├──────┐
    │            │
    2 搬出 A→B   3 手直し [治具①]
                  │
                  →1

    """
  expected = """
    1 検査
    choice (line 4)
      option 1
        continue
      option 2
        3 手直し [治具①]
        go to 1
    2 搬出 A→B

    No steps compete.

    """
  saved = "\u{feff}" + chart.replace("\n", "\r\n")
  with_tool(() => {
    expect run_command("--wide", input: saved) == CommandResult { stdout: expected }
  })
}

test "a refused chart gets a location and no outline" with scenarios {
  expected = """
    bad.txt:7:3: this double bar would wait forever, since the choice at line 3, column 1 runs only one branch
      ===
      ^

    """
  with_tool(() => {
    write_file("bad.txt", "1\n|\n-----\n  | |\n  | 2\n  | |\n  ===\n  |\n  3\n")
    expect run_command("bad.txt") == CommandResult { exit_code: 3, stderr: expected }
    expect run_command("")
      == CommandResult { exit_code: 3, stderr: "-:1:1: the chart has no steps\n" }
  })
}

test "the pointer is under a bad byte, even after a tab or a control character" with scenarios {
  unprintable = each("\t", "\u{1b}", "\u{202e}")
  with_tool(() => {
    run = run_command("", input: concat(["#{unprintable}a", [0x8e]]))
    expect run.stderr.starts_with("-:1:4: this isn't UTF-8")
    expect run.stderr.ends_with("\n#\u{fffd}a\u{fffd}\n   ^\n")
  })
}

test "a chart can't send commands to the terminal" with scenarios {
  with_tool(() => {
    run = run_command("", input: "1 Go\u{1b}[8m")
    expect run.exit_code == 3 and run.stderr.starts_with("-:1:5: ") and not run.stderr.has(0x1b)
  })
}

test "a missing file or a wrong option exits with 2" with scenarios {
  with_tool(() => {
    expect run_command("x")
      == CommandResult { exit_code: 2, stderr: "stepchart: \"x\": no such file or folder\n" }
    expect run_command("--nonsense").exit_code == 2
    expect run_command("--help").stdout.contains("usage")
  })
}

test "a reader that goes away ends the tool with 141" with scenarios {
  with_tool(() => {
    write_file("drill.txt", drill)
    process = start_command("drill.txt")
    process.close_output()
    expect process.wait_for_exit(1m) == 141
  })
}

test "a damaged chart is outlined or refused, and never crashes" (position: u16, new_byte: u8?)
    with scenarios {
  chart = each(drill, retry)
  var input = copy chart
  index = Int(position) % input.size
  if new_byte is some(byte) { input[index] = byte } else { input.truncate(index) }
  with_tool(() => {
    run = run_command("", input: input)
    expect run.stdout.is_empty() == (run.exit_code == 3)
    expect run.stderr.is_empty() == (run.exit_code != 3)
  })
}
