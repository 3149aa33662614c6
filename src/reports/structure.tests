// Checks what the whole command prints about a chart's splits and joins.
import server/scenarios { run_command, write_file }
import ../testing/command { expect_refusal, expect_report, with_tool }

test "a choice that's closed by a double bar is refused" with scenarios {
  chart = """
    1 Inspect
    |
    +---------+
    |         |
    2 Pack    3 Rework
    |         |
    +=========+
    |
    4 Home

    """
  reason =
    "this double bar would wait forever, since the choice at line 3, column 1 runs only one branch"
  with_tool(() => {
    write_file("cell.txt", chart)
    run = run_command("cell.txt")
    expect run.exit_code == 3 and run.stdout.is_empty()
    expect run.stderr.lines()[0] == "cell.txt:7:1: {reason}"
  })
}

test "parallel branches that are closed by a single bar are refused" with scenarios {
  chart = """
    1 Start
    |
    +=========+
    |         |
    2 Clamp   3 Pick
    |         |
    +---------+
    |
    4 Weld

    """
  expect_refusal(
    chart,
    "-:7:1: this single bar doesn't wait for all the parallel branches that start at line 3, column 1",
  )
}

test "branches may rejoin early, and a bar may join them and split again" with scenarios {
  chart = """
    1 Start
    |
    +==============+=========+
    |              |         |
    2 Clamp [jig]  3 Fetch   4 Blow [jig]
    |              |         |
    +==============+         |
    |                        |
    5 Drill [jig]            |
    |                        |
    +========================+
    |                        |
    |                        6 Open [jig]
    |                        |
    +========================+
    |
    7 Done

    """
  expected = """
    1 Start
    parallel (lines 3-11)
      branch 1
        parallel (lines 3-7)
          branch 1
            2 Clamp [jig]
          branch 2
            3 Fetch
        5 Drill [jig]
      branch 2
        4 Blow [jig]
    parallel (lines 11-15)
      branch 1
      branch 2
        6 Open [jig]
    7 Done

    Competing steps:
      jig: step 2 (line 5) and step 4 (line 5)
      jig: step 5 (line 9) and step 4 (line 5)

    """
  expect_report(chart, expected, exit_code: 1)
}
