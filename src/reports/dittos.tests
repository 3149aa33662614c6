// Checks what the whole command prints for charts with dittos.
import server/scenarios
import ../testing/command { expect_refusal, expect_report }

test "a ditto carries a claim on from step to step, with other names beside it" with scenarios {
  chart = """
    1 Start
    |
    +==================+
    |                  |
    2 Clamp [Jig 1]    5 Blow [jig1]
    |                  |
    3 Drill ["]        6 Look [camera]
    |                  |
    4 Tap [", camera]  |
    |                  |
    +==================+
    |
    7 Done

    """
  expected = """
    1 Start
    parallel (lines 3-11)
      branch 1
        2 Clamp [Jig 1]
        3 Drill ["]
        4 Tap [", camera]
      branch 2
        5 Blow [jig1]
        6 Look [camera]
    7 Done

    Competing steps:
      Jig 1: step 2 (line 5) and step 5 (line 5)
      Jig 1: step 3 (line 7) and step 5 (line 5)
      Jig 1: step 4 (line 9) and step 5 (line 5)
      camera: step 4 (line 9) and step 6 (line 7)

    """
  expect_report(chart, expected, exit_code: 1)
}

test "the first step of each parallel branch can repeat the step above the split" with scenarios {
  chart = """
    1 把持 [ハンド・治具1]
    |
    +================+
    |                |
    2 搬送 【\u{3003}】    3 確認 「同上、治具１」
    |                |
    +================+
    |
    4 完了

    """
  expected = """
    1 把持 [ハンド・治具1]
    parallel (lines 3-7)
      branch 1
        2 搬送 【\u{3003}】
      branch 2
        3 確認 「同上、治具１」
    4 完了

    Competing steps:
      ハンド: step 2 (line 5) and step 3 (line 5)
      治具1: step 2 (line 5) and step 3 (line 5)

    """
  expect_report(chart, expected, exit_code: 1)
}

test "a quote within a name, or a ditto outside the brackets, is plain text" with scenarios {
  chart = """
    1 Start
    |
    +================+
    |                |
    2 Grip [hand]    4 Fit [pin 1/4"]
    |                |
    3 Lift [\u{3003}]      5 Press [\u{3003}] "
    |                |
    +================+
    |
    6 Done \u{3003}

    """
  expected = """
    1 Start
    parallel (lines 3-9)
      branch 1
        2 Grip [hand]
        3 Lift [\u{3003}]
      branch 2
        4 Fit [pin 1/4"]
        5 Press [\u{3003}] "
    6 Done \u{3003}

    No steps compete.

    """
  expect_report(chart, expected)
}

test "a ditto repeats a step across a choice's split and a sideways bar" with scenarios {
  chart = """
    1 Start
    |
    +=========================+
    |                         |
    2 Grip [hand] DO[1]       6 Reset DO[01]
    |                         |
    +------------+            |
    |            |            |
    3 Turn [\u{ff02}]  +--+         |
    |               |         |
    |               4 Go ["]  |
    |               |         |
    +---------------+         |
    |                         |
    +=========================+
    |
    7 Done

    """
  expected = """
    1 Start
    parallel (lines 3-15)
      branch 1
        2 Grip [hand] DO[1]
        choice (lines 7-13)
          option 1
            3 Turn [\u{ff02}]
          option 2
            4 Go ["]
      branch 2
        6 Reset DO[01]
    7 Done

    Competing steps:
      DO[1]: step 2 (line 5) and step 6 (line 5)
      DO[1]: step 3 (line 9) and step 6 (line 5)
      DO[1]: step 4 (line 11) and step 6 (line 5)

    """
  expect_report(chart, expected, exit_code: 1)
}

const no_step_to_repeat = "this step's ditto has no one step to repeat; write the names out"

test "a ditto on the first step is refused" with scenarios {
  chart = """
    1 Grip [\u{3003}, hand]
    |
    2 Done

    """
  expect_refusal(chart, "-:1:1: {no_step_to_repeat}")
}

test "a ditto is refused where lines have just rejoined" with scenarios {
  chart = """
    1 Start
    |
    +---------------+
    |               |
    2 Grip [hand]   3 Suck [pad]
    |               |
    +---------------+
      |
      4 Lift [同上]

    """
  expect_refusal(chart, "-:9:3: {no_step_to_repeat}")
}

test "a ditto is refused after a step that claims nothing" with scenarios {
  chart = """
    1 Grip [hand]
    |
    2 Wait
    |
    3 Lift [\u{3003}]
    |
    4 Place [\u{3003}]

    """
  expect_refusal(
    chart,
    "-:5:1: this step's ditto repeats the step at line 3, column 1, which claims nothing",
  )
}

test "curly quotes and a double prime are dittos, but not in a longer name" with scenarios {
  chart = """
    1 Clamp [jig]
    |
    +======================+
    |                      |
    2 Blow [jig]           4 Look [”]
    |                      |
    3 Fit [pin 1/4"]       5 Probe [“, pin 1/4”]
    |                      |
    |                      6 Mark [\u{2033}]
    |                      |
    +======================+
    |
    7 Done

    """
  expected = """
    1 Clamp [jig]
    parallel (lines 3-11)
      branch 1
        2 Blow [jig]
        3 Fit [pin 1/4"]
      branch 2
        4 Look [”]
        5 Probe [“, pin 1/4”]
        6 Mark [\u{2033}]
    7 Done

    Competing steps:
      jig: step 2 (line 5) and step 4 (line 5)
      jig: step 2 (line 5) and step 5 (line 7)
      jig: step 2 (line 5) and step 6 (line 9)

    """
  expect_report(chart, expected, exit_code: 1)
}

test "a longer name that holds a ditto is refused where it ends" with scenarios {
  chart = """
    1 Clamp [jig]
    |
    +==============+
    |              |
    2 Blow [jig]   3 Look [\u{3003} camera]
    |              |
    +==============+
    |
    4 Done

    """
  reason = "the name before this holds a ditto; set the ditto apart with a comma"
  expect_refusal(chart, "-:5:33: {reason}")
  expect_refusal("1 把持 [治具]\n|\n2 確認 [同上。・カメラ]\n", "-:3:15: {reason}")
}
