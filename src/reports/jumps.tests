// Checks what the whole command prints for charts with jumps.
import server/scenarios
import ../testing/command { expect_refusal, expect_report }

test "options that leave are listed with those that stay, in full-width characters too"
    with scenarios {
  chart = """
    １ 検査
    ｜
    ＋－－－－－＋－－－－－＋－－－－－＋
    ｜          ｜          ｜          ｜
    ２ 警報     ３ 良品     ４ 手直し   ＞０５
    ｜          ｜          ｜
    →終了       ＋－－－－－＋
                ｜
                ５ 搬出 →1

    """
  expected = """
    1 検査
    choice (lines 3-7)
      option 1
        2 警報
        stop
      option 2
        3 良品
      option 3
        4 手直し
      option 4
        go to 5
    5 搬出 →1

    No steps compete.

    """
  expect_report(chart, expected)
}

test "a retry and an alarm may be drawn below the last step" with scenarios {
  chart = """
    01 Pick [hand]
    |
    2 Check the grip
    |
    +---------------+
    |               |
    3 Place [hand]  5 Open [hand]
    |               |
    4 Home          +-------+
                    |       |
                    > 1     6 Alarm
                            |
                            >end

    """
  expected = """
    01 Pick [hand]
    2 Check the grip
    choice (line 5)
      option 1
        continue
      option 2
        5 Open [hand]
        choice (line 9)
          option 1
            go to 01
          option 2
            6 Alarm
            stop
    3 Place [hand]
    4 Home

    No steps compete.

    """
  expect_report(chart, expected)
}

test "options that rejoin each other and then leave are one option" with scenarios {
  chart = """
    1 Inspect
    |
    +---------+----------------+
    |         |                |
    2 Pack    3 Scrap [hand]   4 Set aside [hand]
              |                |
              +----------------+
              |
              5 Log it
              |
              > END

    """
  expected = """
    1 Inspect
    choice (line 3)
      option 1
        continue
      option 2
        choice (lines 3-7)
          option 1
            3 Scrap [hand]
          option 2
            4 Set aside [hand]
        5 Log it
        stop
    2 Pack

    No steps compete.

    """
  expect_report(chart, expected)
}

test "steps in a retry compete like any others, and a loop lists them once" with scenarios {
  chart = """
    1 Start
    |
    +===============+
    |               |
    2 Clamp [jig]   3 Pick [hand]
    |               |
    |               +-----+
    |               |     |
    |               |     4 Reseat [hand, jig]
    |               |     |
    |               |     > 3
    |               |
    +===============+
    |
    +--------+
    |        |
    5 Weld   > 1

    """
  expected = """
    1 Start
    parallel (lines 3-13)
      branch 1
        2 Clamp [jig]
      branch 2
        3 Pick [hand]
        choice (line 7)
          option 1
            continue
          option 2
            4 Reseat [hand, jig]
            go to 3
    choice (line 15)
      option 1
        continue
      option 2
        go to 1
    5 Weld

    Competing steps:
      jig: step 2 (line 5) and step 4 (line 9)

    """
  expect_report(chart, expected, exit_code: 1)
}

test "a jump out of a parallel branch is refused" with scenarios {
  chart = """
    1 Start
    |
    +=========+
    |         |
    2 Clamp   3 Pick
    |         |
    |         +-----+
    |         |     |
    |         |     > 1
    |         |
    +=========+
    |
    4 Weld

    """
  expect_refusal(chart, "-:9:17: this jump goes into, out of or between parallel branches")
}

test "a jump into a parallel branch is refused" with scenarios {
  chart = """
    1 Start
    |
    +=========+
    |         |
    2 Clamp   3 Pick
    |         |
    +=========+
    |
    +---------+
    |         |
    4 Weld    > 3

    """
  expect_refusal(chart, "-:11:11: this jump goes into, out of or between parallel branches")
}

test "a stop inside a parallel branch is refused" with scenarios {
  chart = """
    1 Start
    |
    +=========+
    |         |
    2 Clamp   3 Pick
    |         |
    |         +-----+
    |         |     |
    |         |     > END
    |         |
    +=========+
    |
    4 Weld

    """
  expect_refusal(
    chart,
    "-:9:17: this stops the cycle inside a parallel branch, while others may be running",
  )
}

test "a loop with no way out is refused at its first jump" with scenarios {
  chart = """
    1 Start
    |
    +---------+---------+
    |         |         |
    2 Done    3 Wait    4 Blow
              |         |
              > 4       > 3

    """
  expect_refusal(
    chart,
    "-:7:11: after this jump, no choices could ever lead to the last step or to a stop",
  )
}

test "a number is repeated by a second step, and not by a jump to it" with scenarios {
  chart = """
    7 Pick
    |
    +------+
    |      |
    > 7    ０７ Place

    """
  expect_refusal(chart, "-:5:8: step 07 is already drawn at line 1, column 1")
}

test "a jump to no step is refused, and a stop isn't step 0" with scenarios {
  chart = """
    1 Pick
    |
    +---------+------+
    |         |      |
    2 Place   > END  > 0

    """
  expect_refusal(chart, "-:5:18: no step has the number that this jump goes to")
}

test "a parallel branch that only loops is refused at its jump" with scenarios {
  chart = """
    1 Start
    |
    +=========+
    |         |
    2 Weld    3 Watch
              |
              > 3

    """
  expect_refusal(
    chart,
    "-:7:11: after this jump, no choices could ever lead to the last step or to a stop",
  )
}
