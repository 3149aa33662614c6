// Checks the advice that the whole command gives when a choice's options don't rejoin.
import server/scenarios
import ../testing/command { expect_refusal }

test "an alarm with no stop is named, when the last step is refused for it" with scenarios {
  chart = """
    1 Pick [hand]
    |
    2 Check the grip
    |
    +---------------+
    |               |
    3 Place [hand]  5 Open [hand]
    |               |
    4 Home          +-------+
                    |       |
                    > 1     6 Alarm

    """
  reason = "this branch of the bar at line 5, column 1 ends without rejoining the others"
  advice = "the step at line 11, column 25 has no line below it either, and an alarm needs > END"
  expect_refusal(chart, "-:9:1: {reason}; {advice}")
}

const use_a_jump = "to share a step between options, use a jump"

test "a last step that's refused for a shared alarm gets advice to use a jump" with scenarios {
  chart = """
    1 Check the part
    |
    +-------------------+
    |                   |
    2 Check the grip    |
    |                   |
    +---------+         |
    |         |         |
    3 Place   +---------+
              |
              9 Alarm
              |
              > END

    """
  reason = "this branch of the bar at line 7, column 1 ends without rejoining the others"
  expect_refusal(chart, "-:9:1: {reason}; {use_a_jump}")
}

test "a bar that joins two checks to one alarm gets advice to use a jump" with scenarios {
  chart = """
    1 Check the part
    |
    +-------------------+
    |                   |
    2 Check the grip    |
    |                   |
    +---------+         |
    |         |         |
    |         +---------+
    |         |
    3 Place   9 Alarm
              |
              > END

    """
  reason = "this bar joins a branch of the bar at line 7, column 1 to an outside line, "
    + "before those branches have all rejoined"
  expect_refusal(chart, "-:9:11: {reason}; {use_a_jump}")
}

test "a bar above an alarm with no stop only gets advice to use a jump" with scenarios {
  chart = """
    1 Check the part
    |
    +---------+
    |         |
    |         2 Check the grip
    |         |
    |         +---------+
    |         |         |
    +---------+         |
    |                   |
    3 Place             9 Alarm

    """
  reason = "this bar joins a branch of the bar at line 7, column 11 to an outside line, "
    + "before those branches have all rejoined"
  expect_refusal(chart, "-:9:1: {reason}; {use_a_jump}")
}
