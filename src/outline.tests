import ./findings

fn outline_of(picture: Str) -> Text {
  chart = drawing.read(picture)
  findings.examine(chart).outline.map(entry => entry.line(chart)).join("\n")
}

test "an option that leaves is listed in its choice's outermost group" {
  picture = """
    1
    |
    +----+--+----+--+
    |    |  |    |  |
    > 5  2  > 1  3  4
         |       |  |
         +-------+  |
         |          |
         +----------+
         |
         5
    """
  expect outline_of(picture) == """
    1
    choice (lines 3-9)
      option 1
        go to 5
      option 2
        choice (lines 3-7)
          option 1
            2
          option 2
            3
      option 3
        go to 1
      option 4
        4
    5
    """
}

test "options are listed from left to right, whichever ends first" {
  picture = """
    1
    |
    +-----+--+
    |     |  |
    2     |  > 1
    |     |
    >END  3
    """
  expect outline_of(picture) == """
    1
    choice (line 3)
      option 1
        2
        stop
      option 2
        continue
      option 3
        go to 1
    3
    """
}

test "options that all rejoin before they leave are an ordinary choice" {
  picture = """
    1
    |
    +--+
    |  |
    |  +--+
    |  |  |
    |  2  3
    |  |  |
    |  +--+
    |  |
    |  > 1
    4
    """
  expect outline_of(picture) == """
    1
    choice (line 3)
      option 1
        continue
      option 2
        choice (lines 5-9)
          option 1
            2
          option 2
            3
        go to 1
    4
    """
}
