# Robot Step Chart Checker

Reads a robot's work cycle, sketched as numbered steps joined by vertical lines, and checks that its
splits and joins agree. It prints an indented outline, and lists the steps in parallel branches that
claim the same gripper or fixture.

    stet build                   # writes tmp/main
    tmp/main examples/drill.txt  # with no file, it reads standard input

examples/drill.txt is this chart:

```text
# One cycle of the drilling cell.
1 Wait for a part
|
+=========================+
|                         |
2 Load it [gripper A]     4 Fetch the drill [gripper B]
|                         |
3 Clamp it [fixture 1]    +------------------------+
|                         |                        |
|                         5 Fit 6 mm [gripper B]   6 Fit 8 mm [gripper B]
|                         |                        |
|                         +------------------------+
|                         |
+=========================+
|
7 Drill [fixture 1, gripper B]
```

Steps 5 and 6 both claim gripper B, but only one of them ever runs:

```text
1 Wait for a part
parallel (lines 4-14)
  branch 1
    2 Load it [gripper A]
    3 Clamp it [fixture 1]
  branch 2
    4 Fetch the drill [gripper B]
    choice (lines 8-12)
      option 1
        5 Fit 6 mm [gripper B]
      option 2
        6 Fit 8 mm [gripper B]
7 Drill [fixture 1, gripper B]

No steps compete.
```

examples/weld.txt is typed in full-width characters, and its report ends like this:

```text
Competing steps:
  治具1: step 3 (line 9) and step 4 (line 8)
  治具1: step 3 (line 9) and step 5 (line 8)
```

| Exit code | Meaning |
|-|-|
| 0 | The chart is sound, and no steps compete. |
| 1 | The chart is sound, but some steps compete. |
| 2 | The command line is wrong, the file can't be read, or the output can't be written. |
| 3 | The chart is refused. There's no outline, and standard error has `FILE:LINE:COLUMN:` and the reason. |

## Drawing a chart

A chart is UTF-8 text that's lined up with spaces. It has one first step and one last step, and work
only flows downward, so leave out the line that goes back to the start of the cycle.

- **A step** is a number that no other step has, and then, if you like, a space and a label. The
  label ends at two spaces in a row, or at a vertical line.
- **A claim** is a name in square brackets or `【】` in the label. Separate several with `,` or `、`.
  Case, character width and spaces don't matter, so `治具 1` is `治具１`.
- **A line** is a column of `|`. Each end touches a step's number or a bar.
- **A single bar,** `---`, chooses one of the lines below it, and is where they rejoin.
- **A double bar,** `===`, starts all the lines below it, and waits for all those above it.
- A bar has at least one line on each side, and joins every line that touches it, so lines never
  cross. You can mark the joints with `+`.
- **A comment** is a whole line that begins with `#`, above or below the chart.

Full-width forms (`１｜－＝＋［］`) and box characters (`│─┬═╤`) work too. Columns are counted as on
screen, where a full-width character takes two. If your font also draws symbols such as `─`, `→` and
`①` two columns wide, as MS Gothic does, add `--wide`.

## What's proved, and what's tested

These are proved, for the steps and the structure that were read from the chart:
- A choice or a parallel group always has the same kind of bar at both ends.
- Steps in different branches of a choice are never reported as competing.
- Two steps are reported exactly when they're in parallel branches and claim the same resource.

That the structure has every step exactly once is checked on every run, and it's proved that the
outline's entries then do too.

The rest is only tested: reading the picture, matching names, finding which bar closes which split,
the locations of refusals, and turning the results into text. The tests compare every arrangement of
up to four splitting or joining bars and four lanes, and random deeper charts, with a model that runs
each chart in every possible way.
