# Robot Step Chart Checker

This command is for robot programmers who sketch a work cycle in plain text, as numbered steps joined by
vertical lines. It checks that the chart's splits and joins agree, and prints an indented outline. Then it
lists the steps that *compete*, which are those in parallel branches that claim the same gripper or
fixture. This page calls anything that a step claims a *resource*.

Before you rely on "No steps compete", read [Traps that give no warning](#traps-that-give-no-warning).

## Checking a chart

From the top of the project, build the program and give it a chart:

    stet build                   # writes tmp/main
    tmp/main examples/drill.txt  # with no file, it reads standard input

examples/drill.txt is this chart:

```text
# One cycle of the drilling cell.
1 Wait for a part
|
+=========================+
|                         |
2 Load it [gripper A]     4 Fetch the drill [gripper B]
|                         |
3 Clamp it [fixture 1]    +------------------------+
|                         |                        |
|                         5 Fit 6 mm [gripper B]   6 Fit 8 mm [gripper B]
|                         |                        |
|                         +------------------------+
|                         |
+=========================+
|
7 Drill [fixture 1, gripper B]
```

Steps 5 and 6 both claim gripper B, but only one of them ever runs:

```text
1 Wait for a part
parallel (lines 4-14)
  branch 1
    2 Load it [gripper A]
    3 Clamp it [fixture 1]
  branch 2
    4 Fetch the drill [gripper B]
    choice (lines 8-12)
      option 1
        5 Fit 6 mm [gripper B]
      option 2
        6 Fit 8 mm [gripper B]
7 Drill [fixture 1, gripper B]

No steps compete.
```

examples/weld.txt is typed in full-width characters, and its report ends like this:

```text
Competing steps:
  治具1: step 3 (line 9) and step 4 (line 8)
  治具1: step 3 (line 9) and step 5 (line 8)
```

| Exit code | Meaning |
|-|-|
| 0 | The chart is sound, and no steps compete. |
| 1 | The chart is sound, but some steps compete. |
| 2 | The command line is wrong, the file can't be read, or the output can't be written. |
| 3 | The chart is refused. There's no outline, and standard error has `FILE:LINE:COLUMN:` and the reason. |
| 141 | The output went to a pipe that was closed early, as by `head`. |

## Drawing a chart

A chart is UTF-8 text that's lined up with spaces. It has one first step and one last step, and lines
only flow downward, so leave out the line that goes back to the start of the cycle. To loop back, use a
jump.

- **A step** is a number that no other step has, and then, if you like, a space and a label. The
  label ends at two spaces in a row, or at a vertical line. The numbers needn't be in order, and 7, 07
  and ７ are the same number.
- **A claim** is a name in brackets in the label, as the next section says. A ditto, `[〃]`, carries on
  the claims of the step before.
- **A jump,** such as `> 3` or `> END`, ends an option, as "Retries and alarms" says.
- **A line** is a column of `|`. Each end touches a step's number, a jump's arrow or a bar.
- **A single bar,** `---`, chooses one of the lines below it, and is where they rejoin.
- **A double bar,** `===`, starts all the lines below it, and waits for all those above it.
- A bar has at least one line on each side, and joins every line that touches it, so lines never
  cross. You can mark the joints with `+`. A bar can't touch another bar, a step's number or a
  jump's arrow.
- **A comment** is a whole line that begins with `#`, above or below the chart.

Full-width forms (`１｜－＝＋［］`) and box characters (`│─┬═╤`) work too. Columns are counted as on
screen, where a full-width character takes two. If your font also draws symbols such as `─`, `→` and
`①` two columns wide, as MS Gothic does, add `--wide`.

## Naming grippers and fixtures

A step claims each name in its label's brackets, for as long as that step runs. So
`7 Drill [fixture 1, gripper B]` claims two resources. A fixture that stays clamped for three steps needs
its name or a ditto on all three.

- The brackets that claim are `[]`, `［］`, `【】`, `「」` and `｢｣`. For an aside or a quote, use round
  brackets, `『』` or quotation marks, which are plain text.
- Separate names with `,`, `、` or `・`, in either width, and write each name in full.
- Case, spaces, character width and zeros at the front of a number don't matter. So `Gripper A` is
  `grippera`, and `治具01` is `治具１`.
- Write a signal as the controller lists it. `DO[1]`, `DO[1:Clamp]` and `[DO 1]` are one resource, and
  `DI[1]` is another.

That's enough for most charts. The rare cases are in [Names in detail](#names-in-detail).

## Carrying claims on with a ditto

A ditto claims everything that the step which ran just before it claimed, including what that step got
by its own ditto. Here the jig stays clamped for steps 2 to 4:

```text
1 Start
|
+====================+
|                    |
2 Clamp [Jig 1]      5 Blow [jig1]
|                    |
3 Drill [〃]         6 Look [camera]
|                    |
4 Tap [〃, camera]   |
|                    |
+====================+
|
7 Done
```

The outline shows each label as it's typed, and the report ends like this:

```text
Competing steps:
  Jig 1: step 2 (line 5) and step 5 (line 5)
  Jig 1: step 3 (line 7) and step 5 (line 5)
  Jig 1: step 4 (line 9) and step 5 (line 5)
  camera: step 4 (line 9) and step 6 (line 7)
```

A ditto is a whole name in claiming brackets that matches `〃`, `同上`, `"`, `”`, `“` or `″`, by the rules
for names. So `【＂】` is one, but `[pin 1/4"]` and `[pin 1/4”]` are two ordinary names. A ditto is never a
resource itself, and other names may stand beside it. A split or a sideways bar makes no difference, so
the first step of an option or of a parallel branch can repeat the step above the split.

A longer name that holds `〃` or `同上`, such as `[〃 camera]` or `[同上。]`, is refused at the bracket or
separator that ends it. Set the ditto apart with a comma, as in `[〃, camera]`.

A chart with no other fault is refused at the number of the first step whose ditto:
- **Has no one step to repeat.** That's on the first step, where lines have rejoined with no step since,
  and where a jump arrives from a different step, as in a retry. Write the names out there.
- **Repeats a step that claims nothing.**

## Retries and alarms

An option can jump to a step, or stop the cycle. examples/retry.txt tries a failed grip again, or
gives up with an alarm:

```text
1 Pick [hand]
|
2 Check the grip
|
+---------------+
|               |
3 Place [hand]  5 Open [hand]
|               |
4 Home          +-------+
                |       |
                > 1     6 Alarm
                        |
                        > END
```

```text
1 Pick [hand]
2 Check the grip
choice (line 5)
  option 1
    continue
  option 2
    5 Open [hand]
    choice (line 9)
      option 1
        go to 1
      option 2
        6 Alarm
        stop
3 Place [hand]
4 Home

No steps compete.
```

A jump stands where a step could. It's an arrow (`>`, `＞` or `→`), at most one space, and then a step's
number, or `END` or `終了`, which stop the cycle. Case, width and leading zeros don't matter, and blank
space or the end of the row must follow. One line touches the arrow from above, and none from below.
A jump has no label and claims nothing. An arrow inside a label is plain text, so leave two spaces
between a label and a jump beside it.

An option *leaves* if every way down it ends in a jump without meeting a line from outside it. It
needn't rejoin, and its steps compete like any others. The other options *stay*.
- If two or more stay, the heading gives the bar where those have all rejoined.
- If one stays, it holds only `continue`, and its steps follow the choice. Its line counts as the one
  that entered the choice, so it may go straight on to a double bar.
- Options that rejoin each other and then leave are one option, unless they're all of the choice's.

A jump may go up or down, into another option, or over a whole parallel group. The chart is refused
at its arrow if:
1. No step has that number.
2. It goes into, out of or between parallel branches. It and its step must be inside exactly the same
   parallel branches of the outline.
3. It stops the cycle inside a parallel branch.
4. After it, no choices could ever lead to the last step or to a stop. A loop with a way out is sound.

An alarm needs its `> END`. Without it, the alarm and the last step both have no line below them, and
either may be the one that "ends without rejoining the others". So the reason names the other too, or the
first in reading order if there are several.

**A missing `> END` can also get a chart refused at a bar,** as one that joins a branch "to an outside
line". That happens when the option that stays meets an outside line above the alarm. This reason doesn't
name the alarm, so look for one even if it tells you to use a jump.

Two checks can't share an alarm by lines. Draw it under one of them, and jump to it from the other. The
reason says to use a jump where an option ends without rejoining and no other step lacks a line below it,
and where a single bar joins an option to an outside line. A branch of a double bar gets neither piece of
advice.

A cycle that ends in a jump back to its start can get a very deep outline. If its last step is a shutdown
near the top, both options of every alarm check below that leave, so each check nests all the rest of the
cycle. To keep the outline flat, end the cycle at its last step, and end the shutdown with `> END`.

## Traps that give no warning

In each of these cases the chart is accepted, but it may not mean what you meant.

These slips in a name can hide a collision:
- **A misspelled name is another resource,** since a chart has no list of its resources. `ハンド` isn't
  `はんど`, and `コンベヤ` isn't `コンベア`.
- **Some characters only look right.** `〔jig〕` claims nothing, `·` and `•` don't separate names as `・`
  does, and `治具Ⅱ` isn't `治具2`.
- **A shortened list isn't filled in.** Neither `[治具1・2]` nor `[治具1～3]` claims `治具2`, and `[a/b]`
  is one name.
- **Only letters A to Z that touch a bracket join its number.** `DO [1]` and `治具[1]` both claim just
  "1". So they compete with each other, and not with `DO[1]` or `[治具1]`.

These slips in a drawing change the cycle that's checked:
- **A line that's drawn across a double bar joins it.** If it was meant to pass by, its steps above the
  bar are no longer compared with those below, which can hide a collision.
- **A line never leads back up.** One that's drawn as a retry between two single bars is read as an
  option that skips steps. Use a jump.
- **A file that's cut short can be a sound chart,** since nothing marks a chart's end. See that the
  outline ends at your last step.
- **A stray space or the wrong choice of `--wide` can change the structure,** as when a space cuts a bar
  in two. Such a chart is usually refused, but not always.

These make steps compete when they shouldn't:
- **Any text in claiming brackets is a name.** `10[mm]` claims "mm", and two parallel steps compete if
  both say `[なし]`, or both quote `「完了」`.
- **Different words can share a name.** `ビル` is the same as `ビール`, and `[ロボット・ハンド]` claims
  both `ロボット` and `ハンド`.

## Names in detail

Any closing bracket closes any opening one. A bracket with no partner, one pair inside another, as in
`[治具「A」]`, and a blank name are refused. Within brackets, everything but a separator is part of a name.

### Signals

If brackets hold only digits, with or without spaces, and open straight after a letter A to Z, the unbroken
run of such letters is part of the name. That goes for either case, either width and any of the brackets
that claim. Nothing else outside the brackets counts: `Clamp [1]`, `治具[1]` and `DO2[1]` all claim "1",
`DO[1,2]` claims "1" and "2", and `Load[hand]` claims "hand".

A signal's number may be followed by `:` or `：` and a comment, which runs to the closing bracket. The
comment claims nothing, and may be blank or hold separators or ditto marks, but no brackets that claim. Any
other colon is part of a name, as in `DO [1:Clamp]` or `[a:b]`.

If a signal is a resource's first spelling, the report shows it as typed, from the first letter to the
closing bracket, with any comment.

### Which names are the same

Besides a signal's comment, just these are set aside when names are compared:
- Case, spaces and invisible characters don't matter.
- Character width doesn't matter, and nor do the other forms that Unicode's NFKC takes for the same text.
  So `治具1` is `治具①`, and an accent or a voicing mark can be typed with its letter or after it.
- Zeros at the front of a number don't matter, once spaces are set aside. So `No.01` is `No.1`, and
  `jig 00` is `jig 0`, which isn't `jig`, but `jig 1 01` is `jig 101`. Digits after a decimal point, which
  is a `.` or `．` that follows a digit, keep their zeros: `pin 1.05` isn't `pin 1.5`, and nor is
  `pin 1.50`.
- The kind of dash or tilde doesn't matter, so `JIG-1` is `ＪＩＧー１`, and `1~3` is `1〜3`. The dashes are
  `-`, `‐`, `‒`, `–`, `—`, `―`, `−`, `ー` and `─`.
- Dashes straight after a katakana letter (`ァ` to `ヺ`, in either width) don't matter, once spaces are set
  aside. So `グリッパー` is `グリッパ`, `センサーユニット` is `センサユニット`, and `ハンド-01` is `ハンド1`.
  Other dashes count, so `JIG-1` isn't `JIG1`.

Names that differ in anything else are different resources, so `jig 1.1` isn't `jig 11`, and `a_b` isn't
`ab`.

## What's proved, and what's tested

In short, these are proved of every chart that's accepted:
- Its splits and joins agree, so no choice is closed by a double bar, and the cycle can always finish.
- Each step is in the outline exactly once.
- Two steps are reported exactly when they claim the same resource and could run at the same moment.

These are only tested: what each character means, which names are the same, that every sound chart is
accepted, and that the results are printed correctly. The rest of this page has the details.

### Proved

These hold for every chart that isn't refused. They go by the lines and jumps as they're drawn, and by
every way that the robot could follow them, whatever is chosen, however often it loops and however
long each step takes.
- Whatever has been chosen so far, some further choices finish the cycle. Once the last step or a stop
  has ended it, no branch is left running and no double bar is left waiting.
- No jump goes into, out of or between parallel branches, and no stop is inside one. There's at most one
  last step. That a jump goes to the step with its number is only tested.
- No double bar can be left waiting forever, so a choice that's closed by one is always rejected.
- No single bar can be reached by two branches, so parallel work that's closed by one is always
  rejected.
- Two steps are reported as competing exactly when they claim the same resource and could be running
  at the same moment. So steps in different options of a choice are never reported. A step with a ditto
  counts as claiming just what it would with the ditto written out as names.
- However the robot gets to a step with a ditto, the step that it repeats is the one that ran just
  before it along that way, and that step claims something.
- The structure is the one that the lines draw. It uses each line once, each step and jump is in the
  branch where it's drawn, and each group that rejoins has its own two bars, which are of one kind.
  Only a choice has options that leave.
- Nothing is passed over. Outside comments, each character is blank, or in a label, or part of a line,
  a bar, a jump or a step's number that's read as one. Each of those steps and jumps has exactly one
  entry in the outline, and each step has a number that no other has.
- A bar has blank space at both ends, and no other bar, step's number or jump's arrow right above or
  below it. A jump has one line above it, and none below.
- Each name in a label's brackets is read as a resource or a ditto, and nothing else is. A ditto never
  becomes a resource, and nor does a name that holds `〃` or `同上`. Two names are the same resource
  exactly when they match. Copying out each name's text, putting it in the form that's compared, and
  deciding which names are dittos, are only tested.

A refusal gives the place of a character, a line, a step, a jump or a bar that has the problem that it
names. If it also names a split, a branch of that split leads there. The advice about `> END` or a jump
is given just where "Retries and alarms" says, and names the first other step with no line below it.
The exceptions are listed below.

Reading and checking a chart never go on forever. Following its lines and pairing its splits with their
joins can't crash, short of four billion splits or a column that doesn't fit in 64 bits.

The main claims are on `read` in src/drawing.stet and `examine` in src/findings.stet. Their terms are
defined in src/cycle.stet, src/route.stet and src/rules/, and their lemmas are in src/proofs/. The
claims about a label's names are in src/brackets.stet and src/resources.stet.

### Only tested

Tests check each of the following, and no proof does:
- What each character draws, how wide it is, which words may follow an arrow, and which lines are
  comments. The proofs take these as given.
- That a tab or a control character within the chart is refused, and so are two bars that meet end to end.
- That a step keeps its number, its label, and the resources and any ditto that were read from that
  label. That an arrow is kept as a jump or a stop, as it's written, and claims nothing.
- That 7, 07 and ７ are the same step number.
- That a chart with no last step is refused.
- Which characters are brackets and separators, which letters a number takes in, which colons begin a
  comment, and which names are blank, match or are dittos. Those are tried with every printable character
  in Unicode, and the rules for numbers, dashes, comments and dittos with every short name from a few
  characters. So "claim the same resource" above rests on those tests.
- The order, headings and indentation of the outline, that no pair is listed twice, and all that's
  printed, with the exit code.
- Which fault is reported when there are several, and the column of a tab, a control character or a byte
  that isn't UTF-8.
- That these refusals are deserved:
  - The chart has no last step.
  - A jump crosses parallel branches, stops inside one or has no way out.
  - A step ends its branch without rejoining. It's only proved that a branch ends there while another
    line goes on, as may happen at a sound chart's last step.
  - A bar joins a branch to an outside line too soon. It's only proved that the two meet there.
- That the rest of the program doesn't crash, on damaged charts and on very long, wide and deep ones.

The tests compare every arrangement of up to four splitting or joining bars and four lanes, and random
deeper and tangled charts, with a model that runs each chart in every possible way. Deeper charts also
go through the whole command, and their reports have to match exactly. Thousands of random charts with
jumps are compared with such a model too, for their outlines, their competing steps and the jump that's
refused. Thousands more have dittos, and must get the same list of competing steps as they do with those
written out, or else the refusal that a model gives. Where a random chart's branches don't rejoin, the
wording of the reason is checked too, with its advice.

### Checked at run time

The proofs rely on each line, bar, number and arrow being at least one column wide. That's checked as
each is read, and the program would stop if one weren't. No character is known to cause that.
