# Reviews

## 2027-01-07, at 5b26f43 (dittos)

**No bug found.**

### What was tried

- 100,000 random charts against a separate model, written for this review. They had partial rejoins,
  bars that join and split again, jumps, dittos, several spellings of each name, full-width and box
  characters, `--wide` and CR LF. The 17,652 sound ones got exactly the model's report, and the rest were
  refused. Refusals of jumps and dittos also had the model's place and reason. For faults in the
  structure, only the exit code and the empty output were compared.
- The same charts damaged or cut short, with no crash.
- 3,387 charts without dittos got the same answers as from the build before the ticket. A chart of
  300,000 steps took 0.28 s, against 0.27 s.
- By hand: about 70 odd names and near-dittos, the width of Shift_JIS's symbols, every combining mark
  on a line and a number, empty, Shift_JIS and UTF-16 files, two charts in one file, the program's own
  output, a link, a full disk, the charts in test/large.sh, and choices nested 5,000 deep.

### For the owner to decide

These all follow README.md or NOTES.md, but could hurt a user. The first four give no warning.

1. **A near-ditto is a new resource, and hides a collision.** This chart gets "No steps compete", though
   with `[〃, camera]` steps 2 and 3 compete for the jig. `[”]`, which NOTES.md asks about, goes the same
   way, and so do `[〃/camera]`, `[〃〃]`, `[″]` and `[同上。]`. Should a longer name that holds `〃` or
   `同上` be refused?

   ```text
   1 Clamp [jig]
   |
   +===============+
   |               |
   2 Blow [jig]    3 Look [〃 camera]
   |               |
   +===============+
   |
   4 Done
   ```

2. **Some likely spellings of one thing don't compete:** `DO[1:clamp]` or `DO [1]` beside `DO[1]`,
   `治具[1]` beside `[治具1]`, `[治具1・2]` beside `[治具2]`, and `〔jig〕` beside `[jig]`. But `治具[1]`
   does compete with `ハンド[1]`.
3. **A line that's drawn across a double bar joins it.** If it was meant to pass by, a step above the bar
   is no longer compared with one below it, so a collision can be missed.
4. **A retry that's drawn as a line back up is read as a skip.** So a ditto on its first step is
   accepted, and repeats only the step above. Drawn with a jump, that retry's ditto is refused.
5. **Two checks can't share an alarm by lines, and the refusal may blame the last step.** This is refused
   at step 3, which "ends without rejoining the others". With step 3 drawn below the bar beside it, the
   refusal points at that bar. Neither says that a jump to step 9 is the way to draw it.

   ```text
   1
   |
   ---------
   |       |
   2       |
   |       |
   -----   |
   |   |   |
   3   -----
       |
       9 Alarm
       |
       > END
   ```

## 2027-01-08, at 0b23663 (second look)

**No bug found.** This looked where the review above didn't.

### What was tried

- The place and reason of faults in the structure. 60,000 random charts, with options drawn to ragged
  depths, were compared with a new model that reduces the graph. No sound structure was refused as
  unsound, and the 18,448 refusals of a bad join or a loose end each named a fault that the chart has.
  The 20,542 accepted outlines were read back, and each step led on to just what the lines draw.
- Those accepted charts with one slip each: a bar of the wrong kind, or an alarm with no `> END`. All were
  refused. Every mismatch that was reported named the changed bar, and item 1 has the alarms.
- 12,465 sound charts with a character added or dropped, a row doubled, the end cut off, or the wrong
  choice of `--wide`. None crashed. See item 5.
- The command itself: wrong arguments, a folder, a looping link, Shift_JIS and control characters in a
  file's name, a slow pipe, non-blocking and closed streams, a terminal, and a full standard error.
- 44 pairs of labels, with half-width kana, robot instructions, units and odd separators.
- 20,000 alarms in one loop, 10,000 retries in a parallel branch, 100,000 parallel groups in a row and a
  line 2,000,000 rows long. Each took under 0.3 s.

### For the owner to decide

These are besides the five above. They all follow README.md or NOTES.md.

1. **A forgotten `> END` may be blamed on the real last step.** Take the last two rows off
   examples/retry.txt, and it's refused at `4 Home`, which "ends without rejoining the others". The
   message mentions neither `6 Alarm` nor `> END`. In the random charts, 30% of such refusals pointed
   somewhere other than the alarm. Should the refusal name both ends?
2. **More likely spellings hide a collision,** with no warning: `[グリッパ]` beside `[グリッパー]`,
   `[治具Ⅱ]` or `[治具1～3]` beside `[治具2]`, and `[治具·台]` or `[治具•台]` beside `[治具]`, where the
   dot only looks like `・`. A list of each chart's resources in the report would show all of these.
3. **Ordinary text in brackets competes,** so a good chart gets exit code 1. That happens to units, as in
   `送り 10[mm]` beside `下降 5[mm]`, to two steps that say `[なし]` or `[-]` for "nothing", and to
   `DO[1:Clamp]` beside `RO[1:Clamp]`. README.md warns only of quoted words.
4. **A cycle that ends in a jump back to its start gets a very deep outline.** If the last step is a
   shutdown near the top, both options of every alarm check below it leave. So each check nests all the
   rest, in place of `continue`, and 30 checks indent the outline by 124 columns.
5. **A damaged chart can be read as another sound one,** with no warning. A file that's cut off just
   after a step can be a shorter cycle, since nothing marks a chart's end. More rarely, a stray space
   changes the structure, as by cutting a bar in two (3 of 12,706), or `--wide` does, on a chart that
   was drawn with narrow box characters (4 of 12,465).
