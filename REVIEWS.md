# Reviews

## 2027-01-07, at 5b26f43 (dittos)

**No bug found.**

### What was tried

- 100,000 random charts against a separate model, written for this review. They had partial rejoins,
  bars that join and split again, jumps, dittos, several spellings of each name, full-width and box
  characters, `--wide` and CR LF. The 17,652 sound ones got exactly the model's report, and the rest were
  refused. Refusals of jumps and dittos also had the model's place and reason. For faults in the
  structure, only the exit code and the empty output were compared.
- The same charts damaged or cut short, with no crash.
- 3,387 charts without dittos got the same answers as from the build before the ticket. A chart of
  300,000 steps took 0.28 s, against 0.27 s.
- By hand: about 70 odd names and near-dittos, the width of Shift_JIS's symbols, every combining mark
  on a line and a number, empty, Shift_JIS and UTF-16 files, two charts in one file, the program's own
  output, a link, a full disk, the charts in test/large.sh, and choices nested 5,000 deep.

### For the owner to decide

These all follow README.md or NOTES.md, but could hurt a user. The first four give no warning.

1. **A near-ditto is a new resource, and hides a collision.** This chart gets "No steps compete", though
   with `[〃, camera]` steps 2 and 3 compete for the jig. `[”]`, which NOTES.md asks about, goes the same
   way, and so do `[〃/camera]`, `[〃〃]`, `[″]` and `[同上。]`. Should a longer name that holds `〃` or
   `同上` be refused?

   ```text
   1 Clamp [jig]
   |
   +===============+
   |               |
   2 Blow [jig]    3 Look [〃 camera]
   |               |
   +===============+
   |
   4 Done
   ```

2. **Some likely spellings of one thing don't compete:** `DO[1:clamp]` or `DO [1]` beside `DO[1]`,
   `治具[1]` beside `[治具1]`, `[治具1・2]` beside `[治具2]`, and `〔jig〕` beside `[jig]`. But `治具[1]`
   does compete with `ハンド[1]`.
3. **A line that's drawn across a double bar joins it.** If it was meant to pass by, a step above the bar
   is no longer compared with one below it, so a collision can be missed.
4. **A retry that's drawn as a line back up is read as a skip.** So a ditto on its first step is
   accepted, and repeats only the step above. Drawn with a jump, that retry's ditto is refused.
5. **Two checks can't share an alarm by lines, and the refusal may blame the last step.** This is refused
   at step 3, which "ends without rejoining the others". With step 3 drawn below the bar beside it, the
   refusal points at that bar. Neither says that a jump to step 9 is the way to draw it.

   ```text
   1
   |
   ---------
   |       |
   2       |
   |       |
   -----   |
   |   |   |
   3   -----
       |
       9 Alarm
       |
       > END
   ```
