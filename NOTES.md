# Notes

## Rules that must always hold

1. A choice that's closed by a wait-for-all bar is always rejected. So are parallel branches that are
   closed by a single bar, and branches that cross over or never rejoin. Only an option that leaves by a
   jump needn't rejoin.
2. Whatever has been chosen so far, an accepted chart can still finish, with no branch left running
   and no double bar left waiting.
3. Every drawn step and jump appears exactly once in the outline, or the chart is refused with the
   offending location.
4. Two steps are reported exactly when they claim the same resource and could run at once, jumps
   included. So steps in mutually exclusive branches are never reported as competing.
5. A step claims every name in its label's claiming brackets, and nothing else, apart from what a ditto
   stands for. A signal's comment claims nothing.
6. Two names are the same resource exactly when they differ only in what README.md sets aside.
7. A ditto stands for all that the step which ran just before it claimed, so an accepted chart has the
   same competing steps as it would with its dittos written out as names. It's accepted only if its line
   and every jump to it come from one step, with no lines rejoining on the way. Two steps that claim the
   same don't count as one. A ditto is never a resource itself, and no resource's name holds `〃` or
   `同上`, apart from a signal's comment.

## Other rules that a user would notice

- The end of one cycle is never compared with the start of the next.
- A ditto after lines have rejoined is refused even if those branches were all empty, or if the bar
  splits again. Names beside a ditto don't save it from either of its refusals.
- `[′′]`, with two primes, matches `[″]`, so it's a ditto. `[””]` is an ordinary name.
- Several dittos in one label count as one.
- A name is refused for holding `同上` even by chance, as in `[共同上型]`. Among other faults, that ranks as a
  blank name does.
- Bars touch even if they only overlap in neighboring rows. A bar may pass right above or below a label,
  or a jump's number or `END`.
- A chart that can stop, but has no last step, is refused at its last jump.
- Only a choice's options can leave. A parallel branch whose every way ends in a jump is refused at
  one of those jumps, for one of README.md's four reasons. That counts as a fault in the structure.
- Options are numbered from left to right, whether they leave or stay. Several that have rejoined
  into one go by the leftmost.
- An arrow that doesn't begin a whole jump, as in `>  3`, `> 3a` or `> 3|`, is stray text.
- Only the first fault is reported: faults in the text come first, then loose lines, then structure,
  then where jumps go, and then dittos. In the structure, an option that leaves comes before what's
  below its choice. Of jumps, the first in reading order is reported, but one that just has no way out
  comes after all that have another fault. Of dittos, it's the first in reading order, for either reason.
- A branch may be empty, which is how a choice skips steps. It's a heading with nothing under it.
- Some of a split's branches may rejoin before the others, and one bar may close several nested
  splits, as long as the bars are all of one kind. The outline shows these as nested groups.
- A bar with several lines on both sides joins the upper ones, and then splits again.
- A branch can't join a line from outside its split until it has rejoined all the others. That holds
  even if all the bars are of one kind, since no outline could show it.
- A single bar with one line on each side only carries that line sideways. A double one is refused.
- Competing steps are listed in pairs, once for each resource that they share. A resource goes by
  its first spelling in the chart.
- In `DO[1]`, whatever matches a digit counts as one, so `DO[①]` is the same. An invisible character
  doesn't break the run of letters, and a letter with an accent does.
- Two spaces in a row or a `|` end a label even in a signal's comment, which leaves its bracket with no
  partner.
- `。` isn't a decimal point, so `[1。05]` is `[1。5]`, and isn't `[1.05]`. Kanji such as `〇` and `一` aren't
  digits.
- A katakana letter is still one with a voicing mark on it, so `ア゛ー` is `ア゛`. An invisible character
  doesn't part a dash from its letter.
- A joint that no line touches, such as a spare `+` or `┬`, is only part of its bar, and starts no branch.
- A box corner ends a bar, so one in the middle of a bar is refused.
- A character draws the same with an accent or a voicing mark on it, and a space with one is blank.
- `--wide` goes by Windows's Shift_JIS, so `—`, `¢`, `£` and `¬` still take one column.
- Lines end with LF or CR LF. Any other line break with text after it is refused, even in a comment.
- Tabs and other control characters are refused, except in a comment or in the ASCII blank space
  that ends a line.
