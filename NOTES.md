# Notes

## Open questions

SPEC.md gives no notation, so the one in README.md is ours. These choices change which charts pass.

- **May a chart loop back?** We say no. A chart is one pass of the cycle, from one first step down
  to one last step, so the end of one pass is never compared with the start of the next.
- **How long does a step hold what it claims?** We say only while that step runs. A fixture that
  stays clamped for three steps has to be named on all three.
- **May a branch stop without rejoining,** as an alarm might? We say no, and refuse the chart.
- **Do competing steps make a chart invalid?** We say no. It gets its outline and the list, and an
  exit code of its own.

## Rules that must always hold

1. A choice that's closed by a wait-for-all bar is always rejected.
2. Parallel branches that are closed by a single bar are always rejected, and so are branches that
   cross over or never rejoin.
3. Steps in mutually exclusive branches are never reported as competing.
4. Two steps that can run at once and claim the same gripper or fixture are always reported.
5. Every drawn step appears exactly once in the outline, or the chart is refused with the offending
   location.
