# One cycle of the drilling cell.
1 Wait for a part
|
+=========================+
|                         |
2 Load it [gripper A]     4 Fetch the drill [gripper B]
|                         |
3 Clamp it [fixture 1]    +------------------------+
|                         |                        |
|                         5 Fit 6 mm [gripper B]   6 Fit 8 mm [gripper B]
|                         |                        |
|                         +------------------------+
|                         |
+=========================+
|
7 Drill [fixture 1, gripper B]
