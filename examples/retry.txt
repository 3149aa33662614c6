1 Pick [hand]
|
2 Check the grip
|
+---------------+
|               |
3 Place [hand]  5 Open [hand]
|               |
4 Home          +-------+
                |       |
                > 1     6 Alarm
                        |
                        > END
