Accepted 3 of 12 plans, best first. Volumes are in liters.
Rank  Launch                       Sm3/h    Pig m/s   Trip     Oil   Water  Condensate     Slug  Drained  Spare
   1  2027-01-13T06:00:00+01:00  130,000  3.81-4.31  1h45m  12,994  34,651     108,282  155,927   13,304  7,377
   2  2027-01-13T06:00:00+01:00  100,000  2.93-3.24  2h17m  13,650  36,398     113,744  163,792   18,622  4,830
   3  2027-01-13T06:00:00+01:00   70,000  2.05-2.23  3h18m  14,537  38,765     121,138  174,440   28,831  4,391

Rejected 9:
2027-01-11T06:00:00+01:00 at 70,000 Sm3/h not tried: pig too slow (1.73 < 2.00 m/s) in segment 1 (riser), with 78 bar at the launcher
2027-01-12T06:00:00+01:00 at 70,000 Sm3/h floods the catcher by 12,167 L: slug 194,276 L > 150,000 L free + 32,109 L drained
2027-01-11T06:00:00+01:00 at 100,000 Sm3/h floods the catcher by 7,752 L: slug 182,516 L > 150,000 L free + 24,764 L drained
2027-01-12T06:00:00+01:00 at 100,000 Sm3/h floods the catcher by 11,766 L: slug 182,516 L > 150,000 L free + 20,750 L drained
2027-01-11T06:00:00+01:00 at 130,000 Sm3/h floods the catcher by 6,298 L: slug 174,167 L > 150,000 L free + 17,869 L drained
2027-01-12T06:00:00+01:00 at 130,000 Sm3/h floods the catcher by 9,307 L: slug 174,167 L > 150,000 L free + 14,860 L drained
2027-01-11T06:00:00+01:00 at 160,000 Sm3/h floods the catcher by 3,819 L: slug 167,467 L > 150,000 L free + 13,648 L drained
2027-01-12T06:00:00+01:00 at 160,000 Sm3/h not tried: pig too fast (5.15 > 5.00 m/s) in segment 3 (shelf), with 66 bar at the launcher
2027-01-13T06:00:00+01:00 at 160,000 Sm3/h not tried: pig too fast (5.15 > 5.00 m/s) in segment 3 (shelf), with 66 bar at the launcher

Segment holdups: 28 computed, 20 reused.
