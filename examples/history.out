Accepted 5 of 10 plans, best first. Volumes are in liters.
Rank  Launch                       Sm3/h    Pig m/s   Trip     Oil   Water  Condensate     Slug  Drained   Spare
   1  2027-01-11T15:00:00+01:00   70,000  2.05-2.23  3h18m   5,877  15,672      48,973   70,522   11,655  76,133
   2  2027-01-11T15:00:00+01:00  130,000  3.81-4.31  1h45m   5,877  15,672      48,973   70,522    6,017  70,495
   3  2027-01-12T03:00:00+01:00   70,000  2.05-2.23  3h18m   9,747  25,992      81,223  116,962   19,331  37,369
   4  2027-01-12T03:00:00+01:00  130,000  3.81-4.31  1h45m   9,747  25,992      81,223  116,962    9,979  28,017
   5  2027-01-12T15:00:00+01:00   70,000  2.05-2.23  3h18m  13,347  35,592     111,223  160,162   26,471   1,309
Latest accepted launch: 2027-01-12T15:00:00+01:00 at 70,000 Sm3/h, with 1,309 L spare.

Rejected 5:
2027-01-11T03:00:00+01:00 at 70,000 Sm3/h not tried: the last pig isn't cleared until 2027-01-11T04:30:00+01:00
2027-01-13T03:00:00+01:00 at 70,000 Sm3/h floods the catcher by 1,721 L: slug 163,792 L > 135,000 L free + 27,071 L drained
2027-01-11T03:00:00+01:00 at 130,000 Sm3/h not tried: the last pig isn't cleared until 2027-01-11T04:30:00+01:00
2027-01-12T15:00:00+01:00 at 130,000 Sm3/h floods the catcher by 11,497 L: slug 160,162 L > 135,000 L free + 13,665 L drained
2027-01-13T03:00:00+01:00 at 130,000 Sm3/h floods the catcher by 14,817 L: slug 163,792 L > 135,000 L free + 13,975 L drained

Segment holdups: 12 computed, 68 reused.
