180 bags: 44 spoiled, 116 healthy, 20 unknown. The spoiled bags point to 2 outbreaks.

OUTBREAK 1 (strong evidence): 24 spoiled bags in B3 and B5

  Rank  Source                    Verdict      Score  Spoiled  Healthy  Unknown  Compared with the first
     1  grain G1 from 2026-01-28  suspect       3244       24       16       20
     2  sterilizer run R1         less likely   3061       24       36       20  adds 20 healthy
     2  culture Oyster            less likely   3061       24       36       20  adds 20 healthy
     2  grain G1                  less likely   3061       24       36       20  adds 20 healthy
     5  bag batch B5              less likely   1826       13        7        0  misses 11 spoiled, 9 healthy
     5  grain G1 from 2026-01-30  less likely   1826       13        7       20  misses 11 spoiled, 9 healthy

Exposed by grain G1 from 2026-01-28: 4 batches, with 60 bags
  Batch  Kind   Date        Spoiled  Healthy  Unknown  Reached
  G1     grain  2026-01-12                             the source
  B3     bags   2026-01-28       11        9        0  from G1
  B5     bags   2026-01-30       13        7        0  from G1
  B7     bags   2026-02-02        0        0       20  from G1
Left off as earlier work: 1 batch, with 0 spoiled, 20 healthy, 0 unknown.

OUTBREAK 2 (strong evidence): 19 spoiled bags in B8 and B9

  Rank  Source                    Verdict      Score  Spoiled  Healthy  Unknown  Compared with the first
     1  sterilizer run R6         suspect       2271       19       21        0
     2  sterilizer run R7         less likely   1824       20       80        0  adds 1 spoiled, 59 healthy
     2  culture Lion              less likely   1824       20       80        0  adds 1 spoiled, 59 healthy
     4  bag batch B9              less likely   1227       10       10        0  misses 9 spoiled, 11 healthy
     4  grain G2 from 2026-02-04  less likely   1227       10       10        0  misses 9 spoiled, 11 healthy
     6  grain G3                  less likely   1044        9       11        0  misses 10 spoiled, 10 healthy
     6  bag batch B8              less likely   1044        9       11        0  misses 10 spoiled, 10 healthy
     6  grain G2 from 2026-01-30  less likely   1044       10       30        0  adds 20 healthy; misses 9 spoiled, 11 healthy

Exposed by sterilizer run R6: 2 batches, with 40 bags
  Batch  Kind  Date        Spoiled  Healthy  Unknown  Reached
  B8     bags  2026-02-04        9       11        0  in the run
  B9     bags  2026-02-04       10       10        0  in the run

TO PULL OR CHECK: all that any suspect exposed
  grain: G1
  bags: B3, B5, B7, B8 and B9

Bags that no suspect exposed: 1 spoiled, 79 healthy, 0 unknown. The spoiled ones are in B2 (1).
