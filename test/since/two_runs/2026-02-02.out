260 bags: 41 spoiled, 199 healthy, 20 unknown. The spoiled bags point to 2 outbreaks.

OUTBREAK 1 (strong evidence): 26 spoiled bags in B1 and B2

  Rank  Source              Verdict      Score  Spoiled  Healthy  Unknown  Compared with the first
     1  sterilizer run R1   suspect       6393       26       14        0
     2  sterilizer run RG1  less likely   5837       26       94        0  adds 80 healthy
     3  culture Oyster      less likely   5511       41      199       20  adds 15 spoiled, 185 healthy
     4  bag batch B1        less likely   3515       14        6        0  misses 12 spoiled, 8 healthy
     5  grain G1            less likely   3237       14       46        0  adds 40 healthy; misses 12 spoiled, 8 healthy
     6  bag batch B2        less likely   2878       12        8        0  misses 14 spoiled, 6 healthy

Exposed by sterilizer run R1: 2 batches, with 40 bags
  Batch  Kind  Date        Spoiled  Healthy  Unknown  Reached
  B1     bags  2026-02-02       14        6        0  in the run
  B2     bags  2026-02-02       12        8        0  in the run

OUTBREAK 2 (strong evidence): 15 spoiled bags in B5 and B6

  Rank  Source                          Verdict      Score  Spoiled  Healthy  Unknown  Compared with the first
     1  sterilizer run R3               suspect       3142       15       25       20
     2  sterilizer run RG2              less likely   2586       15      105       20  adds 80 healthy
     2  culture Oyster from 2026-04-06  less likely   2586       15      105       20  adds 80 healthy
     4  culture Oyster                  less likely   2260       41      199       20  adds 26 spoiled, 174 healthy
     5  bag batch B5                    less likely   1707        8       12        0  misses 7 spoiled, 13 healthy
     6  bag batch B6                    less likely   1435        7       13        0  misses 8 spoiled, 12 healthy

Exposed by sterilizer run R3: 3 batches, with 60 bags
  Batch  Kind  Date        Spoiled  Healthy  Unknown  Reached
  B5     bags  2026-04-27        8       12        0  in the run
  B6     bags  2026-04-27        7       13        0  in the run
  B7     bags  2026-04-27        0        0       20  in the run

TO PULL OR CHECK: all that any suspect exposed
  bags: B1, B2, B5, B6 and B7

Bags that no suspect exposed: 0 spoiled, 160 healthy, 0 unknown.
