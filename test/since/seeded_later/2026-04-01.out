200 bags: 78 spoiled, 122 healthy, 0 unknown. The spoiled bags point to 3 outbreaks.

OUTBREAK 1 (strong evidence): 30 spoiled bags in B3 and B4

  Rank  Source                      Verdict      Score  Spoiled  Healthy  Unknown  Compared with the first
     1  sterilizer run R3           suspect       6868       30       10        0
     2  bag batch B3                less likely   3434       15        5        0  misses 15 spoiled, 5 healthy
     2  bag batch B4                less likely   3434       15        5        0  misses 15 spoiled, 5 healthy
     2  culture C2 from 2026-03-30  less likely   3434       15        5        0  misses 15 spoiled, 5 healthy
     2  culture C3 from 2026-04-01  less likely   3434       15        5        0  misses 15 spoiled, 5 healthy
     6  culture C2                  less likely   3156       15       45        0  adds 40 healthy; misses 15 spoiled, 5 healthy
     6  culture C3                  less likely   3156       15       45        0  adds 40 healthy; misses 15 spoiled, 5 healthy

Exposed by sterilizer run R3: 2 batches, with 40 bags
  Batch  Kind  Date        Spoiled  Healthy  Unknown  Reached
  B3     bags  2026-03-30       15        5        0  in the run
  B4     bags  2026-03-30       15        5        0  in the run

OUTBREAK 2 (strong evidence): 26 spoiled bags in B1 and B2

  Rank  Source             Verdict      Score  Spoiled  Healthy  Unknown  Compared with the first
     1  culture C1         suspect       5666       26       14        0
     2  bag batch B1       less likely   2833       13        7        0  misses 13 spoiled, 7 healthy
     2  bag batch B2       less likely   2833       13        7        0  misses 13 spoiled, 7 healthy
     4  sterilizer run R1  less likely   2555       13       47        0  adds 40 healthy; misses 13 spoiled, 7 healthy
     4  sterilizer run R2  less likely   2555       13       47        0  adds 40 healthy; misses 13 spoiled, 7 healthy

Exposed by culture C1: 4 batches, with 40 bags
  Batch  Kind     Date        Spoiled  Healthy  Unknown  Reached
  C1     culture  2026-01-01                             the source
  B1     bags     2026-02-01       13        7        0  from C1
  B2     bags     2026-02-01       13        7        0  from C1
  G9     grain    2026-03-30                             from C1

TO PULL OR CHECK: all that any suspect exposed
  culture: C1
  grain: G9
  bags: B1, B2, B3 and B4

Old outbreak: 22 spoiled bags in B5 and B6, pointing to sterilizer run R4.

Bags that no suspect exposed: 0 spoiled, 80 healthy, 0 unknown.
