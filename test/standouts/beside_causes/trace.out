120 bags: 25 spoiled, 75 healthy, 20 unknown. The spoiled bags point to 1 outbreak.

OUTBREAK 1 (strong evidence): 24 spoiled bags in B1, B2, B3 and B4

  Rank  Source             Verdict          Score  Spoiled  Healthy  Unknown  Compared with the first
     1  culture Oyster     suspect           2793       24       36        0
     2  bag batch B2       partial suspect   2227       16        4        0  misses 8 spoiled, 32 healthy
     3  sterilizer run R5  partial suspect   2198       17       13       20  misses 7 spoiled, 23 healthy
     4  bag batch B1       partial suspect    692        6        4        0  misses 18 spoiled, 32 healthy
     5  sterilizer run R3  less likely        595        7       23        0  misses 17 spoiled, 13 healthy

The records can't tell one source from these 2 separate causes, which together fit nearly as well:
  bag batch B1
  bag batch B2

The records can't rule these out, since the outbreak's other bags mostly stayed healthy:
  sterilizer run R5

Exposed by culture Oyster: 5 batches, with 60 bags
  Batch   Kind     Date        Spoiled  Healthy  Unknown  Reached
  Oyster  culture  2026-01-01                             the source
  B1      bags     2026-02-01        6        4        0  from Oyster
  B2      bags     2026-02-01       16        4        0  from Oyster
  B3      bags     2026-02-01        1       19        0  from Oyster
  B4      bags     2026-02-01        1        9        0  from Oyster

Exposed by bag batch B1: 1 batch, with 10 bags
  Batch  Kind  Date        Spoiled  Healthy  Unknown  Reached
  B1     bags  2026-02-01        6        4        0  the source

Exposed by bag batch B2: 1 batch, with 20 bags
  Batch  Kind  Date        Spoiled  Healthy  Unknown  Reached
  B2     bags  2026-02-01       16        4        0  the source

Exposed by sterilizer run R5: 3 batches, with 50 bags
  Batch  Kind  Date        Spoiled  Healthy  Unknown  Reached
  B2     bags  2026-02-01       16        4        0  in the run
  B4     bags  2026-02-01        1        9        0  in the run
  L1     bags  2026-02-01        0        0       20  in the run

TO PULL OR CHECK: all that any suspect exposed
  culture: Oyster
  bags: B1, B2, B3, B4 and L1

Bags that no suspect exposed: 1 spoiled, 39 healthy, 0 unknown. The spoiled ones are in L2 (1).
