219 bags: 25 spoiled, 168 healthy, 26 unknown. The spoiled bags point to 1 outbreak.

OUTBREAK 1 (strong evidence): 25 spoiled bags in B1, B2, B3, B4 and B5

  Rank  Source             Verdict          Score  Spoiled  Healthy  Unknown  Compared with the first
     1  culture Oyster     suspect           4891       25       64        0
     2  bag batch B3       less likely       1418        6        2        0  misses 19 spoiled, 62 healthy
     3  sterilizer run R3  less likely       1341        6        6        6  adds 4 healthy; misses 19 spoiled, 62 healthy
     4  sterilizer run R1  partial suspect   1073        5        4       10  misses 20 spoiled, 60 healthy
     4  bag batch B1       partial suspect   1073        5        4        0  misses 20 spoiled, 60 healthy
     6  sterilizer run R2  less likely       1026        4        0       10  misses 21 spoiled, 64 healthy
     6  bag batch B2       less likely       1026        4        0        0  misses 21 spoiled, 64 healthy
     8  sterilizer run R4  less likely        687        5       29        0  misses 20 spoiled, 35 healthy
     8  sterilizer run R5  less likely        687        5       29        0  misses 20 spoiled, 35 healthy
     8  bag batch B4       less likely        687        5       29        0  misses 20 spoiled, 35 healthy
     8  bag batch B5       less likely        687        5       29        0  misses 20 spoiled, 35 healthy

The records can't rule these out, since the outbreak's other bags mostly stayed healthy:
  sterilizer run R1 or bag batch B1

Exposed by culture Oyster: 6 batches, with 89 bags
  Batch   Kind     Date        Spoiled  Healthy  Unknown  Reached
  Oyster  culture  2026-01-01                             the source
  B1      bags     2026-02-01        5        4        0  from Oyster
  B2      bags     2026-02-01        4        0        0  from Oyster
  B3      bags     2026-02-01        6        2        0  from Oyster
  B4      bags     2026-02-01        5       29        0  from Oyster
  B5      bags     2026-02-01        5       29        0  from Oyster

Exposed by sterilizer run R1: 2 batches, with 19 bags
  Batch  Kind  Date        Spoiled  Healthy  Unknown  Reached
  B1     bags  2026-02-01        5        4        0  in the run
  L1     bags  2026-02-01        0        0       10  in the run

Exposed by bag batch B1: 1 batch, with 9 bags
  Batch  Kind  Date        Spoiled  Healthy  Unknown  Reached
  B1     bags  2026-02-01        5        4        0  the source

TO PULL OR CHECK: all that any suspect exposed
  culture: Oyster
  bags: B1, B2, B3, B4, B5 and L1

Bags that no suspect exposed: 0 spoiled, 104 healthy, 16 unknown.
