207 bags: 27 spoiled, 160 healthy, 20 unknown. The spoiled bags point to 2 outbreaks.

OUTBREAK 1 (strong evidence): 20 spoiled bags in B1

  Rank  Source             Verdict      Score  Spoiled  Healthy  Unknown  Compared with the first
     1  sterilizer run R2  suspect       2515       21       10        0
     1  bag batch B1       suspect       2515       20       10        0  misses 1 spoiled
     3  sterilizer run R3  suspect       2465       22       13       20  adds 2 spoiled, 3 healthy; misses 1 spoiled
     4  grain G1           less likely   2132       27      160       20  adds 6 spoiled, 150 healthy

The records can't tell sterilizer run R2, bag batch B1 and sterilizer run R3 apart: their scores are
too close. Inspecting these would help:
  B6  20 unknown bags  exposed only by sterilizer run R3

Exposed by sterilizer run R2: 2 batches, with 31 bags
  Batch  Kind  Date        Spoiled  Healthy  Unknown  Reached
  B1     bags  2026-03-01       20       10        0  in the run
  B2     bags  2026-03-01        1        0        0  in the run

Exposed by bag batch B1: 1 batch, with 30 bags
  Batch  Kind  Date        Spoiled  Healthy  Unknown  Reached
  B1     bags  2026-03-01       20       10        0  the source

Exposed by sterilizer run R3: 4 batches, with 55 bags
  Batch  Kind  Date        Spoiled  Healthy  Unknown  Reached
  B1     bags  2026-03-01       20       10        0  in the run
  B3     bags  2026-03-01        2        1        0  in the run
  B5     bags  2026-03-01        0        2        0  in the run
  B6     bags  2026-03-01        0        0       20  in the run

OUTBREAK 2 (moderate evidence): 3 spoiled bags in B3 and B4

  Rank  Source             Verdict      Score  Spoiled  Healthy  Unknown  Compared with the first
     1  sterilizer run R1  suspect        379        4        1        0
     2  sterilizer run R3  less likely    251       22       13       20  adds 20 spoiled, 12 healthy; misses 2 spoiled
     3  bag batch B3       less likely    238        2        1        0  misses 2 spoiled
     4  bag batch B4       less likely    141        1        0        0  misses 3 spoiled, 1 healthy
     5  grain G1           less likely     -4       27      160       20  adds 23 spoiled, 159 healthy

Exposed by sterilizer run R1: 3 batches, with 5 bags
  Batch  Kind  Date        Spoiled  Healthy  Unknown  Reached
  B2     bags  2026-03-01        1        0        0  in the run
  B3     bags  2026-03-01        2        1        0  in the run
  B4     bags  2026-03-01        1        0        0  in the run

TO PULL OR CHECK: all that any suspect exposed
  bags: B1, B2, B3, B4, B5 and B6

Other spoiled bags that a suspect exposed: 1 in B2.

Bags that no suspect exposed: 3 spoiled, 147 healthy, 0 unknown. The spoiled ones are in B7 (3).
