160 bags: 53 spoiled, 67 healthy, 40 unknown. The spoiled bags point to 2 outbreaks.

OUTBREAK 1 (strong evidence): 30 spoiled bags in B1 and B2

  Rank  Source             Verdict      Score  Spoiled  Healthy  Unknown  Compared with the first
     1  sterilizer run R3  suspect       3790       30       10       20
     2  sterilizer run R1  less likely   3504       31       49       20  adds 1 spoiled, 39 healthy
     3  bag batch B1       less likely   2101       16        4        0  misses 14 spoiled, 6 healthy
     4  culture Lion       less likely   1918       16       24       20  adds 20 healthy; misses 14 spoiled, 6 healthy
     4  grain G1           less likely   1918       16       24        0  adds 20 healthy; misses 14 spoiled, 6 healthy
     6  bag batch B2       less likely   1689       14        6        0  misses 16 spoiled, 4 healthy

Exposed by sterilizer run R3: 3 batches, with 60 bags
  Batch  Kind  Date        Spoiled  Healthy  Unknown  Reached
  B1     bags  2026-03-02       16        4        0  in the run
  B2     bags  2026-03-02       14        6        0  in the run
  B7     bags  2026-03-02        0        0       20  in the run

OUTBREAK 2 (strong evidence): 22 spoiled bags in B5 and B6

  Rank  Source             Verdict      Score  Spoiled  Healthy  Unknown  Compared with the first
     1  sterilizer run R2  suspect       2293       22       18       20
     1  culture Oyster     suspect       2293       22       18       20  the same inspected bags
     3  sterilizer run R4  less likely   2007       23       57       20  adds 1 spoiled, 39 healthy
     4  grain G3           less likely   1316       12        8        0  misses 10 spoiled, 10 healthy
     4  bag batch B5       less likely   1316       12        8        0  misses 10 spoiled, 10 healthy
     6  grain G4           less likely    977       10       10        0  misses 12 spoiled, 8 healthy
     6  bag batch B6       less likely    977       10       10        0  misses 12 spoiled, 8 healthy

The records can't tell sterilizer run R2 and culture Oyster apart: they exposed exactly the same
inspected bags. Inspecting these would help:
  B8  20 unknown bags  exposed only by culture Oyster

Exposed by sterilizer run R2: 6 batches, with 60 bags
  Batch  Kind   Date        Spoiled  Healthy  Unknown  Reached
  G3     grain  2026-02-02                             in the run
  G4     grain  2026-02-02                             in the run
  G5     grain  2026-02-02                             in the run
  B5     bags   2026-03-02       12        8        0  from G3
  B6     bags   2026-03-02       10       10        0  from G4
  B7     bags   2026-03-02        0        0       20  from G5

Exposed by culture Oyster: 7 batches, with 60 bags
  Batch   Kind     Date        Spoiled  Healthy  Unknown  Reached
  Oyster  culture  2026-01-05                             the source
  G3      grain    2026-02-02                             from Oyster
  G4      grain    2026-02-02                             from Oyster
  G6      grain    2026-02-02                             from Oyster
  B5      bags     2026-03-02       12        8        0  from G3
  B6      bags     2026-03-02       10       10        0  from G4
  B8      bags     2026-03-02        0        0       20  from G6

TO PULL OR CHECK: all that any suspect exposed
  culture: Oyster
  grain: G3, G4, G5 and G6
  bags: B1, B2, B5, B6, B7 and B8

Bags that no suspect exposed: 1 spoiled, 39 healthy, 0 unknown. The spoiled ones are in B4 (1).
