180 bags: 72 spoiled, 68 healthy, 40 unknown. The spoiled bags point to 2 outbreaks.

OUTBREAK 1 (strong evidence): 22 spoiled bags in B5 and B6

  Rank  Source             Verdict      Score  Spoiled  Healthy  Unknown  Compared with the first
     1  sterilizer run R2  suspect       2293       41       19       20
     1  culture Oyster     suspect       2293       41       19       20  the same inspected bags
     3  sterilizer run R4  less likely   2007       23       57       20  adds 1 spoiled, 39 healthy; misses 19 spoiled, 1 healthy
     4  grain G3           less likely   1316       31        9        0  misses 10 spoiled, 10 healthy
     4  bag batch B5       less likely   1316       12        8        0  misses 29 spoiled, 11 healthy
     6  grain G4           less likely    977       10       10        0  misses 31 spoiled, 9 healthy
     6  bag batch B6       less likely    977       10       10        0  misses 31 spoiled, 9 healthy

The records can't tell sterilizer run R2 and culture Oyster apart: they exposed exactly the same
inspected bags. Inspecting these would help:
  B8  20 unknown bags  exposed only by culture Oyster

Exposed by sterilizer run R2: 7 batches, with 80 bags
  Batch  Kind   Date        Spoiled  Healthy  Unknown  Reached
  G3     grain  2026-02-02                             in the run
  G4     grain  2026-02-02                             in the run
  G5     grain  2026-02-02                             in the run
  B5     bags   2026-03-02       12        8        0  from G3
  B6     bags   2026-03-02       10       10        0  from G4
  B7     bags   2026-03-02        0        0       20  from G5
  B9     bags   2026-03-02       19        1        0  from G3

Exposed by culture Oyster: 8 batches, with 80 bags
  Batch   Kind     Date        Spoiled  Healthy  Unknown  Reached
  Oyster  culture  2026-01-05                             the source
  G3      grain    2026-02-02                             from Oyster
  G4      grain    2026-02-02                             from Oyster
  G6      grain    2026-02-02                             from Oyster
  B5      bags     2026-03-02       12        8        0  from G3
  B6      bags     2026-03-02       10       10        0  from G4
  B9      bags     2026-03-02       19        1        0  from G3
  B8      bags     2026-03-09        0        0       20  from G6

TO PULL OR CHECK: all that any suspect exposed
  culture: Oyster
  grain: G3, G4, G5 and G6
  bags: B5, B6, B7, B9 and B8

Old outbreak: 30 spoiled bags in B1 and B2, pointing to sterilizer run R3.

Other spoiled bags that a suspect exposed: 19 in B9.

Bags that no suspect exposed: 1 spoiled, 39 healthy, 0 unknown. The spoiled ones are in B4 (1).
