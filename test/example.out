180 bags: 23 spoiled, 112 healthy, 45 unknown. The spoiled bags point to 1 outbreak.

OUTBREAK 1 (strong evidence): 22 spoiled bags in B4 and B5

  Rank  Source                          Verdict      Score  Spoiled  Healthy  Unknown  Compared with the first
     1  sterilizer run R2               suspect       3222       22       13       29
     1  culture Oyster-3                suspect       3222       22       13       21  the same inspected bags
     1  culture Oyster from 2026-02-02  suspect       3222       22       13       21  the same inspected bags
     4  culture Oyster                  less likely   2866       23       72       21  adds 1 spoiled, 59 healthy
     5  grain G3                        less likely   1938       13        7        0  misses 9 spoiled, 6 healthy
     5  bag batch B4                    less likely   1938       13        7        0  misses 9 spoiled, 6 healthy
     7  sterilizer run R4               less likely   1707       13       37        0  adds 30 healthy; misses 9 spoiled, 6 healthy
     8  grain G4                        less likely   1284        9        6        5  misses 13 spoiled, 7 healthy
     8  bag batch B5                    less likely   1284        9        6        5  misses 13 spoiled, 7 healthy

The records can't tell sterilizer run R2, culture Oyster-3 and culture Oyster from 2026-02-02 apart:
they exposed exactly the same inspected bags. Inspecting these would help:
  B7  24 unknown bags  exposed only by sterilizer run R2
  B8  16 unknown bags  exposed only by culture Oyster-3 and culture Oyster from 2026-02-02

Exposed by sterilizer run R2: 6 batches, with 64 bags
  Batch  Kind   Date        Spoiled  Healthy  Unknown  Reached
  G3     grain  2026-02-16                             in the run
  G4     grain  2026-02-16                             in the run
  G5     grain  2026-02-16                             in the run
  B4     bags   2026-03-09       13        7        0  from G3
  B5     bags   2026-03-10        9        6        5  from G4
  B7     bags   2026-03-16        0        0       24  from G5

Exposed by culture Oyster-3: 7 batches, with 56 bags
  Batch     Kind     Date        Spoiled  Healthy  Unknown  Reached
  Oyster-3  culture  2026-02-02                             the source
  G3        grain    2026-02-16                             from Oyster-3
  G4        grain    2026-02-16                             from Oyster-3
  G6        grain    2026-02-23                             from Oyster-3
  B4        bags     2026-03-09       13        7        0  from G3
  B5        bags     2026-03-10        9        6        5  from G4
  B8        bags     2026-03-16        0        0       16  from G6

Exposed by culture Oyster from 2026-02-02: 8 batches, with 56 bags
  Batch     Kind     Date        Spoiled  Healthy  Unknown  Reached
  Oyster    culture  2026-01-05                             the source
  Oyster-3  culture  2026-02-02                             from Oyster
  G3        grain    2026-02-16                             from Oyster-3
  G4        grain    2026-02-16                             from Oyster-3
  G6        grain    2026-02-23                             from Oyster-3
  B4        bags     2026-03-09       13        7        0  from G3
  B5        bags     2026-03-10        9        6        5  from G4
  B8        bags     2026-03-16        0        0       16  from G6
Left off as earlier work: 4 batches, with 1 spoiled, 59 healthy, 0 unknown.

TO PULL OR CHECK: all that any suspect exposed
  culture: Oyster and Oyster-3
  grain: G3, G4, G5 and G6
  bags: B4, B5, B7 and B8

Bags that no suspect exposed: 1 spoiled, 99 healthy, 0 unknown. The spoiled ones are in B1 (1).
