120 bags: 23 spoiled, 57 healthy, 40 unknown. The spoiled bags point to 1 outbreak.

OUTBREAK 1 (strong evidence): 22 spoiled bags in B3 and B4

  Rank  Source                          Verdict      Score  Spoiled  Healthy  Unknown  Compared with the first
     1  sterilizer run R2               suspect       2293       22       18       20
     1  culture Oyster-2                suspect       2293       22       18        0  the same inspected bags
     1  culture Oyster from 2026-01-19  suspect       2293       22       18       20  the same inspected bags
     4  culture Oyster                  less likely   2110       22       38       20  adds 20 healthy
     5  sterilizer run R5               less likely   1316       12        8       20  misses 10 spoiled, 10 healthy
     5  grain G3                        less likely   1316       12        8        0  misses 10 spoiled, 10 healthy
     5  bag batch B3                    less likely   1316       12        8        0  misses 10 spoiled, 10 healthy
     8  sterilizer run R6               less likely    977       10       10       20  misses 12 spoiled, 8 healthy
     8  grain G4                        less likely    977       10       10        0  misses 12 spoiled, 8 healthy
     8  bag batch B4                    less likely    977       10       10        0  misses 12 spoiled, 8 healthy

The records can't tell sterilizer run R2, culture Oyster-2 and culture Oyster from 2026-01-19 apart:
they exposed exactly the same inspected bags. Inspecting these would help:
  B5  20 unknown bags  exposed only by sterilizer run R2
  B6  20 unknown bags  exposed only by culture Oyster from 2026-01-19

Exposed by sterilizer run R2: 6 batches, with 60 bags
  Batch  Kind   Date        Spoiled  Healthy  Unknown  Reached
  G3     grain  2026-02-02                             in the run
  G4     grain  2026-02-02                             in the run
  G5     grain  2026-02-02                             in the run
  B3     bags   2026-02-16       12        8        0  from G3
  B5     bags   2026-02-16        0        0       20  from G5
  B4     bags   2026-02-23       10       10        0  from G4

Exposed by culture Oyster-2: 5 batches, with 40 bags
  Batch     Kind     Date        Spoiled  Healthy  Unknown  Reached
  Oyster-2  culture  2026-01-19                             the source
  G3        grain    2026-02-02                             from Oyster-2
  G4        grain    2026-02-02                             from Oyster-2
  B3        bags     2026-02-16       12        8        0  from G3
  B4        bags     2026-02-23       10       10        0  from G4

Exposed by culture Oyster from 2026-01-19: 8 batches, with 60 bags
  Batch     Kind     Date        Spoiled  Healthy  Unknown  Reached
  Oyster    culture  2026-01-05                             the source
  Oyster-2  culture  2026-01-19                             from Oyster
  G3        grain    2026-02-02                             from Oyster-2
  G4        grain    2026-02-02                             from Oyster-2
  G6        grain    2026-02-09                             from Oyster
  B3        bags     2026-02-16       12        8        0  from G3
  B4        bags     2026-02-23       10       10        0  from G4
  B6        bags     2026-02-23        0        0       20  from G6
Left off as earlier work: 2 batches, with 0 spoiled, 20 healthy, 0 unknown.

TO PULL OR CHECK: all that any suspect exposed
  culture: Oyster and Oyster-2
  grain: G3, G4, G5 and G6
  bags: B3, B5, B4 and B6

Bags that no suspect exposed: 1 spoiled, 39 healthy, 0 unknown. The spoiled ones are in B2 (1).
