160 bags: 23 spoiled, 117 healthy, 20 unknown. The spoiled bags point to 1 outbreak.

OUTBREAK 1 (strong evidence): 22 spoiled bags in B3 and B4

  Rank  Source                          Verdict      Score  Spoiled  Healthy  Unknown  Compared with the first
     1  culture Oyster from 2026-02-09  suspect       3034       22       18       20
     2  culture Oyster                  less likely   2851       22       38       20  adds 20 healthy
     3  grain G3                        less likely   1721       12        8        0  misses 10 spoiled, 10 healthy
     3  bag batch B3                    less likely   1721       12        8        0  misses 10 spoiled, 10 healthy
     5  sterilizer run RG3              less likely   1538       12       28        0  adds 20 healthy; misses 10 spoiled, 10 healthy
     5  sterilizer run RB3              less likely   1538       12       28        0  adds 20 healthy; misses 10 spoiled, 10 healthy

Exposed by culture Oyster from 2026-02-09: 7 batches, with 60 bags
  Batch   Kind     Date        Spoiled  Healthy  Unknown  Reached
  Oyster  culture  2026-01-05                             the source
  G2      grain    2026-02-09                             from Oyster
  G3      grain    2026-02-16                             from Oyster
  B2      bags     2026-02-23        0        0       20  from G2
  G4      grain    2026-02-23                             from Oyster
  B3      bags     2026-03-02       12        8        0  from G3
  B4      bags     2026-03-09       10       10        0  from G4
Left off as earlier work: 2 batches, with 0 spoiled, 20 healthy, 0 unknown.

TO PULL OR CHECK: all that any suspect exposed
  culture: Oyster
  grain: G2, G3 and G4
  bags: B2, B3 and B4

Bags that no suspect exposed: 1 spoiled, 99 healthy, 0 unknown. The spoiled ones are in B5 (1).
