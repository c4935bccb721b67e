160 bags: 34 spoiled, 106 healthy, 20 unknown. The spoiled bags point to 1 outbreak.

OUTBREAK 1 (strong evidence): 33 spoiled bags in B2, B3 and B4

  Rank  Source                          Verdict      Score  Spoiled  Healthy  Unknown  Compared with the first
     1  culture Oyster                  suspect       4263       33       27       20
     2  culture Oyster from 2026-02-16  less likely   2845       22       18        0  misses 11 spoiled, 9 healthy
     3  grain G3                        less likely   1618       12        8        0  misses 21 spoiled, 19 healthy
     3  bag batch B3                    less likely   1618       12        8        0  misses 21 spoiled, 19 healthy
     5  sterilizer run RG3              less likely   1435       12       28        0  adds 20 healthy; misses 21 spoiled, 19 healthy
     5  sterilizer run RB3              less likely   1435       12       28        0  adds 20 healthy; misses 21 spoiled, 19 healthy

Exposed by culture Oyster: 9 batches, with 80 bags
  Batch   Kind     Date        Spoiled  Healthy  Unknown  Reached
  Oyster  culture  2026-01-05                             the source
  G1      grain    2026-02-02                             from Oyster
  G2      grain    2026-02-09                             from Oyster
  B1      bags     2026-02-16        0        0       20  from G1
  G3      grain    2026-02-16                             from Oyster
  B2      bags     2026-02-23       11        9        0  from G2
  G4      grain    2026-02-23                             from Oyster
  B3      bags     2026-03-02       12        8        0  from G3
  B4      bags     2026-03-09       10       10        0  from G4

TO PULL OR CHECK: all that any suspect exposed
  culture: Oyster
  grain: G1, G2, G3 and G4
  bags: B1, B2, B3 and B4

Bags that no suspect exposed: 1 spoiled, 79 healthy, 0 unknown. The spoiled ones are in B5 (1).
