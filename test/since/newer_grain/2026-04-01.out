120 bags: 23 spoiled, 97 healthy, 0 unknown. The spoiled bags point to 1 outbreak.

OUTBREAK 1 (strong evidence): 23 spoiled bags in B1 and B2

  Rank  Source              Verdict      Score  Spoiled  Healthy  Unknown  Compared with the first
     1  culture Oyster      suspect       4816       23       17        0
     2  grain G1            less likely   2547       12        8        0  misses 11 spoiled, 9 healthy
     2  bag batch B1        less likely   2547       12        8        0  misses 11 spoiled, 9 healthy
     4  sterilizer run RG1  less likely   2269       12       48        0  adds 40 healthy; misses 11 spoiled, 9 healthy
     4  sterilizer run R1   less likely   2269       12       48        0  adds 40 healthy; misses 11 spoiled, 9 healthy
     4  grain G2            less likely   2269       11        9        0  misses 12 spoiled, 8 healthy
     4  bag batch B2        less likely   2269       11        9        0  misses 12 spoiled, 8 healthy

Exposed by culture Oyster: 6 batches, with 40 bags
  Batch   Kind     Date        Spoiled  Healthy  Unknown  Reached
  Oyster  culture  2026-01-05                             the source
  G1      grain    2026-01-12                             from Oyster
  G2      grain    2026-01-12                             from Oyster
  B1      bags     2026-02-02       12        8        0  from G1
  B2      bags     2026-02-02       11        9        0  from G2
  G5      grain    2026-04-06                             from Oyster

TO PULL OR CHECK: all that any suspect exposed
  culture: Oyster
  grain: G1, G2 and G5
  bags: B1 and B2

Bags that no suspect exposed: 0 spoiled, 80 healthy, 0 unknown.
