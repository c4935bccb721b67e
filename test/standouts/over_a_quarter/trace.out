219 bags: 26 spoiled, 167 healthy, 26 unknown. The spoiled bags point to 1 outbreak.

OUTBREAK 1 (strong evidence): 26 spoiled bags in B1, B2, B3, B4 and B5

  Rank  Source             Verdict      Score  Spoiled  Healthy  Unknown  Compared with the first
     1  culture Oyster     suspect       5097       26       63        0
     2  bag batch B3       less likely   1418        6        2        0  misses 20 spoiled, 61 healthy
     3  sterilizer run R3  less likely   1341        6        6        6  adds 4 healthy; misses 20 spoiled, 61 healthy
     4  sterilizer run R1  less likely   1073        5        4       10  misses 21 spoiled, 59 healthy
     4  bag batch B1       less likely   1073        5        4        0  misses 21 spoiled, 59 healthy
     6  sterilizer run R2  less likely   1026        4        0       10  misses 22 spoiled, 63 healthy
     6  bag batch B2       less likely   1026        4        0        0  misses 22 spoiled, 63 healthy

Exposed by culture Oyster: 6 batches, with 89 bags
  Batch   Kind     Date        Spoiled  Healthy  Unknown  Reached
  Oyster  culture  2026-01-01                             the source
  B1      bags     2026-02-01        5        4        0  from Oyster
  B2      bags     2026-02-01        4        0        0  from Oyster
  B3      bags     2026-02-01        6        2        0  from Oyster
  B4      bags     2026-02-01        5       29        0  from Oyster
  B5      bags     2026-02-01        6       28        0  from Oyster

TO PULL OR CHECK: all that any suspect exposed
  culture: Oyster
  bags: B1, B2, B3, B4 and B5

Bags that no suspect exposed: 0 spoiled, 104 healthy, 26 unknown.
