260 bags: 42 spoiled, 198 healthy, 20 unknown. The spoiled bags point to 2 outbreaks.

OUTBREAK 1 (strong evidence): 15 spoiled bags in B5 and B6

  Rank  Source                          Verdict      Score  Spoiled  Healthy  Unknown  Compared with the first
     1  sterilizer run R3               suspect       1981       15       25       20
     2  sterilizer run RG2              less likely   1425       15      105       20  adds 80 healthy
     2  culture Oyster from 2026-04-06  less likely   1425       15      105       20  adds 80 healthy
     4  culture Oyster                  less likely   1222       42      198       20  adds 27 spoiled, 173 healthy
     5  bag batch B5                    less likely   1087        8       12        0  misses 7 spoiled, 13 healthy
     6  bag batch B6                    less likely    894        7       13        0  misses 8 spoiled, 12 healthy

Exposed by sterilizer run R3: 3 batches, with 60 bags
  Batch  Kind  Date        Spoiled  Healthy  Unknown  Reached
  B5     bags  2026-04-27        8       12        0  in the run
  B6     bags  2026-04-27        7       13        0  in the run
  B7     bags  2026-04-27        0        0       20  in the run

TO PULL OR CHECK: all that any suspect exposed
  bags: B5, B6 and B7

Old outbreak: 26 spoiled bags in B1 and B2, pointing to sterilizer run R1.

Bags that no suspect exposed: 1 spoiled, 159 healthy, 0 unknown. The spoiled ones are in B3 (1).
