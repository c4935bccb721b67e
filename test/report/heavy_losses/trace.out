120 bags: 54 spoiled, 66 healthy, 0 unknown. The spoiled bags point to 1 outbreak.

OUTBREAK 1 (strong evidence): 40 spoiled bags in B1 and B3

  Rank  Source             Verdict      Score  Spoiled  Healthy  Unknown  Compared with the first
     1  sterilizer run R1  suspect       2878       40        0        0
     2  bag batch B1       less likely   1439       20        0        0  misses 20 spoiled
     2  bag batch B3       less likely   1439       20        0        0  misses 20 spoiled
     4  culture Lion       less likely   1367       24       16        0  adds 4 spoiled, 16 healthy; misses 20 spoiled
     4  culture Oyster     less likely   1367       24       16        0  adds 4 spoiled, 16 healthy; misses 20 spoiled

Exposed by sterilizer run R1: 2 batches, with 40 bags
  Batch  Kind  Date        Spoiled  Healthy  Unknown  Reached
  B1     bags  2026-02-01       20        0        0  in the run
  B3     bags  2026-02-01       20        0        0  in the run

TO PULL OR CHECK: all that any suspect exposed
  bags: B1 and B3

Bags that no suspect exposed: 14 spoiled, 66 healthy, 0 unknown. The spoiled ones are in B2 (4), B4
(4), B5 (3) and B6 (3). That's more than 1 in 10, so look for a cause that the whole farm shares.
