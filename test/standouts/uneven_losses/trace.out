3,100 bags: 810 spoiled, 2,190 healthy, 100 unknown. The spoiled bags point to 1 outbreak.

OUTBREAK 1 (strong evidence): 810 spoiled bags in B1-1, B1-2, B1-3, B10-1, B10-2, B10-3, B2-1, B2-2,
B2-3, B3-1, B3-2, B3-3, B4-1, B4-2, B4-3, B5-1, B5-2, B5-3, B6-1, B6-2, B6-3, B7-1, B7-2, B7-3,
B8-1, B8-2, B8-3, B9-1, B9-2 and B9-3

  Rank  Source              Verdict          Score  Spoiled  Healthy  Unknown  Compared with the first
     1  culture Oyster      suspect          76320      810     2190        0
     2  sterilizer run R1   partial suspect  41382      270       30      100  misses 540 spoiled, 2160 healthy
     3  bag batch B1-1      less likely      13794       90       10        0  misses 720 spoiled, 2180 healthy
     3  bag batch B1-2      less likely      13794       90       10        0  misses 720 spoiled, 2180 healthy
     3  bag batch B1-3      less likely      13794       90       10        0  misses 720 spoiled, 2180 healthy
     6  sterilizer run R10  less likely       3882       60      240        0  misses 750 spoiled, 1950 healthy
     6  sterilizer run R2   less likely       3882       60      240        0  misses 750 spoiled, 1950 healthy
     6  sterilizer run R3   less likely       3882       60      240        0  misses 750 spoiled, 1950 healthy
     6  sterilizer run R4   less likely       3882       60      240        0  misses 750 spoiled, 1950 healthy
     6  sterilizer run R5   less likely       3882       60      240        0  misses 750 spoiled, 1950 healthy
     6  sterilizer run R6   less likely       3882       60      240        0  misses 750 spoiled, 1950 healthy
     6  sterilizer run R7   less likely       3882       60      240        0  misses 750 spoiled, 1950 healthy
     6  sterilizer run R8   less likely       3882       60      240        0  misses 750 spoiled, 1950 healthy
     6  sterilizer run R9   less likely       3882       60      240        0  misses 750 spoiled, 1950 healthy

The records can't rule these out, since the outbreak's other bags mostly stayed healthy:
  sterilizer run R1

Exposed by culture Oyster: 31 batches, with 3,000 bags
  Batch   Kind     Date        Spoiled  Healthy  Unknown  Reached
  Oyster  culture  2026-01-01                             the source
  B1-1    bags     2026-02-01       90       10        0  from Oyster
  B1-2    bags     2026-02-01       90       10        0  from Oyster
  B1-3    bags     2026-02-01       90       10        0  from Oyster
  B10-1   bags     2026-02-01       10       90        0  from Oyster
  B10-2   bags     2026-02-01       20       80        0  from Oyster
  B10-3   bags     2026-02-01       30       70        0  from Oyster
  B2-1    bags     2026-02-01       10       90        0  from Oyster
  B2-2    bags     2026-02-01       20       80        0  from Oyster
  B2-3    bags     2026-02-01       30       70        0  from Oyster
  B3-1    bags     2026-02-01       10       90        0  from Oyster
  B3-2    bags     2026-02-01       20       80        0  from Oyster
  B3-3    bags     2026-02-01       30       70        0  from Oyster
  B4-1    bags     2026-02-01       10       90        0  from Oyster
  B4-2    bags     2026-02-01       20       80        0  from Oyster
  B4-3    bags     2026-02-01       30       70        0  from Oyster
  B5-1    bags     2026-02-01       10       90        0  from Oyster
  B5-2    bags     2026-02-01       20       80        0  from Oyster
  B5-3    bags     2026-02-01       30       70        0  from Oyster
  B6-1    bags     2026-02-01       10       90        0  from Oyster
  B6-2    bags     2026-02-01       20       80        0  from Oyster
  B6-3    bags     2026-02-01       30       70        0  from Oyster
  B7-1    bags     2026-02-01       10       90        0  from Oyster
  B7-2    bags     2026-02-01       20       80        0  from Oyster
  B7-3    bags     2026-02-01       30       70        0  from Oyster
  B8-1    bags     2026-02-01       10       90        0  from Oyster
  B8-2    bags     2026-02-01       20       80        0  from Oyster
  B8-3    bags     2026-02-01       30       70        0  from Oyster
  B9-1    bags     2026-02-01       10       90        0  from Oyster
  B9-2    bags     2026-02-01       20       80        0  from Oyster
  B9-3    bags     2026-02-01       30       70        0  from Oyster

Exposed by sterilizer run R1: 4 batches, with 400 bags
  Batch  Kind  Date        Spoiled  Healthy  Unknown  Reached
  B1-1   bags  2026-02-01       90       10        0  in the run
  B1-2   bags  2026-02-01       90       10        0  in the run
  B1-3   bags  2026-02-01       90       10        0  in the run
  L1     bags  2026-02-01        0        0      100  in the run

TO PULL OR CHECK: all that any suspect exposed
  culture: Oyster
  bags: B1-1, B1-2, B1-3, B10-1, B10-2, B10-3, B2-1, B2-2, B2-3, B3-1, B3-2, B3-3, B4-1, B4-2, B4-3,
  B5-1, B5-2, B5-3, B6-1, B6-2, B6-3, B7-1, B7-2, B7-3, B8-1, B8-2, B8-3, B9-1, B9-2, B9-3 and L1

The suspects exposed every inspected bag, so there's nothing to compare them with. A cause that
isn't in the records, such as the room's air, would look the same.
