120 bags: 60 spoiled, 40 healthy, 20 unknown. The spoiled bags point to 1 outbreak.

OUTBREAK 1 (strong evidence): 60 spoiled bags in B1, B2, B3 and B4

  Rank  Source             Verdict          Score  Spoiled  Healthy  Unknown  Compared with the first
     1  culture Master     suspect           7845       60       40       20
     2  sterilizer run R1  partial suspect   4014       30       10        0  misses 30 spoiled, 30 healthy
     2  sterilizer run R2  partial suspect   4014       30       10        0  misses 30 spoiled, 30 healthy
     2  culture C1         partial suspect   4014       30       10       20  misses 30 spoiled, 30 healthy
     2  culture C2         partial suspect   4014       30       10        0  misses 30 spoiled, 30 healthy
     6  bag batch B1       less likely       2007       15        5        0  misses 45 spoiled, 35 healthy
     6  bag batch B2       less likely       2007       15        5        0  misses 45 spoiled, 35 healthy
     6  bag batch B3       less likely       2007       15        5        0  misses 45 spoiled, 35 healthy
     6  bag batch B4       less likely       2007       15        5        0  misses 45 spoiled, 35 healthy

The records can't tell one source from these 2 separate causes, which together fit nearly as well:
  sterilizer run R1
  sterilizer run R2

The records can't tell one source from these 2 separate causes, which together fit nearly as well:
  culture C1
  culture C2

Exposed by culture Master: 10 batches, with 120 bags
  Batch   Kind     Date        Spoiled  Healthy  Unknown  Reached
  Master  culture  2026-01-01                             the source
  C1      culture  2026-01-10                             from Master
  C2      culture  2026-01-10                             from Master
  Clean   culture  2026-01-10                             from Master
  B1      bags     2026-02-01       15        5        0  from C1
  B2      bags     2026-02-01       15        5        0  from C1
  B3      bags     2026-02-01       15        5        0  from C2
  B4      bags     2026-02-01       15        5        0  from C2
  B5      bags     2026-02-01        0        0       20  from C1
  B6      bags     2026-02-01        0       20        0  from Clean

Exposed by sterilizer run R1: 2 batches, with 40 bags
  Batch  Kind  Date        Spoiled  Healthy  Unknown  Reached
  B1     bags  2026-02-01       15        5        0  in the run
  B3     bags  2026-02-01       15        5        0  in the run

Exposed by sterilizer run R2: 2 batches, with 40 bags
  Batch  Kind  Date        Spoiled  Healthy  Unknown  Reached
  B2     bags  2026-02-01       15        5        0  in the run
  B4     bags  2026-02-01       15        5        0  in the run

Exposed by culture C1: 4 batches, with 60 bags
  Batch  Kind     Date        Spoiled  Healthy  Unknown  Reached
  C1     culture  2026-01-10                             the source
  B1     bags     2026-02-01       15        5        0  from C1
  B2     bags     2026-02-01       15        5        0  from C1
  B5     bags     2026-02-01        0        0       20  from C1

Exposed by culture C2: 3 batches, with 40 bags
  Batch  Kind     Date        Spoiled  Healthy  Unknown  Reached
  C2     culture  2026-01-10                             the source
  B3     bags     2026-02-01       15        5        0  from C2
  B4     bags     2026-02-01       15        5        0  from C2

TO PULL OR CHECK: all that any suspect exposed
  culture: Master, C1, C2 and Clean
  bags: B1, B2, B3, B4, B5 and B6

The suspects exposed every inspected bag, so there's nothing to compare them with. A cause that
isn't in the records, such as the room's air, would look the same.
