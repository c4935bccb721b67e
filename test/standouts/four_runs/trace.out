90 bags: 40 spoiled, 40 healthy, 10 unknown. The spoiled bags point to 1 outbreak.

OUTBREAK 1 (strong evidence): 40 spoiled bags in B1, B3, B5 and B7

  Rank  Source             Verdict          Score  Spoiled  Healthy  Unknown  Compared with the first
     1  culture Oyster     suspect           5792       40       40        0
     2  sterilizer run R1  partial suspect   1574       10        0       10  misses 30 spoiled, 40 healthy
     2  sterilizer run R3  partial suspect   1574       10        0        0  misses 30 spoiled, 40 healthy
     2  sterilizer run R5  partial suspect   1574       10        0        0  misses 30 spoiled, 40 healthy
     2  sterilizer run R7  partial suspect   1574       10        0        0  misses 30 spoiled, 40 healthy
     2  bag batch B1       partial suspect   1574       10        0        0  misses 30 spoiled, 40 healthy
     2  bag batch B3       partial suspect   1574       10        0        0  misses 30 spoiled, 40 healthy
     2  bag batch B5       partial suspect   1574       10        0        0  misses 30 spoiled, 40 healthy
     2  bag batch B7       partial suspect   1574       10        0        0  misses 30 spoiled, 40 healthy

The records can't rule these out, since the outbreak's other bags mostly stayed healthy:
  sterilizer run R1 or bag batch B1
  sterilizer run R3 or bag batch B3
  sterilizer run R5 or bag batch B5
  sterilizer run R7 or bag batch B7

Exposed by culture Oyster: 9 batches, with 80 bags
  Batch   Kind     Date        Spoiled  Healthy  Unknown  Reached
  Oyster  culture  2026-01-01                             the source
  B1      bags     2026-02-01       10        0        0  from Oyster
  B2      bags     2026-02-01        0       10        0  from Oyster
  B3      bags     2026-02-01       10        0        0  from Oyster
  B4      bags     2026-02-01        0       10        0  from Oyster
  B5      bags     2026-02-01       10        0        0  from Oyster
  B6      bags     2026-02-01        0       10        0  from Oyster
  B7      bags     2026-02-01       10        0        0  from Oyster
  B8      bags     2026-02-01        0       10        0  from Oyster

Exposed by sterilizer run R1: 2 batches, with 20 bags
  Batch  Kind  Date        Spoiled  Healthy  Unknown  Reached
  B1     bags  2026-02-01       10        0        0  in the run
  L1     bags  2026-02-01        0        0       10  in the run

Exposed by bag batch B1: 1 batch, with 10 bags
  Batch  Kind  Date        Spoiled  Healthy  Unknown  Reached
  B1     bags  2026-02-01       10        0        0  the source

Exposed by sterilizer run R3: 1 batch, with 10 bags
  Batch  Kind  Date        Spoiled  Healthy  Unknown  Reached
  B3     bags  2026-02-01       10        0        0  in the run

Exposed by bag batch B3: 1 batch, with 10 bags
  Batch  Kind  Date        Spoiled  Healthy  Unknown  Reached
  B3     bags  2026-02-01       10        0        0  the source

Exposed by sterilizer run R5: 1 batch, with 10 bags
  Batch  Kind  Date        Spoiled  Healthy  Unknown  Reached
  B5     bags  2026-02-01       10        0        0  in the run

Exposed by bag batch B5: 1 batch, with 10 bags
  Batch  Kind  Date        Spoiled  Healthy  Unknown  Reached
  B5     bags  2026-02-01       10        0        0  the source

Exposed by sterilizer run R7: 1 batch, with 10 bags
  Batch  Kind  Date        Spoiled  Healthy  Unknown  Reached
  B7     bags  2026-02-01       10        0        0  in the run

Exposed by bag batch B7: 1 batch, with 10 bags
  Batch  Kind  Date        Spoiled  Healthy  Unknown  Reached
  B7     bags  2026-02-01       10        0        0  the source

TO PULL OR CHECK: all that any suspect exposed
  culture: Oyster
  bags: B1, B2, B3, B4, B5, B6, B7, B8 and L1

The suspects exposed every inspected bag, so there's nothing to compare them with. A cause that
isn't in the records, such as the room's air, would look the same.
