100 bags: 7 spoiled, 73 healthy, 20 unknown. No source stands out from the farm's ordinary losses,
so these are only leads.

LEAD 1 (weak evidence, which could be chance): 3 spoiled bags in B1

  Rank  Source             Verdict      Score  Spoiled  Healthy  Unknown  Compared with the first
     1  sterilizer run R1  suspect        209        3        7        0
     1  bag batch B1       suspect        209        3        7        0  the same inspected bags
     3  culture Oyster     less likely     83        3       17        0  adds 10 healthy

The records can't tell sterilizer run R1 and bag batch B1 apart: they exposed exactly the same
inspected bags. No uninspected bags would settle it.

Exposed by sterilizer run R1: 1 batch, with 10 bags
  Batch  Kind  Date        Spoiled  Healthy  Unknown  Reached
  B1     bags  2026-02-01        3        7        0  in the run

Exposed by bag batch B1: 1 batch, with 10 bags
  Batch  Kind  Date        Spoiled  Healthy  Unknown  Reached
  B1     bags  2026-02-01        3        7        0  the source

LEAD 2 (weak evidence, which could be chance): 3 spoiled bags in B3

  Rank  Source             Verdict      Score  Spoiled  Healthy  Unknown  Compared with the first
     1  sterilizer run R3  suspect        209        3        7       20
     1  bag batch B3       suspect        209        3        7        0  the same inspected bags
     3  culture Lion       less likely     83        3       17        0  adds 10 healthy

The records can't tell sterilizer run R3 and bag batch B3 apart: they exposed exactly the same
inspected bags. Inspecting these would help:
  B7  20 unknown bags  exposed only by sterilizer run R3

Exposed by sterilizer run R3: 2 batches, with 30 bags
  Batch  Kind  Date        Spoiled  Healthy  Unknown  Reached
  B3     bags  2026-02-01        3        7        0  in the run
  B7     bags  2026-02-01        0        0       20  in the run

Exposed by bag batch B3: 1 batch, with 10 bags
  Batch  Kind  Date        Spoiled  Healthy  Unknown  Reached
  B3     bags  2026-02-01        3        7        0  the source

TO PULL OR CHECK: all that any suspect exposed
  bags: B1, B3 and B7

Bags that no suspect exposed: 1 spoiled, 59 healthy, 0 unknown. The spoiled ones are in B6 (1).
