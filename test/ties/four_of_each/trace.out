320 bags: 96 spoiled, 144 healthy, 80 unknown. The spoiled bags point to 4 outbreaks.

OUTBREAK 1 (strong evidence): 24 spoiled bags in A1 and B4

  Rank  Source             Verdict          Score  Spoiled  Healthy  Unknown  Compared with the first
     1  sterilizer run R1  suspect           5094       24       16        0
     2  culture C1         partial suspect   2547       24       16       20  adds 12 spoiled, 8 healthy; misses 12 spoiled, 8 healthy
     2  culture C4         partial suspect   2547       24       16       20  adds 12 spoiled, 8 healthy; misses 12 spoiled, 8 healthy
     2  bag batch A1       less likely       2547       12        8        0  misses 12 spoiled, 8 healthy
     2  bag batch B4       less likely       2547       12        8        0  misses 12 spoiled, 8 healthy

The records can't tell sterilizer run R1, sterilizer run R2, sterilizer run R3 and sterilizer run R4
from these 4 separate causes, which together fit nearly as well:
  culture C1
  culture C2
  culture C3
  culture C4

Exposed by sterilizer run R1: 2 batches, with 40 bags
  Batch  Kind  Date        Spoiled  Healthy  Unknown  Reached
  A1     bags  2026-02-01       12        8        0  in the run
  B4     bags  2026-02-01       12        8        0  in the run

Exposed by culture C1: 4 batches, with 60 bags
  Batch  Kind     Date        Spoiled  Healthy  Unknown  Reached
  C1     culture  2026-01-01                             the source
  A1     bags     2026-02-01       12        8        0  from C1
  B1     bags     2026-02-01       12        8        0  from C1
  U1     bags     2026-02-01        0        0       20  from C1

Exposed by culture C2: 4 batches, with 60 bags
  Batch  Kind     Date        Spoiled  Healthy  Unknown  Reached
  C2     culture  2026-01-01                             the source
  A2     bags     2026-02-01       12        8        0  from C2
  B2     bags     2026-02-01       12        8        0  from C2
  U2     bags     2026-02-01        0        0       20  from C2

Exposed by culture C3: 4 batches, with 60 bags
  Batch  Kind     Date        Spoiled  Healthy  Unknown  Reached
  C3     culture  2026-01-01                             the source
  A3     bags     2026-02-01       12        8        0  from C3
  B3     bags     2026-02-01       12        8        0  from C3
  U3     bags     2026-02-01        0        0       20  from C3

Exposed by culture C4: 4 batches, with 60 bags
  Batch  Kind     Date        Spoiled  Healthy  Unknown  Reached
  C4     culture  2026-01-01                             the source
  A4     bags     2026-02-01       12        8        0  from C4
  B4     bags     2026-02-01       12        8        0  from C4
  U4     bags     2026-02-01        0        0       20  from C4

OUTBREAK 2 (strong evidence): 24 spoiled bags in A2 and B1

  Rank  Source             Verdict          Score  Spoiled  Healthy  Unknown  Compared with the first
     1  sterilizer run R2  suspect           5094       24       16        0
     2  culture C1         partial suspect   2547       24       16       20  adds 12 spoiled, 8 healthy; misses 12 spoiled, 8 healthy
     2  culture C2         partial suspect   2547       24       16       20  adds 12 spoiled, 8 healthy; misses 12 spoiled, 8 healthy
     2  bag batch A2       less likely       2547       12        8        0  misses 12 spoiled, 8 healthy
     2  bag batch B1       less likely       2547       12        8        0  misses 12 spoiled, 8 healthy

The records can't tell sterilizer run R1, sterilizer run R2, sterilizer run R3 and sterilizer run R4
from these 4 separate causes, which together fit nearly as well:
  culture C1
  culture C2
  culture C3
  culture C4

Exposed by sterilizer run R2: 2 batches, with 40 bags
  Batch  Kind  Date        Spoiled  Healthy  Unknown  Reached
  A2     bags  2026-02-01       12        8        0  in the run
  B1     bags  2026-02-01       12        8        0  in the run

Exposed by culture C1: 4 batches, with 60 bags
  Batch  Kind     Date        Spoiled  Healthy  Unknown  Reached
  C1     culture  2026-01-01                             the source
  A1     bags     2026-02-01       12        8        0  from C1
  B1     bags     2026-02-01       12        8        0  from C1
  U1     bags     2026-02-01        0        0       20  from C1

Exposed by culture C2: 4 batches, with 60 bags
  Batch  Kind     Date        Spoiled  Healthy  Unknown  Reached
  C2     culture  2026-01-01                             the source
  A2     bags     2026-02-01       12        8        0  from C2
  B2     bags     2026-02-01       12        8        0  from C2
  U2     bags     2026-02-01        0        0       20  from C2

Exposed by culture C3: 4 batches, with 60 bags
  Batch  Kind     Date        Spoiled  Healthy  Unknown  Reached
  C3     culture  2026-01-01                             the source
  A3     bags     2026-02-01       12        8        0  from C3
  B3     bags     2026-02-01       12        8        0  from C3
  U3     bags     2026-02-01        0        0       20  from C3

Exposed by culture C4: 4 batches, with 60 bags
  Batch  Kind     Date        Spoiled  Healthy  Unknown  Reached
  C4     culture  2026-01-01                             the source
  A4     bags     2026-02-01       12        8        0  from C4
  B4     bags     2026-02-01       12        8        0  from C4
  U4     bags     2026-02-01        0        0       20  from C4

OUTBREAK 3 (strong evidence): 24 spoiled bags in A3 and B2

  Rank  Source             Verdict          Score  Spoiled  Healthy  Unknown  Compared with the first
     1  sterilizer run R3  suspect           5094       24       16        0
     2  culture C2         partial suspect   2547       24       16       20  adds 12 spoiled, 8 healthy; misses 12 spoiled, 8 healthy
     2  culture C3         partial suspect   2547       24       16       20  adds 12 spoiled, 8 healthy; misses 12 spoiled, 8 healthy
     2  bag batch A3       less likely       2547       12        8        0  misses 12 spoiled, 8 healthy
     2  bag batch B2       less likely       2547       12        8        0  misses 12 spoiled, 8 healthy

The records can't tell sterilizer run R1, sterilizer run R2, sterilizer run R3 and sterilizer run R4
from these 4 separate causes, which together fit nearly as well:
  culture C1
  culture C2
  culture C3
  culture C4

Exposed by sterilizer run R3: 2 batches, with 40 bags
  Batch  Kind  Date        Spoiled  Healthy  Unknown  Reached
  A3     bags  2026-02-01       12        8        0  in the run
  B2     bags  2026-02-01       12        8        0  in the run

Exposed by culture C1: 4 batches, with 60 bags
  Batch  Kind     Date        Spoiled  Healthy  Unknown  Reached
  C1     culture  2026-01-01                             the source
  A1     bags     2026-02-01       12        8        0  from C1
  B1     bags     2026-02-01       12        8        0  from C1
  U1     bags     2026-02-01        0        0       20  from C1

Exposed by culture C2: 4 batches, with 60 bags
  Batch  Kind     Date        Spoiled  Healthy  Unknown  Reached
  C2     culture  2026-01-01                             the source
  A2     bags     2026-02-01       12        8        0  from C2
  B2     bags     2026-02-01       12        8        0  from C2
  U2     bags     2026-02-01        0        0       20  from C2

Exposed by culture C3: 4 batches, with 60 bags
  Batch  Kind     Date        Spoiled  Healthy  Unknown  Reached
  C3     culture  2026-01-01                             the source
  A3     bags     2026-02-01       12        8        0  from C3
  B3     bags     2026-02-01       12        8        0  from C3
  U3     bags     2026-02-01        0        0       20  from C3

Exposed by culture C4: 4 batches, with 60 bags
  Batch  Kind     Date        Spoiled  Healthy  Unknown  Reached
  C4     culture  2026-01-01                             the source
  A4     bags     2026-02-01       12        8        0  from C4
  B4     bags     2026-02-01       12        8        0  from C4
  U4     bags     2026-02-01        0        0       20  from C4

OUTBREAK 4 (strong evidence): 24 spoiled bags in A4 and B3

  Rank  Source             Verdict          Score  Spoiled  Healthy  Unknown  Compared with the first
     1  sterilizer run R4  suspect           5094       24       16        0
     2  culture C3         partial suspect   2547       24       16       20  adds 12 spoiled, 8 healthy; misses 12 spoiled, 8 healthy
     2  culture C4         partial suspect   2547       24       16       20  adds 12 spoiled, 8 healthy; misses 12 spoiled, 8 healthy
     2  bag batch A4       less likely       2547       12        8        0  misses 12 spoiled, 8 healthy
     2  bag batch B3       less likely       2547       12        8        0  misses 12 spoiled, 8 healthy

The records can't tell sterilizer run R1, sterilizer run R2, sterilizer run R3 and sterilizer run R4
from these 4 separate causes, which together fit nearly as well:
  culture C1
  culture C2
  culture C3
  culture C4

Exposed by sterilizer run R4: 2 batches, with 40 bags
  Batch  Kind  Date        Spoiled  Healthy  Unknown  Reached
  A4     bags  2026-02-01       12        8        0  in the run
  B3     bags  2026-02-01       12        8        0  in the run

Exposed by culture C1: 4 batches, with 60 bags
  Batch  Kind     Date        Spoiled  Healthy  Unknown  Reached
  C1     culture  2026-01-01                             the source
  A1     bags     2026-02-01       12        8        0  from C1
  B1     bags     2026-02-01       12        8        0  from C1
  U1     bags     2026-02-01        0        0       20  from C1

Exposed by culture C2: 4 batches, with 60 bags
  Batch  Kind     Date        Spoiled  Healthy  Unknown  Reached
  C2     culture  2026-01-01                             the source
  A2     bags     2026-02-01       12        8        0  from C2
  B2     bags     2026-02-01       12        8        0  from C2
  U2     bags     2026-02-01        0        0       20  from C2

Exposed by culture C3: 4 batches, with 60 bags
  Batch  Kind     Date        Spoiled  Healthy  Unknown  Reached
  C3     culture  2026-01-01                             the source
  A3     bags     2026-02-01       12        8        0  from C3
  B3     bags     2026-02-01       12        8        0  from C3
  U3     bags     2026-02-01        0        0       20  from C3

Exposed by culture C4: 4 batches, with 60 bags
  Batch  Kind     Date        Spoiled  Healthy  Unknown  Reached
  C4     culture  2026-01-01                             the source
  A4     bags     2026-02-01       12        8        0  from C4
  B4     bags     2026-02-01       12        8        0  from C4
  U4     bags     2026-02-01        0        0       20  from C4

TO PULL OR CHECK: all that any suspect exposed
  culture: C1, C2, C3 and C4
  bags: A1, A2, A3, A4, B1, B2, B3, B4, U1, U2, U3 and U4

Bags that no suspect exposed: 0 spoiled, 80 healthy, 0 unknown.
