date,run,batch
2026-02-01,R1,B1-1
2026-02-01,R1,B1-2
2026-02-01,R1,B1-3
2026-02-01,R2,B2-1
2026-02-01,R2,B2-2
2026-02-01,R2,B2-3
2026-02-01,R3,B3-1
2026-02-01,R3,B3-2
2026-02-01,R3,B3-3
2026-02-01,R4,B4-1
2026-02-01,R4,B4-2
2026-02-01,R4,B4-3
2026-02-01,R5,B5-1
2026-02-01,R5,B5-2
2026-02-01,R5,B5-3
2026-02-01,R6,B6-1
2026-02-01,R6,B6-2
2026-02-01,R6,B6-3
2026-02-01,R7,B7-1
2026-02-01,R7,B7-2
2026-02-01,R7,B7-3
2026-02-01,R8,B8-1
2026-02-01,R8,B8-2
2026-02-01,R8,B8-3
2026-02-01,R9,B9-1
2026-02-01,R9,B9-2
2026-02-01,R9,B9-3
2026-02-01,R10,B10-1
2026-02-01,R10,B10-2
2026-02-01,R10,B10-3
2026-02-01,R1,L1
