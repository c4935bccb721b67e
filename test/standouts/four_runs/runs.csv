date,run,batch
2026-02-01,R1,B1
2026-02-01,R2,B2
2026-02-01,R3,B3
2026-02-01,R4,B4
2026-02-01,R5,B5
2026-02-01,R6,B6
2026-02-01,R7,B7
2026-02-01,R8,B8
2026-02-01,R1,L1
