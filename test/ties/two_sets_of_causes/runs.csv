date,run,batch
2026-02-01,R1,B1
2026-02-01,R2,B2
2026-02-01,R1,B3
2026-02-01,R2,B4
2026-02-01,R3,B5
2026-02-01,R8,B6
