date,run,batch
2026-03-01,R2,B1
2026-03-01,R3,B1
2026-03-01,R2,B2
2026-03-01,R1,B2
2026-03-01,R1,B3
2026-03-01,R3,B3
2026-03-01,R1,B4
2026-03-01,R3,B5
2026-03-01,R3,B6
2026-03-01,R4,B7
