date,run,batch
2026-02-01,R1,G1
2026-02-01,R1,G2
2026-02-01,R2,G3
2026-02-01,R2,G4
2026-02-01,R2,G5
2026-02-01,R1,G6
2026-03-01,R3,B1
2026-03-01,R3,B2
2026-03-01,R4,B3
2026-03-01,R4,B4
2026-03-01,R4,B5
2026-03-01,R4,B6
