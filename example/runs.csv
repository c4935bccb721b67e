date,run,batch
2026-02-01,R1,G1
2026-02-01,R1,G2
2026-02-15,R2,G3
2026-02-15,R2,G4
2026-02-15,R2,G5
2026-02-22,R3,G6
2026-02-22,R3,B1
2026-02-22,R3,B2
2026-03-08,R4,B3
2026-03-08,R4,B4
2026-03-09,R5,B5
2026-03-09,R5,B6
2026-03-15,R6,B7
2026-03-15,R6,B8
