date,run,batch
2026-01-11,R1,G1
2026-01-11,R1,G2
2026-02-01,R2,G3
2026-02-01,R2,G4
2026-02-01,R2,G5
2026-02-08,R3,G6
2026-01-25,R4,B1
2026-01-25,R4,B2
2026-02-15,R5,B3
2026-02-15,R5,B5
2026-02-22,R6,B4
2026-02-22,R6,B6
