date,run,batch
2026-01-11,R1,G1
2026-01-11,R7,G2
2026-01-11,R7,G3
2026-01-25,R2,B1
2026-01-25,R2,B2
2026-01-27,R3,B3
2026-01-27,R3,B4
2026-01-29,R4,B5
2026-01-29,R4,B6
2026-02-01,R5,B7
2026-02-03,R6,B8
2026-02-03,R6,B9
