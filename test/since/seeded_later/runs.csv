date,run,batch
2026-02-01,R1,B1
2026-02-01,R2,B2
2026-02-01,R1,H1
2026-02-01,R2,H2
2026-03-30,R9,G9
2026-03-30,R3,B3
2026-03-30,R3,B4
2026-03-29,R4,B5
2026-03-29,R4,B6
