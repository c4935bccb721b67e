date,run,batch
2026-01-11,R1,G1
2026-01-11,R1,G2
2026-01-11,R1,G3
2026-02-08,R2,B1
2026-02-08,R2,B2
2026-02-08,R2,B3
