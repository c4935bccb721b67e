date,run,batch
2026-02-01,R3,B1
2026-02-01,R5,B2
2026-02-01,R3,B3
2026-02-01,R5,B4
2026-02-01,R5,L1
2026-02-01,R6,L2
