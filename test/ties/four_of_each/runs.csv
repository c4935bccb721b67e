date,run,batch
2026-02-01,R1,A1
2026-02-01,R2,B1
2026-02-01,R5,U1
2026-02-01,R5,L1
2026-02-01,R2,A2
2026-02-01,R3,B2
2026-02-01,R5,U2
2026-02-01,R5,L2
2026-02-01,R3,A3
2026-02-01,R4,B3
2026-02-01,R5,U3
2026-02-01,R5,L3
2026-02-01,R4,A4
2026-02-01,R1,B4
2026-02-01,R5,U4
2026-02-01,R5,L4
