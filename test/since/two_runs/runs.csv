date,run,batch
2026-01-12,RG1,G1
2026-01-12,RG1,G2
2026-04-06,RG2,G3
2026-04-06,RG2,G4
2026-02-02,R1,B1
2026-02-02,R1,B2
2026-02-02,R2,B3
2026-02-02,R2,B4
2026-04-27,R3,B5
2026-04-27,R3,B6
2026-04-27,R3,B7
2026-04-27,R4,B8
2026-04-27,R4,B9
