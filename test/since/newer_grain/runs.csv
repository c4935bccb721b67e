date,run,batch
2026-01-12,RG1,G1
2026-01-12,RG2,G2
2026-01-12,RG1,G3
2026-01-12,RG2,G4
2026-04-06,RG3,G5
2026-02-02,R1,B1
2026-02-02,R2,B2
2026-02-02,R1,B3
2026-02-02,R2,B4
