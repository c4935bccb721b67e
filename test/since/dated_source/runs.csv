date,run,batch
2026-01-12,RG1,G1
2026-02-09,RG2,G2
2026-02-09,RG3,G3
2026-02-09,RG2,G4
2026-02-09,RG3,G5
2026-02-02,R1,B1
2026-03-02,R2,Oyster-March-1
2026-03-02,R3,Oyster-March-2
2026-03-02,R2,B4
2026-03-02,R3,B5
