date,run,batch
2026-02-01,RG1,G1
2026-02-15,RB1,B1
2026-02-08,RG2,G2
2026-02-22,RB2,B2
2026-02-15,RG3,G3
2026-03-01,RB3,B3
2026-02-22,RG4,G4
2026-03-08,RB4,B4
2026-02-01,RG1,G5
2026-02-15,RB1,B5
2026-02-08,RG2,G6
2026-02-22,RB2,B6
2026-02-15,RG3,G7
2026-03-01,RB3,B7
2026-02-22,RG4,G8
2026-03-08,RB4,B8
