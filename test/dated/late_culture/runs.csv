date,run,batch
2026-02-01,RG1,G1
2026-02-15,RB1,B1
2026-02-08,RG2,G2
2026-02-22,RB2,B2
2026-02-15,RG3,G3
2026-03-01,RB3,B3
2026-02-22,RG4,G4
2026-03-08,RB4,B4
2026-03-01,RG5,G5
2026-03-15,RB5,B5
2026-03-08,RG6,G6
2026-03-22,RB6,B6
2026-02-01,RG1,G7
2026-02-15,RB1,B7
2026-02-08,RG2,G8
2026-02-22,RB2,B8
2026-02-15,RG3,G9
2026-03-01,RB3,B9
2026-02-22,RG4,G10
2026-03-08,RB4,B10
2026-03-01,RG5,G11
2026-03-15,RB5,B11
2026-03-08,RG6,G12
2026-03-22,RB6,B12
