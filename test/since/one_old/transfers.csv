date,from,to,kind,count
2026-01-05,,Oyster,culture,
2026-01-12,Oyster,G1,grain,
2026-01-12,Oyster,G2,grain,
2026-04-06,Oyster,G3,grain,
2026-04-06,Oyster,G4,grain,
2026-02-02,G1,B1,bags,20
2026-02-02,G2,B2,bags,20
2026-02-02,G1,B3,bags,40
2026-02-02,G2,B4,bags,40
2026-04-27,G3,B5,bags,20
2026-04-27,G4,B6,bags,20
2026-04-27,G4,B7,bags,20
2026-04-27,G3,B8,bags,40
2026-04-27,G4,B9,bags,40
