date,from,to,kind,count
2026-01-05,,Oyster,culture,
2026-01-05,,Lion,culture,
2026-01-05,,Reishi,culture,
2026-02-02,Lion,G1,grain,
2026-02-02,Reishi,G2,grain,
2026-02-02,Oyster,G3,grain,
2026-02-02,Oyster,G4,grain,
2026-02-02,Lion,G5,grain,
2026-02-02,Oyster,G6,grain,
2026-03-02,G1,B1,bags,20
2026-03-02,G2,B2,bags,20
2026-03-02,G1,B3,bags,20
2026-03-02,G2,B4,bags,20
2026-03-02,G3,B5,bags,20
2026-03-02,G4,B6,bags,20
