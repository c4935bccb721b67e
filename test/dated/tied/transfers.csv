date,from,to,kind,count
2026-01-05,,Oyster,culture,
2026-01-05,,Lion,culture,
2026-01-12,Oyster,G1,grain,
2026-01-12,Lion,G2,grain,
2026-01-19,Oyster,Oyster-2,culture,
2026-02-02,Oyster-2,G3,grain,
2026-02-02,Oyster-2,G4,grain,
2026-02-02,Lion,G5,grain,
2026-02-09,Oyster,G6,grain,
2026-01-26,G1,B1,bags,20
2026-01-26,G2,B2,bags,20
2026-02-16,G3,B3,bags,20
2026-02-16,G5,B5,bags,20
2026-02-23,G4,B4,bags,20
2026-02-23,G6,B6,bags,20
