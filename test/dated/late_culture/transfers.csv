date,from,to,kind,count
2026-01-05,,Oyster,culture,
2026-01-05,,Lion,culture,
2026-02-02,Oyster,G1,grain,
2026-02-16,G1,B1,bags,20
2026-02-09,Oyster,G2,grain,
2026-02-23,G2,B2,bags,20
2026-02-16,Oyster,G3,grain,
2026-03-02,G3,B3,bags,20
2026-02-23,Oyster,G4,grain,
2026-03-09,G4,B4,bags,20
2026-03-02,Oyster,G5,grain,
2026-03-16,G5,B5,bags,20
2026-03-09,Oyster,G6,grain,
2026-03-23,G6,B6,bags,20
2026-02-02,Lion,G7,grain,
2026-02-16,G7,B7,bags,20
2026-02-09,Lion,G8,grain,
2026-02-23,G8,B8,bags,20
2026-02-16,Lion,G9,grain,
2026-03-02,G9,B9,bags,20
2026-02-23,Lion,G10,grain,
2026-03-09,G10,B10,bags,20
2026-03-02,Lion,G11,grain,
2026-03-16,G11,B11,bags,20
2026-03-09,Lion,G12,grain,
2026-03-23,G12,B12,bags,20
