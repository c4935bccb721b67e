date,from,to,kind,count
2026-01-05,,Oyster,culture,
2026-01-05,,Lion,culture,
2026-01-12,Oyster,G1,grain,
2026-01-12,Lion,G2,grain,
2026-01-12,Lion,G3,grain,
2026-01-26,G1,B1,bags,20
2026-01-26,G2,B2,bags,20
2026-01-28,G1,B3,bags,20
2026-01-28,G2,B4,bags,20
2026-01-30,G1,B5,bags,20
2026-01-30,G2,B6,bags,20
2026-02-02,G1,B7,bags,20
2026-02-04,G3,B8,bags,20
2026-02-04,G2,B9,bags,20
