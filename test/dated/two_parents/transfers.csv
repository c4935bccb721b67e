date,from,to,kind,count
2026-01-05,,Oyster,culture,
2026-01-05,,Lion,culture,
2026-01-12,Oyster,G1,grain,
2026-01-12,Oyster,G2,grain,
2026-01-12,Lion,G3,grain,
2026-01-20,Oyster,G3,grain,
2026-01-19,Oyster,Oyster-2,culture,
2026-01-26,Oyster-2,G2,grain,
2026-02-09,G1,B1,bags,20
2026-02-09,G2,B2,bags,20
2026-02-09,G3,B3,bags,20
