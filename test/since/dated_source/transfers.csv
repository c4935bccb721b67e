date,from,to,kind,count
2026-01-05,,Oyster,culture,
2026-01-05,,Shiitake,culture,
2026-01-12,Oyster,G1,grain,
2026-02-09,Oyster,G2,grain,
2026-02-09,Oyster,G3,grain,
2026-02-09,Shiitake,G4,grain,
2026-02-09,Shiitake,G5,grain,
2026-02-02,G1,B1,bags,40
2026-03-02,G2,Oyster-March-1,bags,20
2026-03-02,G3,Oyster-March-2,bags,20
2026-03-02,G4,B4,bags,40
2026-03-02,G5,B5,bags,40
