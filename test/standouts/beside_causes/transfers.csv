date,from,to,kind,count
2026-01-01,,Oyster,culture,
2026-01-01,,Lion,culture,
2026-02-01,Oyster,B1,bags,10
2026-02-01,Oyster,B2,bags,20
2026-02-01,Oyster,B3,bags,20
2026-02-01,Oyster,B4,bags,10
2026-02-01,Lion,L1,bags,20
2026-02-01,Lion,L2,bags,40
