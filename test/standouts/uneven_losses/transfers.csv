date,from,to,kind,count
2026-01-01,,Oyster,culture,
2026-01-01,,Lion,culture,
2026-02-01,Oyster,B1-1,bags,100
2026-02-01,Oyster,B1-2,bags,100
2026-02-01,Oyster,B1-3,bags,100
2026-02-01,Oyster,B2-1,bags,100
2026-02-01,Oyster,B2-2,bags,100
2026-02-01,Oyster,B2-3,bags,100
2026-02-01,Oyster,B3-1,bags,100
2026-02-01,Oyster,B3-2,bags,100
2026-02-01,Oyster,B3-3,bags,100
2026-02-01,Oyster,B4-1,bags,100
2026-02-01,Oyster,B4-2,bags,100
2026-02-01,Oyster,B4-3,bags,100
2026-02-01,Oyster,B5-1,bags,100
2026-02-01,Oyster,B5-2,bags,100
2026-02-01,Oyster,B5-3,bags,100
2026-02-01,Oyster,B6-1,bags,100
2026-02-01,Oyster,B6-2,bags,100
2026-02-01,Oyster,B6-3,bags,100
2026-02-01,Oyster,B7-1,bags,100
2026-02-01,Oyster,B7-2,bags,100
2026-02-01,Oyster,B7-3,bags,100
2026-02-01,Oyster,B8-1,bags,100
2026-02-01,Oyster,B8-2,bags,100
2026-02-01,Oyster,B8-3,bags,100
2026-02-01,Oyster,B9-1,bags,100
2026-02-01,Oyster,B9-2,bags,100
2026-02-01,Oyster,B9-3,bags,100
2026-02-01,Oyster,B10-1,bags,100
2026-02-01,Oyster,B10-2,bags,100
2026-02-01,Oyster,B10-3,bags,100
2026-02-01,Lion,L1,bags,100
