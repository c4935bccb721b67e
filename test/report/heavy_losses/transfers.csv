date,from,to,kind,count
2026-01-01,,Oyster,culture,
2026-01-01,,Lion,culture,
2026-01-01,,King,culture,
2026-01-01,,Enoki,culture,
2026-02-01,Oyster,B1,bags,20
2026-02-01,Oyster,B2,bags,20
2026-02-01,Lion,B3,bags,20
2026-02-01,Lion,B4,bags,20
2026-02-01,King,B5,bags,20
2026-02-01,Enoki,B6,bags,20
