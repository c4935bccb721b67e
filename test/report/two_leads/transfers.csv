date,from,to,kind,count
2026-01-01,,Oyster,culture,
2026-01-01,,Lion,culture,
2026-01-01,,King,culture,
2026-02-01,Oyster,B1,bags,10
2026-02-01,Oyster,B2,bags,10
2026-02-01,Lion,B3,bags,10
2026-02-01,Lion,B4,bags,10
2026-02-01,King,B5,bags,20
2026-02-01,King,B6,bags,20
2026-02-01,King,B7,bags,20
