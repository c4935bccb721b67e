date,from,to,kind,count
2026-01-01,,Master,culture,
2026-01-10,Master,C1,culture,
2026-01-10,Master,C2,culture,
2026-01-10,Master,Clean,culture,
2026-02-01,C1,B1,bags,20
2026-02-01,C1,B2,bags,20
2026-02-01,C2,B3,bags,20
2026-02-01,C2,B4,bags,20
2026-02-01,C1,B5,bags,20
2026-02-01,Clean,B6,bags,20
