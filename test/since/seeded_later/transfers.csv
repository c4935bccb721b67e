date,from,to,kind,count
2026-01-01,,C1,culture,
2026-01-01,,C2,culture,
2026-01-01,,C3,culture,
2026-01-01,,C4,culture,
2026-01-01,,C5,culture,
2026-02-01,C1,B1,bags,20
2026-02-01,C1,B2,bags,20
2026-02-01,C2,H1,bags,40
2026-02-01,C3,H2,bags,40
2026-03-30,,G9,grain,
2026-04-03,C1,G9,grain,
2026-03-30,C2,B3,bags,20
2026-03-30,,B4,bags,20
2026-04-01,C3,B4,bags,20
2026-03-29,C4,B5,bags,20
2026-03-29,,B6,bags,20
2026-03-31,C5,B6,bags,20
