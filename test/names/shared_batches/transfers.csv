date,from,to,kind,count
2026-03-01,,G1,grain,
2026-03-01,G1,B1,bags,30
2026-03-01,G1,B2,bags,1
2026-03-01,G1,B3,bags,3
2026-03-01,G1,B4,bags,1
2026-03-01,G1,B5,bags,2
2026-03-01,G1,B6,bags,20
2026-03-01,G1,B7,bags,150
