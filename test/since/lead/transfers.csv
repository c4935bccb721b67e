date,from,to,kind,count
2026-01-12,,G1,grain,
2026-02-02,G1,B1,bags,20
2026-02-02,G1,B2,bags,40
2026-02-02,G1,B3,bags,40
2026-02-02,G1,B4,bags,40
