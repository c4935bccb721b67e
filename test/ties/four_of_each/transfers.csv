date,from,to,kind,count
2026-01-01,,C1,culture,
2026-01-01,,C2,culture,
2026-01-01,,C3,culture,
2026-01-01,,C4,culture,
2026-01-01,,Lion,culture,
2026-02-01,C1,A1,bags,20
2026-02-01,C1,B1,bags,20
2026-02-01,C1,U1,bags,20
2026-02-01,Lion,L1,bags,20
2026-02-01,C2,A2,bags,20
2026-02-01,C2,B2,bags,20
2026-02-01,C2,U2,bags,20
2026-02-01,Lion,L2,bags,20
2026-02-01,C3,A3,bags,20
2026-02-01,C3,B3,bags,20
2026-02-01,C3,U3,bags,20
2026-02-01,Lion,L3,bags,20
2026-02-01,C4,A4,bags,20
2026-02-01,C4,B4,bags,20
2026-02-01,C4,U4,bags,20
2026-02-01,Lion,L4,bags,20
