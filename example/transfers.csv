date,from,to,kind,count,notes
2026-01-05,,Oyster,culture,,bought in
2026-01-05,,Lion,culture,,bought in
2026-01-19,Oyster,Oyster-2,culture,,
2026-02-02,Oyster,Oyster-3,culture,,
2026-02-02,Oyster-2,G1,grain,,
2026-02-02,Lion,G2,grain,,
2026-02-16,Oyster-3,G3,grain,,
2026-02-16,Oyster-3,G4,grain,,
2026-02-16,Lion,G5,grain,,
2026-02-23,Oyster-3,G6,grain,,
2026-02-23,G1,B1,bags,30,
2026-02-23,G2,B2,bags,20,
2026-03-09,G1,B3,bags,30,
2026-03-09,G3,B4,bags,20,
2026-03-10,G4,B5,bags,20,
2026-03-10,G2,B6,bags,20,
2026-03-16,G5,B7,bags,24,
2026-03-16,G6,B8,bags,16,
