date,batch,healthy,spoiled
2026-03-01,A1,8,12
2026-03-01,B1,8,12
2026-03-01,L1,20,0
2026-03-01,A2,8,12
2026-03-01,B2,8,12
2026-03-01,L2,20,0
2026-03-01,A3,8,12
2026-03-01,B3,8,12
2026-03-01,L3,20,0
2026-03-01,A4,8,12
2026-03-01,B4,8,12
2026-03-01,L4,20,0
