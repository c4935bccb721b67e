date,batch,healthy,spoiled
2026-03-01,B1,0,10
2026-03-01,B2,10,0
2026-03-01,B3,0,10
2026-03-01,B4,10,0
2026-03-01,B5,0,10
2026-03-01,B6,10,0
2026-03-01,B7,0,10
2026-03-01,B8,10,0
