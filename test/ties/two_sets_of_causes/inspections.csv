date,batch,healthy,spoiled
2026-03-01,B1,5,15
2026-03-01,B2,5,15
2026-03-01,B3,5,15
2026-03-01,B4,5,15
2026-03-01,B6,20,0
