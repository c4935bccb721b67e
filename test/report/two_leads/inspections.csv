date,batch,healthy,spoiled
2026-03-01,B1,7,3
2026-03-01,B2,10,0
2026-03-01,B3,7,3
2026-03-01,B4,10,0
2026-03-01,B5,20,0
2026-03-01,B6,19,1
