date,batch,healthy,spoiled
2026-03-01,B1,4,6
2026-03-01,B2,4,16
2026-03-01,B3,19,1
2026-03-01,B4,9,1
2026-03-01,L2,39,1
