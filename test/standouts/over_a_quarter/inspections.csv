date,batch,healthy,spoiled
2026-03-01,B1,4,5
2026-03-01,B2,0,4
2026-03-01,B3,2,6
2026-03-01,B4,29,5
2026-03-01,B5,28,6
2026-03-01,L3,4,0
2026-03-01,L4,100,0
