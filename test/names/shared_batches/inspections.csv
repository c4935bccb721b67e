date,batch,healthy,spoiled
2026-03-20,B1,10,20
2026-03-20,B2,0,1
2026-03-20,B3,1,2
2026-03-20,B4,0,1
2026-03-20,B5,2,0
2026-03-20,B7,147,3
