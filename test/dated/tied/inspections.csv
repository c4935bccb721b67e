date,batch,healthy,spoiled
2026-03-16,B1,20,0
2026-03-16,B2,19,1
2026-03-16,B3,8,12
2026-03-16,B4,10,10
