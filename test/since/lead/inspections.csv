date,batch,healthy,spoiled
2026-02-16,B1,17,3
2026-02-16,B2,40,0
2026-02-16,B3,39,1
2026-02-16,B4,40,0
