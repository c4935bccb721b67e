date,batch,healthy,spoiled
2026-02-16,B1,8,12
2026-02-16,B2,9,11
2026-02-16,B3,40,0
2026-02-16,B4,40,0
