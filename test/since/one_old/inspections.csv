date,batch,healthy,spoiled
2026-02-16,B1,6,14
2026-02-16,B2,8,12
2026-02-16,B3,39,1
2026-02-16,B4,40,0
2026-05-11,B5,12,8
2026-05-11,B6,13,7
2026-05-11,B8,40,0
2026-05-11,B9,40,0
