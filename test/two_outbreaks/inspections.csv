date,batch,healthy,spoiled
2026-03-23,B1,4,16
2026-03-23,B2,6,14
2026-03-23,B3,20,0
2026-03-23,B4,19,1
2026-03-23,B5,8,12
2026-03-23,B6,10,10
