date,batch,healthy,spoiled
2026-04-06,B1,20,0
2026-04-06,B2,20,0
2026-04-06,B3,20,0
2026-04-06,B4,9,11
2026-04-06,B5,8,12
2026-04-06,B7,19,1
2026-04-06,B8,20,0
2026-04-06,B9,20,0
2026-04-06,B10,20,0
2026-04-06,B11,20,0
