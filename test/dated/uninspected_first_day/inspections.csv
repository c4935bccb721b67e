date,batch,healthy,spoiled
2026-04-06,B2,9,11
2026-04-06,B3,8,12
2026-04-06,B4,10,10
2026-04-06,B5,19,1
2026-04-06,B6,20,0
2026-04-06,B7,20,0
2026-04-06,B8,20,0
