date,batch,healthy,spoiled
2026-03-09,B1,29,1
2026-03-09,B2,20,0
2026-03-16,B4,17,3
2026-03-23,B3,30,0
2026-03-23,B4,7,13
2026-03-23,B5,6,9
2026-03-23,B6,20,0
