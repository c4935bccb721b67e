date,batch,healthy,spoiled
2026-03-01,B1,7,13
2026-03-01,B2,7,13
2026-03-01,H1,40,0
2026-03-01,H2,40,0
2026-05-01,B3,5,15
2026-05-01,B4,5,15
2026-05-01,B5,9,11
2026-05-01,B6,9,11
