date,batch,healthy,spoiled
2026-03-01,B1-1,10,90
2026-03-01,B1-2,10,90
2026-03-01,B1-3,10,90
2026-03-01,B2-1,90,10
2026-03-01,B2-2,80,20
2026-03-01,B2-3,70,30
2026-03-01,B3-1,90,10
2026-03-01,B3-2,80,20
2026-03-01,B3-3,70,30
2026-03-01,B4-1,90,10
2026-03-01,B4-2,80,20
2026-03-01,B4-3,70,30
2026-03-01,B5-1,90,10
2026-03-01,B5-2,80,20
2026-03-01,B5-3,70,30
2026-03-01,B6-1,90,10
2026-03-01,B6-2,80,20
2026-03-01,B6-3,70,30
2026-03-01,B7-1,90,10
2026-03-01,B7-2,80,20
2026-03-01,B7-3,70,30
2026-03-01,B8-1,90,10
2026-03-01,B8-2,80,20
2026-03-01,B8-3,70,30
2026-03-01,B9-1,90,10
2026-03-01,B9-2,80,20
2026-03-01,B9-3,70,30
2026-03-01,B10-1,90,10
2026-03-01,B10-2,80,20
2026-03-01,B10-3,70,30
