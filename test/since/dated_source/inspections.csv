date,batch,healthy,spoiled
2026-02-16,B1,40,0
2026-03-16,Oyster-March-1,8,12
2026-03-16,Oyster-March-2,9,11
2026-03-16,B4,40,0
2026-03-16,B5,40,0
