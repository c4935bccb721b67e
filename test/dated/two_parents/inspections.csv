date,batch,healthy,spoiled
2026-03-02,B1,17,1
2026-03-02,B2,12,8
