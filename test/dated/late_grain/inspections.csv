date,batch,healthy,spoiled
2026-03-02,B1,20,0
2026-03-02,B2,19,1
2026-03-02,B3,9,11
2026-03-02,B4,20,0
2026-03-02,B5,7,13
2026-03-02,B6,20,0
2026-03-02,B8,11,9
2026-03-02,B9,10,10
