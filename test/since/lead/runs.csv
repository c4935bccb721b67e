date,run,batch
2026-02-02,R1,B1
2026-02-02,R1,B2
2026-02-02,R2,B3
2026-02-02,R2,B4
