240 bags: 24 spoiled, 176 healthy, 40 unknown. The spoiled bags point to 1 outbreak.

OUTBREAK 1 (strong evidence): 23 spoiled bags in B4 and B5

  Rank  Source                          Verdict      Score  Spoiled  Healthy  Unknown  Compared with the first
     1  culture Oyster from 2026-02-23  suspect       3666       23       17       20
     2  culture Oyster from 2026-02-16  less likely   3483       23       37       20  adds 20 healthy
     3  culture Oyster from 2026-02-09  less likely   3300       23       57       20  adds 40 healthy
     4  culture Oyster                  less likely   3117       23       77       20  adds 60 healthy
     5  grain G5                        less likely   1947       12        8        0  misses 11 spoiled, 9 healthy
     5  bag batch B5                    less likely   1947       12        8        0  misses 11 spoiled, 9 healthy
     5  culture Oyster from 2026-03-02  less likely   1947       12        8       20  misses 11 spoiled, 9 healthy

Exposed by culture Oyster from 2026-02-23: 7 batches, with 60 bags
  Batch   Kind     Date        Spoiled  Healthy  Unknown  Reached
  Oyster  culture  2026-01-05                             the source
  G4      grain    2026-02-23                             from Oyster
  G5      grain    2026-03-02                             from Oyster
  B4      bags     2026-03-09       11        9        0  from G4
  G6      grain    2026-03-09                             from Oyster
  B5      bags     2026-03-16       12        8        0  from G5
  B6      bags     2026-03-23        0        0       20  from G6
Left off as earlier work: 6 batches, with 0 spoiled, 60 healthy, 0 unknown.

TO PULL OR CHECK: all that any suspect exposed
  culture: Oyster
  grain: G4, G5 and G6
  bags: B4, B5 and B6

Bags that no suspect exposed: 1 spoiled, 159 healthy, 20 unknown. The spoiled ones are in B7 (1).
