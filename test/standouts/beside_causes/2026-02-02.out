120 bags: 25 spoiled, 75 healthy, 20 unknown. The spoiled bags point to 1 outbreak.

Old outbreak: 24 spoiled bags in B1, B2, B3 and B4, pointing to culture Oyster. The records can't
tell one source from these 2 separate causes, which together fit nearly as well: bag batch B1; bag
batch B2. The records can't rule these out, since the outbreak's other bags mostly stayed healthy:
sterilizer run R5.

Bags that no suspect exposed: 1 spoiled, 39 healthy, 0 unknown. The spoiled ones are in L2 (1).
