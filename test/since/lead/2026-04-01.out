140 bags: 4 spoiled, 136 healthy, 0 unknown. No source stands out from the farm's ordinary losses,
so these are only leads.

Old lead: 3 spoiled bags in B1, pointing to bag batch B1.

Bags that no suspect exposed: 1 spoiled, 119 healthy, 0 unknown. The spoiled ones are in B3 (1).
