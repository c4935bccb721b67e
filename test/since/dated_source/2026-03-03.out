160 bags: 23 spoiled, 137 healthy, 0 unknown. The spoiled bags point to 1 outbreak.

Old outbreak: 23 spoiled bags in Oyster-March-1 and Oyster-March-2, pointing to culture Oyster from
2026-02-09.

Bags that no suspect exposed: 0 spoiled, 120 healthy, 0 unknown.
