260 bags: 41 spoiled, 199 healthy, 20 unknown. The spoiled bags point to 2 outbreaks.

Old outbreak: 26 spoiled bags in B1 and B2, pointing to sterilizer run R1.

Old outbreak: 15 spoiled bags in B5 and B6, pointing to sterilizer run R3.

Bags that no suspect exposed: 0 spoiled, 160 healthy, 0 unknown.
