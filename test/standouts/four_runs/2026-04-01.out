90 bags: 40 spoiled, 40 healthy, 10 unknown. The spoiled bags point to 1 outbreak.

Old outbreak: 40 spoiled bags in B1, B3, B5 and B7, pointing to culture Oyster. The records can't
rule these out, since the outbreak's other bags mostly stayed healthy: sterilizer run R1 or bag
batch B1; sterilizer run R3 or bag batch B3; sterilizer run R5 or bag batch B5; sterilizer run R7 or
bag batch B7.

The suspects exposed every inspected bag, so there's nothing to compare them with. A cause that
isn't in the records, such as the room's air, would look the same.
