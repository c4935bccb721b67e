# Notes

## Open questions
- **Should a broken record stop the report?** Today it does. Skipping one transfer could leave bags
  off an exposure list, so every problem is listed and nothing is traced until they're mended.
- **Can a culture go bad partway through its life?** Today a source is suspected as a whole, so its
  healthy early bags count against it. If it did go bad late, the blame may fall on the batches that
  were made from it afterwards.
- **Should mold seen on a dish or in grain count as evidence?** The spec speaks only of bags, so an
  inspection of anything else is refused.

## Rules that must always hold
1. An exposure list has everything downstream of its source, including bags seeded from grain that
   went through a suspect run, and nothing else.
2. A bag that nobody inspected is unknown. It never counts for or against a source.
3. A bag that was found spoiled is never forgotten.
4. Healthy bags count against a source, so a culture isn't blamed just for being everyone's
   ancestor.
5. When the records can't tell two sources apart, the report names both and says so.
6. A broken record is never skipped in silence.
