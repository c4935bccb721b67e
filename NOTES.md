# Notes

## Open questions
- **Should a broken record stop the report?** Today it does. Skipping one transfer could leave bags
  off an exposure list, so every problem is listed and nothing is traced until they're mended.
- **Can a culture go bad partway through its life?** Today a source is suspected as a whole, so its
  healthy early bags count against it. If it did go bad late, the blame may fall on the batches that
  were made from it afterwards.
- **Should mold seen on a dish or in grain count as evidence?** The spec speaks only of bags, so an
  inspection of anything else is refused.
- **Should the report also spell out ties among the less likely sources?** Today those with the same
  score share a rank, and are shown or left out together. Only suspects and partial suspects get a
  paragraph on their tie.

## Rules that must always hold
1. An exposure list has everything downstream of its source, including bags seeded from grain that
   went through a suspect run, and nothing else.
2. A bag that nobody inspected is unknown. It never counts for or against a source.
3. A bag that was found spoiled is never forgotten.
4. Healthy bags count against a source, so a culture isn't blamed just for being everyone's
   ancestor.
5. When the records can't tell two sources apart, the report names both and says so.
6. A broken record is never skipped in silence.

## Other rules
- A batch that was split over two runs counts as wholly exposed to both.
- Contamination only travels downstream. A suspect run doesn't expose the culture that seeded its
  grain, and a suspect batch doesn't expose the others in its run.
- Any kind of batch can seed any other, as when a culture is cloned from a bag.
- Dates pick the latest inspection, order the lists and raise warnings. They don't limit exposure.
- Two inspections of one batch on one day have to agree, and its spoiled count can't go down.
- All rows for one batch have to agree on its kind and count, and all rows for one run on its date.
- A missing parent gets a warning for bags, and for grain that went through a run and then seeded
  something. Other grain and cultures are taken to be bought in, or not yet seeded.
- If a run and a batch share a name, `exposed` lists both.
- Files have to be UTF-8. Commas, semicolons, tabs or bars can separate their cells.
- Two stray quotes, such as ditto marks, would hide the rows between them in one cell. So a cell of
  several lines is refused if it begins and ends with a separator or a line break, or if it has two
  separators, and either they have no space after them or a date stands alone like a row's.
- Ordinary losses are estimated from the bags that no blamed source exposed, up to 1 in 3. Leads are
  weighed against 1 in 50.
- Separate causes are listed under each outbreak whose source they'd replace, and only if one of them
  isn't already suspected.
- Where outbreaks have more than 500 inspected batches between them, each is tried against single
  sources and one set of narrower ones, but they aren't regrouped together.
- A ranking has the sources that exposed any of its outbreak's contaminated batches. It shows the
  suspects and partial suspects among them, the five best of the others, and any that tie with those.
- The report warns if more than 1 in 10 of the inspected bags that no suspect exposed are spoiled,
  or if none of those were inspected.
