# Notes

## Open questions
- **Should a broken record stop the report?** Today it does. Skipping one transfer could leave bags
  off an exposure list, so every problem is listed and nothing is traced until they're mended.
- **Can a culture go bad partway through its life?** Today a source is suspected as a whole, so its
  healthy early bags count against it. After eight healthy batches, three spoiled ones in a row are
  reported as three outbreaks, and neither the culture nor its next batch is listed to be pulled.
  The alternative is to also try each culture from a given date on.
- **Should a source that's hidden by another outbreak be listed to be checked?** If a run's only
  inspected batch is spoiled, but came from a blamed culture, the run is less likely, and its
  uninspected bags aren't listed. Listing them would be safer, and would make the list much longer.
- **Should mild losses beside an outbreak give leads?** Today leads are only given if there's no
  outbreak. A second source that spoils a tenth of its bags can show only in the report's last lines.
- **Should each row have to fill every column?** Today it may leave off its last cells. So in a file
  with a notes column, `1,200,5` typed for 1,200 healthy and 5 spoiled is read as 1 healthy, 200
  spoiled and a note.
- **Should mold seen on a dish or in grain count as evidence?** The spec speaks only of bags, so an
  inspection of anything else is refused.
- **Should the report also spell out ties among the less likely sources?** Today those with the same
  score share a rank, and are shown or left out together. Only suspects and partial suspects get a
  paragraph on their tie.

## Rules that must always hold
1. An exposure list has everything downstream of its source, including bags seeded from grain that
   went through a suspect run, and nothing else.
2. A bag that nobody inspected is unknown. It never counts for or against a source.
3. A bag that was found spoiled is never forgotten.
4. Healthy bags count against a source, so a culture isn't blamed just for being everyone's
   ancestor.
5. When the records can't tell two sources apart, the report names both and says so.
6. A broken record is never skipped in silence.
7. If the records are accepted, every line after the header that isn't blank was read as a record of
   its own. A line of empty cells is blank.
8. Each spoiled bag is counted exactly once: in one heading, among the other spoiled bags that a
   suspect exposed, or among the bags that no suspect exposed.
9. A batch that's left out of a tie's list is still on its exposure lists and under TO PULL OR CHECK.

## Other rules
- A batch that was split over two runs counts as wholly exposed to both.
- Contamination only travels downstream. A suspect run doesn't expose the culture that seeded its
  grain, and a suspect batch doesn't expose the others in its run.
- Any kind of batch can seed any other, as when a culture is cloned from a bag.
- Dates pick the latest inspection, order the lists and raise warnings. They don't limit exposure.
- Two inspections of one batch on one day have to agree, and its spoiled count can't go down.
- All rows for one batch have to agree on its kind and count, and all rows for one run on its date.
- A missing parent gets a warning for bags, and for grain that went through a run and then seeded
  something. Other grain and cultures are taken to be bought in, or not yet seeded.
- If a run and a batch share a name, `exposed` lists both.
- A file that's a link to somewhere outside the folder can't be read.
- Files have to be UTF-8. Commas, semicolons, tabs or bars can separate their cells.
- A line break in a quoted cell is an LF, a CR LF or a CR alone, and is refused even if the row has
  nothing else. Each such row is reported, as far as the file is valid CSV and its header is sound.
- Ordinary losses are estimated from the bags that no blamed source exposed, up to 1 in 3. Leads are
  weighed against 1 in 50.
- Separate causes are listed under each outbreak whose source they'd replace, and only if one of them
  isn't already suspected.
- Where outbreaks have more than 500 inspected batches between them, each is tried against single
  sources and one set of narrower ones, but they aren't regrouped together.
- A ranking has the sources that exposed any of its outbreak's contaminated batches. It shows the
  suspects and partial suspects among them, the five best of the others, and any that tie with those.
- The report warns if more than 1 in 10 of the inspected bags that no suspect exposed are spoiled,
  and at least two are, or if none of those were inspected.
