# Notes

## Rules that must always hold
1. An exposure list has everything downstream of its source, including bags seeded from grain that
   went through a suspect run, and nothing else. A dated source's list has the batch itself, all that
   it seeded on or after the date, everything downstream of that, and nothing else.
2. An earlier date never lists less than a later one, and the whole batch lists all that any date
   does. Uninspected work is never left off because a later date fits the same inspected bags.
3. A bag that nobody inspected is unknown. It never counts for or against a source.
4. Healthy bags count against a source, so a culture isn't blamed just for being everyone's
   ancestor.
5. A bag that was found spoiled is never forgotten, and is counted exactly once: in one heading or old
   outbreak's or lead's paragraph, among the other spoiled bags that a suspect exposed, or among the
   bags that no suspect exposed.
6. When the records can't tell two sources apart, the report names both and says so, even for an old
   outbreak or lead. Among less likely sources, which are shown or left out together, their shared
   rank is all that says so.
7. No record is skipped in silence, broken or not. If the records are accepted, every line after the
   header that isn't blank was read as a record of its own. A line of empty cells is blank.
8. All that a suspect or partial suspect exposed is on its exposure list and under TO PULL OR CHECK,
   even a batch that a tie leaves off its list of bags to inspect. Only `--since` can take a batch off,
   and never one that was made or seeded on or after its date.
9. `--since` only cuts down old outbreaks and leads, and without it nothing is old. It changes no
   score, verdict or count, nor the bags that another outbreak's tie lists. If nothing is old, it
   changes nothing at all.
10. The rule for runs that stand out only adds partial suspects. It changes no score, and never takes
    a batch off TO PULL OR CHECK.

## Other rules
- Contamination only travels downstream. A suspect run doesn't expose the culture that seeded its
  grain, and a suspect batch doesn't expose the others in its run.
- Any kind of batch can seed any other, as when a culture is cloned from a bag.
- Dates pick the latest inspection, order the lists, raise warnings and decide what's old. They only
  limit exposure for a dated source, and then only on the transfers out of its own batch.
- For `--since`, every row of transfers.csv counts, even one with an empty `from`. The dates of runs
  and inspections don't.
- If one batch seeded another on several days, each is a day on which it seeded something. A dated
  source exposes the other if any of them is on or after its date, and "Reached" names it once.
- The more sources a farm has, the more evidence it takes to blame one. That counts each source, dated
  or not, that exposed an inspected batch.
- All rows for one batch have to agree on its kind and count, and all rows for one run on its date.
- A missing parent gets a warning for bags, and for grain that went through a run and then seeded
  something. Other grain and cultures are taken to be bought in, or not yet seeded.
- If a run and a batch share a name, `exposed` without `--from` lists both.
- A file that's a link to somewhere outside the folder can't be read.
- Files have to be UTF-8. Commas, semicolons, tabs or bars can separate their cells.
- A line break in a quoted cell is an LF, a CR LF or a CR alone, and is refused even if the row has
  nothing else. Each such row is reported, as far as the file is valid CSV and its header is sound.
- Ordinary losses are estimated from the bags that no blamed source exposed, up to 1 in 3. Leads are
  weighed against 1 in 50.
- Separate causes are listed under each outbreak whose source they'd replace, and only if one of them
  isn't already suspected. Sets that replace one source come first. The rest go by the first source
  that leads to each, in the order of equal scores.
- Where outbreaks have more than 500 inspected batches between them, each is tried against single
  sources and one set of narrower ones. Together, they're only tried against the farm's runs alone,
  and its cultures, grain and bags alone.
- A ranking has the sources that exposed any of its outbreak's contaminated batches. It shows the
  suspects and partial suspects among them, the five best of the others, and any that tie with those.
  A partial suspect that isn't among them has its notice and its exposure list, but no row.
- The report warns if more than 1 in 10 of the inspected bags that no suspect exposed are spoiled,
  and at least two are, or if none of those were inspected.
