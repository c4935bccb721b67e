# moldtrace

Traces spoiled mushroom bags through their cultures and sterilizer runs. It ranks the likely sources
with the evidence for each, and lists the batches that each would have exposed.

    stet release -o out/moldtrace       # builds it
    out/moldtrace trace example         # the report for the records in example/
    out/moldtrace exposed example R3    # all that one batch or run would have exposed

The [example's report](test/example.out) has this in it:

    OUTBREAK 1 (strong evidence): 22 spoiled bags in B4 and B5

      Rank  Source             Verdict      Score  Spoiled  Healthy  Unknown  Compared with the first
         1  sterilizer run R2  suspect       3222       22       13       29
         1  culture Oyster-3   suspect       3222       22       13       21  the same inspected bags
         3  culture Oyster     less likely   2866       23       72       21  adds 1 spoiled, 59 healthy

    The records can't tell sterilizer run R2 and culture Oyster-3 apart: they exposed exactly the same
    inspected bags. Inspecting these would help:
      B7  24 unknown bags  exposed only by sterilizer run R2
      B8  16 unknown bags  exposed only by culture Oyster-3

## The records
Keep three CSV files in one folder, as in [example/](example). Each starts with its column names.
Dates look like 2026-03-31. Names ignore case, rows and columns can be in any order, and other
columns, such as notes, are ignored.

| File | Columns | A row says |
|-|-|-|
| transfers.csv | `date,from,to,kind,count` | Batch `from` seeded batch `to`, whose `kind` is `culture`, `grain` or `bags`. For bags, `count` is how many the whole batch has. Leave `from` empty if the batch was bought in, or isn't seeded yet. A batch with two parents has two rows. |
| runs.csv | `date,run,batch` | The batch went through this sterilizer run. Each run needs a name of its own. |
| inspections.csv | `date,batch,healthy,spoiled` | How a batch of bags stood that day. `spoiled` is a running total, which includes bags that were thrown out. The latest row stands, and the bags that it doesn't count are unknown. |

**Broken records stop the trace,** since skipping one could leave bags off a list. They're reported
by file and line: bad cells first, and once those are mended, unknown names, lineages that loop and
counts that can't be right. Dates in an impossible order, and batches with no recorded run or parent,
only get a warning on standard error.

The exit code is 0 for a report, 1 for broken records, 2 for a wrong command or a file that can't be
read, and 3 if the output was lost.

## How sources are ranked
- Every culture, lot of grain, batch of bags and sterilizer run is a possible source.
- Each inspected batch gets points for looking contaminated, and loses them for looking clean, when
  it's set against the farm's ordinary losses. 100 points is ten times the likelihood. A source's
  **score** adds up the batches that it exposed, so an old culture pays for its healthy descendants.
- Several sources can be at fault at once. Each is an **outbreak**, and is scored on the batches that
  the others don't explain. A source that could replace two outbreaks gets a bonus for that.
- A source within 100 points of the best is a **suspect** too: the records can't tell them apart.
  A **partial suspect** is one of several separate causes that together fit as closely.
- If no source has enough evidence to rule out chance, the best are given as **leads**.

Each suspect's exposed batches are listed, and the report ends with all of them together. For a less
likely source, use `exposed`. A source that spoils only about a tenth of its bags can pass for
ordinary losses, and one whose inspected bags all lie within another outbreak is hidden by it.

## What's proved, and what's tested
Proved:
- A source's exposure list has the source, or all that went through the run, and everything seeded
  from anything on the list. It has nothing else. Reading those links from the files, and printing
  the list, are only tested.
- If a batch's inspections are accepted, its counts are the latest inspection's, every other bag is
  unknown, and no earlier inspection found more spoiled. Which inspections are refused is only tested.
- A batch's points don't depend on its unknown bags, and a batch with no inspected bags has none.
- Of the sources that were scored for an outbreak, the suspects are exactly those within 100 points
  of the best. The scores, and the wording of a tie, are only tested.

Only tested:
- That healthy bags count against a source, and which sources are blamed. On 200 made-up farms with
  one planted source, it ranked first, alone or tied, on 198. On 200 with none, 2 raised an alarm.
- The search for the best set of sources, which can stop short. Against trying every set, it found
  the best in at least 491 of 500 random cases.
- The refusals and the warnings.
- Size. A farm of 62,000 batches and 2 million bags takes 1 to 12 seconds.
