# Notes

## Open questions about the spec
None.

## Rules that must always hold
1. No stripe puts two of its pieces on one disk.
2. In the declustered layout, every pair of disks shares equally many stripes.
3. A size that's suggested can really be built.
4. No disk in the declustered layout holds more pieces than `--capacity`, and the line on capacity
   gives the true counts for the layouts that were simulated.
5. A read never returns the wrong audio. After a single failure, every block reads back as written,
   however often the rebuild is interrupted.
6. If a second disk fails, exactly the stripes that can't be recovered are reported lost, and there
   are none if the first rebuild has ended. When it fails, at most one of the pieces that count as
   rebuilt is still to be written.
7. Every late audio read is counted, also between two failures and in a plan.
8. Both layouts face the same playout and the same failures. In a plan, every setting and both
   layouts face the same trials.
9. A report that skipped time says how much, for each layout.
10. With the options that `plan` advises, and the same `--capacity` if it had one, `simulate` says
    that the music keeps playing in that layout, in every trial.
11. At the advised buffer, no safe setting has a shorter longest rebuild than the advised one.
12. A plan never advises a setting for a layout that may be overloaded.

## Other rules
### The command line
- The same command line always gives the same report.
- There are 3 to 256 disks, numbered from 0, since a disk's number is one byte.
- `--capacity` with `--stripes` is refused before any other mistake, even if a value is the default
  or isn't a number.
- The limits on `--stripes` and `--capacity` go by the number as given, before it's rounded. They're
  checked before a design is sought, and the refusal gives the most for that width or those disks.
  Any `--capacity` that isn't an integer from 1 to that most gets that refusal, but a `--stripes`
  that doesn't fit in 64 bits is just called out of range.
- The refusal of a capacity that's too small for one repeat gives the least that would do.
- `plan` takes `simulate`'s options, with their defaults and limits, and refuses what `simulate`
  would, in the same words. It also refuses `--batch`, `--rate`, `--fail`, `--second`, `--after` and
  `--all`.
- The order of `--batches` and `--rates`, and any repeats in them, don't matter. An empty or bad
  item is refused, and so is a `--seed` that would pass 64 bits by the last trial.

### Designs and layouts
- A size has no design if the width isn't below the disk count, or if no family gives one whose
  disk sets name at most 4,194,304 disks in all. One may still exist in theory.
- For a suggestion, fewer disks, more disks, narrower and wider each offer their nearest size, if
  they have one. The nearest two of those are given, with ties.
- The disk that fails first is never an idle one. If the second is, its rebuild time is shown as
  "idle".
- The groups round the design's stripes up to whole repeats of their own, so they may have a few
  more. Those few are rebuilt, and count toward the fullest disk, but aren't played.
- Parity rotates among a stripe's disks. It's exactly even only if the number of repeats is a
  multiple of the width.

### Rebuilds
- There's no wait for `--rate` after the last batch. So a batch that's larger than the rate outruns
  it.
- A piece counts as rebuilt, and its write is asked for, once all of its reads have arrived and the
  piece before it is written, with any checkpoint that followed that one. Until then, playout reads
  it from the rest of its stripe. From then on it counts as rebuilt, even with no checkpoint of its
  own, unless an interruption destroys it.
- Interruptions are spaced evenly by a rebuild's progress, and each rebuild meets all of them. One
  begins when the next piece or batch would have.
- Reads that an interruption wastes count as extra load, and not as pieces rebuilt again.

### A second failure
- The second disk's spare waits behind the reads that the dead disk still serves. Those reads save
  no stripe.
- A second failure takes a checkpoint at once. If it comes during the first rebuild, the second disk
  is rebuilt after that, and its rebuild time includes the delay.
- A failure comes before anything else at the same instant, so one at the very end of a rebuild is
  reported as during it.
- Each layout's wait for a later second failure starts when its own first rebuild ends, so the two
  may skip different times.
- A lost stripe's blocks on surviving disks can still be played. Its others play as silence, and
  count as reads of lost audio and not as late ones.
- A lost piece is never rebuilt, so it isn't among those that are rebuilt again. But it counts as
  progress toward the throttle, the next checkpoint and the next interruption.

### A simulation's report
- Each layout's audio reads are counted until its own last rebuild ends.
- Late reads are listed in the order that they were asked for, each at the time when it was needed,
  counted from the first failure. That includes the skipped time only if the read was asked for
  after the skip.
- "Late with no failure" plays for as long as that layout did, with the played wait and without the
  skipped time.
- With two failures, a disk that fails counts as a survivor too if it, or its spare, had any extra
  load in either layout. The two share its number and its row.
- Extra time can pass 100% in a tiny run with two failures. A read that's asked for just before the
  first rebuild ends may be served in the wait, which isn't in the time that it's a share of.

### Plans
- The advice compares unrounded times. Ties go to more slack, then the smaller batch, then the lower
  rate. Its buffer is in exact milliseconds.
- No longer buffer is tried for a layout in which every setting is `unread`, and none past 24h.
- An overloaded layout still runs at the longer buffers that are tried for the other, but only to
  see that `simulate` wouldn't refuse that one's advice as too long, which would break rule 10. So a
  trial that's too long refuses the whole plan, in either layout and at any buffer that's tried.
