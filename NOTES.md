# Notes

## Open questions about the spec
None.

## Rules that must always hold
1. No stripe puts two of its pieces on one disk.
2. Every pair of disks shares equally many stripes.
3. After a single failure, every block reads back as written, however often the rebuild is
   interrupted.
4. If a second disk fails too soon, exactly the stripes that can't be recovered are reported lost.
   A read never returns the wrong audio.
5. Every late audio read is counted, also between two failures, and both layouts face the same
   playout and the same failures.
6. A size that's suggested can really be built.
7. A second failure after the first rebuild has ended loses no stripe.
8. With the options that `plan` advises, `simulate` says that the music keeps playing in that
   layout, in every trial.
9. At the advised buffer, no safe setting has a shorter longest rebuild than the advised one.
10. In a plan, every setting and both layouts face the same trials, and every late read is counted.
11. No disk in the declustered layout holds more pieces than `--capacity`.
12. The line on capacity gives the true counts for the layouts that were simulated.
13. A plan's advice can be replayed in `simulate` with the same `--capacity`.
14. When a second disk fails, at most one of the pieces that count as rebuilt is still to be
    written.
15. A plan never advises a setting for a layout that may be overloaded.
16. A report that skipped time says how much, for each layout.

## Other rules
- There are 3 to 256 disks, numbered from 0, since a disk's number is one byte. `simulate --help`
  gives the other ranges.
- The limit on `--stripes` goes by the number as given, before it's rounded up. It's checked before
  a design is sought, and the refusal gives the most for that width. A number that doesn't fit in 64
  bits is just called out of range.
- `--capacity` is from 1 to 500,000,000 over DISKS, as given, before it's rounded down. That's
  checked before a design is sought, and any other value's refusal gives the most for those disks.
- A capacity that's too small for one repeat of the design is refused, with the least that would do.
- `--capacity` with `--stripes` is refused before any other mistake, even if a value is the default
  or isn't a number.
- A size has no design if the width isn't below the disk count, or if no family gives one whose
  blocks name at most 4,194,304 disks in all. One may still exist in theory.
- A suggestion changes only the disk count or only the width. Fewer disks, more disks, narrower and
  wider each offer their nearest size, if they have one. The nearest two of those are given, with
  ties.
- The same command line always gives the same report.
- Conventional groups keep the design's width, and the disks that are left over stay idle. So the
  groups hold as many stripes on fewer disks, and each disk has more to rebuild. The disk that fails
  first is never an idle one. The second may be, and then its rebuild time is shown as "idle".
- The design rounds `--stripes` up to whole repeats, and `--capacity` down. The groups round the
  design's stripes up to whole repeats of their own, so they may have a few more. Those few are
  rebuilt, and count toward the fullest disk, but aren't played.
- Parity rotates among a stripe's disks. It's exactly even only if the number of repeats is a
  multiple of the width.
- A dead disk is rebuilt on a blank spare that takes its place at once. So declustering lightens the
  survivors' load, and the spare sets the pace.
- `--rate` only sets the wait between batches, and there's none after the last. So a batch that's
  larger than the rate outruns it.
- Interruptions are spaced evenly by a rebuild's progress, and each rebuild meets all of them. One
  begins when the next piece or batch would have.
- An interruption destroys what was written to the spare since the last checkpoint. Until one comes,
  those pieces count as rebuilt.
- Reads that an interruption wastes count as extra load, and not as pieces rebuilt again.
- The second disk serves the reads that it was asked for before it failed, and its spare waits
  behind them. That saves no stripe.
- A second failure takes a checkpoint at once. If it comes during the first rebuild, the second disk
  is rebuilt after that, and its rebuild time includes the delay.
- With two failures, a disk that fails counts as a survivor too if it, or its spare, had any extra
  load in either layout. The two share its number and its row.
- A failure comes before anything else at the same instant, so one at the very end of a rebuild is
  reported as during it.
- Each layout's audio reads are counted until its own last rebuild ends. Its wait for a later
  second failure starts when its own first rebuild ends, so the two may skip different times.
- A late read is listed at the time when it was needed, counted from the first failure. That
  includes the skipped time only if the read was asked for after the skip.
- Late reads are listed in the order that they were asked for.
- "Late with no failure" plays for as long as that layout did, with the played wait and without the
  skipped time.
- A piece counts as rebuilt, and its write is asked for, once all of its reads have arrived and the
  piece before it is written, with any checkpoint that followed that one. Until then, playout reads
  it from the rest of its stripe.
- A lost stripe's blocks on surviving disks can still be played. Its others play as silence, and
  count as reads of lost audio and not as late ones.
- A lost piece is never rebuilt, so it isn't among those that are rebuilt again. But it counts as
  progress toward the throttle, the next checkpoint and the next interruption.
- Extra time can pass 100% in a tiny run with two failures. A read that's asked for just before the
  first rebuild ends may be served in the wait, which isn't in the time that it's a share of.
- `plan` takes `simulate`'s options, with their defaults and limits, but refuses `--batch`,
  `--rate`, `--fail`, `--second`, `--after` and `--all`. `plan --help` gives the ranges of its own.
- The order of `--batches` and `--rates`, and any repeats in them, don't matter. An empty or bad
  item is refused, and so is a `--seed` that would pass 64 bits by the last trial.
- `plan` refuses what `simulate` would, in the same words. One trial that would pass 36,000 years
  refuses the whole plan, in either layout and at any buffer that's tried.
- A setting is `unread` in a layout if any one trial reads no audio there, and then it's never safe.
  Its other trials' late reads still count. If every setting is `unread`, no longer buffer is tried.
- The advice compares unrounded times. Ties go to more slack, then the smaller batch, then the lower
  rate. It names the earliest trial that has the least slack.
- If no setting is safe in a layout, the buffer is doubled up to four times, until one is. A
  doubling that would pass 24h isn't tried. The table always shows the buffer as given.
- A layout that may be overloaded is told so whatever its table shows, even `unread`. No longer
  buffer is tried for it. It still runs at those that are tried for the other layout, but only to
  see that `simulate` wouldn't refuse that one's advice as too long, which would break rule 8.
- The options in the advice can be pasted into `simulate`, so a buffer is in exact milliseconds.
- `plan 36 6` takes two minutes at most, and a large plan at most twice `simulate`'s memory.
