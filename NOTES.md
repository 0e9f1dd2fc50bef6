# Notes

## Open questions about the spec
- **What are conventional groups when the width doesn't divide the disk count?** They keep the same
  width, and the disks that are left over stay idle. The disk that fails first is never an idle one.
  The second may be. Then the groups lose nothing to it, and its rebuild time is shown as "idle".
- **Where is a dead disk rebuilt?** On a blank spare that takes its place at once, and not in spare
  space on the survivors. So declustering lightens the survivors' load, and the spare sets the pace.
- **Is a stripe lost if its piece was rebuilt, but not checkpointed?** Only if an interruption came
  first. That destroys whatever was written to the spare since the last checkpoint.

## Rules that must always hold
1. No stripe puts two of its pieces on one disk.
2. Every pair of disks shares equally many stripes.
3. After a single failure, every block reads back as written, however often the rebuild is
   interrupted.
4. If a second disk fails too soon, exactly the stripes that can't be recovered are reported lost.
   A read never returns the wrong audio.
5. Every late audio read is counted, and both layouts face the same playout and the same failures.
6. A size that's suggested can really be built.

## Other rules
- There are 3 to 256 disks, numbered from 0, since a disk's number is one byte. `simulate --help`
  gives the other ranges.
- A size has no design if the width isn't below the disk count, or if no family gives one whose
  blocks name at most 4,194,304 disks in all. One may still exist in theory.
- A suggestion changes only the disk count or only the width. Fewer disks, more disks, narrower and
  wider each offer their nearest size, if they have one. The nearest two of those are given, with
  ties.
- The same command line always gives the same report.
- Each layout rounds the stripes up to whole repeats of its pattern, so the groups may have a few
  more than the design. Those few are rebuilt, but not played.
- Parity rotates among a stripe's disks. It's exactly even only if the number of repeats is a
  multiple of the width.
- Interruptions are spaced evenly by a rebuild's progress, and each rebuild meets all of them.
- A second failure takes a checkpoint at once. The second disk is rebuilt after the first, and its
  rebuild time includes that wait. If it fails after the first rebuild, the time between is skipped.
- With two failures, a disk that fails counts as a survivor too if it, or its spare, had any extra
  load in either layout. The two share its number and its row.
- A failure comes before anything else at the same instant, so one at the very end of a rebuild is
  reported as during it.
- Each layout's audio reads are counted until its own last rebuild ends.
- A piece counts as rebuilt once all of its reads have arrived and the pieces before it are written.
  An audio read that was asked for before its disk failed is still served.
- A lost stripe's blocks on surviving disks can still be played. Its others play as silence, and
  count as reads of lost audio and not as late ones.
- A lost piece is never rebuilt, so it isn't among those that are rebuilt again. But it counts as
  progress toward the throttle, the next checkpoint and the next interruption.
