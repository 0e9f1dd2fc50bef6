# Notes

## Open questions about the spec
- **What are conventional groups when the width doesn't divide the disk count?** They keep the same
  width, and the disks that are left over stay idle. The disk that fails first is never an idle one.
- **Where is a dead disk rebuilt?** On a blank spare that takes its place at once, and not in spare
  space on the survivors. So declustering lightens the survivors' load, and the spare sets the pace.
- **Is a stripe lost if its piece was rebuilt, but not checkpointed?** Only if an interruption came
  first. That destroys whatever was written to the spare since the last checkpoint.

## Rules that must always hold
1. No stripe puts two of its pieces on one disk.
2. Every pair of disks shares equally many stripes.
3. After a single failure, every block reads back as written, however often the rebuild is
   interrupted.
4. If a second disk fails too soon, exactly the stripes that can't be recovered are reported lost.
   A read never returns the wrong audio.
5. Every late audio read is counted, and both layouts face the same playout and the same failures.
6. A size that's suggested can really be built.
