# decluster

Will the music keep playing while a dead disk is rebuilt? `decluster` spreads parity stripes over
disks by a balanced incomplete block design, so that every pair of disks shares equally many. It
then simulates a radio station's playout through a failure and an interrupted rebuild, and reports
each survivor's extra load and any late audio reads, beside those of conventional parity groups.

    stet build -o tmp/decluster

    tmp/decluster design 13 4 --blocks     # a design for 13 disks, with 4 pieces to a stripe
    tmp/decluster design 36 18             # there's none, so it suggests nearby sizes
    tmp/decluster simulate 36 6            # a million stripes, in about a second
    tmp/decluster simulate 36 6 --batch 16 --rate 50 --interruptions 20
    tmp/decluster simulate 13 4 --stripes 1000 --second 2 --after 1s --all
    tmp/decluster simulate --help

Part of the report of `simulate 36 6`:

                                 declustered  conventional
    Time to rebuild disk 0            29m26s        29m26s
    Survivors with extra load       35 of 35       5 of 35
    Busiest one's extra time           19.0%         57.3%
    Late audio reads                       0            47

    Declustered: the music keeps playing.
    Conventional: the music stops 47 times, for up to 57.381ms.

It exits with 0 after any report, 1 if it has no design for the size, 2 for a bad command line, and
3 if the report couldn't be written.

## The model
- **Designs.** It takes the smallest that it can get from projective planes, complete designs,
  orbits in a finite field or on a projective line, a search for difference families, and the
  complements of those. Up to 44 disks, it has every possible width up to 12.
- **Disks.** Each serves one request at a time, in order. A request costs a transfer, and a seek
  unless its block is next or just ahead. A block holds 8 bytes of noise, but the default timings
  are those of 1 MiB of CD audio on a hard disk.
- **Playout.** Each stream plays consecutive blocks, and asks for each one `--buffer` before it's
  needed. A block on a dead disk is read from the rest of its stripe. A late block is dead air.
- **Rebuild.** It asks for `--batch` stripes at once, writes the pieces to a spare, and is held to
  `--rate` pieces a second. An interruption destroys what it wrote since its last checkpoint.
- **Extra load** is the reads that a survivor makes for the rebuild and in place of a dead disk. Its
  extra time is the share of the simulation that it spends on them.

A run needs 18 bytes for each piece, so 50 million stripes of width 6 take 5 GB and half a
minute. It also takes time for each audio read, so a huge number of streams or pauses is slow.

## What's proved
- No stripe puts two of its pieces on one disk, in either layout.
- A read gives what was written or nothing, after any failures, rebuilding and interruptions.
- If only one disk fails, a simulation ends with no stripe lost and every block readable, however
  often it's interrupted. That it does end, with the disk whole again, is only tested.
- The stripes that are listed as lost are exactly those with two or more pieces marked as missing,
  and a read gives nothing only for a missing piece of one of those. That no piece is marked as
  missing while its bits are still on a disk is only tested.

## What's checked as it runs
- Every design is checked before it's used, and that check is proved to pass only those in which
  each pair of disks shares equally many blocks. The constructions themselves are only tested.
- Every audio read, and every block at the end, is compared with what was written.

## What's only tested
- The layout repeats its design whole, so each pair of disks shares equally many stripes.
- After a second failure, the lost stripes are those that the bits on the disks can't restore, and
  later interruptions lose no more.
- Timing, throttling, load and late reads, by cases worked by hand. Late reads are also compared
  with a plain version. The timing model hasn't been compared with real disks.
- The suggested sizes, the command line and the report's wording.
