# decluster

Will the music keep playing while a dead disk is rebuilt? `decluster` spreads parity stripes over
disks by a balanced incomplete block design, so that every pair of disks shares equally many. It
then simulates a radio station's playout through a failure and an interrupted rebuild, and reports
each survivor's extra load and any late audio reads, beside those of conventional parity groups.

    stet build -o tmp/decluster

    tmp/decluster design 13 4 --blocks     # a design for 13 disks, with 4 pieces to a stripe
    tmp/decluster design 36 18             # there's none, so it suggests nearby sizes
    tmp/decluster simulate 36 6            # a million stripes, in about a second
    tmp/decluster simulate 36 6 --batch 16 --rate 50 --interruptions 20
    tmp/decluster simulate 13 4 --stripes 1000 --second 2 --after 1s --all
    tmp/decluster simulate 13 4 --capacity 400   # as many stripes as fit, at 400 pieces to a disk
    tmp/decluster simulate --help
    tmp/decluster plan 36 6                # find a throttle that's safe, in about 40 seconds

Part of the report of `simulate 36 6`:

                                 declustered  conventional
    Time to rebuild disk 0            29m26s        29m26s
    Survivors with extra load       35 of 35       5 of 35
    Busiest one's extra time           19.0%         57.3%
    Late audio reads                       0            47

    Declustered: the music keeps playing.
    Conventional: the music stops 47 times, for up to 57.381ms.

It exits with 0 after any report, 1 if it has no design for the size, 2 for a bad command line or
a run that's too large or would last over 36,000 simulated years, counting any that are skipped, and
3 if the report couldn't be written.

## Sizing a run by its disks
`simulate` and `plan` take `--capacity N` in place of `--stripes`, where N is how many pieces one
disk has room for, parity included. The declustered layout then has DISKS times N divided by WIDTH
stripes, rounded down to whole repeats of the design, so that every pair of disks still shares
equally many. The conventional groups hold the same stripes, so they may need more than N pieces on
a disk if some disks are idle. The run goes ahead, and the report's third line shows it:

    Capacity is 400. The fullest disk holds 400 declustered, and 434 conventional.

That's for 13 disks and width 4, where each disk is in 4 blocks. So capacities of 400 to 403 all
give 1,300 stripes, and one below 4 is refused with exit 2, since no repeat fits. So is a capacity
for which DISKS times N is over 500,000,000, or one that's given with `--stripes`.

## Planning a rebuild
One run can be lucky. `plan` tries each of `--batches` with each of `--rates`, and puts every such
*setting* through the same `--trials`. Trial i, counted from 0, is the `simulate` run that fails
disk i modulo DISKS, with the seed plus i. For each layout, the table gives the longest rebuild, the
total of late reads and the least *slack*, which is how long before it's needed a read arrives. The
slack is negative if a read was late, and `unread` if any trial read no audio.

Part of the report of `plan 36 6`, which took 40 seconds on two cores, and a minute on one:

    Each setting meets 36 trials, failing 36 of the 36 disks.

                 declustered                   conventional
    Batch  Rate      rebuild  late      slack       rebuild   late       slack
        8   200       24m31s     0  174.057ms        20m40s      0   160.561ms
       16   200       21m25s     0  166.367ms        19m36s      0   114.743ms
       32   200       19m52s     0  154.412ms        19m03s      0    15.106ms
       64   200       19m05s     0       96ms        18m46s  7,674  -171.237ms

    Declustered: use --batch 64 --rate 200 --buffer 250ms.
      The rebuild takes up to 19m05s. The least slack is 96ms, with --fail 8 --seed 9.

    Conventional: use --batch 16 --rate 200 --buffer 250ms.
      The rebuild takes up to 19m36s. The least slack is 114.743ms, with --fail 34 --seed 35.

A setting is *safe* if its least slack is at least `--margin`, and the advice is the safe one whose
longest rebuild is shortest. If there's none, it tries again with the buffer doubled, up to four
times. To replay the tightest trial, paste the advice's options into `simulate`, with any others
that it shares with the plan, such as `--capacity`.

A layout *may be overloaded* if `--streams` times the sum of `--seek` and `--transfer` is at least
`--block-time` times its disks, leaving out idle ones. A buffer could then look safe merely by
outlasting the rebuild. So whatever its table shows, no longer buffer is tried for it, and its whole
advice is this line. The other layout is judged by itself, and the exit is still 0.

    Declustered: no advice, since the streams may overload even healthy disks.

That rule assumes a seek for every read, and a station just below it may still fall behind.

**Safe means safe in these trials.** Another seed, a second failure or a real disk may do worse.
With `36 6 --batch 36 --rate 160`, the groups play on through the first 13 trials, and stop three
times in the full 36. So leave a margin, and ask for more trials if it's close.

A plan's time grows with the settings times the trials, and each doubling takes as long again. It
needs about as much memory as `simulate`, or up to twice as much with huge batches, however many
trials it has. The table adds some 600 bytes for each setting.

## The model
- **Designs.** It takes the smallest that it can get from projective planes, complete designs,
  orbits in a finite field or on a projective line, a search for difference families, and the
  complements of those. Up to 44 disks, it has every possible width up to 12.
- **Disks.** Each serves one request at a time, in order. A request costs a transfer, and a seek
  unless its block is next or just ahead. A block holds 8 bytes of noise, but the default timings
  are those of 1 MiB of CD audio on a hard disk. One limit of the model is that the second disk to
  fail still serves the reads that it was asked for before it failed. That takes under a second by
  default, but with `--batch 200000` a stream can wait 20 minutes for a dead disk.
- **Playout.** Each stream plays consecutive blocks, and asks for each one `--buffer` before it's
  needed. A block on a dead disk is read from the rest of its stripe. A late block is dead air.
- **Rebuild.** It asks for `--batch` stripes at once, and writes the pieces to a spare. A batch
  goes at full speed, and then the next waits long enough to keep the average to `--rate` pieces a
  second. So a lower rate makes the bursts rarer, and only a smaller batch makes them shorter. An
  interruption destroys what it wrote since its last checkpoint.
- **Between failures.** If the first rebuild ends before the second disk fails, the station plays on
  through the wait, for one hour at most, and those reads count like any others. The rest of the
  wait is skipped, with the streams and disks as they stand. The wait is in neither rebuild's time.
  If either layout skipped any, the row "Wait skipped, not played" says how much each did.
- **Extra load** is the reads that a survivor makes for the rebuild and in place of a dead disk. Its
  extra time is the share of the simulation that it spends on them, leaving out any wait between
  failures.

A run is refused if `--stripes` times the width is over 500,000,000, so width 6 allows 83,333,333
stripes. Each piece needs 18 bytes, so a run at the limit needs 9 GB, and a minute or two. Lost
stripes add to that. If all of them are lost at width 2, it needs 11 GB, or about 21 GB to list them
with `--all`. Nothing checks that the machine has that much, so a smaller one may still run out. A
run also takes time for each audio read, so a huge number of streams or pauses is slow.

Each late read that `--all` lists needs about 140 bytes more. `simulate 36 6 --stripes 20000
--streams 20000` takes 14 MB, but nearly 700 MB to list its 4.9 million late reads.

## What's proved
The proofs are about the figures that a simulation or a plan works out. Most are claims on
`compare`, in src/simulation.stet, or on `make`, in src/plan.stet. These gaps apply to all of them,
and are only tested:
- Reading the options, printing the figures, and that the program never panics.
- That the first disk is really wiped when a run starts. The proofs would also pass a run in which
  it never failed, and so had nothing to rebuild.
- Timing: when a read is due, when it arrives, and how far a rebuild has got by a given time.

### Layouts and sizes
- No stripe puts two of its pieces on one disk, in either layout.
- In the declustered layout, every pair of disks shares equally many stripes, and the count of them
  is exact.
- In `simulate`, no declustered disk holds more pieces than `--capacity`. In `plan`, that's proved
  of the layout in the line on capacity. That its trials are the same size is only tested.
- The number of stripes that's worked out for a capacity is exactly that of the whole repeats that
  fit. That the run uses all of them, and when a capacity is refused, is only tested.
- The count for a layout's fullest disk is exact, and is the same whichever disk fails.
- No run starts if its stripes times the width are over 500,000,000, counting them before they're
  rounded up. That runs up to the limit are allowed is only tested.
- A suggested size can be built, gives the suggested design, and differs in only the disks or only
  the width. That there are suggestions, and that they're the nearest, is only tested.

### Failures and rebuilds
- A read gives what was written or nothing, after any failures, rebuilding and interruptions. It
  gives nothing only if that piece and another of its stripe have really been wiped.
- A failure wipes just its own disk's pieces. Rebuilding, checkpoints and interruptions never change
  what can be read.
- The rebuilds end, however often they're interrupted. It's only tested that they meet every
  interruption that was asked for, and that other work ends, such as finding a design.
- If only one disk fails, no stripe is lost and no read finds its audio missing. At the end, every
  piece is on its own disk as it was written, and is checkpointed.
- If a second disk fails, the lost stripes are exactly those with one piece on it, and another on
  the part of the first disk that wasn't rebuilt yet. Those pieces end up wiped, every other is on
  its disk as it was written, and the count of blocks that read back is exact.
- When a second disk fails, at most one of the pieces that count as rebuilt is still to be written.
  It's only tested that a piece also waits for its reads and for any checkpoint, and that it's
  written afresh after an interruption has destroyed it.
- A second failure after the first rebuild has ended loses no stripe.
- Each layout's skipped time is exactly the part of its wait that's past the limit on playing. That
  the limit is an hour, and that the report shows the time, is only tested.
- Both layouts get the same station, seed, audio library, disk timing and rebuild options. Both
  record the disks and times of failure that were asked for. The second disk may be one that the
  conventional groups leave idle.

### Playout
- Of the reads that playout makes, it counts as late exactly those that arrive after they're needed.
  The least slack is that of one of those reads, and none has less. It's only tested that playout
  runs through each rebuild and for up to an hour between them, and that its counts are the ones in
  the report.
- The verdict is "the music keeps playing" exactly when some audio was read, none was late and no
  stripe was lost. After any late read, it says that the music stops.

### Plans
- Each trial has the rebuild time, late reads and least slack that `simulate` would find.
- Every setting and both layouts face the same trials, and all of them. The longest rebuild, the
  total of late reads, the least slack and the earliest trial with that slack are exact. It's only
  tested that each batch is paired with each rate, and that a trial gets the right disk, seed and
  options.
- The advised setting is safe at the advised buffer: every trial there read some audio, and none of
  it was late. No safe setting has a shorter longest rebuild, or wins a tie with it.
- A plan never advises a setting, or a longer buffer, for a layout that may be overloaded, and it
  says that of just the layouts that meet the rule. That the disks left out of the rule are the ones
  that hold no stripe is only tested. Nothing shows that a station below the limit keeps up.
- A plan says that no setting is safe only if that's so at the buffer that it names. It says that
  every setting has a trial that reads no audio only if that's so. Other trials may still have late
  reads, which the table shows.
- The table is for the buffer as given, and the advice for that buffer doubled at most four times.
  That it's doubled just as far as is needed and allowed is only tested.

## What's checked as it runs
- Every design is checked before it's used, and that check is proved to pass only those in which
  each pair of disks shares equally many blocks. The constructions themselves are only tested.
- Every audio read is compared with what was written. So is every block at the end of `simulate`.

## What's only tested
- Timing, throttling, the spacing of interruptions, how long the music stops for, extra load and
  "Late with no failure". Besides cases worked by hand, small simulations are compared figure by
  figure with a plain version, in src/plain.tests. The timing model hasn't been compared with real
  disks.
- Which disks form the conventional groups, and how parity rotates.
- Which sizes have a design, and that it's the smallest that the families give.
- That the advice can be pasted into `simulate`, with `--capacity` or without, and when a plan is
  refused, as it is if any trial passes 36,000 years. slow/plan.sh holds `plan 36 6` to two minutes.
  Memory is measured by hand.
- The command line, the exit codes and the rest of the report's wording.
