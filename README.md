# decluster

Will the music keep playing while a dead disk is rebuilt? `decluster` answers that for a radio
station's engineer. It simulates the station's playout while a disk fails and is rebuilt, and
reports the extra load on each surviving disk and any audio that arrives late. It does so for two
ways of laying out the disks, side by side, and it can find the quickest pace of rebuilding that
keeps the music playing. The disks and the audio are made up, so it touches no real ones.

## The words that it uses
- A *block* is a short stretch of audio, which plays for 6 seconds by default. A *stream* plays one
  block after another.
- A *stripe* is a few blocks and their *parity*, from which any one of them can be worked out again.
  The blocks and the parity are the stripe's *pieces*, and each is on a different disk. The *width*
  is the number of pieces in a stripe.
- A *rebuild* works out each of a dead disk's pieces from the rest of its stripe, and writes it to a
  spare disk. Its *throttle* is the *batch*, which is how many stripes it asks for at once, and the
  *rate*, in pieces a second. After an interruption, it resumes from its last *checkpoint*.
- A *layout* says which disks hold each stripe. The *conventional* layout splits the disks into
  groups of the same width, so the dead disk's own group bears the whole rebuild. Any disks that are
  left over are *idle*.
- The *declustered* layout spreads that work over every disk. It follows a *design*, which is a list
  of *disk sets* in which every pair of disks appears together equally often. A *repeat* is one
  stripe on each of those sets, and the layout is a whole number of repeats.

Mathematicians call such a list a balanced incomplete block design, and its disk sets "blocks". The
program does too, in `design --blocks` and wherever it gives a design's size, as in "It has 13
blocks". On this page, a block is always audio.

## An example
Build the program, at the top of the project.

    $ stet build -o tmp/decluster
    ...

Here and below, `...` marks lines that are left out of the output. Each command takes the number of
disks and then the width. This one simulates a failure among 13 disks, with stripes of width 4 and
room for 4,000 pieces on each disk.

    $ tmp/decluster simulate 13 4 --capacity 4000
    ...
    Conventional: 3 groups of 4 disks, and 1 left idle.
    Disk 0 fails, with 32 streams playing. A rebuild meets 3 interruptions.

                                 declustered  conventional
    Stripes                           13,000        13,002
    Time to rebuild disk 0             2m09s         2m18s
    Pieces rebuilt again                   0           500
    Survivors with extra load       12 of 12       3 of 12
    Busiest one's extra time           11.0%         22.0%
    Audio reads                          691           736
    Late audio reads                       0             9
    ...
    Declustered: the music keeps playing.

    Conventional: the music stops 9 times, for up to 49.381ms.
    ...

With the default throttle, the conventional groups stop the music. So ask for a plan, which tries
twelve throttles against the failure of each disk in turn. The *slack* in its table is how long
before it's needed a block arrives, at worst.

    $ tmp/decluster plan 13 4 --capacity 4000
    ...
    Each setting meets 13 trials, failing 13 of the 13 disks.

                 declustered                   conventional
    Batch  Rate      rebuild  late      slack       rebuild  late       slack
    ...
       16   200        1m57s     0  173.568ms         2m01s     0   124.075ms
    ...
       32   200        1m56s     0  124.119ms         2m00s     0    29.964ms
    ...
       64   200        1m55s     0   12.576ms         2m00s   215  -159.974ms

    Declustered: use --batch 32 --rate 200 --buffer 250ms.
      The rebuild takes up to 1m56s. The least slack is 124.119ms, with --fail 3 --seed 4.

    Conventional: use --batch 16 --rate 200 --buffer 250ms.
      The rebuild takes up to 2m01s. The least slack is 124.075ms, with --fail 8 --seed 9.

To replay the advice for the groups in its tightest trial, paste the options from those last two
lines into `simulate`. Add any others that you gave the plan and that `simulate` shares, such as
`--capacity`.

    $ tmp/decluster simulate 13 4 --capacity 4000 --batch 16 --rate 200 --buffer 250ms --fail 8 --seed 9
    ...
    Time to rebuild disk 8             1m57s         2m01s
    ...
    Late audio reads                       0             0
    ...
    Conventional: the music keeps playing.

Here are some more commands to try.

    tmp/decluster design 13 4 --blocks   # lists the design's disk sets
    tmp/decluster design 36 18           # finds no design, so it suggests nearby sizes
    tmp/decluster simulate 36 6          # runs a million stripes, in about a second
    tmp/decluster simulate 36 6 --batch 16 --rate 50 --interruptions 20
    tmp/decluster simulate 13 4 --stripes 1000 --second 2 --after 1s --all   # fails a second disk
    tmp/decluster simulate --help        # gives each option's range and default, as plan's does

## Sizing a run
A run has a million stripes unless you give `--stripes`, and that number is rounded up to whole
repeats, so that every pair of disks shares equally many.

`simulate` and `plan` also take `--capacity N` in place of `--stripes`, where N is how many pieces
one disk has room for, parity included. The declustered layout then has DISKS times N divided by
WIDTH stripes, rounded down to whole repeats. The conventional groups hold the same stripes, so they
may need more than N pieces on a disk if some disks are idle. The run goes ahead, and the report's
third line shows it. This is that line in the example:

    Capacity is 4,000. The fullest disk holds 4,000 declustered, and 4,334 conventional.

With 13 disks and width 4, a repeat puts 4 pieces on each disk. So capacities of 4,000 to 4,003 all
give 13,000 stripes, and one below 4 is refused, since no repeat fits.

## How a plan chooses
One run can be lucky. So `plan` pairs each of `--batches` with each of `--rates`, and puts every
such *setting* through the same `--trials`. Trial i, counted from 0, is the `simulate` run that
fails disk i modulo DISKS, with the seed plus i. For each layout, the table gives the longest
rebuild, the total of late reads and the least slack. The slack is negative if a read was late, and
`unread` if any trial read no audio.

A setting is *safe* if its least slack is at least `--margin`, so one that's `unread` never is. The
advice is the safe setting whose longest rebuild is shortest, and it names the earliest trial that
has the least slack. If no setting is safe, the plan tries again with `--buffer` doubled, up to four
times. The table is always for the buffer as given.

A layout *may be overloaded* if `--streams` times the sum of `--seek` and `--transfer` is at least
`--block-time` times its disks, leaving out idle ones. A buffer could then look safe merely by
outlasting the rebuild. So whatever its table shows, no longer buffer is tried for it, and its whole
advice is the line below. The other layout is judged by itself, and the exit code is still 0.

    Declustered: no advice, since the streams may overload even healthy disks.

That rule assumes a seek for every read, and a station just below it may still fall behind.

**Safe means safe in these trials.** Another seed, a second failure or a real disk may do worse. In
`plan 36 6 --batches 36 --rates 160`, the groups play on through the first 13 trials, and stop three
times in the full 36. So leave a margin, and ask for more trials if it's close.

## The model
- **Designs.** The program takes the smallest design that it can get from projective planes,
  complete designs, orbits in a finite field or on a projective line, a search for difference
  families, and the complements of those. Up to 44 disks, it has every possible width up to 12. If
  it has none for a size, it suggests nearby sizes that differ in only the disks or only the width.
- **Disks.** Each disk serves one request at a time, in order. A request costs a transfer, and a
  seek unless its piece is next or just ahead. A piece holds 8 bytes of noise, but the default
  timings are those of 1 MiB of CD audio on a hard disk. One limit of the model is that the second
  disk to fail still serves the reads that it was asked for before it failed. That takes under a
  second by default, but with `--batch 200000` a stream can wait 20 minutes for a dead disk.
- **Playout.** Each stream plays consecutive blocks, and asks for each one `--buffer` before it's
  needed. A block on a dead disk is read from the rest of its stripe. A late block is dead air.
- **Rebuild.** A blank spare takes a dead disk's place at once. So declustering lightens the
  survivors' load, but the spare sets the pace. The rebuild asks for `--batch` stripes at once, at
  full speed, and then waits long enough to keep the average to `--rate` pieces a second. So a lower
  rate makes the bursts rarer, and only a smaller batch makes them shorter. An interruption destroys
  what was written to the spare since the last checkpoint.
- **Between failures.** If the first rebuild ends before the second disk fails, the station plays on
  through the wait, for one hour at most, and those reads count like any others. The rest of the
  wait is skipped, with the streams and disks as they stand. The wait is in neither rebuild's time.
  If either layout skipped any, the row "Wait skipped, not played" says how much each did.
- **Extra load** is the reads that a survivor makes for the rebuild and in place of a dead disk. Its
  extra time is the share of the simulation that it spends on them, leaving out any wait between
  failures.

## Limits
A run is refused if `--stripes` times the width is over 500,000,000, so width 6 allows 83,333,333
stripes. The same limit applies to `--capacity` times the disks. A run is also refused if it would
last over 36,000 simulated years, counting any that are skipped.

Each piece needs 18 bytes, so a run at the limit needs 9 GB, and a minute or two. Lost stripes add
to that. If all of them are lost at width 2, it needs 11 GB, or about 21 GB to list them with
`--all`. Nothing checks that the machine has that much, so a smaller one may still run out. A run
also takes time for each audio read, so a huge number of streams or pauses is slow.

Each late read that `--all` lists needs about 140 bytes more. `simulate 36 6 --stripes 20000
--streams 20000` takes 14 MB, but nearly 700 MB to list its 4.9 million late reads.

A plan's time grows with the settings times the trials, and each doubling of the buffer takes as
long again. `plan 36 6` takes about 40 seconds on two cores, and a minute on one, and it's meant
never to take over two minutes. A plan needs about as much memory as `simulate`, or up to twice as
much with huge batches, however many trials it has. Its table adds some 600 bytes for each setting.

## Exit codes
| Code | Meaning |
|-|-|
| 0 | It printed a report, even if that says that the music stops or gives no advice. |
| 1 | It has no design for that number of disks and width. |
| 2 | The command line is wrong, or the run is refused as too small, too large or too long. |
| 3 | The report couldn't be written. |
| 102 | It asked for memory and was refused. Some systems kill it instead. |

## What's proved
The compiler has proved each rule in this section for every input. The proofs are about the figures
that a simulation or a plan works out, when it finishes. They don't cover reading the options,
printing the figures or the model's timing, so read "What's only tested" too. Most are claims on
`compare`, in src/simulation.stet, or on `make`, in src/plan.stet.

### Layouts and sizes
- No stripe puts two of its pieces on one disk, in either layout.
- In the declustered layout, every pair of disks shares equally many stripes, and the count of them
  is exact.
- In `simulate`, no declustered disk holds more pieces than `--capacity`. In `plan`, that's true of
  the layout that the line on capacity describes.
- The number of stripes that's worked out for a capacity is exactly that of the whole repeats that
  fit.
- The count for a layout's fullest disk is exact, and is the same whichever disk fails.
- The count of idle disks is that of the disks that hold no stripe. In the conventional layout it's
  DISKS modulo WIDTH, whichever disk fails.
- No run starts if its stripes times the width are over 500,000,000, counting them before they're
  rounded up.
- A suggested size can be built, gives the suggested design, and differs in only the disks or only
  the width.

### Failures and rebuilds
- A read gives what was written or nothing, after any failures, rebuilding and interruptions. It
  gives nothing only if that piece and another of its stripe have really been wiped.
- A failure wipes just its own disk's pieces. Rebuilding, checkpoints and interruptions never change
  what can be read.
- The rebuilds end, however often they're interrupted.
- If only one disk fails, no stripe is lost and no read finds its audio missing. At the end, every
  piece is on its own disk as it was written, and is checkpointed.
- If a second disk fails, the lost stripes are exactly those with one piece on it, and another on
  the part of the first disk that wasn't rebuilt yet. Those pieces end up wiped, every other is on
  its disk as it was written, and the count of blocks that read back is exact.
- When a second disk fails, at most one of the pieces that count as rebuilt is still to be written.
- A second failure after the first rebuild has ended loses no stripe.
- Each layout's skipped time is exactly the part of its wait that's past the limit on playing.
- Both layouts get the same station, seed, audio library, disk timing and rebuild options. Both
  record the disks and times of failure that were asked for. The second disk may be one that the
  conventional groups leave idle.

### Playout
- Of the reads that playout makes, it counts as late exactly those that arrive after they're needed.
  The least slack is that of one of those reads, and none has less.
- The verdict is "the music keeps playing" exactly when some audio was read, none was late and no
  stripe was lost. After any late read, it says that the music stops.

### Plans
- Each trial has the rebuild time, late reads and least slack that a full simulation would find.
- Every setting and both layouts face the same trials, and all of them. The longest rebuild, the
  total of late reads, the least slack and the earliest trial with that slack are exact.
- The advised setting is safe at the advised buffer: every trial there read some audio, and none of
  it was late. No safe setting has a shorter longest rebuild, or wins a tie with it.
- A plan never advises a setting, or a longer buffer, for a layout that may be overloaded, and it
  says that of just the layouts that meet the rule.
- A plan says that no setting is safe only if that's so at the buffer that it names. It says that
  every setting has a trial that reads no audio only if that's so. Other trials may still have late
  reads, which the table shows.
- The table is for the buffer as given, and the advice is for that buffer doubled at most four
  times.

## What's checked as it runs
- Every design is checked before it's used, and that check is proved to pass only those in which
  each pair of disks shares equally many disk sets.
- Every audio read is compared with what was written. So is every block at the end of `simulate`.

## What's only tested
Nothing in this section is proved. Besides cases worked by hand, small simulations are compared
figure by figure with a plain version, in src/plain.tests.

### Every run
These gaps apply to all of the proofs above.
- Reading the options, printing the figures, the report's wording and the exit codes are only
  tested. So is that the program never panics, and that work other than a rebuild ends, such as
  finding a design.
- It's only tested that the first disk is really wiped when a run starts. The proofs would also pass
  a run in which it never failed, and so had nothing to rebuild.
- Timing is only tested. That means when a read is due, when it arrives, and how far a rebuild has
  got by a given time.

### Layouts and sizes
- Tests check how designs are constructed, which sizes have one, and that it's the smallest that the
  families give.
- They check that there are suggestions, and that those are the nearest.
- They check which disks form the conventional groups, and how parity rotates.
- They check that a run uses all of the stripes that fit its capacity, that a plan's trials are the
  size that its line on capacity gives, and when a capacity is refused.
- They check that runs up to the limit on size are allowed.

### Failures and rebuilds
- Tests check the throttle and the extra load, and that a rebuild meets every interruption that was
  asked for, evenly spaced.
- They check that a piece waits for its reads and for any checkpoint, and that it's written afresh
  after an interruption has destroyed it.
- They check that the limit on playing between failures is an hour, and that the report shows the
  time that was skipped.

### Playout
- Tests check that playout runs through each rebuild and for up to an hour between them, and that
  its counts are the ones in the report.
- They check how long the music stops for, and the row "Late with no failure".

### Plans
- Tests check that each batch is paired with each rate, and that a trial gets the right disk, seed
  and options.
- They check that the buffer is doubled just as far as is needed and allowed.
- They check that the advice can be pasted into `simulate`, with `--capacity` or without.
- They check when a plan is refused, as it is if any trial passes 36,000 years.
- The script slow/plan.sh holds `plan 36 6` to two minutes.

## What isn't checked
The timing model hasn't been compared with real disks. Nothing shows that a station below the limit
on overload keeps up. The figures for memory were measured by hand.

## Changing the program
`stet prove` checks the proofs, and `stet test --scripts` runs the tests. The scripts in slow/ are
run by hand, with the built program's path in PROGRAM. NOTES.md has the rules that must always hold,
and the finer ones that this page leaves out.

Start reading at src/main.stet, which checks a command line and hands it on. src/simulation.stet
compares the layouts, and src/plan.stet chooses among trials. Both rest on src/world.stet, which
runs one layout by the two clocks in src/clocks.stet. Each command has a report that's named for it,
such as src/plan_report.stet, and the tests of whole commands are in src/commands/.
