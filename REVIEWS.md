# Reviews

## 2027-01-06, at 1d0998c (after `--capacity`)
**No bug was found.**

### What was tried
- `design` for every size up to 50 disks, and 159 others up to 256. Each gave a design or
  suggestions within 4 seconds. The smaller designs' pairs were recounted outside the program.
- 2,000 drawn `simulate` runs, with one failure or two, and with options at their edges. The line on
  capacity matched the arithmetic, the lists matched the totals, and lost and intact blocks added
  up. None panicked.
- 400 drawn plans with `--capacity`. Each piece of advice was replayed in `simulate` for every
  trial, and kept the music playing, with the same line on capacity and the same longest rebuild.
  One plan, with 40 pauses and 20ms blocks, was stopped at the 15 seconds that each was given.
- Odd spellings of numbers and times, repeated options, negative seeds and a full output device.
- Large runs. `simulate 3 2 --capacity 166666666` took 90 seconds and 8 GB, `simulate 48 47` took 10
  seconds, and `plan 36 6` took 35 and gave README.md's figures.

### For the owner to decide
README.md or NOTES.md names each of these gaps, but they could hurt a user. The worst is first.
1. **Rounding a capacity down can leave the disks half empty.** `simulate 48 11 --capacity 8000` has
   18,048 stripes, where the ticket's formula gives 34,909. So its rebuild time is for 4,136 pieces
   and not 8,000, which misleads anyone who compares widths on the same disks. Only the line on
   capacity shows it. `simulate 36 12 --capacity 400` is refused. The formula can't always be met
   with equal pairs, which is the open question in NOTES.md.
2. **The report doesn't say that it skipped most of a long wait.** `simulate 13 4 --capacity 400
   --buffer 20ms --second 1 --after 720h` gives 20,263 declustered reads and 47 late ones, just as
   `--after 2h` does. A reader could take those for a month's figures.
3. **A plan can say that no audio was read, under a table that shows a late read.** `plan 7 3
   --stripes 20 --streams 1 --buffer 1ms --interruptions 0 --block-time 200ms --batches 16 --rates
   100` shows 1 late read in each layout. It then says "the rebuild ends before any audio is read",
   which is true of only some trials, and tries no longer buffer.
4. **A second failure can miss the conventional groups altogether.** `simulate 13 4 --capacity 400
   --fail 12 --second 11 --after 0s` loses 100 declustered stripes and no conventional ones, since
   disk 11 is made idle in place of disk 12. With `--second 10` the groups lose 434.
5. **A plan's advice doesn't warn that the groups won't fit.** `plan 13 7 --capacity 4000 --batches
   8 --rates 200` advises a conventional setting that needs 7,410 pieces on a disk. The ticket asks
   for the run to go ahead, and the line on capacity shows the count.
6. **Advice from few trials can stop the music.** `plan 36 6 --batches 36 --rates 160 --margin 0s
   --trials 13` advises a conventional setting that has 3 late reads in the full 36 trials.
7. **A dead disk serves the reads in its queue.** In `simulate 36 6 --batch 200000 --second 1
   --after 1s`, a conventional stream waits 16m38s, behind reads that a dead disk would have failed.

Running out of memory, which README.md also names, wasn't tried.

## 2027-01-06, at 87615f4 (a second review of the same code)
**One bug was found.**

### Bug: a second failure loses too few stripes if the spare is behind with its writes
    simulate 13 4 --capacity 400 --batch 500 --checkpoint 1 --interruptions 0 --buffer 10s \
      --second 1 --after 3s

**The right answer** is at least 219 conventional stripes lost, and at least 46 declustered.
NOTES.md says that a piece counts as rebuilt once its reads have arrived "and the pieces before it
are written". Here each piece takes the spare 14ms, 6 to write it and 8 for its checkpoint, as the
report's own 6.082s for 434 pieces shows. So at 3s, at most 214 are written and 215 count as
rebuilt. Disk 1 shares every stripe of the groups' other 219 pieces, and a quarter of the
declustered layout's other 185.

**The program** reports 0 stripes lost and "the music keeps playing" in both layouts, though the
second disk fails only halfway through the rebuild. With `--batch 8 --rate 1000`, which rebuilds at
nearly the same pace, it reports 233 and 52.

At full size, `simulate 36 6 --batch 200000 --checkpoint 1 --interruptions 0 --second 1 --after 17m`
loses nothing 17 minutes into a rebuild of 38m53s, where the rule gives the groups over 93,000. A
large error needs a large batch and frequent checkpoints, but a small one occurs with the default
batch and checkpoint too. If the owner wants a piece to be safe as soon as it's read, however many
are waiting to be written, then it's the rule in NOTES.md that's wrong.

### What was tried
- 3,000 drawn `simulate --all` runs against a model outside the program. Of those, 2,250 had two
  failures, some within a microsecond of a rebuild's end. Times, loads, and every late read and lost
  stripe matched. The model was written after reading the code, and counts a piece as rebuilt when
  the program does. It also noted when each write ends, and 130 runs broke the rule above.
- 300 drawn plans against that model: every cell of the table, the best setting, the tightest trial,
  `unread`, and doubling the buffer up to 24h. All matched. One plan was also run on one core and on
  four, with the same report.
- `design` for every size up to 216 disks. None panicked or took over 10 seconds, and every width up
  to 12 exists up to 44 disks. In 14,402 refusals, the suggestions were checked to be the nearest.
- `--after` on each side of 36,000 years and past 64 bits, the extreme seeds, disk 255, an option
  that isn't UTF-8, and a closed standard output.
- Memory. Plans with huge batches or 150 trials stayed within twice `simulate`'s. Losing every
  stripe at a tenth of the size limit took a tenth of README.md's figures.

### For the owner to decide
These add to the earlier list. The worst is first.
1. **A plan can call a station safe that its disks can't carry even when they're healthy.** `plan 7
   3 --capacity 400 --streams 600 --block-time 1s --buffer 10s --batches 64 --rates 200` advises a
   declustered buffer of 80s, with 23.710s of slack. That buffer merely outlasts the rebuild, after
   which no reads are counted. Replayed with `--second 1 --after 1h`, so that the station plays on,
   the music stops from 4m38s, and 152,316 reads are "Late with no failure".
2. **An interruption wastes the rest of its batch, and the report doesn't say so.** `simulate 36 6
   --batch 200000 --pause 0s` takes 1h06m50s, against 16m41s with `--interruptions 0`, and the
   survivors make 2.5 times the extra reads. Yet only 1,004 pieces are "rebuilt again".
3. **README.md's figures for memory leave out listed late reads.** `simulate 36 6 --streams 20000
   --all` had taken 4.5 GB when it was stopped at 100 seconds. `simulate 36 6` takes 110 MB.
4. **Running out of memory gives exit 102 and a stack trace,** and README.md doesn't list that code.
   That was `simulate 36 6 --stripes 30000000`, with its memory limited to 1 GB.
