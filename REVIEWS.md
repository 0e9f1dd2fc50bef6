# Reviews

## 2027-01-06, at 1d0998c (after `--capacity`)
**No bug was found.**

### What was tried
- `design` for every size up to 50 disks, and 159 others up to 256. Each gave a design or
  suggestions within 4 seconds. The smaller designs' pairs were recounted outside the program.
- 2,000 drawn `simulate` runs, with one failure or two, and with options at their edges. The line on
  capacity matched the arithmetic, the lists matched the totals, and lost and intact blocks added
  up. None panicked.
- 400 drawn plans with `--capacity`. Each piece of advice was replayed in `simulate` for every
  trial, and kept the music playing, with the same line on capacity and the same longest rebuild.
  One plan, with 40 pauses and 20ms blocks, was stopped at the 15 seconds that each was given.
- Odd spellings of numbers and times, repeated options, negative seeds and a full output device.
- Large runs. `simulate 3 2 --capacity 166666666` took 90 seconds and 8 GB, `simulate 48 47` took 10
  seconds, and `plan 36 6` took 35 and gave README.md's figures.

### For the owner to decide
README.md or NOTES.md names each of these gaps, but they could hurt a user. The worst is first.
1. **Rounding a capacity down can leave the disks half empty.** `simulate 48 11 --capacity 8000` has
   18,048 stripes, where the ticket's formula gives 34,909. So its rebuild time is for 4,136 pieces
   and not 8,000, which misleads anyone who compares widths on the same disks. Only the line on
   capacity shows it. `simulate 36 12 --capacity 400` is refused. The formula can't always be met
   with equal pairs, which is the open question in NOTES.md.
2. **The report doesn't say that it skipped most of a long wait.** `simulate 13 4 --capacity 400
   --buffer 20ms --second 1 --after 720h` gives 20,263 declustered reads and 47 late ones, just as
   `--after 2h` does. A reader could take those for a month's figures.
3. **A plan can say that no audio was read, under a table that shows a late read.** `plan 7 3
   --stripes 20 --streams 1 --buffer 1ms --interruptions 0 --block-time 200ms --batches 16 --rates
   100` shows 1 late read in each layout. It then says "the rebuild ends before any audio is read",
   which is true of only some trials, and tries no longer buffer.
4. **A second failure can miss the conventional groups altogether.** `simulate 13 4 --capacity 400
   --fail 12 --second 11 --after 0s` loses 100 declustered stripes and no conventional ones, since
   disk 11 is made idle in place of disk 12. With `--second 10` the groups lose 434.
5. **A plan's advice doesn't warn that the groups won't fit.** `plan 13 7 --capacity 4000 --batches
   8 --rates 200` advises a conventional setting that needs 7,410 pieces on a disk. The ticket asks
   for the run to go ahead, and the line on capacity shows the count.
6. **Advice from few trials can stop the music.** `plan 36 6 --batches 36 --rates 160 --margin 0s
   --trials 13` advises a conventional setting that has 3 late reads in the full 36 trials.
7. **A dead disk serves the reads in its queue.** In `simulate 36 6 --batch 200000 --second 1
   --after 1s`, a conventional stream waits 16m38s, behind reads that a dead disk would have failed.

Running out of memory, which README.md also names, wasn't tried.
