#!/bin/sh
# The largest runs that are allowed, through the built program, $PROGRAM. They take some minutes and
# 12 GB of memory, so the gate leaves them out.
set -eu

simulate() { report=$(timeout 600 "$PROGRAM" simulate "$@" | tr -d , | tr -s ' '); }
expect_line() { echo "$report" | grep -qxF -- "$1" || { echo "expected '$1' in: $report"; exit 1; }; }

# The design has 210 blocks, so there are 83,333,460 stripes, each with five blocks of audio.
simulate 36 6 --stripes 83333333 --second 1 --after 1000h
expect_line 'Disk 1 fails during that no no'
expect_line 'Blocks read back as written 416667300 416667300'

# Both disks of the only mirror fail at once, which gives the longest list of lost stripes.
simulate 3 2 --stripes 250000000 --second 1 --after 0s
expect_line 'Stripes lost 83333334 250000002'

# A plan at the limit, and one with the most trials.
report=$(timeout 600 "$PROGRAM" plan 36 6 --stripes 83333333 --batches 8 --rates 200 --trials 2)
expect_line 'Conventional: use --batch 8 --rate 200 --buffer 250ms.'

report=$(timeout 600 "$PROGRAM" plan 3 2 --stripes 3 --interruptions 0 --trials 1000000)
expect_line 'Each setting meets 1,000,000 trials, failing 3 of the 3 disks.'

# The largest capacity for 36 disks has room for 396,825 repeats, of 35 pieces on each disk.
fullest='Capacity is 13888888. The fullest disk holds 13888875 declustered and 13888875 conventional.'
simulate 36 6 --capacity 13888888
expect_line "$fullest"
expect_line 'Blocks read back as written 416666250 416666250'

report=$(timeout 600 "$PROGRAM" plan 36 6 --capacity 13888888 --batches 8 --rates 200 --trials 2)
report=$(echo "$report" | tr -d ,)
expect_line "$fullest"
