#!/bin/sh
# A plan for a few dozen disks and a million stripes, through the built program.
set -eu

# One lucky run misleads: the groups play on if disk 0 fails, but not if disk 12 does.
# From seed -11, that trial has simulate's own seed of 1.
"$PROGRAM" simulate 36 6 --batch 36 --rate 160 | grep -qxF 'Conventional: the music keeps playing.'
"$PROGRAM" plan 36 6 --batches 36 --rates 160 --margin 0s --trials 13 --seed -11 > report
grep -q '^Conventional: the buffer is too short' report
grep -qF 'with --fail 12 --seed 1.' report
