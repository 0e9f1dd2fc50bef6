#!/bin/sh
# README.md promises a design for every possible width up to 12, on up to 44 disks.
set -eu

for disks in $(seq 3 44); do
  for width in $(seq 2 12); do
    [ "$width" -lt "$disks" ] || continue
    "$PROGRAM" design "$disks" "$width" > out
    grep -q "^Design for $disks disks and width $width:" out
  done
done
