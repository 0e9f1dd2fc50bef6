#!/bin/sh
# Runs the built program, $PROGRAM, and checks its designs with tools that share none of its code.
set -eu

# Counts the pairs in a design's printed blocks, and fails unless all are covered equally.
expect_balanced() {
  "$PROGRAM" design "$1" "$2" --blocks | awk -v disks="$1" -v width="$2" '
    NR > 2 {
      if (NF != width) exit 1
      for (i = 1; i <= NF; i++) for (j = 1; j < i; j++) shared[$j " " $i]++
    }
    END {
      if (!shared["0 1"]) exit 1
      for (a = 0; a < disks; a++) for (b = 0; b < a; b++) if (shared[b " " a] != shared["0 1"]) exit 1
    }' || { echo "the design for $1 disks and width $2 isn't balanced"; exit 1; }
}

expect_balanced 12 4
expect_balanced 49 7
expect_balanced 57 8
expect_balanced 37 30
expect_balanced 24 8
expect_balanced 36 9
expect_balanced 40 10
