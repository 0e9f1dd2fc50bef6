#!/bin/sh
# A plan for a few dozen disks and a million stripes, through the built program, in two minutes.
# That's only a fair test with the machine to itself, so the gate leaves it out.
set -eu

report=$(mktemp)
trap 'rm "$report"' EXIT
timeout 120 "$PROGRAM" plan 36 6 > "$report"

diff - "$report" <<'END'
Design for 36 disks and width 6: a difference family.
It has 210 blocks. Each disk is in 35, and each pair of disks in 5.
Each setting meets 36 trials, failing 36 of the 36 disks.

             declustered                   conventional
Batch  Rate      rebuild  late      slack       rebuild   late       slack
    8    50       57m23s     0  182.202ms        57m23s      0   170.859ms
    8   100       29m27s     0  180.868ms        29m26s      0   170.859ms
    8   200       24m31s     0  174.057ms        20m40s      0   160.561ms
   16    50       57m23s     0  167.124ms        57m23s      0   122.859ms
   16   100       29m26s     0  167.021ms        29m26s      0   122.859ms
   16   200       21m25s     0  166.367ms        19m36s      0   114.743ms
   32    50       57m22s     0   156.78ms        57m22s      0    26.859ms
   32   100       29m26s     0  159.721ms        29m26s      0    26.859ms
   32   200       19m52s     0  154.412ms        19m03s      0    15.106ms
   64    50       57m22s     0   96.003ms        57m22s  9,687      -156ms
   64   100       29m26s     0   93.721ms        29m26s  9,222  -165.141ms
   64   200       19m05s     0       96ms        18m46s  7,674  -171.237ms

Declustered: use --batch 64 --rate 200 --buffer 250ms.
  The rebuild takes up to 19m05s. The least slack is 96ms, with --fail 8 --seed 9.

Conventional: use --batch 16 --rate 200 --buffer 250ms.
  The rebuild takes up to 19m36s. The least slack is 114.743ms, with --fail 34 --seed 35.
END
