#!/bin/sh
# A few dozen disks and a million stripes, through the built program, which should take seconds.
set -eu

simulate() { timeout 60 "$PROGRAM" simulate "$@" --stripes 1000000 | tr -d , | tr -s ' ' > out; }
expect_line() { grep -qxF -- "$1" out || { echo "expected '$1' in:"; cat out; exit 1; }; }

# The design has 210 blocks, so there are 1,000,020 stripes, each with five blocks of audio.
simulate 36 6 --interruptions 1000
expect_line 'Stripes lost 0 0'
expect_line 'Blocks read back as written 5000100 5000100'
expect_line 'Survivors with extra load 35 of 35 5 of 35'

# If two disks fail at once, all that they share is lost: 5 blocks in 210, or one group in six.
simulate 36 6 --second 1 --after 0s --all
expect_line 'Stripes lost 23810 166670'
[ "$(grep -c ' is lost\.$' out)" = $((23810 + 166670)) ]

simulate 60 12 --fail 59
expect_line 'Blocks lost 0 0'

# A repeat puts 35 pieces on each disk, so 166,700 has room for 4,762 repeats and a few to spare.
timeout 60 "$PROGRAM" simulate 36 6 --capacity 166700 | tr -d , | tr -s ' ' > out
expect_line 'Capacity is 166700. The fullest disk holds 166670 declustered and 166670 conventional.'
expect_line 'Stripes 1000020 1000020'
