#!/bin/sh
# Runs the built program to the end of its simulated clock, and with nowhere to put its report.
set -eu

# Both disks of a mirror fail, and each rebuild is paused for so many days.
pause_for() {
  timeout 120 "$PROGRAM" simulate 3 2 --stripes 3 --second 1 --after 0s --streams 1 \
    --block-time 24h --pause 24h --interruptions "$1"
}

expect_exit() {
  expected=$1 message=$2 status=0
  shift 2
  "$@" 2> errors || status=$?
  [ "$status" = "$expected" ] && grep -qF "$message" errors && return
  echo "expected $expected and '$message' from $*, but got $status and '$(cat errors)'" >&2
  exit 1
}

pause_for 6500000 > report
grep -q '^Time to rebuild disk 1 .* 312000000h00m00s$' report

expect_exit 2 'more than 36000 years' pause_for 7000000 > report
[ ! -s report ]

# At one piece a second, a rebuild of 200,000 pieces takes over two days more than its pauses. They
# leave one day of the 36,000 years, so only the slower setting passes the limit.
plan_with_rates() {
  timeout 120 "$PROGRAM" plan 3 2 --stripes 200000 --streams 1 --block-time 24h --pause 24h \
    --interruptions 13139999 --checkpoint 1 --trials 1 --batches 1 --rates "$1"
}

plan_with_rates 1000 > report
grep -q '^Conventional: use --batch 1 --rate 1000 ' report

expect_exit 2 'more than 36000 years' plan_with_rates 1,1000 > report
[ ! -s report ]

if [ -w /dev/full ]; then
  expect_exit 3 'the output is incomplete' "$PROGRAM" design 7 3 > /dev/full
fi
