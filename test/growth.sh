#!/bin/sh
# A plan that's full of faults should take about as long to check as to read and to report on. Each
# of these takes a second or two, and minutes if the network is searched again for every fault.
set -eu

# Checks the file plan, and counts the report's lines that have a text.
expect_quick_report() {
  code=0
  timeout 20 "$PROGRAM" check plan > out || code=$?
  if [ "$code" != 1 ] || [ "$(grep -c "$2" out)" != "$3" ]; then
    echo "$1: expected '$2' $3 times within 20 s, but the exit code is $code"
    failed=1
  fi
}

failed=0
size=200000

awk -v size=$size 'BEGIN {
  print "reservoir P0 elevation=100 capacity=1000000000000"
  print "losses thin 1:1"
  for (i = 1; i <= size; i++) printf "pipe P%d from=P%d length=1 losses=thin elevation=0\n", i, i - 1
  printf "block B from=P%d elevation=0 flow=2 needs=0\n", size
  print "timer B Mon 05:00 for 1h"
}' > plan
expect_quick_report 'a thin main' 'is overloaded:' $size

exit $failed
