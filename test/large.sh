#!/bin/sh
# Runs the built program on a large estate, a very long pipeline and the largest numbers.
set -eu

check_finds_shortfalls() {
  code=0
  "$PROGRAM" check "$1" > out || code=$?
  [ "$code" = 1 ]
}

# 2,000 blocks, with a valve change in every minute of the week.
awk 'BEGIN {
  print "reservoir Dam elevation=100 capacity=100000000"
  print "losses wide 1000000:1"
  print "curve big 0:50 1000000:30"
  print "pump P0 from=Dam curve=big limit=119000"
  for (i = 1; i <= 2000; i++) {
    printf "pipe P%d from=P%d length=50 losses=wide elevation=100\n", i, i / 2
    printf "block B%d from=P%d elevation=105 flow=1000 needs=15\n", i, i
    printf "timer B%d daily %d:%02d for 1h\n", i, i % 1440 / 60, i % 60
  }
}' > estate
check_finds_shortfalls estate
grep -q 'Pump P0 is overloaded: it carries 120,000 L/h' out
grep -q 'ask for 14,000,000 L a week' out
"$PROGRAM" timeline estate > out
[ "$(wc -l < out)" -eq 10081 ]
"$PROGRAM" at estate Sun 12:00 > out
[ "$(tail -n 1 out)" = 'Reservoir Dam is dry in week 8.' ]

# 100,000 pipes in a row, with each figure at its limit.
awk 'BEGIN {
  print "reservoir P0 elevation=100000 capacity=1000000000000"
  print "losses steep 1000000000:100000"
  for (i = 1; i <= 100000; i++) {
    printf "pipe P%d from=P%d length=100000 losses=steep elevation=-100000\n", i, i - 1
  }
  print "block B from=P100000 elevation=-100000 flow=1000000000 needs=100000"
  print "timer B Sun 23:59 for 168h"
  print "allowance 1000000000000"
  print "season 1000000"
}' > pipeline
check_finds_shortfalls pipeline
grep -q 'the pressure falls to -99800000.00 m in pipe P1' out
grep -q 'Reservoir P0 is dry in week 6' out
"$PROGRAM" at pipeline Wed 12:00 > out
[ "$(grep -c '1,000,000,000 L/h' out)" -eq 100001 ]

# Each flow is in range, but a week of them all is more than 64 bits can count.
awk 'BEGIN {
  print "reservoir Dam elevation=0 capacity=0"
  for (i = 1; i <= 920000; i++) print "refill 1000000000 Mon 00:00 for 168h"
}' > flood
code=0
"$PROGRAM" check flood 2> err || code=$?
[ "$code" = 2 ] || { cat err; exit 1; }
grep -q '^irrigation: line [0-9]*: ' err
