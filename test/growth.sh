#!/bin/sh
# A plan that's full of faults should take about as long to check as to read and to report on. Each
# of these takes a second or two, and minutes if the network is searched again for every fault.
set -eu

# Checks the file plan, and counts the report's lines that have a text.
expect_quick_report() {
  code=0
  timeout 20 "$PROGRAM" check plan > out || code=$?
  if [ "$code" != 1 ] || [ "$(grep -c "$2" out)" != "$3" ]; then
    echo "$1: expected '$2' $3 times within 20 s, but the exit code is $code"
    failed=1
  fi
}

failed=0
size=200000

# Writes as many blocks as other parts, and opens them all at once. It takes awk expressions for what
# feeds part i and what feeds block i, and then the start of a part's line.
write_plan() {
  awk -v size=$size -v part="$3" 'BEGIN {
    print "reservoir P0 elevation=100 capacity=1000000000000"
    print "losses thin 1:1"
    print "losses wide 1000000000:1"
    for (i = 1; i <= size; i++) printf part " from=P%d\n", i, '"$1"'
    for (i = 1; i <= size; i++) {
      printf "block B%d from=P%d elevation=0 flow=2 needs=101\n", i, '"$2"'
      printf "timer B%d Mon 05:00 for 1h\n", i
    }
  }' > plan
}

try_layout() {
  write_plan "$2" "$3" 'pipe P%d length=0 losses=wide elevation=0'
  expect_quick_report "$1" 'is starved: it gets 100.00 m' $size

  write_plan "$2" "$3" 'valve P%d state=closed'
  expect_quick_report "$1" 'is starved: valve' $size

  # Each of a comb's pipes would name different lines, so the report itself would be huge.
  if [ "$1" = comb ]; then return; fi
  write_plan "$2" "$3" 'pipe P%d length=0 losses=thin elevation=0'
  expect_quick_report "$1" 'is overloaded:' $size
}

try_layout 'long main' 'i - 1' size
try_layout comb 'i - 1' i
try_layout star 0 i
try_layout tree 'i / 50' i

# `at` follows the reservoir through the week, but mustn't work out the comb's huge report for that.
write_plan 'i - 1' i 'pipe P%d length=0 losses=thin elevation=0'
if ! timeout 20 "$PROGRAM" at plan Mon 05:59 > out || ! grep -q 'P0 is dry in week' out; then
  echo "comb: expected at to warn of the reservoir within 20 s"
  failed=1
fi

# Each line opens a different valve of one long main, which mustn't be searched for every line.
write_plan 'i - 1' size 'valve P%d state=timed'
awk '/^timer/ { $0 = $0 " opens P" ++count } { print }' plan > opened
mv opened plan
expect_quick_report 'opened main' 'is starved: it gets 100.00 m' $size

exit $failed
