#!/bin/sh
# Fits estates of 200 blocks and 400 timer lines. Each should take seconds, and not minutes.
set -eu

# Takes the pump's limit and awk expressions for line i's days, and its start and length in minutes.
write_plan() {
  awk -v limit="$1" 'BEGIN {
    split("Mon,Thu Tue,Fri Wed,Sat Thu,Sun Mon,Fri Tue,Sat Wed,Sun", pairs, " ")
    print "reservoir Dam elevation=100 capacity=100000000"
    print "losses wide 1000000:1"
    print "curve big 0:50 1000000:30"
    print "pump P0 from=Dam curve=big limit=" limit
    for (i = 1; i <= 200; i++) {
      printf "pipe P%d from=P%d length=50 losses=wide elevation=100\n", i, i / 2
      printf "block B%d from=P%d elevation=105 flow=1000 needs=15\n", i, i
    }
    for (i = 0; i < 400; i++) {
      start = '"$3"'
      printf "timer B%d %s %d:%02d for %dm\n", i / 2 + 1, '"$2"', start / 60, start % 60, '"$4"'
    }
  }' > plan
}

expect_same() {
  [ "$1" = "$2" ] || { echo "$name: expected '$1', but got '$2'"; exit 1; }
}

# Takes a name, the exit code, and how many lines should move and have no room.
expect_quick_fit() {
  name=$1
  code=0
  timeout 50 "$PROGRAM" fit plan > out || code=$?
  expect_same "$2" "$code"
  expect_same "$3 $4" "$(grep -c '^# Moved' out) $(grep -c '^# No room' out)"

  left=$("$PROGRAM" check out | tail -n 1 | cut -d ' ' -f 1)
  expect_same "# Shortfalls left: $left." "$(tail -n 1 out)"
  expect_same "$3" "$("$PROGRAM" fit out | grep -c '^# Moved')"
}

# All but three blocks' lines have to move.
write_plan 3000 '"Mon"' 300 60
echo 'season 4' >> plan
expect_quick_fit 'all at once' 0 394 0

write_plan 10000 'pairs[i % 7 + 1]' 'i * i * 37 % 1440' '60 + i * 13 % 120'
expect_quick_fit 'a crowded week, at odd minutes' 1 90 231

# There's room everywhere, but a line that left its twin would draw more, so every shift is tried.
write_plan 6000 'pairs[int(i / 2) % 7 + 1]' 'int(i / 2) * 15 % 600' 120
expect_quick_fit 'no water to spare' 1 0 400

# The same, but the water runs out only in a run that outlasts the season. Every shift has to be
# followed through that run.
sed 's/capacity=100000000/capacity=1000000/' plan > short
cat short - > plan <<'END'
block Drip from=Dam elevation=0 flow=1000 needs=1
timer Drip Sun 23:00 for 168h
season 1
END
expect_quick_fit 'no water after the season' 1 0 400

# The first estate again, behind a valve that each line opens for itself.
write_plan 3000 '"Mon"' 300 60
awk '/^pump/ { sub(/P0/, "Pump"); $0 = $0 "\nvalve P0 from=Pump state=timed" }
  /^timer/ { $0 = $0 " opens P0" }
  { print }
  END { print "season 4" }' plan > gated
mv gated plan
expect_quick_fit 'behind one valve' 0 394 0

# Each line that may move opens a valve for a block that's always starved. Nearly every shift keeps
# the first six rules, and shuts that block off.
awk 'BEGIN {
  print "reservoir Dam elevation=100 capacity=100000000\nlosses wide 1000000:1\nseason 4"
  for (i = 0; i < 100; i++) {
    printf "valve V%d from=Dam state=timed\n", i
    printf "pipe P%d from=V%d length=1 losses=wide elevation=0\n", i, i
    printf "block Low%d from=P%d elevation=0 flow=10 needs=1\n", i, i
    printf "block High%d from=P%d elevation=200 flow=10 needs=1\n", i, i
    time = sprintf("%d:%02d", i * 37 % 1440 / 60, i * 37 % 60)
    for (j = 0; j < 2; j++) {
      printf "timer High%d %s %s for 30m fixed\n", i, j ? "Mon" : "Thu", time
      printf "timer Low%d %s %s for 1h opens V%d\n", i, j ? "Mon" : "Thu", time, i
    }
  }
}' > plan
expect_quick_fit 'no time to spare' 1 0 200
