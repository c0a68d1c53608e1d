#!/bin/sh
# Tests the output and exit codes of the built program, $PROGRAM. It runs in an empty folder.
set -eu

# Runs a command, saves what it prints in the files out and err, and checks its exit code.
expect_exit() {
  expected_code=$1
  shift
  code=0
  "$@" > out 2> err || code=$?
  if [ "$code" != "$expected_code" ]; then
    echo "$*: expected exit code $expected_code, but got $code: $(cat err)"
    exit 1
  fi
}

expect_text() {
  grep -qF -- "$2" "$1" || { echo "expected '$2' in $1, but got: $(cat "$1")"; exit 1; }
}

cat > plan <<'END'
reservoir Dam elevation=100 capacity=5000
block Merlot from=Dam elevation=80 flow=1000 needs=15
timer Merlot Sun 23:00 for 2h
END

expect_exit 0 "$PROGRAM" at plan Mon 00:30
expect_text out '1,000 L/h   20.00 m'

expect_exit 1 "$PROGRAM" check plan
expect_text out 'Reservoir Dam is dry in week 3.'

echo 'season 2' >> plan
expect_exit 0 "$PROGRAM" check - < plan
expect_text out '0 shortfalls found.'

# A comment in Latin-1 comes out as it went in.
printf '# Ros\351\r\n' >> plan
expect_exit 0 "$PROGRAM" fit plan
{ cat plan; echo '# Shortfalls left: 0.'; } | cmp - out

if [ -w /dev/full ]; then
  for words in 'check plan' 'timeline plan' 'at plan Mon 00:30' 'fit plan' --help help 'at --help'; do
    expect_exit 3 sh -c '"$PROGRAM" $1 > /dev/full' sh "$words"
  done
fi

expect_exit 2 "$PROGRAM" at missing Mon 00:30
expect_text err 'no such file or folder'

expect_exit 0 "$PROGRAM" --help
expect_text out usage
