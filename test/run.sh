#!/bin/sh
# Tests the output and exit codes of the built program, $PROGRAM. It runs in an empty folder.
set -eu

# Runs the program, saves what it prints in the files out and err, and checks its exit code.
expect_exit() {
  expected_code=$1
  shift
  code=0
  "$PROGRAM" "$@" > out 2> err || code=$?
  if [ "$code" != "$expected_code" ]; then
    echo "$*: expected exit code $expected_code, but got $code: $(cat err)"
    exit 1
  fi
}

printf 'room,occupied\n10,yes\n9,yes\n11,no\n100,yes\n' > rooms
printf 'valve,rooms,stuck\nwing,9-11,no\nmain,9-100,no\n' > valves

expect_exit 0 map rooms valves
diff - out <<'END'
Plumbing map
  main: 9 to 100 (4 rooms)
    wing: 9 to 11 (3 rooms)
END

printf 'repair,rooms\nTap,11\n' > repairs
expect_exit 0 plan rooms valves repairs
diff - out <<'END'
Work rounds
  Round 1: close wing
    Water off: 9 to 11 (3 rooms)
    Repair in 11: Tap

Notices
  Room 9: Your water will be off for repairs during round 1.
  Room 10: Your water will be off for repairs during round 1.
END

expect_exit 2 map rooms missing
grep -q 'no such file or folder' err

# A plan that was cut short mustn't pass for a whole one, since its last notices would be missing.
code=0
"$PROGRAM" plan rooms valves repairs > /dev/full 2> err || code=$?
test "$code" = 3
grep -q 'the output is incomplete' err

expect_exit 0 --help
grep -q usage out
