#!/bin/sh
# Runs $PROGRAM on large hotels whose tags all have one slip, so that each covers much of the hotel.
# A run gets 10 seconds of processor time, which a busy machine doesn't shorten.
set -eu

# Runs a command, saves its report in a file of the same name, and checks its exit code.
run() {
  expected_code=$1
  shift
  code=0
  (ulimit -t 10 && exec "$PROGRAM" "$@" > "$1") || code=$?
  if [ "$code" != "$expected_code" ]; then
    echo "$(cat hotel): $1 took too long or failed, with exit code $code"
    exit 1
  fi
}

# Reads a line for each room, with its name and then any tags, and runs all three commands.
# The arguments are the hotel's name and their exit codes. Each room has a repair.
run_all() {
  echo "$1" > hotel
  awk 'BEGIN {
    print "room,occupied" > "rooms"
    print "valve,rooms,stuck" > "valves"
    print "repair,rooms,minutes" > "repairs"
    print "date,hours\n2027-01-11,8:00-17:00" > "shifts"
  } {
    print $1 ",yes" > "rooms"
    print "Tap," $1 ",30" > "repairs"
    for (at = 2; at <= NF; at++) print "V" NR "." at - 1 "," $at ",no" > "valves"
  }'
  run "$2" map rooms valves
  run "$3" plan rooms valves repairs
  run "$4" schedule rooms valves repairs shifts
}

# Checks all three reports, for a hotel where each tag runs from its own suite to the last room.
expect_none_trusted() {
  awk -F, '
    function flag(end, nearest) {
      print "  " $1 ": \"" $2 "\" names " end ", which isn'\''t a room" > "flags"
      print "  " $1 ": \"" $2 "\" may be a slip, since " end " is unlike its nearest room, " nearest > "flags"
    }
    FNR == 1 { next }
    FILENAME == "rooms" { position[last = $1] = ++rooms; next }
    {
      split($2, ends, "-")
      first = ends[1] + 0 "A"
      count = rooms - position[first] + 1
      if (count >= 1000) count = sprintf("%d,%03d", count / 1000, count % 1000)
      print "  " $1 ": " first (count == 2 ? ", " : " to ") last " (" count " rooms)"
      if (ends[1] != first) flag(ends[1], first)
      flag(ends[2], last)
    }' rooms valves > untrusted
  printf 'Plumbing map\n  none\n\nNot trusted\n%s\n\nTag problems\n' "$(cat untrusted)" |
    cat - flags | diff - map
  unplanned=$(sed '1d; s/\(.*\),yes/  Tap: no working, trusted valve shuts off \1/' rooms)
  printf 'Work rounds\n  none\n\nNot planned\n%s\n\nTag problems\n' "$unplanned" |
    cat - flags | diff - plan
  diff plan schedule
}

expect_lines() {
  found=$(grep -c "$2" "$3" || true)
  if [ "$found" != "$1" ]; then
    echo "$(cat hotel): $3 has $found lines that match $2, and not $1"
    exit 1
  fi
}

# Prints 100 rooms for each of $floors, from 101A, each with these tags. S is its suite, and D its door.
suites() {
  awk -v floors="$floors" -v tags="$*" 'BEGIN {
    for (floor = 1; floor <= floors; floor++)
      for (suite = floor * 100 + 1; suite <= floor * 100 + 50; suite++)
        for (at = 1; at <= 2; at++) {
          line = "SD " tags
          gsub("S", suite, line)
          gsub("D", substr("AB", at, 1), line)
          print line
        }
  }'
}

# Prints the 9,996 rooms from 1A to 1666F, with a tag like 3A-F for each six.
sixes() {
  seq 1666 | awk '{ print $1 "A " $1 "A-F\n" $1 "B\n" $1 "C\n" $1 "D\n" $1 "E\n" $1 "F" }'
}

floors=30
suites S-D | run_all "101-A for 101A" 1 1 1
expect_none_trusted

sixes | run_all "3A-F for 3A-3F" 1 1 1
expect_none_trusted

# The rest are the other ways for thousands of tags to cover the same rooms.
floors=20
suites SD S-D | run_all "slipped tags beside good ones" 1 0 1
expect_lines 2000 '^  Round ' plan

suites "101A;S-D" | run_all "slipped tags in a list" 1 1 1
expect_lines 1996 ': 101A, [0-9]*A to 2050B ' map

suites S-D | sed 's/\<[0-9]\{3\}[-AB]/0&/g' | run_all "slipped tags with zero padding" 1 1 1
expect_lines 2000 ' to 2050B \|, 2050B (' map

suites SD-2050B | run_all "tags that all nest, and are trusted" 0 0 1
expect_lines 1 '^ \{4000\}V2000.1: 2050B (1 room)' map

# Each tag for a door B reaches the annex, so it overlaps those for door A in the suites before it.
(suites S-D && echo Annex) | run_all "slipped tags that overlap" 1 1 1
expect_lines $((1000 * 999 / 2)) ' overlap without nesting: .* 2050B$' map
