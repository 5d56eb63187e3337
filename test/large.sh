#!/bin/sh
# Runs $PROGRAM on a hotel that's larger than any real one: 100 floors of 100 rooms, or FLOORS floors.
# There's a valve for the hotel, each floor, each ten rooms and each room, and a repair in each room.
set -eu
floors=${FLOORS:-100}

awk -v floors="$floors" 'BEGIN {
  print "room,occupied" > "rooms"
  print "valve,rooms,stuck\nmain,100-" floors "99,no" > "valves"
  print "repair,rooms" > "repairs"
  for (floor = floors; floor >= 1; floor--) {
    print "floor " floor "," floor "00-" floor "99,no" > "valves"
    for (room = floor * 100; room < floor * 100 + 100; room++) {
      print room "," (room % 2 ? "yes" : "no") > "rooms"
      if (room % 10 == 0) print "branch " room "," room "-" room + 9 ",no" > "valves"
      print "bath " room "," room "," (room % 10 < 2 ? "yes" : "no") > "valves"
      print "tap," room > "repairs"
    }
  }
}'

"$PROGRAM" map rooms valves > map
test "$(grep -c '^        bath ' map)" = $((floors * 100))

# In each ten rooms, two have stuck valves and share a round, and eight have a round each.
"$PROGRAM" plan rooms valves repairs > plan
test "$(grep -c '^  Round ' plan)" = $((floors * 90))
test "$(grep -c '^    Repair in ' plan)" = $((floors * 100))
awk '$1 == "Room" { print $2 + 0 }' plan > notified
seq 101 2 "${floors}99" | diff - notified
