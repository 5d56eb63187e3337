#!/bin/sh
# Runs $PROGRAM on a hotel that's larger than any real one: 100 floors of 100 rooms, or FLOORS floors.
# There's a valve for the hotel, each floor, each ten rooms and each room, and a repair in each room.
# The shifts span a century, and every guest needs water until noon.
# A branch takes five hours to refill, which has to end before guests need water again at 21:00.
set -eu
floors=${FLOORS:-100}

awk -v floors="$floors" 'BEGIN {
  print "room,occupied,needs water" > "rooms"
  print "valve,rooms,stuck,refill\nmain,100-" floors "99,no,1440" > "valves"
  print "repair,rooms,minutes" > "repairs"
  print "date,hours" > "shifts"
  for (year = 2099; year >= 2000; year--)
    for (month = 1; month <= 12; month++)
      for (day = 1; day <= 28; day++)
        printf "%d-%02d-%02d,8:00-12:00;13:00-17:00\n", year, month, day > "shifts"
  for (floor = floors; floor >= 1; floor--) {
    print "floor " floor "," floor "00-" floor "99,no,60" > "valves"
    for (room = floor * 100; room < floor * 100 + 100; room++) {
      print room "," (room % 2 ? "yes" : "no") ",21:00-12:00" > "rooms"
      if (room % 10 == 0) print "branch " room "," room "-" room + 9 ",no,300" > "valves"
      print "bath " room "," room "," (room % 10 < 2 ? "yes" : "no") "," > "valves"
      print "tap," room ",30" > "repairs"
    }
  }
}'

"$PROGRAM" map rooms valves > map
test "$(grep -c '^        bath ' map)" = $((floors * 100))

# In each ten rooms, two have stuck valves and share a round, and eight have a round each.
"$PROGRAM" plan rooms valves repairs > plan
test "$(grep -c '^  Round ' plan)" = $((floors * 90))
test "$(grep -c '^    Repair in ' plan)" = $((floors * 100))
awk '$1 == "Room" { print $2 + 0 }' plan > notified
seq 101 2 "${floors}99" | diff - notified

"$PROGRAM" schedule rooms valves repairs shifts > schedule
test "$(grep -c '^    When: ' schedule)" = $((floors * 90))
awk '$1 == "Room" && $13 >= "13:00" { print $2 + 0 }' schedule | diff - notified
test "$(awk '$1 == "Refill:" && $6 <= "21:00"' schedule | wc -l)" = $((floors * 10))
