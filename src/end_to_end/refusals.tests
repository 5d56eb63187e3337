// Input that is refused, and which mistake is named.
import server/scenarios { CommandResult }
import ./setup { Files, refusal, six_rooms, two_floors }

test "bad input is refused before anything is printed" with scenarios {
  var files = two_floors
  expect files.run("map rooms x") == refusal("x: no such file or folder")
  expect files.run("map valves rooms") == refusal("valves: line 1: there's no column named room")
  files.valves = "valve,rooms,stuck\na,101,no\nb,102,\n"
  expect files.map() == refusal("valves: line 3: the stuck cell is blank")
  files.valves = two_floors.valves
  files.repairs = "repair,rooms\nTap,\n"
  expect files.plan() == refusal("repairs: line 2: the rooms cell is blank")
  expect files.run("map rooms").exit_code == 2
}

test "a bad date, length or span is refused with its file and line" with scenarios {
  var files = Files {
    ..two_floors,
    repairs: "repair,rooms,minutes\nTap,101,30\n",
    shifts: "date,hours\n2027-02-26,09:00-17:00\n2027-02-29,09:00-17:00\n",
  }

  expect files.schedule() == refusal(
    "shifts: line 3: the date cell must be a real date from 2000 to 2099, like 2027-01-11, but it's 2027-02-29"
  )
  files.repairs = "repair,rooms,minutes\nTap,101,0\n"
  expect files.schedule() == refusal(
    "repairs: line 2: the minutes cell must be a whole number from 1 to 1440, but it's 0"
  )
  files.repairs = "repair,rooms\nTap,101\n"
  expect files.schedule() == refusal("repairs: line 1: there's no column named minutes")
  files.rooms = "room,occupied,needs water\n101,y,\n102,n,8:00-08:00\n"
  expect files.schedule()
    == refusal("rooms: line 3: the needs water cell has 8:00-08:00, whose ends are equal")
}

test "a bad refill is refused, even on a valve that isn't used" with scenarios {
  files = Files {
    ..six_rooms,
    valves: "valve,rooms,stuck,refill\nFloor 1,101-103,no,1440\nFloor 2,201-203,yes,1441\n",
  }

  expect files.schedule() == refusal(
    "valves: line 3: the refill cell must be a whole number from 0 to 1440, but it's 1441"
  )
}

test "an afternoon time isn't taken for night, even in a vacant room" with scenarios {
  var files = Files {
    ..two_floors,
    rooms: "room,occupied,needs water\n101,yes,1:00-5:00\n102,no,\n",
    repairs: "repair,rooms,minutes\nTap,101,60\n",
    shifts: "date,hours\n2027-01-11,13:00-17:00\n",
  }

  expect files.schedule() == refusal(
    "rooms: line 2: the needs water cell has 1:00, which could be night or afternoon, so write 01:00 or 13:00"
  )
  files.rooms = "room,occupied,needs water\n101,yes,7:00-8:00\n102,no,8:00-9:00; 6:59-19:30\n"
  expect files.schedule() == refusal(
    "rooms: line 3: the needs water cell has 6:59, which could be night or afternoon, so write 06:59 or 18:59"
  )
  files.rooms = "room,occupied\n101,yes\n102,yes\n"
  files.shifts = "date,hours\n2027-01-11,9:00-17:00\n2027-01-12,9:00-5:00\n"
  expect files.schedule() == refusal(
    "shifts: line 3: the hours cell has 5:00, which could be night or afternoon, so write 05:00 or 17:00"
  )
}

const ditto_problem = "a quote may be a ditto mark, since its cell has several lines and begins with a line break or a comma"

test "ditto marks can't make a room, a valve, a repair or a shift vanish" with scenarios {
  var files = Files {
    ..two_floors,
    shifts: "date,hours,who\n2027-01-11,8:00-9:00,Al\n2027-01-12,8:00-9:00,\"\n2027-01-13,8:00-17:00,\"\n",
  }

  expect files.schedule() == refusal("shifts: line 3: {ditto_problem}")

  files.repairs = "repair,rooms\nTap,101\n\",102\n\",103\n"
  expect files.plan() == refusal("repairs: line 3: {ditto_problem}")

  files.valves = "valve,where,rooms,stuck\r\nFloor 1,basement,101-103,no\r\nEast,\",101-102,no\r\nWest,\",102-103,no\r\n"
  expect files.map() == refusal("valves: line 3: {ditto_problem}")

  files.rooms = "room,occupied,notes\n100,yes,long stay\n101,yes,\"\n102,yes,\"\n103,yes,\n"
  for command in ["map rooms valves", "plan rooms valves repairs"] {
    expect files.run(command) == refusal("rooms: line 3: {ditto_problem}")
  }

  expect files.schedule() == refusal("rooms: line 3: {ditto_problem}")
}

test "a note may have several lines, begin with a comma, or be a quoted ditto mark" with scenarios {
  files = Files {
    rooms: """
      room,occupied,needs water,notes
      101,yes,1:00-5:00,"Long stay,
      has a dog"
      102,yes,,
      201,yes,,", see desk"
      202,yes,,"\"\""

      """,
    valves: "valve,rooms,stuck\nMain,101-202,no\nRiser,101; 201,no\n",
    repairs: "repair,rooms\n\"Tap, cold\",201\n",
  }

  expected = """
    Work rounds
      Round 1: close Riser
        Water off: 101, 201 (2 rooms)
        Repair in 201: Tap, cold

    Notices
      Room 101: Your water will be off for repairs during round 1.
      Room 201: Your water will be off for repairs during round 1.

    """
  expect files.plan() == CommandResult { stdout: expected }
}

test "a room that's listed twice is named before an earlier bad promise" with scenarios {
  files = Files {
    rooms: "room,occupied,needs water\n101,yes,mornings\n102,no,\n101,no,\n",
    valves: "valve,rooms,stuck\nFloor 1,101-102,no\n",
    repairs: "repair,rooms,minutes\nTap,101,30\n",
    shifts: "date,hours\n2027-01-11,08:00-12:00\n",
  }

  expect files.schedule() == refusal("rooms: line 4: room 101 is listed twice")
}

test "a repair's blank cell is named before a missing minutes column" with scenarios {
  files = Files {
    rooms: "room,occupied\n101,yes\n102,no\n",
    valves: "valve,rooms,stuck\nFloor 1,101-102,no\n",
    repairs: "repair,rooms\nTap,101\nSink,\n",
    shifts: "date,hours\n2027-01-11,08:00-12:00\n",
  }

  expect files.schedule() == refusal("repairs: line 3: the rooms cell is blank")
}

test "a file's header comes first, then its shape, its rows, and what only schedule reads"
    with scenarios {
  var files = two_floors
  for (valves, problem) in [
    ("valve,rooms,refill,refill\na,101,x,\nb\n", "line 1: there's no column named stuck"),
    (
      "valve,rooms,stuck,refill,refill\na,101,,x,\nb\n",
      "line 3: a row has a different number of cells than the header",
    ),
    ("valve,rooms,stuck,refill,refill\na,101,n,x,\nb,102,,,\n", "line 3: the stuck cell is blank"),
    ("valve,rooms,stuck,refill,refill\na,101,n,x,\n", "line 1: two columns are named refill"),
  ] {
    files.valves = valves
    expect files.schedule() == refusal("valves: {problem}")
  }
}

test "of two bad promises, the first in the file is named, whatever the corridor's order"
    with scenarios {
  files = Files { ..two_floors, rooms: "room,occupied,needs water\n102,y,;\n101,y,mornings\n" }
  expect files.schedule() == refusal("rooms: line 2: the needs water cell has no times")
}
