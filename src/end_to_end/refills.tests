// The minutes that rooms stay dry after a round.
import server/scenarios { CommandResult }
import ./setup { Files, six_rooms }

test "notices include the closed valve's refill, and not those above or below it" with scenarios {
  files = Files {
    ..six_rooms,
    valves: """
      valve,rooms,stuck,refill
      Main,101-203,no,60
      Floor 1,101-103,no,20
      Bath 103,103,no,45

      """,
    repairs: "repair,rooms,minutes\nShower mixer,101,90\n",
    shifts: "date,hours\n2027-01-11,09:00-12:00\n",
  }

  expected = """
    Work rounds
      Round 1: close Floor 1
        When: Mon 2027-01-11 09:00 to 10:30
        Refill: Mon 2027-01-11 10:30 to 10:50
        Water off: 101 to 103 (3 rooms)
        Repair in 101: Shower mixer

    Timetable
      Mon 2027-01-11 09:00 to 10:30: round 1, close Floor 1

    Notices
      Room 101: Your water will be off for repairs on Mon 2027-01-11 09:00 to 10:50.
      Room 103: Your water will be off for repairs on Mon 2027-01-11 09:00 to 10:50.

    """
  expect files.schedule() == CommandResult { stdout: expected }
}

test "a guest's times are joined where a refill touches or overlaps another round" with scenarios {
  files = Files {
    ..six_rooms,
    valves: """
      valve,rooms,stuck,refill
      Floor 1,101-103,no,
      Floor 2,201-203,no,30
      Bath 201,201,no,0
      Bath 202,202,no,8
      Bath 203,203,no,

      """,
    repairs: "repair,rooms,minutes\nRiser,201-203,60\nTap,201,20\nToilet,202,10\nWasher,203,5\n",
  }

  expected = """
    Work rounds
      Round 1: close Bath 201
        When: Mon 2027-01-11 09:00 to 09:20
        Water off: 201 (1 room)
        Repair in 201: Tap
      Round 2: close Floor 2
        When: Mon 2027-01-11 08:00 to 09:00
        Refill: Mon 2027-01-11 09:00 to 09:30
        Water off: 201 to 203 (3 rooms)
        Repair in 201 to 203: Riser
      Round 3: close Bath 202
        When: Mon 2027-01-11 09:20 to 09:30
        Refill: Mon 2027-01-11 09:30 to 09:38
        Water off: 202 (1 room)
        Repair in 202: Toilet
      Round 4: close Bath 203
        When: Mon 2027-01-11 09:30 to 09:35
        Water off: 203 (1 room)
        Repair in 203: Washer

    Timetable
      Mon 2027-01-11 08:00 to 09:00: round 2, close Floor 2
      Mon 2027-01-11 09:00 to 09:20: round 1, close Bath 201
      Mon 2027-01-11 09:20 to 09:30: round 3, close Bath 202
      Mon 2027-01-11 09:30 to 09:35: round 4, close Bath 203

    Notices
      Room 201: Your water will be off for repairs on Mon 2027-01-11 08:00 to 09:30.
      Room 202: Your water will be off for repairs on Mon 2027-01-11 08:00 to 09:38.
      Room 203: Your water will be off for repairs on Mon 2027-01-11 08:00 to 09:35.

    """
  expect files.schedule() == CommandResult { stdout: expected }
}

test "the plumber doesn't wait for a refill, and it doesn't make a round longer" with scenarios {
  files = Files {
    ..six_rooms,
    valves: "valve,rooms,stuck,refill\nFloor 1,101-103,no,50\nFloor 2,201-203,no,15\n",
    repairs: "repair,rooms,minutes\nTap,101,30\nToilet,202,60\n",
  }

  expected = """
    Work rounds
      Round 1: close Floor 1
        When: Mon 2027-01-11 09:00 to 09:30
        Refill: Mon 2027-01-11 09:30 to 10:20
        Water off: 101 to 103 (3 rooms)
        Repair in 101: Tap
      Round 2: close Floor 2
        When: Mon 2027-01-11 08:00 to 09:00
        Refill: Mon 2027-01-11 09:00 to 09:15
        Water off: 201 to 203 (3 rooms)
        Repair in 202: Toilet

    Timetable
      Mon 2027-01-11 08:00 to 09:00: round 2, close Floor 2
      Mon 2027-01-11 09:00 to 09:30: round 1, close Floor 1

    Notices
      Room 101: Your water will be off for repairs on Mon 2027-01-11 09:00 to 10:20.
      Room 103: Your water will be off for repairs on Mon 2027-01-11 09:00 to 10:20.
      Room 201: Your water will be off for repairs on Mon 2027-01-11 08:00 to 09:15.
      Room 202: Your water will be off for repairs on Mon 2027-01-11 08:00 to 09:15.
      Room 203: Your water will be off for repairs on Mon 2027-01-11 08:00 to 09:15.

    """
  expect files.schedule() == CommandResult { stdout: expected }
}

test "a refill may run past the shift and past midnight" with scenarios {
  files = Files {
    ..six_rooms,
    valves: "valve,rooms,stuck,refill\nFloor 1,101-103,no,25\nFloor 2,201-203,no,15\n",
    repairs: "repair,rooms,minutes\nRiser,103,110\nTap,201,30\n",
    shifts: "date,hours\n2027-01-11,22:00-23:50\n",
  }

  expected = """
    Work rounds
      Round 1: close Floor 1
        When: Mon 2027-01-11 22:00 to 23:50
        Refill: Mon 2027-01-11 23:50 to Tue 2027-01-12 00:15
        Water off: 101 to 103 (3 rooms)
        Repair in 103: Riser

    Timetable
      Mon 2027-01-11 22:00 to 23:50: round 1, close Floor 1

    Not planned
      Tap: no free 30 minutes to close Floor 2

    Notices
      Room 101: Your water will be off for repairs on Mon 2027-01-11 22:00 to Tue 2027-01-12 00:15.
      Room 103: Your water will be off for repairs on Mon 2027-01-11 22:00 to Tue 2027-01-12 00:15.

    """
  expect files.schedule() == CommandResult { exit_code: 1, stdout: expected }
}

test "a refill never takes a guest's promised water" with scenarios {
  var files = Files {
    rooms: "room,occupied,needs water\n101,yes,10:50-11:00\n",
    valves: "valve,rooms,stuck,refill\nBath,101,no,20\n",
    repairs: "repair,rooms,minutes\nTap,101,90\n",
    shifts: "date,hours\n2027-01-11,09:00-12:30\n",
  }

  expect files.schedule().stdout.ends_with("on Mon 2027-01-11 09:00 to 10:50.\n")
  files.rooms = "room,occupied,needs water\n101,yes,10:49-11:00\n"
  expect files.schedule().stdout.ends_with("on Mon 2027-01-11 11:00 to 12:50.\n")
  files.rooms = "room,occupied,needs water\n101,yes,10:49-11:00; 12:49-13:00\n"
  expected = """
    Work rounds
      none

    Not planned
      Tap: no free 90 minutes to close Bath
        Water is needed in 101

    """
  expect files.schedule() == CommandResult { exit_code: 1, stdout: expected }
}

test "a refill breaks no tie between valves, so a slow one can keep a repair out" with scenarios {
  files = Files {
    rooms: "room,occupied,needs water\n101,yes,9:00-7:00\n102,yes,\n",
    valves: "valve,rooms,stuck,refill\nSlow,101-102,no,120\nQuick,101-102,no,0\n",
    repairs: "repair,rooms,minutes\nTap,102,30\n",
    shifts: "date,hours\n2027-01-11,08:00-12:00\n",
  }

  expected = """
    Work rounds
      none

    Not planned
      Tap: no free 30 minutes to close Slow
        Water is needed in 101

    """
  expect files.schedule() == CommandResult { exit_code: 1, stdout: expected }
}
