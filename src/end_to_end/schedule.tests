// When `schedule` places each round, given the shifts and the promises.
import server/scenarios { CommandResult }
import ./setup { Files, two_floors }

test "the longest round goes first, and a guest's times that touch are joined" with scenarios {
  files = Files {
    ..two_floors,
    repairs: """
      repair,rooms,minutes
      Tap,101,30
      Toilet,202,45
      Shower,201,40
      Sink,203,15

      """,
  }

  expected = """
    Work rounds
      Round 1: close Floor 1
        When: Mon 2027-01-11 10:40 to 11:10
        Water off: 101, 102 (2 rooms)
        Repair in 101: Tap
      Round 2: close Bath 201
        When: Mon 2027-01-11 10:00 to 10:40
        Water off: 201 (1 room)
        Repair in 201: Shower
      Round 3: close Floor 2
        When: Mon 2027-01-11 09:00 to 10:00
        Water off: 201 to 203 (3 rooms)
        Repair in 202: Toilet
        Repair in 203: Sink

    Timetable
      Mon 2027-01-11 09:00 to 10:00: round 3, close Floor 2
      Mon 2027-01-11 10:00 to 10:40: round 2, close Bath 201
      Mon 2027-01-11 10:40 to 11:10: round 1, close Floor 1

    Notices
      Room 101: Your water will be off for repairs on Mon 2027-01-11 10:40 to 11:10.
      Room 201: Your water will be off for repairs on Mon 2027-01-11 09:00 to 10:40.
      Room 202: Your water will be off for repairs on Mon 2027-01-11 09:00 to 10:00.

    """
  expect files.schedule() == CommandResult { stdout: expected }
}

test "shifts come in any order, and those that touch or overlap count as one" with scenarios {
  files = Files {
    ..two_floors,
    repairs: """
      repair,rooms,minutes
      Ceiling leak,101;201,180
      Toilet,202,90
      Shower,201,45

      """,
    shifts: """
      date,hours
      2028-03-01,10:30-12:00
      2028-02-29,11:00-12:00; 13:00-15:00
      2028-03-01,09:00-10:00; 10:00-11:00

      """,
  }

  expected = """
    Work rounds
      Round 1: close Main
        When: Wed 2028-03-01 09:00 to 12:00
        Water off: 101 to 203 (5 rooms)
        Repair in 101, 201: Ceiling leak
      Round 2: close Bath 201
        When: Tue 2028-02-29 11:00 to 11:45
        Water off: 201 (1 room)
        Repair in 201: Shower
      Round 3: close Floor 2
        When: Tue 2028-02-29 13:00 to 14:30
        Water off: 201 to 203 (3 rooms)
        Repair in 202: Toilet

    Timetable
      Tue 2028-02-29 11:00 to 11:45: round 2, close Bath 201
      Tue 2028-02-29 13:00 to 14:30: round 3, close Floor 2
      Wed 2028-03-01 09:00 to 12:00: round 1, close Main

    Notices
      Room 101: Your water will be off for repairs on Wed 2028-03-01 09:00 to 12:00.
      Room 201: Your water will be off for repairs on Tue 2028-02-29 11:00 to 11:45, Tue 2028-02-29 13:00 to 14:30 and Wed 2028-03-01 09:00 to 12:00.
      Room 202: Your water will be off for repairs on Tue 2028-02-29 13:00 to 14:30 and Wed 2028-03-01 09:00 to 12:00.

    """
  expect files.schedule() == CommandResult { stdout: expected }
}

test "a round fits between promises, and a vacant room's restrict nothing" with scenarios {
  files = Files {
    ..two_floors,
    rooms: """
      room,occupied,needs water
      101,yes,
      102,no,08:00-17:00
      201,yes,
      202,yes,"8:30 – 10:00, 11:00-13:00"
      203,no,

      """,
    repairs: "repair,rooms,minutes\nShower,201,30\nSink,203,60\nTap,101,30\n",
    shifts: "date,hours\n2027-01-11,8:00-17:00\n",
  }

  expected = """
    Work rounds
      Round 1: close Floor 1
        When: Mon 2027-01-11 08:00 to 08:30
        Water off: 101, 102 (2 rooms)
        Repair in 101: Tap
      Round 2: close Bath 201
        When: Mon 2027-01-11 08:30 to 09:00
        Water off: 201 (1 room)
        Repair in 201: Shower
      Round 3: close Floor 2
        When: Mon 2027-01-11 10:00 to 11:00
        Water off: 201 to 203 (3 rooms)
        Repair in 203: Sink

    Timetable
      Mon 2027-01-11 08:00 to 08:30: round 1, close Floor 1
      Mon 2027-01-11 08:30 to 09:00: round 2, close Bath 201
      Mon 2027-01-11 10:00 to 11:00: round 3, close Floor 2

    Notices
      Room 101: Your water will be off for repairs on Mon 2027-01-11 08:00 to 08:30.
      Room 201: Your water will be off for repairs on Mon 2027-01-11 08:30 to 09:00 and Mon 2027-01-11 10:00 to 11:00.
      Room 202: Your water will be off for repairs on Mon 2027-01-11 10:00 to 11:00.

    """
  expect files.schedule() == CommandResult { stdout: expected }
}

test "shifts, promises, rounds and notices run across midnight" with scenarios {
  files = Files {
    ..two_floors,
    rooms: """
      room,occupied,needs water
      101,yes,21:00-03:00
      102,no,
      201,yes,
      202,yes,
      203,no,

      """,
    repairs: "repair,rooms,minutes\nRiser,102,150\nToilet,202,120\nShower,201,30\n",
    shifts: "date,hours\n2027-12-31,22:00-04:00\n2028-01-01,04:00-06:00\n",
  }

  expected = """
    Work rounds
      Round 1: close Floor 1
        When: Sat 2028-01-01 03:00 to 05:30
        Water off: 101, 102 (2 rooms)
        Repair in 102: Riser
      Round 2: close Bath 201
        When: Sat 2028-01-01 00:00 to 00:30
        Water off: 201 (1 room)
        Repair in 201: Shower
      Round 3: close Floor 2
        When: Fri 2027-12-31 22:00 to Sat 2028-01-01 00:00
        Water off: 201 to 203 (3 rooms)
        Repair in 202: Toilet

    Timetable
      Fri 2027-12-31 22:00 to Sat 2028-01-01 00:00: round 3, close Floor 2
      Sat 2028-01-01 00:00 to 00:30: round 2, close Bath 201
      Sat 2028-01-01 03:00 to 05:30: round 1, close Floor 1

    Notices
      Room 101: Your water will be off for repairs on Sat 2028-01-01 03:00 to 05:30.
      Room 201: Your water will be off for repairs on Fri 2027-12-31 22:00 to Sat 2028-01-01 00:30.
      Room 202: Your water will be off for repairs on Fri 2027-12-31 22:00 to Sat 2028-01-01 00:00.

    """
  expect files.schedule() == CommandResult { stdout: expected }
}

test "0:30 and 06:00 are night, and 7:00 is morning" with scenarios {
  files = Files {
    rooms: "room,occupied,needs water\n101,yes,06:00-7:00\n102,yes,0:30-01:30\n103,yes,\n",
    valves: "valve,rooms,stuck\nFloor 1,101-103,no\n",
    repairs: "repair,rooms,minutes\nTap,101,60\n",
    shifts: "date,hours\n2027-01-11,0:00-02:00; 06:30-9:00\n",
  }

  expected = """
    Work rounds
      Round 1: close Floor 1
        When: Mon 2027-01-11 07:00 to 08:00
        Water off: 101 to 103 (3 rooms)
        Repair in 101: Tap

    Timetable
      Mon 2027-01-11 07:00 to 08:00: round 1, close Floor 1

    Notices
      Room 101: Your water will be off for repairs on Mon 2027-01-11 07:00 to 08:00.
      Room 102: Your water will be off for repairs on Mon 2027-01-11 07:00 to 08:00.
      Room 103: Your water will be off for repairs on Mon 2027-01-11 07:00 to 08:00.

    """
  expect files.schedule() == CommandResult { stdout: expected }
}

test "a round that fits nowhere has its repairs listed among the unplanned" with scenarios {
  files = Files {
    rooms: """
      room,occupied,needs water
      101,yes,09:00-09:30
      102,no,
      201,yes,10:00-11:00
      202,yes,18:00-19:00
      203,no,09:00-12:00
      301,yes,
      302,yes,

      """,
    valves: """
      valve,rooms,stuck
      Floor 1,101-102,no
      Floor 2,201-203,no
      Bath 202,202,yes
      Floor 3,301-302,no
      3 West,302-303,no

      """,
    repairs: """
      repair,rooms,minutes
      Toilet,202,60
      Wall leak,203-205,20
      Riser,102,181
      Sink,203,30
      Tap,302,20

      """,
    shifts: "date,hours\n2027-01-11,09:00-12:00\n",
  }

  expected = """
    Work rounds
      Round 1: close Floor 3
        When: Mon 2027-01-11 09:00 to 09:20
        Water off: 301, 302 (2 rooms)
        Repair in 302: Tap

    Timetable
      Mon 2027-01-11 09:00 to 09:20: round 1, close Floor 3

    Not planned
      Toilet: no free 90 minutes to close Floor 2
        Water is needed in 201, 202
      Wall leak: its rooms are in doubt
        "203-205" names 205, which isn't a room
      Riser: no free 181 minutes to close Floor 1
      Sink: no free 90 minutes to close Floor 2
        Water is needed in 201, 202

    Notices
      Room 301: Your water will be off for repairs on Mon 2027-01-11 09:00 to 09:20.
      Room 302: Your water will be off for repairs on Mon 2027-01-11 09:00 to 09:20.

    Tag problems
      3 West: "302-303" names 303, which isn't a room

    """
  expect files.schedule() == CommandResult { exit_code: 1, stdout: expected }
}

test "with no shifts, nothing is scheduled" with scenarios {
  files = Files {
    ..two_floors,
    repairs: "repair,rooms,minutes\nWasher,201,1\n",
    shifts: "date,hours\n",
  }

  expected = """
    Work rounds
      none

    Not planned
      Washer: no free 1 minute to close Bath 201

    """
  expect files.schedule() == CommandResult { exit_code: 1, stdout: expected }
}

test "a round may last over a day, and a repair that gets no time keeps its flags" with scenarios {
  var files = Files {
    rooms: "room,occupied,needs water\n01,y,8:00-9:00\n2,n,\n",
    valves: "valve,rooms,stuck\nWing,01;2,n\n",
    repairs: "repair,rooms,minutes\nLeak,01-2,1440\nTap,2,60\n",
    shifts: "date,hours\n2027-01-11,0:00-12:00;12:00-11:00\n",
  }

  expected = """
    Work rounds
      none

    Not planned
      Leak: no free 1500 minutes to close Wing
        Water is needed in 01
        "01-2" has inconsistent zero padding: 01 and 2
      Tap: no free 1500 minutes to close Wing
        Water is needed in 01

    """
  expect files.schedule() == CommandResult { exit_code: 1, stdout: expected }
  files.rooms = "room,occupied\n01,y\n2,n\n"
  expect files.schedule().stdout.contains("When: Mon 2027-01-11 00:00 to Tue 2027-01-12 01:00\n")
}
