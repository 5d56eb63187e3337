// The columns that only `schedule` reads, and its warning about their headings.
import server/scenarios { CommandResult }
import ./setup { Files, six_rooms }

test "map and plan ignore the columns that only schedule reads" with scenarios {
  files = Files {
    rooms: "room,occupied,needs water\n101,yes,mornings\n102,no,\n",
    valves: "valve,rooms,stuck\nFloor 1,101-102,no\n",
    repairs: "repair,rooms,minutes\nTap,101,about an hour\n",
  }

  expected = """
    Work rounds
      Round 1: close Floor 1
        Water off: 101, 102 (2 rooms)
        Repair in 101: Tap

    Notices
      Room 101: Your water will be off for repairs during round 1.

    """
  expect files.plan() == CommandResult { stdout: expected }
  expect files.map().exit_code == 0
}

test "map and plan ignore refills" with scenarios {
  files = Files {
    ..six_rooms,
    valves: "valve,rooms,stuck,refill\nFloor 1,101-103,no,slow\nFloor 2,201-203,no,15\n",
  }

  expected = """
    Work rounds
      Round 1: close Floor 1
        Water off: 101 to 103 (3 rooms)
        Repair in 101: Tap

    Notices
      Room 101: Your water will be off for repairs during round 1.
      Room 103: Your water will be off for repairs during round 1.

    """
  expect files.plan() == CommandResult { stdout: expected }
  expect files.map().exit_code == 0
}

const one_tap = """
  Work rounds
    Round 1: close Floor 1
      When: Mon 2027-01-11 08:00 to 08:30
      Water off: 101 to 103 (3 rooms)
      Repair in 101: Tap

  Timetable
    Mon 2027-01-11 08:00 to 08:30: round 1, close Floor 1

  Notices
    Room 101: Your water will be off for repairs on Mon 2027-01-11 08:00 to 08:30.
    Room 103: Your water will be off for repairs on Mon 2027-01-11 08:00 to 08:30.

  """

test "a mistyped refill heading gets a warning, and the report is the same" with scenarios {
  files = Files {
    ..six_rooms,
    valves: "valve,rooms,stuck,refil mins\nFloor 1,101-103,no,20\nFloor 2,201-203,no,15\n",
  }

  expect files.schedule() == CommandResult {
    stdout: one_tap,
    stderr: "shutoff: warning: valves: there's no column named refill; ignoring \"refil mins\"\n",
  }
}

test "a mistyped needs water heading gets a warning, and the report is the same" with scenarios {
  files = Files {
    ..six_rooms,
    rooms: """
      room,occupied,need water
      101,yes,
      102,no,
      103,yes,
      201,yes,19:00-23:00
      202,yes,
      203,yes,

      """,
  }

  expect files.schedule() == CommandResult {
    stdout: one_tap,
    stderr: "shutoff: warning: rooms: there's no column named needs water; ignoring \"need water\"\n",
  }
}

test "each file's warning is one line, from schedule alone, until the column is added"
    with scenarios {
  var files = Files {
    rooms: "Guest,room,,occupied,\"needs\nwater\"\nAnn,101,,yes,\n",
    valves: "valve,rooms,stuck,needs water\nBath,101,no,\n",
    repairs: "repair,rooms,minutes,notes\nTap,101,30,\n",
    shifts: "date,hours,notes\n2027-01-11,08:00-12:00,\n",
  }

  expected = """
    shutoff: warning: rooms: there's no column named needs water; ignoring "Guest", "needs\\x0awater"
    shutoff: warning: valves: there's no column named refill; ignoring "needs water"

    """
  warned = files.schedule()
  expect warned.exit_code == 0 and warned.stderr == expected
  expect files.map().stderr == ""
  expect files.plan().stderr == ""
  files.rooms = "Guest,room,occupied,Needs Water\nAnn,101,yes,\n"
  files.valves = "valve,rooms,stuck,needs water,refill\nBath,101,no,,\n"
  expect files.schedule() == CommandResult { stdout: warned.stdout }
}

test "a file's warning is printed even if a later file is refused" with scenarios {
  files = Files {
    rooms: "room,occupied,need water\n101,yes,8:00-9:00\n102,no,\n",
    valves: "valve,rooms,stuck\nFloor 1,101-102,maybe\n",
    repairs: "repair,rooms,minutes\nTap,101,30\n",
    shifts: "date,hours\n2027-01-11,08:00-12:00\n",
  }

  expected = """
    shutoff: warning: rooms: there's no column named needs water; ignoring "need water"
    shutoff: valves: line 2: the stuck cell must be yes or no, but it's maybe

    """
  expect files.schedule() == CommandResult { exit_code: 2, stderr: expected }
}
