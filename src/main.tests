// These tests run the real main, and the real C code, on a simulated machine.
import server/scenarios { CommandResult, start_command }
import ./end_to_end/setup { Files, refusal, two_floors }
import ./model
import ./schedule_model { Week }

const sample_rooms: Str = embed "../sample/rooms.csv"
const sample_valves: Str = embed "../sample/valves.csv"
const sample_repairs: Str = embed "../sample/repairs.csv"
const sample_shifts: Str = embed "../sample/shifts.csv"

const sample = Files {
  rooms: sample_rooms,
  valves: sample_valves,
  repairs: sample_repairs,
  shifts: sample_shifts,
}

const six_rooms = Files {
  rooms: "room,occupied\n101,yes\n102,no\n103,yes\n201,yes\n202,yes\n203,yes\n",
  valves: "valve,rooms,stuck,refill\nFloor 1,101-103,no,\nFloor 2,201-203,no,\n",
  repairs: "repair,rooms,minutes\nTap,101,30\n",
  shifts: "date,hours\n2027-01-11,08:00-12:00\n",
}

const sample_problems = """
  Tag problems
    1 East and 1 West overlap without nesting: both claim 103
    2 West: "209-219" names 219, which isn't a room
    Annex bath: "03C" names 03C, which isn't a room
    Annex bath: "03C" covers no rooms
    Annex bath: "03C" has inconsistent zero padding: 03C and 3C
  """

test "the sample's map" with scenarios {
  expected = """
    Plumbing map
      Main: 3A to 3F, 101 to 218 (14 rooms)
        Annex: 3A to 3F (4 rooms)
        Floor 1: 101 to 104 (4 rooms)
        Floor 2: 201 to 218 (6 rooms)
          2 East (stuck): 201 to 203 (3 rooms)

    Not trusted
      1 East: 101 to 103 (3 rooms)
      1 West: 103, 104 (2 rooms)
      2 West: 209 to 218 (3 rooms)
      Annex bath: no rooms

    {sample_problems}

    """
  expect sample.map() == CommandResult { exit_code: 1, stdout: expected }
}

test "a map with no problems exits with 0, and shows a room that's unlike its neighbors"
    with scenarios {
  var files = Files {
    rooms: "room,occupied\n1,y\n2,y\n3,y\n3A,y\n4,y\n6,y\n",
    valves: "valve,rooms,stuck\nb,6,n\na,1-4,n\n",
  }

  expect files.map()
    == CommandResult { stdout: "Plumbing map\n  a: 1 to 3, 3A, 4 (5 rooms)\n  b: 6 (1 room)\n" }
  files.rooms = "room,occupied\n"
  files.valves = "valve,rooms,stuck\n"
  expect files.map() == CommandResult { stdout: "Plumbing map\n  none\n" }
}

test "uneven padding inside a range is a problem, though the valve is still trusted"
    with scenarios {
  files = Files {
    rooms: "room,occupied\n01,y\n02,y\n3,y\n04,y\n12,y\n",
    valves: "valve,rooms,stuck\nMain,01-12,n\n",
  }

  expected = """
    Plumbing map
      Main: 01 to 04, 3, 12 (5 rooms)

    Tag problems
      Main: "01-12" has inconsistent zero padding: 01 and 3

    """
  expect files.map() == CommandResult { exit_code: 1, stdout: expected }
}

test "the sample's plan" with scenarios {
  expected = """
    Work rounds
      Round 1: close Annex
        Water off: 3A to 3F (4 rooms)
        Repair in 3C: Dripping tap
      Round 2: close Floor 1
        Water off: 101 to 104 (4 rooms)
        Repair in 103: Kitchen sink
      Round 3: close Floor 2
        Water off: 201 to 218 (6 rooms)
        Repair in 210: Running toilet
        Repair in 202: Shower mixer
        Repair in 203, 209: Leak in the party wall

    Notices
      Room 3A: Your water will be off for repairs during round 1.
      Room 3C: Your water will be off for repairs during round 1.
      Room 3F: Your water will be off for repairs during round 1.
      Room 101: Your water will be off for repairs during round 2.
      Room 103: Your water will be off for repairs during round 2.
      Room 104: Your water will be off for repairs during round 2.
      Room 201: Your water will be off for repairs during round 3.
      Room 202: Your water will be off for repairs during round 3.
      Room 209: Your water will be off for repairs during round 3.
      Room 218: Your water will be off for repairs during round 3.

    {sample_problems}

    """
  expect sample.plan() == CommandResult { stdout: expected }
}

test "the sample's longest round waits for a guest's promised water" with scenarios {
  expected = """
    Timetable
      Mon 2027-01-11 08:00 to 08:45: round 2, close Floor 1
      Mon 2027-01-11 08:45 to 09:05: round 1, close Annex
      Mon 2027-01-11 13:00 to 16:30: round 3, close Floor 2

    Notices
    """
  found = sample.schedule()
  expect found.exit_code == 0 and found.stdout.contains(expected)
}

test "the sample's second floor takes 20 minutes to refill" with scenarios {
  found = sample.schedule()
  expect found.stderr == "" and found.stdout.count("Refill:") == 1
  expect found.stdout.contains("Refill: Mon 2027-01-11 16:30 to 16:50\n")
  expect found.stdout.contains(
    "Room 209: Your water will be off for repairs on Mon 2027-01-11 13:00 to 16:50.\n"
  )
}

test "a repair that can't be planned is listed with the reason, and the rest go ahead"
    with scenarios {
  files = Files {
    ..sample,
    valves: "valve,rooms,stuck\nMain,3A-218,yes\nBath,101,no\n",
    repairs: "repair,rooms\nTap,202\nSink,100-101\nPipe,104-101\nShower,101\n",
  }

  expected = """
    Work rounds
      Round 1: close Bath
        Water off: 101 (1 room)
        Repair in 101: Shower

    Not planned
      Tap: no working, trusted valve shuts off 202
      Sink: its rooms are in doubt
        "100-101" names 100, which isn't a room
      Pipe: its rooms are in doubt
        "104-101" runs backwards

    Notices
      Room 101: Your water will be off for repairs during round 1.

    """
  expect files.plan() == CommandResult { exit_code: 1, stdout: expected }
}

test "a repair isn't planned if padding or a dash leaves its rooms in doubt" with scenarios {
  files = Files {
    rooms: "room,occupied\n2,y\n03,y\n4,y\n5,y\n4-5,y\n",
    valves: "valve,rooms,stuck\nMain,03;2;4;4-5-5,n\n",
    repairs: "repair,rooms\nTap,2-4\nSink,2;4-5\n",
  }

  expected = """
    Work rounds
      none

    Not planned
      Tap: its rooms are in doubt
        "2-4" has inconsistent zero padding, which decides whether it covers 03
      Sink: its rooms are in doubt
        "4-5" can be read in more than one way

    """
  expect files.plan() == CommandResult { exit_code: 1, stdout: expected }
}

test "a tag for a missing room with a dash doesn't cast doubt on other valves" with scenarios {
  files = Files {
    rooms: "room,occupied\n1-1,y\n1-2,y\n2-1,y\n2-2,y\n",
    valves: "valve,rooms,stuck\nMain,1-1-2-2,n\nRiser,1-1;2-1,n\nBath,2-3,n\n",
    repairs: "repair,rooms\nTap,1-1\n",
  }

  expected = """
    Work rounds
      Round 1: close Riser
        Water off: 1-1, 2-1 (2 rooms)
        Repair in 1-1: Tap

    Notices
      Room 1-1: Your water will be off for repairs during round 1.
      Room 2-1: Your water will be off for repairs during round 1.

    Tag problems
      Bath: "2-3" names 2-3, which isn't a room
      Bath: "2-3" covers no rooms

    """
  expect files.plan() == CommandResult { stdout: expected }
}

test "a round names the rooms that only zero padding keeps from a notice" with scenarios {
  files = Files {
    rooms: "room,occupied\n01,y\n3A,y\n3B,y\n09,n\n",
    valves: "valve,rooms,stuck\nWing,01-09,n\n",
    repairs: "repair,rooms\nTap,01\n",
  }

  expected = """
    Work rounds
      Round 1: close Wing
        Water off: 01, 09 (2 rooms)
        Check the tag: "01-09" leaves out 3A, 3B only because of zero padding
        Repair in 01: Tap

    Notices
      Room 01: Your water will be off for repairs during round 1.

    Tag problems
      Wing: "01-09" leaves out 3A, 3B only because of zero padding
      No tag covers 3A, 3B

    """
  expect files.plan() == CommandResult { stdout: expected }
  expect files.map().exit_code == 1
}

test "a round repeats the flags of a tag and a repair that aren't in doubt" with scenarios {
  files = Files {
    rooms: "room,occupied\n01,y\n2,n\n",
    valves: "valve,rooms,stuck\nWing,01-2,n\n",
    repairs: "repair,rooms\nLeak,01-2\n",
  }

  expected = """
    Work rounds
      Round 1: close Wing
        Water off: 01, 2 (2 rooms)
        Check the tag: "01-2" has inconsistent zero padding: 01 and 2
        Repair in 01, 2: Leak
          Check the rooms: "01-2" has inconsistent zero padding: 01 and 2

    Notices
      Room 01: Your water will be off for repairs during round 1.

    Tag problems
      Wing: "01-2" has inconsistent zero padding: 01 and 2

    """
  expect files.plan() == CommandResult { stdout: expected }
}

test "a valve isn't closed if its tag has a missing end, however like a room that is"
    with scenarios {
  files = Files {
    rooms: "room,occupied\n101,y\n201,y\n202,n\n218,y\n301,y\n302,n\n1218,y\n",
    valves: "valve,rooms,stuck\nMain,101-1218,no\n2 West,201-2018,no\n",
    repairs: "repair,rooms\nTap,301\n",
  }

  expected = """
    Work rounds
      Round 1: close Main
        Water off: 101 to 1218 (7 rooms)
        Repair in 301: Tap

    Notices
      Room 101: Your water will be off for repairs during round 1.
      Room 201: Your water will be off for repairs during round 1.
      Room 218: Your water will be off for repairs during round 1.
      Room 301: Your water will be off for repairs during round 1.
      Room 1218: Your water will be off for repairs during round 1.

    Tag problems
      2 West: "201-2018" names 2018, which isn't a room

    """
  expect files.plan() == CommandResult { stdout: expected }
}

test "a tag with a missing end isn't trusted, but keeps its rooms" with scenarios {
  files = Files {
    rooms: "room,occupied\n201,y\n202,y\n209,y\n210,y\n218,y\nB-1,y\nB-2,y\nB-3,y\n",
    valves: "valve,rooms,stuck\nFloor 2,201-218,n\n2 West,209-219,n\nBasement,B-1-B-9,n\n",
  }

  expected = """
    Plumbing map
      Floor 2: 201 to 218 (5 rooms)

    Not trusted
      2 West: 209 to 218 (3 rooms)
      Basement: B-1 to B-3 (3 rooms)

    Tag problems
      2 West: "209-219" names 219, which isn't a room
      Basement: "B-1-B-9" names B-9, which isn't a room

    """
  expect files.map() == CommandResult { exit_code: 1, stdout: expected }
}

test "a repair with a missing end isn't planned" with scenarios {
  files = Files {
    rooms: "room,occupied\n201,yes\n202,no\n203,yes\n209,yes\n",
    valves: "valve,rooms,stuck\nFloor 2,201-209,no\n2 East,201-203,no\n",
    repairs: "repair,rooms\nWall leak,203-205\nTap,202\n",
  }

  expected = """
    Work rounds
      Round 1: close 2 East
        Water off: 201 to 203 (3 rooms)
        Repair in 202: Tap

    Not planned
      Wall leak: its rooms are in doubt
        "203-205" names 205, which isn't a room

    Notices
      Room 201: Your water will be off for repairs during round 1.
      Room 203: Your water will be off for repairs during round 1.

    """
  expect files.plan() == CommandResult { exit_code: 1, stdout: expected }
}

test "a backwards tag still overlaps the valves that share its rooms" with scenarios {
  files = Files {
    rooms: "room,occupied\n201,yes\n205,no\n209,yes\n210,no\n218,yes\n",
    valves: "valve,rooms,stuck\nMain,201-218,no\nEast,201-210,no\nWest,218-209,no\n",
    repairs: "repair,rooms\nToilet,209\n",
  }

  expected = """
    Work rounds
      Round 1: close Main
        Water off: 201 to 218 (5 rooms)
        Repair in 209: Toilet

    Notices
      Room 201: Your water will be off for repairs during round 1.
      Room 209: Your water will be off for repairs during round 1.
      Room 218: Your water will be off for repairs during round 1.

    Tag problems
      East and West overlap without nesting: both claim 209, 210
      West: "218-209" runs backwards

    """
  expect files.plan() == CommandResult { stdout: expected }
}

test "a room that no tag covers is a problem for the map" with scenarios {
  files = Files {
    rooms: "room,occupied\n201,yes\n202,yes\n2O3,yes\n204,yes\n",
    valves: "valve,rooms,stuck\n2 West,201-204,no\n",
  }

  expected = """
    Plumbing map
      2 West: 201 to 204 (3 rooms)

    Tag problems
      No tag covers 2O3

    """
  expect files.map() == CommandResult { exit_code: 1, stdout: expected }
}

test "a plan lists the rooms that no tag covers, even vacant ones, and still exits with 0"
    with scenarios {
  files = Files {
    rooms: "room,occupied\n201,yes\n202,yes\n2O3,yes\n204,yes\n204A,no\n",
    valves: "valve,rooms,stuck\n2 West,201-204,no\n",
    repairs: "repair,rooms\nTap,202\n",
  }

  expected = """
    Work rounds
      Round 1: close 2 West
        Water off: 201 to 204 (3 rooms)
        Repair in 202: Tap

    Notices
      Room 201: Your water will be off for repairs during round 1.
      Room 202: Your water will be off for repairs during round 1.
      Room 204: Your water will be off for repairs during round 1.

    Tag problems
      No tag covers 2O3, 204A

    """
  expect files.plan() == CommandResult { stdout: expected }
}

test "a stuck or untrusted valve's rooms count as covered" with scenarios {
  files = Files {
    rooms: "room,occupied\n101,y\n102,y\n103,y\n201,y\n202,y\n218,y\n301,y\n302,y\n",
    valves: """
      valve,rooms,stuck
      Floor 1,103-101,n
      1 East,101-102,n
      Floor 2,201-18,n
      Floor 3,301-302,y

      """,
  }

  expected = """
    Plumbing map
      1 East: 101, 102 (2 rooms)
      Floor 3 (stuck): 301, 302 (2 rooms)

    Not trusted
      Floor 1: 101 to 103 (3 rooms)
      Floor 2: no rooms

    Tag problems
      Floor 1: "103-101" runs backwards
      Floor 2: "201-18" names 18, which isn't a room
      Floor 2: "201-18" runs backwards
      No tag covers 201 to 218

    """
  expect files.map() == CommandResult { exit_code: 1, stdout: expected }
}

test "a shortened list breaks where the zero padding changes" with scenarios {
  files = Files {
    rooms: "room,occupied\n01,y\n2,y\n03,y\nB08,y\nB09,y\nB10,y\nB11,y\nB12,y\n",
    valves: "valve,rooms,stuck\nFront,01;2;03,no\nBack,B08-B12,no\n",
  }

  expected = """
    Plumbing map
      Front: 01, 03, 2 (3 rooms)
      Back: B08 to B12 (5 rooms)

    """
  expect files.map() == CommandResult { stdout: expected }
}

test "bad input is refused before anything is printed" with scenarios {
  var files = sample
  expect files.run("map rooms x") == refusal("x: no such file or folder")
  expect files.run("map valves rooms") == refusal("valves: line 1: there's no column named room")
  files.valves = "valve,rooms,stuck\na,101,no\nb,102,\n"
  expect files.map() == refusal("valves: line 3: the stuck cell is blank")
  files.valves = sample.valves
  files.repairs = "repair,rooms\nTap,\n"
  expect files.plan() == refusal("repairs: line 2: the rooms cell is blank")
  expect files.run("map rooms").exit_code == 2
}

const ditto_problem = "a quote may be a ditto mark, since its cell has several lines and begins with a line break or a comma"

test "ditto marks can't make a room, a valve, a repair or a shift vanish" with scenarios {
  var files = Files {
    ..sample,
    shifts: "date,hours,who\n2027-01-11,8:00-9:00,Al\n2027-01-12,8:00-9:00,\"\n2027-01-13,8:00-17:00,\"\n",
  }

  expect files.schedule() == refusal("shifts: line 3: {ditto_problem}")

  files.repairs = "repair,rooms\nTap,101\n\",102\n\",103\n"
  expect files.plan() == refusal("repairs: line 3: {ditto_problem}")

  files.valves = "valve,where,rooms,stuck\r\nFloor 1,basement,101-103,no\r\nEast,\",101-102,no\r\nWest,\",102-103,no\r\n"
  expect files.map() == refusal("valves: line 3: {ditto_problem}")

  files.rooms = "room,occupied,notes\n100,yes,long stay\n101,yes,\"\n102,yes,\"\n103,yes,\n"
  for command in ["map rooms valves", "plan rooms valves repairs"] {
    expect files.run(command) == refusal("rooms: line 3: {ditto_problem}")
  }

  expect files.schedule() == refusal("rooms: line 3: {ditto_problem}")
}

test "a note may have several lines, begin with a comma, or be a quoted ditto mark" with scenarios {
  files = Files {
    rooms: """
      room,occupied,needs water,notes
      101,yes,1:00-5:00,"Long stay,
      has a dog"
      102,yes,,
      201,yes,,", see desk"
      202,yes,,"\"\""

      """,
    valves: "valve,rooms,stuck\nMain,101-202,no\nRiser,101; 201,no\n",
    repairs: "repair,rooms\n\"Tap, cold\",201\n",
  }

  expected = """
    Work rounds
      Round 1: close Riser
        Water off: 101, 201 (2 rooms)
        Repair in 201: Tap, cold

    Notices
      Room 101: Your water will be off for repairs during round 1.
      Room 201: Your water will be off for repairs during round 1.

    """
  expect files.plan() == CommandResult { stdout: expected }
}

test "the longest round goes first, and a guest's times that touch are joined" with scenarios {
  files = Files {
    ..two_floors,
    repairs: """
      repair,rooms,minutes
      Tap,101,30
      Toilet,202,45
      Shower,201,40
      Sink,203,15

      """,
  }

  expected = """
    Work rounds
      Round 1: close Floor 1
        When: Mon 2027-01-11 10:40 to 11:10
        Water off: 101, 102 (2 rooms)
        Repair in 101: Tap
      Round 2: close Bath 201
        When: Mon 2027-01-11 10:00 to 10:40
        Water off: 201 (1 room)
        Repair in 201: Shower
      Round 3: close Floor 2
        When: Mon 2027-01-11 09:00 to 10:00
        Water off: 201 to 203 (3 rooms)
        Repair in 202: Toilet
        Repair in 203: Sink

    Timetable
      Mon 2027-01-11 09:00 to 10:00: round 3, close Floor 2
      Mon 2027-01-11 10:00 to 10:40: round 2, close Bath 201
      Mon 2027-01-11 10:40 to 11:10: round 1, close Floor 1

    Notices
      Room 101: Your water will be off for repairs on Mon 2027-01-11 10:40 to 11:10.
      Room 201: Your water will be off for repairs on Mon 2027-01-11 09:00 to 10:40.
      Room 202: Your water will be off for repairs on Mon 2027-01-11 09:00 to 10:00.

    """
  expect files.schedule() == CommandResult { stdout: expected }
}

test "a round fits between promises, and a vacant room's restrict nothing" with scenarios {
  files = Files {
    ..two_floors,
    rooms: """
      room,occupied,needs water
      101,yes,
      102,no,08:00-17:00
      201,yes,
      202,yes,"8:30 – 10:00, 11:00-13:00"
      203,no,

      """,
    repairs: "repair,rooms,minutes\nShower,201,30\nSink,203,60\nTap,101,30\n",
    shifts: "date,hours\n2027-01-11,8:00-17:00\n",
  }

  expected = """
    Work rounds
      Round 1: close Floor 1
        When: Mon 2027-01-11 08:00 to 08:30
        Water off: 101, 102 (2 rooms)
        Repair in 101: Tap
      Round 2: close Bath 201
        When: Mon 2027-01-11 08:30 to 09:00
        Water off: 201 (1 room)
        Repair in 201: Shower
      Round 3: close Floor 2
        When: Mon 2027-01-11 10:00 to 11:00
        Water off: 201 to 203 (3 rooms)
        Repair in 203: Sink

    Timetable
      Mon 2027-01-11 08:00 to 08:30: round 1, close Floor 1
      Mon 2027-01-11 08:30 to 09:00: round 2, close Bath 201
      Mon 2027-01-11 10:00 to 11:00: round 3, close Floor 2

    Notices
      Room 101: Your water will be off for repairs on Mon 2027-01-11 08:00 to 08:30.
      Room 201: Your water will be off for repairs on Mon 2027-01-11 08:30 to 09:00 and Mon 2027-01-11 10:00 to 11:00.
      Room 202: Your water will be off for repairs on Mon 2027-01-11 10:00 to 11:00.

    """
  expect files.schedule() == CommandResult { stdout: expected }
}

test "shifts come in any order, and those that touch or overlap count as one" with scenarios {
  files = Files {
    ..two_floors,
    repairs: """
      repair,rooms,minutes
      Ceiling leak,101;201,180
      Toilet,202,90
      Shower,201,45

      """,
    shifts: """
      date,hours
      2028-03-01,10:30-12:00
      2028-02-29,11:00-12:00; 13:00-15:00
      2028-03-01,09:00-10:00; 10:00-11:00

      """,
  }

  expected = """
    Work rounds
      Round 1: close Main
        When: Wed 2028-03-01 09:00 to 12:00
        Water off: 101 to 203 (5 rooms)
        Repair in 101, 201: Ceiling leak
      Round 2: close Bath 201
        When: Tue 2028-02-29 11:00 to 11:45
        Water off: 201 (1 room)
        Repair in 201: Shower
      Round 3: close Floor 2
        When: Tue 2028-02-29 13:00 to 14:30
        Water off: 201 to 203 (3 rooms)
        Repair in 202: Toilet

    Timetable
      Tue 2028-02-29 11:00 to 11:45: round 2, close Bath 201
      Tue 2028-02-29 13:00 to 14:30: round 3, close Floor 2
      Wed 2028-03-01 09:00 to 12:00: round 1, close Main

    Notices
      Room 101: Your water will be off for repairs on Wed 2028-03-01 09:00 to 12:00.
      Room 201: Your water will be off for repairs on Tue 2028-02-29 11:00 to 11:45, Tue 2028-02-29 13:00 to 14:30 and Wed 2028-03-01 09:00 to 12:00.
      Room 202: Your water will be off for repairs on Tue 2028-02-29 13:00 to 14:30 and Wed 2028-03-01 09:00 to 12:00.

    """
  expect files.schedule() == CommandResult { stdout: expected }
}

test "shifts, promises, rounds and notices run across midnight" with scenarios {
  files = Files {
    ..two_floors,
    rooms: """
      room,occupied,needs water
      101,yes,21:00-03:00
      102,no,
      201,yes,
      202,yes,
      203,no,

      """,
    repairs: "repair,rooms,minutes\nRiser,102,150\nToilet,202,120\nShower,201,30\n",
    shifts: "date,hours\n2027-12-31,22:00-04:00\n2028-01-01,04:00-06:00\n",
  }

  expected = """
    Work rounds
      Round 1: close Floor 1
        When: Sat 2028-01-01 03:00 to 05:30
        Water off: 101, 102 (2 rooms)
        Repair in 102: Riser
      Round 2: close Bath 201
        When: Sat 2028-01-01 00:00 to 00:30
        Water off: 201 (1 room)
        Repair in 201: Shower
      Round 3: close Floor 2
        When: Fri 2027-12-31 22:00 to Sat 2028-01-01 00:00
        Water off: 201 to 203 (3 rooms)
        Repair in 202: Toilet

    Timetable
      Fri 2027-12-31 22:00 to Sat 2028-01-01 00:00: round 3, close Floor 2
      Sat 2028-01-01 00:00 to 00:30: round 2, close Bath 201
      Sat 2028-01-01 03:00 to 05:30: round 1, close Floor 1

    Notices
      Room 101: Your water will be off for repairs on Sat 2028-01-01 03:00 to 05:30.
      Room 201: Your water will be off for repairs on Fri 2027-12-31 22:00 to Sat 2028-01-01 00:30.
      Room 202: Your water will be off for repairs on Fri 2027-12-31 22:00 to Sat 2028-01-01 00:00.

    """
  expect files.schedule() == CommandResult { stdout: expected }
}

test "a round that fits nowhere has its repairs listed among the unplanned" with scenarios {
  files = Files {
    rooms: """
      room,occupied,needs water
      101,yes,09:00-09:30
      102,no,
      201,yes,10:00-11:00
      202,yes,18:00-19:00
      203,no,09:00-12:00
      301,yes,
      302,yes,

      """,
    valves: """
      valve,rooms,stuck
      Floor 1,101-102,no
      Floor 2,201-203,no
      Bath 202,202,yes
      Floor 3,301-302,no
      3 West,302-303,no

      """,
    repairs: """
      repair,rooms,minutes
      Toilet,202,60
      Wall leak,203-205,20
      Riser,102,181
      Sink,203,30
      Tap,302,20

      """,
    shifts: "date,hours\n2027-01-11,09:00-12:00\n",
  }

  expected = """
    Work rounds
      Round 1: close Floor 3
        When: Mon 2027-01-11 09:00 to 09:20
        Water off: 301, 302 (2 rooms)
        Repair in 302: Tap

    Timetable
      Mon 2027-01-11 09:00 to 09:20: round 1, close Floor 3

    Not planned
      Toilet: no free 90 minutes to close Floor 2
        Water is needed in 201, 202
      Wall leak: its rooms are in doubt
        "203-205" names 205, which isn't a room
      Riser: no free 181 minutes to close Floor 1
      Sink: no free 90 minutes to close Floor 2
        Water is needed in 201, 202

    Notices
      Room 301: Your water will be off for repairs on Mon 2027-01-11 09:00 to 09:20.
      Room 302: Your water will be off for repairs on Mon 2027-01-11 09:00 to 09:20.

    Tag problems
      3 West: "302-303" names 303, which isn't a room

    """
  expect files.schedule() == CommandResult { exit_code: 1, stdout: expected }
}

test "with no shifts, nothing is scheduled" with scenarios {
  files = Files {
    ..two_floors,
    repairs: "repair,rooms,minutes\nWasher,201,1\n",
    shifts: "date,hours\n",
  }

  expected = """
    Work rounds
      none

    Not planned
      Washer: no free 1 minute to close Bath 201

    """
  expect files.schedule() == CommandResult { exit_code: 1, stdout: expected }
}

test "map and plan ignore the columns that only schedule reads" with scenarios {
  files = Files {
    rooms: "room,occupied,needs water\n101,yes,mornings\n102,no,\n",
    valves: "valve,rooms,stuck\nFloor 1,101-102,no\n",
    repairs: "repair,rooms,minutes\nTap,101,about an hour\n",
  }

  expected = """
    Work rounds
      Round 1: close Floor 1
        Water off: 101, 102 (2 rooms)
        Repair in 101: Tap

    Notices
      Room 101: Your water will be off for repairs during round 1.

    """
  expect files.plan() == CommandResult { stdout: expected }
  expect files.map().exit_code == 0
}

test "a round may last over a day, and a repair that gets no time keeps its flags" with scenarios {
  var files = Files {
    rooms: "room,occupied,needs water\n01,y,8:00-9:00\n2,n,\n",
    valves: "valve,rooms,stuck\nWing,01;2,n\n",
    repairs: "repair,rooms,minutes\nLeak,01-2,1440\nTap,2,60\n",
    shifts: "date,hours\n2027-01-11,0:00-12:00;12:00-11:00\n",
  }

  expected = """
    Work rounds
      none

    Not planned
      Leak: no free 1500 minutes to close Wing
        Water is needed in 01
        "01-2" has inconsistent zero padding: 01 and 2
      Tap: no free 1500 minutes to close Wing
        Water is needed in 01

    """
  expect files.schedule() == CommandResult { exit_code: 1, stdout: expected }
  files.rooms = "room,occupied\n01,y\n2,n\n"
  expect files.schedule().stdout.contains("When: Mon 2027-01-11 00:00 to Tue 2027-01-12 01:00\n")
}

test "a bad date, length or span is refused with its file and line" with scenarios {
  var files = Files {
    ..two_floors,
    repairs: "repair,rooms,minutes\nTap,101,30\n",
    shifts: "date,hours\n2027-02-26,09:00-17:00\n2027-02-29,09:00-17:00\n",
  }

  expect files.schedule() == refusal(
    "shifts: line 3: the date cell must be a real date from 2000 to 2099, like 2027-01-11, but it's 2027-02-29"
  )
  files.repairs = "repair,rooms,minutes\nTap,101,0\n"
  expect files.schedule() == refusal(
    "repairs: line 2: the minutes cell must be a whole number from 1 to 1440, but it's 0"
  )
  files.repairs = "repair,rooms\nTap,101\n"
  expect files.schedule() == refusal("repairs: line 1: there's no column named minutes")
  files.rooms = "room,occupied,needs water\n101,y,\n102,n,8:00-08:00\n"
  expect files.schedule()
    == refusal("rooms: line 3: the needs water cell has 8:00-08:00, whose ends are equal")
}

test "an afternoon time isn't taken for night, even in a vacant room" with scenarios {
  var files = Files {
    ..two_floors,
    rooms: "room,occupied,needs water\n101,yes,1:00-5:00\n102,no,\n",
    repairs: "repair,rooms,minutes\nTap,101,60\n",
    shifts: "date,hours\n2027-01-11,13:00-17:00\n",
  }

  expect files.schedule() == refusal(
    "rooms: line 2: the needs water cell has 1:00, which could be night or afternoon, so write 01:00 or 13:00"
  )
  files.rooms = "room,occupied,needs water\n101,yes,7:00-8:00\n102,no,8:00-9:00; 6:59-19:30\n"
  expect files.schedule() == refusal(
    "rooms: line 3: the needs water cell has 6:59, which could be night or afternoon, so write 06:59 or 18:59"
  )
  files.rooms = "room,occupied\n101,yes\n102,yes\n"
  files.shifts = "date,hours\n2027-01-11,9:00-17:00\n2027-01-12,9:00-5:00\n"
  expect files.schedule() == refusal(
    "shifts: line 3: the hours cell has 5:00, which could be night or afternoon, so write 05:00 or 17:00"
  )
}

test "0:30 and 06:00 are night, and 7:00 is morning" with scenarios {
  files = Files {
    rooms: "room,occupied,needs water\n101,yes,06:00-7:00\n102,yes,0:30-01:30\n103,yes,\n",
    valves: "valve,rooms,stuck\nFloor 1,101-103,no\n",
    repairs: "repair,rooms,minutes\nTap,101,60\n",
    shifts: "date,hours\n2027-01-11,0:00-02:00; 06:30-9:00\n",
  }

  expected = """
    Work rounds
      Round 1: close Floor 1
        When: Mon 2027-01-11 07:00 to 08:00
        Water off: 101 to 103 (3 rooms)
        Repair in 101: Tap

    Timetable
      Mon 2027-01-11 07:00 to 08:00: round 1, close Floor 1

    Notices
      Room 101: Your water will be off for repairs on Mon 2027-01-11 07:00 to 08:00.
      Room 102: Your water will be off for repairs on Mon 2027-01-11 07:00 to 08:00.
      Room 103: Your water will be off for repairs on Mon 2027-01-11 07:00 to 08:00.

    """
  expect files.schedule() == CommandResult { stdout: expected }
}

test "notices include the closed valve's refill, and not those above or below it" with scenarios {
  files = Files {
    ..six_rooms,
    valves: """
      valve,rooms,stuck,refill
      Main,101-203,no,60
      Floor 1,101-103,no,20
      Bath 103,103,no,45

      """,
    repairs: "repair,rooms,minutes\nShower mixer,101,90\n",
    shifts: "date,hours\n2027-01-11,09:00-12:00\n",
  }

  expected = """
    Work rounds
      Round 1: close Floor 1
        When: Mon 2027-01-11 09:00 to 10:30
        Refill: Mon 2027-01-11 10:30 to 10:50
        Water off: 101 to 103 (3 rooms)
        Repair in 101: Shower mixer

    Timetable
      Mon 2027-01-11 09:00 to 10:30: round 1, close Floor 1

    Notices
      Room 101: Your water will be off for repairs on Mon 2027-01-11 09:00 to 10:50.
      Room 103: Your water will be off for repairs on Mon 2027-01-11 09:00 to 10:50.

    """
  expect files.schedule() == CommandResult { stdout: expected }
}

test "the plumber doesn't wait for a refill, and it doesn't make a round longer" with scenarios {
  files = Files {
    ..six_rooms,
    valves: "valve,rooms,stuck,refill\nFloor 1,101-103,no,50\nFloor 2,201-203,no,15\n",
    repairs: "repair,rooms,minutes\nTap,101,30\nToilet,202,60\n",
  }

  expected = """
    Work rounds
      Round 1: close Floor 1
        When: Mon 2027-01-11 09:00 to 09:30
        Refill: Mon 2027-01-11 09:30 to 10:20
        Water off: 101 to 103 (3 rooms)
        Repair in 101: Tap
      Round 2: close Floor 2
        When: Mon 2027-01-11 08:00 to 09:00
        Refill: Mon 2027-01-11 09:00 to 09:15
        Water off: 201 to 203 (3 rooms)
        Repair in 202: Toilet

    Timetable
      Mon 2027-01-11 08:00 to 09:00: round 2, close Floor 2
      Mon 2027-01-11 09:00 to 09:30: round 1, close Floor 1

    Notices
      Room 101: Your water will be off for repairs on Mon 2027-01-11 09:00 to 10:20.
      Room 103: Your water will be off for repairs on Mon 2027-01-11 09:00 to 10:20.
      Room 201: Your water will be off for repairs on Mon 2027-01-11 08:00 to 09:15.
      Room 202: Your water will be off for repairs on Mon 2027-01-11 08:00 to 09:15.
      Room 203: Your water will be off for repairs on Mon 2027-01-11 08:00 to 09:15.

    """
  expect files.schedule() == CommandResult { stdout: expected }
}

test "a guest's times are joined where a refill touches or overlaps another round" with scenarios {
  files = Files {
    ..six_rooms,
    valves: """
      valve,rooms,stuck,refill
      Floor 1,101-103,no,
      Floor 2,201-203,no,30
      Bath 201,201,no,0
      Bath 202,202,no,8
      Bath 203,203,no,

      """,
    repairs: "repair,rooms,minutes\nRiser,201-203,60\nTap,201,20\nToilet,202,10\nWasher,203,5\n",
  }

  expected = """
    Work rounds
      Round 1: close Bath 201
        When: Mon 2027-01-11 09:00 to 09:20
        Water off: 201 (1 room)
        Repair in 201: Tap
      Round 2: close Floor 2
        When: Mon 2027-01-11 08:00 to 09:00
        Refill: Mon 2027-01-11 09:00 to 09:30
        Water off: 201 to 203 (3 rooms)
        Repair in 201 to 203: Riser
      Round 3: close Bath 202
        When: Mon 2027-01-11 09:20 to 09:30
        Refill: Mon 2027-01-11 09:30 to 09:38
        Water off: 202 (1 room)
        Repair in 202: Toilet
      Round 4: close Bath 203
        When: Mon 2027-01-11 09:30 to 09:35
        Water off: 203 (1 room)
        Repair in 203: Washer

    Timetable
      Mon 2027-01-11 08:00 to 09:00: round 2, close Floor 2
      Mon 2027-01-11 09:00 to 09:20: round 1, close Bath 201
      Mon 2027-01-11 09:20 to 09:30: round 3, close Bath 202
      Mon 2027-01-11 09:30 to 09:35: round 4, close Bath 203

    Notices
      Room 201: Your water will be off for repairs on Mon 2027-01-11 08:00 to 09:30.
      Room 202: Your water will be off for repairs on Mon 2027-01-11 08:00 to 09:38.
      Room 203: Your water will be off for repairs on Mon 2027-01-11 08:00 to 09:35.

    """
  expect files.schedule() == CommandResult { stdout: expected }
}

test "a refill may run past the shift and past midnight" with scenarios {
  files = Files {
    ..six_rooms,
    valves: "valve,rooms,stuck,refill\nFloor 1,101-103,no,25\nFloor 2,201-203,no,15\n",
    repairs: "repair,rooms,minutes\nRiser,103,110\nTap,201,30\n",
    shifts: "date,hours\n2027-01-11,22:00-23:50\n",
  }

  expected = """
    Work rounds
      Round 1: close Floor 1
        When: Mon 2027-01-11 22:00 to 23:50
        Refill: Mon 2027-01-11 23:50 to Tue 2027-01-12 00:15
        Water off: 101 to 103 (3 rooms)
        Repair in 103: Riser

    Timetable
      Mon 2027-01-11 22:00 to 23:50: round 1, close Floor 1

    Not planned
      Tap: no free 30 minutes to close Floor 2

    Notices
      Room 101: Your water will be off for repairs on Mon 2027-01-11 22:00 to Tue 2027-01-12 00:15.
      Room 103: Your water will be off for repairs on Mon 2027-01-11 22:00 to Tue 2027-01-12 00:15.

    """
  expect files.schedule() == CommandResult { exit_code: 1, stdout: expected }
}

test "a refill never takes a guest's promised water" with scenarios {
  var files = Files {
    rooms: "room,occupied,needs water\n101,yes,10:50-11:00\n",
    valves: "valve,rooms,stuck,refill\nBath,101,no,20\n",
    repairs: "repair,rooms,minutes\nTap,101,90\n",
    shifts: "date,hours\n2027-01-11,09:00-12:30\n",
  }

  expect files.schedule().stdout.ends_with("on Mon 2027-01-11 09:00 to 10:50.\n")
  files.rooms = "room,occupied,needs water\n101,yes,10:49-11:00\n"
  expect files.schedule().stdout.ends_with("on Mon 2027-01-11 11:00 to 12:50.\n")
  files.rooms = "room,occupied,needs water\n101,yes,10:49-11:00; 12:49-13:00\n"
  expected = """
    Work rounds
      none

    Not planned
      Tap: no free 90 minutes to close Bath
        Water is needed in 101

    """
  expect files.schedule() == CommandResult { exit_code: 1, stdout: expected }
}

test "a bad refill is refused, even on a valve that isn't used" with scenarios {
  files = Files {
    ..six_rooms,
    valves: "valve,rooms,stuck,refill\nFloor 1,101-103,no,1440\nFloor 2,201-203,yes,1441\n",
  }

  expect files.schedule() == refusal(
    "valves: line 3: the refill cell must be a whole number from 0 to 1440, but it's 1441"
  )
}

test "map and plan ignore refills" with scenarios {
  files = Files {
    ..six_rooms,
    valves: "valve,rooms,stuck,refill\nFloor 1,101-103,no,slow\nFloor 2,201-203,no,15\n",
  }

  expected = """
    Work rounds
      Round 1: close Floor 1
        Water off: 101 to 103 (3 rooms)
        Repair in 101: Tap

    Notices
      Room 101: Your water will be off for repairs during round 1.
      Room 103: Your water will be off for repairs during round 1.

    """
  expect files.plan() == CommandResult { stdout: expected }
  expect files.map().exit_code == 0
}

const one_tap = """
  Work rounds
    Round 1: close Floor 1
      When: Mon 2027-01-11 08:00 to 08:30
      Water off: 101 to 103 (3 rooms)
      Repair in 101: Tap

  Timetable
    Mon 2027-01-11 08:00 to 08:30: round 1, close Floor 1

  Notices
    Room 101: Your water will be off for repairs on Mon 2027-01-11 08:00 to 08:30.
    Room 103: Your water will be off for repairs on Mon 2027-01-11 08:00 to 08:30.

  """

test "a mistyped refill heading gets a warning, and the report is the same" with scenarios {
  files = Files {
    ..six_rooms,
    valves: "valve,rooms,stuck,refil mins\nFloor 1,101-103,no,20\nFloor 2,201-203,no,15\n",
  }

  expect files.schedule() == CommandResult {
    stdout: one_tap,
    stderr: "shutoff: warning: valves: there's no column named refill; ignoring \"refil mins\"\n",
  }
}

test "a mistyped needs water heading gets a warning, and the report is the same" with scenarios {
  files = Files {
    ..six_rooms,
    rooms: """
      room,occupied,need water
      101,yes,
      102,no,
      103,yes,
      201,yes,19:00-23:00
      202,yes,
      203,yes,

      """,
  }

  expect files.schedule() == CommandResult {
    stdout: one_tap,
    stderr: "shutoff: warning: rooms: there's no column named needs water; ignoring \"need water\"\n",
  }
}

test "each file's warning is one line, from schedule alone, until the column is added"
    with scenarios {
  var files = Files {
    rooms: "Guest,room,,occupied,\"needs\nwater\"\nAnn,101,,yes,\n",
    valves: "valve,rooms,stuck,needs water\nBath,101,no,\n",
    repairs: "repair,rooms,minutes,notes\nTap,101,30,\n",
    shifts: "date,hours,notes\n2027-01-11,08:00-12:00,\n",
  }

  expected = """
    shutoff: warning: rooms: there's no column named needs water; ignoring "Guest", "needs\\x0awater"
    shutoff: warning: valves: there's no column named refill; ignoring "needs water"

    """
  warned = files.schedule()
  expect warned.exit_code == 0 and warned.stderr == expected
  expect files.map().stderr == ""
  expect files.plan().stderr == ""
  files.rooms = "Guest,room,occupied,Needs Water\nAnn,101,yes,\n"
  files.valves = "valve,rooms,stuck,needs water,refill\nBath,101,no,,\n"
  expect files.schedule() == CommandResult { stdout: warned.stdout }
}

test "a reader that goes away ends the tool with 141" with scenarios {
  sample.on_machine(() => {
    process = start_command("map rooms valves")
    process.close_output()
    expect process.wait_for_exit(1m) == 141
  })
}

test "a map and a plan match the model's" (hotel: model.Hotel) with scenarios {
  set_time_limit(480s)
  model.check(main, hotel)
}

test "a map and a plan match the model's when few tags cross" (hotel: model.Hotel) with scenarios {
  set_time_limit(480s)
  model.check(main, hotel.mostly_sound())
}

test "a schedule matches the model's" (hotel: model.Hotel, week: Week) with scenarios {
  set_time_limit(480s)
  schedule_model.check(main, hotel.mostly_sound(), week)
}
