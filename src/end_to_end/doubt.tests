// Tags and repairs whose rooms are in doubt, and the repairs that can't be planned.
import server/scenarios { CommandResult }
import ./setup { Files }

test "a tag with a missing end isn't trusted, but keeps its rooms" with scenarios {
  files = Files {
    rooms: "room,occupied\n201,y\n202,y\n209,y\n210,y\n218,y\nB-1,y\nB-2,y\nB-3,y\n",
    valves: "valve,rooms,stuck\nFloor 2,201-218,n\n2 West,209-219,n\nBasement,B-1-B-9,n\n",
  }

  expected = """
    Plumbing map
      Floor 2: 201 to 218 (5 rooms)

    Not trusted
      2 West: 209 to 218 (3 rooms)
      Basement: B-1 to B-3 (3 rooms)

    Tag problems
      2 West: "209-219" names 219, which isn't a room
      Basement: "B-1-B-9" names B-9, which isn't a room

    """
  expect files.map() == CommandResult { exit_code: 1, stdout: expected }
}

test "a valve isn't closed if its tag has a missing end, however like a room that is"
    with scenarios {
  files = Files {
    rooms: "room,occupied\n101,y\n201,y\n202,n\n218,y\n301,y\n302,n\n1218,y\n",
    valves: "valve,rooms,stuck\nMain,101-1218,no\n2 West,201-2018,no\n",
    repairs: "repair,rooms\nTap,301\n",
  }

  expected = """
    Work rounds
      Round 1: close Main
        Water off: 101 to 1218 (7 rooms)
        Repair in 301: Tap

    Notices
      Room 101: Your water will be off for repairs during round 1.
      Room 201: Your water will be off for repairs during round 1.
      Room 218: Your water will be off for repairs during round 1.
      Room 301: Your water will be off for repairs during round 1.
      Room 1218: Your water will be off for repairs during round 1.

    Tag problems
      2 West: "201-2018" names 2018, which isn't a room

    """
  expect files.plan() == CommandResult { stdout: expected }
}

test "a tag for a missing room with a dash doesn't cast doubt on other valves" with scenarios {
  files = Files {
    rooms: "room,occupied\n1-1,y\n1-2,y\n2-1,y\n2-2,y\n",
    valves: "valve,rooms,stuck\nMain,1-1-2-2,n\nRiser,1-1;2-1,n\nBath,2-3,n\n",
    repairs: "repair,rooms\nTap,1-1\n",
  }

  expected = """
    Work rounds
      Round 1: close Riser
        Water off: 1-1, 2-1 (2 rooms)
        Repair in 1-1: Tap

    Notices
      Room 1-1: Your water will be off for repairs during round 1.
      Room 2-1: Your water will be off for repairs during round 1.

    Tag problems
      Bath: "2-3" names 2-3, which isn't a room
      Bath: "2-3" covers no rooms

    """
  expect files.plan() == CommandResult { stdout: expected }
}

test "a backwards tag still overlaps the valves that share its rooms" with scenarios {
  files = Files {
    rooms: "room,occupied\n201,yes\n205,no\n209,yes\n210,no\n218,yes\n",
    valves: "valve,rooms,stuck\nMain,201-218,no\nEast,201-210,no\nWest,218-209,no\n",
    repairs: "repair,rooms\nToilet,209\n",
  }

  expected = """
    Work rounds
      Round 1: close Main
        Water off: 201 to 218 (5 rooms)
        Repair in 209: Toilet

    Notices
      Room 201: Your water will be off for repairs during round 1.
      Room 209: Your water will be off for repairs during round 1.
      Room 218: Your water will be off for repairs during round 1.

    Tag problems
      East and West overlap without nesting: both claim 209, 210
      West: "218-209" runs backwards

    """
  expect files.plan() == CommandResult { stdout: expected }
}

test "a repair with a missing end isn't planned" with scenarios {
  files = Files {
    rooms: "room,occupied\n201,yes\n202,no\n203,yes\n209,yes\n",
    valves: "valve,rooms,stuck\nFloor 2,201-209,no\n2 East,201-203,no\n",
    repairs: "repair,rooms\nWall leak,203-205\nTap,202\n",
  }

  expected = """
    Work rounds
      Round 1: close 2 East
        Water off: 201 to 203 (3 rooms)
        Repair in 202: Tap

    Not planned
      Wall leak: its rooms are in doubt
        "203-205" names 205, which isn't a room

    Notices
      Room 201: Your water will be off for repairs during round 1.
      Room 203: Your water will be off for repairs during round 1.

    """
  expect files.plan() == CommandResult { exit_code: 1, stdout: expected }
}

test "a repair isn't planned if padding or a dash leaves its rooms in doubt" with scenarios {
  files = Files {
    rooms: "room,occupied\n2,y\n03,y\n4,y\n5,y\n4-5,y\n",
    valves: "valve,rooms,stuck\nMain,03;2;4;4-5-5,n\n",
    repairs: "repair,rooms\nTap,2-4\nSink,2;4-5\n",
  }

  expected = """
    Work rounds
      none

    Not planned
      Tap: its rooms are in doubt
        "2-4" has inconsistent zero padding, which decides whether it covers 03
      Sink: its rooms are in doubt
        "4-5" can be read in more than one way

    """
  expect files.plan() == CommandResult { exit_code: 1, stdout: expected }
}

test "a repair that can't be planned is listed with the reason, and the rest go ahead"
    with scenarios {
  files = Files {
    rooms: "room,occupied\n3A,yes\n101,yes\n104,yes\n202,yes\n218,yes\n",
    valves: "valve,rooms,stuck\nMain,3A-218,yes\nBath,101,no\n",
    repairs: "repair,rooms\nTap,202\nSink,100-101\nPipe,104-101\nShower,101\n",
  }

  expected = """
    Work rounds
      Round 1: close Bath
        Water off: 101 (1 room)
        Repair in 101: Shower

    Not planned
      Tap: no working, trusted valve shuts off 202
      Sink: its rooms are in doubt
        "100-101" names 100, which isn't a room
      Pipe: its rooms are in doubt
        "104-101" runs backwards

    Notices
      Room 101: Your water will be off for repairs during round 1.

    """
  expect files.plan() == CommandResult { exit_code: 1, stdout: expected }
}

test "a map lists the tags that padding or a dash leaves in doubt" with scenarios {
  files = Files {
    rooms: "room,occupied\n2,yes\n03,yes\n4,yes\n5,no\n4-5,yes\n6,yes\n",
    valves: """
      valve,rooms,stuck
      Main,03; 2; 4; 4-5-6,no
      Suite,4-5,no
      Front,2-4,no
      Bath,06,no

      """,
  }

  expected = """
    Plumbing map
      Main: 03, 2, 4, 4-5, 5, 6 (6 rooms)

    Not trusted
      Front: 2, 4 (2 rooms)
      Suite: no rooms
      Bath: no rooms

    Tag problems
      Suite: "4-5" can be read in more than one way
      Front: "2-4" has inconsistent zero padding, which decides whether it covers 03
      Bath: "06" names 06, which isn't a room
      Bath: "06" covers no rooms
      Bath: "06" has inconsistent zero padding: 06 and 6

    """
  expect files.map() == CommandResult { exit_code: 1, stdout: expected }
}

test "a range of dashed names may use any dash, and a missing one covers nothing" with scenarios {
  files = Files {
    rooms: "room,occupied\n3-1,yes\n2-10,no\n2-2,yes\n2-1,yes\n",
    valves: """
      valve,rooms,stuck
      Main,2-1–3-1,no
      Floor 2,2-1 — 2-10,no
      Bath,2-2,no
      Old bath,2-3,no

      """,
    repairs: "repair,rooms\nTap,2-2\nCeiling leak,2-10; 3-1\nWall leak,2-1-2-2\n",
  }

  expected = """
    Work rounds
      Round 1: close Floor 2
        Water off: 2-1 to 2-10 (3 rooms)
        Repair in 2-1, 2-2: Wall leak
      Round 2: close Main
        Water off: 2-1 to 3-1 (4 rooms)
        Repair in 2-10, 3-1: Ceiling leak
      Round 3: close Bath
        Water off: 2-2 (1 room)
        Repair in 2-2: Tap

    Notices
      Room 2-1: Your water will be off for repairs during rounds 1 and 2.
      Room 2-2: Your water will be off for repairs during rounds 1, 2 and 3.
      Room 3-1: Your water will be off for repairs during round 2.

    Tag problems
      Old bath: "2-3" names 2-3, which isn't a room
      Old bath: "2-3" covers no rooms

    """
  expect files.plan() == CommandResult { stdout: expected }
}
