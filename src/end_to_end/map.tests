// The map, its lists of rooms, and the rooms that no tag covers.
import server/scenarios { CommandResult }
import ./setup { Files }

test "a map with no problems exits with 0, and shows a room that's unlike its neighbors"
    with scenarios {
  var files = Files {
    rooms: "room,occupied\n1,y\n2,y\n3,y\n3A,y\n4,y\n6,y\n",
    valves: "valve,rooms,stuck\nb,6,n\na,1-4,n\n",
  }

  expect files.map()
    == CommandResult { stdout: "Plumbing map\n  a: 1 to 3, 3A, 4 (5 rooms)\n  b: 6 (1 room)\n" }
  files.rooms = "room,occupied\n"
  files.valves = "valve,rooms,stuck\n"
  expect files.map() == CommandResult { stdout: "Plumbing map\n  none\n" }
}

test "a shortened list breaks where the zero padding changes" with scenarios {
  files = Files {
    rooms: "room,occupied\n01,y\n2,y\n03,y\nB08,y\nB09,y\nB10,y\nB11,y\nB12,y\n",
    valves: "valve,rooms,stuck\nFront,01;2;03,no\nBack,B08-B12,no\n",
  }

  expected = """
    Plumbing map
      Front: 01, 03, 2 (3 rooms)
      Back: B08 to B12 (5 rooms)

    """
  expect files.map() == CommandResult { stdout: expected }
}

test "a room that no tag covers is a problem for the map" with scenarios {
  files = Files {
    rooms: "room,occupied\n201,yes\n202,yes\n2O3,yes\n204,yes\n",
    valves: "valve,rooms,stuck\n2 West,201-204,no\n",
  }

  expected = """
    Plumbing map
      2 West: 201 to 204 (3 rooms)

    Tag problems
      No tag covers 2O3

    """
  expect files.map() == CommandResult { exit_code: 1, stdout: expected }
}

test "a plan lists the rooms that no tag covers, even vacant ones, and still exits with 0"
    with scenarios {
  files = Files {
    rooms: "room,occupied\n201,yes\n202,yes\n2O3,yes\n204,yes\n204A,no\n",
    valves: "valve,rooms,stuck\n2 West,201-204,no\n",
    repairs: "repair,rooms\nTap,202\n",
  }

  expected = """
    Work rounds
      Round 1: close 2 West
        Water off: 201 to 204 (3 rooms)
        Repair in 202: Tap

    Notices
      Room 201: Your water will be off for repairs during round 1.
      Room 202: Your water will be off for repairs during round 1.
      Room 204: Your water will be off for repairs during round 1.

    Tag problems
      No tag covers 2O3, 204A

    """
  expect files.plan() == CommandResult { stdout: expected }
}

test "a stuck or untrusted valve's rooms count as covered" with scenarios {
  files = Files {
    rooms: "room,occupied\n101,y\n102,y\n103,y\n201,y\n202,y\n218,y\n301,y\n302,y\n",
    valves: """
      valve,rooms,stuck
      Floor 1,103-101,n
      1 East,101-102,n
      Floor 2,201-18,n
      Floor 3,301-302,y

      """,
  }

  expected = """
    Plumbing map
      1 East: 101, 102 (2 rooms)
      Floor 3 (stuck): 301, 302 (2 rooms)

    Not trusted
      Floor 1: 101 to 103 (3 rooms)
      Floor 2: no rooms

    Tag problems
      Floor 1: "103-101" runs backwards
      Floor 2: "201-18" names 18, which isn't a room
      Floor 2: "201-18" runs backwards
      No tag covers 201 to 218

    """
  expect files.map() == CommandResult { exit_code: 1, stdout: expected }
}

test "the first of two equal valves feeds the rest, and an overlap lists all that is shared"
    with scenarios {
  files = Files {
    rooms: """
      room,occupied
      101,yes
      102,yes
      103,yes
      103A,yes
      104,yes
      105,yes
      106,yes
      107,yes
      108,yes

      """,
    valves: """
      valve,rooms,stuck
      Main,101-108,yes
      Street,101-108,no
      East,101-104; 107,no
      West,102-105; 107-108,no
      Bath 106,106,no

      """,
  }

  expected = """
    Plumbing map
      Main (stuck): 101 to 103, 103A, 104 to 108 (9 rooms)
        Bath 106: 106 (1 room)
      Street: 101 to 103, 103A, 104 to 108 (9 rooms)

    Not trusted
      East: 101 to 103, 103A, 104, 107 (6 rooms)
      West: 102, 103, 103A, 104, 105, 107, 108 (7 rooms)

    Tag problems
      East and West overlap without nesting: both claim 102, 103, 103A, 104, 107

    """
  expect files.map() == CommandResult { exit_code: 1, stdout: expected }
}
