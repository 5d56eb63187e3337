// Zero padding that is flagged, but leaves no doubt.
import server/scenarios { CommandResult }
import ./setup { Files }

test "uneven padding inside a range is a problem, though the valve is still trusted"
    with scenarios {
  files = Files {
    rooms: "room,occupied\n01,y\n02,y\n3,y\n04,y\n12,y\n",
    valves: "valve,rooms,stuck\nMain,01-12,n\n",
  }

  expected = """
    Plumbing map
      Main: 01 to 04, 3, 12 (5 rooms)

    Tag problems
      Main: "01-12" has inconsistent zero padding: 01 and 3

    """
  expect files.map() == CommandResult { exit_code: 1, stdout: expected }
}

test "a round repeats the flags of a tag and a repair that aren't in doubt" with scenarios {
  files = Files {
    rooms: "room,occupied\n01,y\n2,n\n",
    valves: "valve,rooms,stuck\nWing,01-2,n\n",
    repairs: "repair,rooms\nLeak,01-2\n",
  }

  expected = """
    Work rounds
      Round 1: close Wing
        Water off: 01, 2 (2 rooms)
        Check the tag: "01-2" has inconsistent zero padding: 01 and 2
        Repair in 01, 2: Leak
          Check the rooms: "01-2" has inconsistent zero padding: 01 and 2

    Notices
      Room 01: Your water will be off for repairs during round 1.

    Tag problems
      Wing: "01-2" has inconsistent zero padding: 01 and 2

    """
  expect files.plan() == CommandResult { stdout: expected }
}

test "a round names the rooms that only zero padding keeps from a notice" with scenarios {
  files = Files {
    rooms: "room,occupied\n01,y\n3A,y\n3B,y\n09,n\n",
    valves: "valve,rooms,stuck\nWing,01-09,n\n",
    repairs: "repair,rooms\nTap,01\n",
  }

  expected = """
    Work rounds
      Round 1: close Wing
        Water off: 01, 09 (2 rooms)
        Check the tag: "01-09" leaves out 3A, 3B only because of zero padding
        Repair in 01: Tap

    Notices
      Room 01: Your water will be off for repairs during round 1.

    Tag problems
      Wing: "01-09" leaves out 3A, 3B only because of zero padding
      No tag covers 3A, 3B

    """
  expect files.plan() == CommandResult { stdout: expected }
  expect files.map().exit_code == 1
}

test "rooms that padding leaves out are named for a repair too, though another tag covers them"
    with scenarios {
  files = Files {
    rooms: "room,occupied\n01,yes\n3A,yes\n3B,no\n09,yes\n",
    valves: "valve,rooms,stuck\nMain,01; 09; 3A-3B,no\nWing,01-09,no\n",
    repairs: "repair,rooms\nTap,01\nLeak,01-09\n",
  }

  expected = """
    Work rounds
      Round 1: close Wing
        Water off: 01, 09 (2 rooms)
        Check the tag: "01-09" leaves out 3A, 3B only because of zero padding
        Repair in 01: Tap
        Repair in 01, 09: Leak
          Check the rooms: "01-09" leaves out 3A, 3B only because of zero padding

    Notices
      Room 01: Your water will be off for repairs during round 1.
      Room 09: Your water will be off for repairs during round 1.

    Tag problems
      Wing: "01-09" leaves out 3A, 3B only because of zero padding

    """
  expect files.plan() == CommandResult { stdout: expected }
}
