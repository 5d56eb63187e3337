// These tests run the real main, and the real C code, on a simulated machine.
import server/scenarios { CommandResult, run_command, start_command, write_file }
import ./model

const sample_rooms: [u8] = embed "../sample/rooms.csv"
const sample_valves: [u8] = embed "../sample/valves.csv"
const sample_repairs: [u8] = embed "../sample/repairs.csv"

fn with_sample(scene: fn()) {
  files = [("rooms", sample_rooms), ("valves", sample_valves), ("repairs", sample_repairs)]
  scenarios.run(main, autostart: false, files: files, scene)
}

const sample_problems = """
  Tag problems
    1 East and 1 West overlap without nesting: both claim 103
    2 West: "209-219" names 219, which isn't a room
    Annex bath: "03C" names 03C, which isn't a room
    Annex bath: "03C" covers no rooms
    Annex bath: "03C" has inconsistent zero padding: 03C and 3C
  """

test "the sample's map" with scenarios {
  with_sample(() => {
    expected = """
      Plumbing map
        Main: 3A to 3F, 101 to 218 (14 rooms)
          Annex: 3A to 3F (4 rooms)
          Floor 1: 101 to 104 (4 rooms)
          Floor 2: 201 to 218 (6 rooms)
            2 East (stuck): 201 to 203 (3 rooms)

      Not trusted
        1 East: 101 to 103 (3 rooms)
        1 West: 103, 104 (2 rooms)
        2 West: 209 to 218 (3 rooms)
        Annex bath: no rooms

      {sample_problems}

      """
    expect run_command("map rooms valves") == CommandResult { exit_code: 1, stdout: expected }
  })
}

test "a map with no problems exits with 0, and shows a room that's unlike its neighbors"
    with scenarios {
  with_sample(() => {
    write_file("rooms", "room,occupied\n1,y\n2,y\n3,y\n3A,y\n4,y\n6,y\n")
    write_file("valves", "valve,rooms,stuck\nb,6,n\na,1-4,n\n")
    expect run_command("map rooms valves")
      == CommandResult { stdout: "Plumbing map\n  a: 1 to 3, 3A, 4 (5 rooms)\n  b: 6 (1 room)\n" }
    write_file("rooms", "room,occupied\n")
    write_file("valves", "valve,rooms,stuck\n")
    expect run_command("map rooms valves") == CommandResult { stdout: "Plumbing map\n  none\n" }
  })
}

test "uneven padding inside a range is a problem, though the valve is still trusted"
    with scenarios {
  with_sample(() => {
    write_file("rooms", "room,occupied\n01,y\n02,y\n3,y\n04,y\n12,y\n")
    write_file("valves", "valve,rooms,stuck\nMain,01-12,n\n")
    expected = """
      Plumbing map
        Main: 01 to 04, 3, 12 (5 rooms)

      Tag problems
        Main: "01-12" has inconsistent zero padding: 01 and 3

      """
    expect run_command("map rooms valves") == CommandResult { exit_code: 1, stdout: expected }
  })
}

test "the sample's plan" with scenarios {
  with_sample(() => {
    expected = """
      Work rounds
        Round 1: close Annex
          Water off: 3A to 3F (4 rooms)
          Repair in 3C: Dripping tap
        Round 2: close Floor 1
          Water off: 101 to 104 (4 rooms)
          Repair in 103: Kitchen sink
        Round 3: close Floor 2
          Water off: 201 to 218 (6 rooms)
          Repair in 210: Running toilet
          Repair in 202: Shower mixer
          Repair in 203, 209: Leak in the party wall

      Notices
        Room 3A: Your water will be off for repairs during round 1.
        Room 3C: Your water will be off for repairs during round 1.
        Room 3F: Your water will be off for repairs during round 1.
        Room 101: Your water will be off for repairs during round 2.
        Room 103: Your water will be off for repairs during round 2.
        Room 104: Your water will be off for repairs during round 2.
        Room 201: Your water will be off for repairs during round 3.
        Room 202: Your water will be off for repairs during round 3.
        Room 209: Your water will be off for repairs during round 3.
        Room 218: Your water will be off for repairs during round 3.

      {sample_problems}

      """
    expect run_command("plan rooms valves repairs") == CommandResult { stdout: expected }
  })
}

test "a repair that can't be planned is listed with the reason, and the rest go ahead"
    with scenarios {
  with_sample(() => {
    write_file("valves", "valve,rooms,stuck\nMain,3A-218,yes\nBath,101,no\n")
    write_file("repairs", "repair,rooms\nTap,202\nSink,100-101\nPipe,104-101\nShower,101\n")
    expected = """
      Work rounds
        Round 1: close Bath
          Water off: 101 (1 room)
          Repair in 101: Shower

      Not planned
        Tap: no working, trusted valve shuts off 202
        Sink: its rooms are in doubt
          "100-101" names 100, which isn't a room
        Pipe: its rooms are in doubt
          "104-101" runs backwards

      Notices
        Room 101: Your water will be off for repairs during round 1.

      """
    expect run_command("plan rooms valves repairs")
      == CommandResult { exit_code: 1, stdout: expected }
  })
}

test "a repair isn't planned if padding or a dash leaves its rooms in doubt" with scenarios {
  with_sample(() => {
    write_file("rooms", "room,occupied\n2,y\n03,y\n4,y\n5,y\n4-5,y\n")
    write_file("valves", "valve,rooms,stuck\nMain,03;2;4;4-5-5,n\n")
    write_file("repairs", "repair,rooms\nTap,2-4\nSink,2;4-5\n")
    expected = """
      Work rounds
        none

      Not planned
        Tap: its rooms are in doubt
          "2-4" has inconsistent zero padding, which decides whether it covers 03
        Sink: its rooms are in doubt
          "4-5" can be read in more than one way

      """
    expect run_command("plan rooms valves repairs")
      == CommandResult { exit_code: 1, stdout: expected }
  })
}

test "a tag for a missing room with a dash doesn't cast doubt on other valves" with scenarios {
  with_sample(() => {
    write_file("rooms", "room,occupied\n1-1,y\n1-2,y\n2-1,y\n2-2,y\n")
    write_file("valves", "valve,rooms,stuck\nMain,1-1-2-2,n\nRiser,1-1;2-1,n\nBath,2-3,n\n")
    write_file("repairs", "repair,rooms\nTap,1-1\n")
    expected = """
      Work rounds
        Round 1: close Riser
          Water off: 1-1, 2-1 (2 rooms)
          Repair in 1-1: Tap

      Notices
        Room 1-1: Your water will be off for repairs during round 1.
        Room 2-1: Your water will be off for repairs during round 1.

      Tag problems
        Bath: "2-3" names 2-3, which isn't a room
        Bath: "2-3" covers no rooms

      """
    expect run_command("plan rooms valves repairs") == CommandResult { stdout: expected }
  })
}

test "a round names the rooms that only zero padding keeps from a notice" with scenarios {
  with_sample(() => {
    write_file("rooms", "room,occupied\n01,y\n3A,y\n3B,y\n09,n\n")
    write_file("valves", "valve,rooms,stuck\nWing,01-09,n\n")
    write_file("repairs", "repair,rooms\nTap,01\n")
    expected = """
      Work rounds
        Round 1: close Wing
          Water off: 01, 09 (2 rooms)
          Check the tag: "01-09" leaves out 3A, 3B only because of zero padding
          Repair in 01: Tap

      Notices
        Room 01: Your water will be off for repairs during round 1.

      Tag problems
        Wing: "01-09" leaves out 3A, 3B only because of zero padding
        No tag covers 3A, 3B

      """
    expect run_command("plan rooms valves repairs") == CommandResult { stdout: expected }
    expect run_command("map rooms valves").exit_code == 1
  })
}

test "a round repeats the flags of a tag and a repair that aren't in doubt" with scenarios {
  with_sample(() => {
    write_file("rooms", "room,occupied\n01,y\n2,n\n")
    write_file("valves", "valve,rooms,stuck\nWing,01-2,n\n")
    write_file("repairs", "repair,rooms\nLeak,01-2\n")
    expected = """
      Work rounds
        Round 1: close Wing
          Water off: 01, 2 (2 rooms)
          Check the tag: "01-2" has inconsistent zero padding: 01 and 2
          Repair in 01, 2: Leak
            Check the rooms: "01-2" has inconsistent zero padding: 01 and 2

      Notices
        Room 01: Your water will be off for repairs during round 1.

      Tag problems
        Wing: "01-2" has inconsistent zero padding: 01 and 2

      """
    expect run_command("plan rooms valves repairs") == CommandResult { stdout: expected }
  })
}

test "a valve isn't closed if its tag has a missing end, however like a room that is"
    with scenarios {
  with_sample(() => {
    write_file("rooms", "room,occupied\n101,y\n201,y\n202,n\n218,y\n301,y\n302,n\n1218,y\n")
    write_file("valves", "valve,rooms,stuck\nMain,101-1218,no\n2 West,201-2018,no\n")
    write_file("repairs", "repair,rooms\nTap,301\n")
    expected = """
      Work rounds
        Round 1: close Main
          Water off: 101 to 1218 (7 rooms)
          Repair in 301: Tap

      Notices
        Room 101: Your water will be off for repairs during round 1.
        Room 201: Your water will be off for repairs during round 1.
        Room 218: Your water will be off for repairs during round 1.
        Room 301: Your water will be off for repairs during round 1.
        Room 1218: Your water will be off for repairs during round 1.

      Tag problems
        2 West: "201-2018" names 2018, which isn't a room

      """
    expect run_command("plan rooms valves repairs") == CommandResult { stdout: expected }
  })
}

test "a tag with a missing end isn't trusted, but keeps its rooms" with scenarios {
  with_sample(() => {
    write_file("rooms", "room,occupied\n201,y\n202,y\n209,y\n210,y\n218,y\nB-1,y\nB-2,y\nB-3,y\n")
    write_file(
      "valves",
      "valve,rooms,stuck\nFloor 2,201-218,n\n2 West,209-219,n\nBasement,B-1-B-9,n\n",
    )
    expected = """
      Plumbing map
        Floor 2: 201 to 218 (5 rooms)

      Not trusted
        2 West: 209 to 218 (3 rooms)
        Basement: B-1 to B-3 (3 rooms)

      Tag problems
        2 West: "209-219" names 219, which isn't a room
        Basement: "B-1-B-9" names B-9, which isn't a room

      """
    expect run_command("map rooms valves") == CommandResult { exit_code: 1, stdout: expected }
  })
}

test "a repair with a missing end isn't planned" with scenarios {
  with_sample(() => {
    write_file("rooms", "room,occupied\n201,yes\n202,no\n203,yes\n209,yes\n")
    write_file("valves", "valve,rooms,stuck\nFloor 2,201-209,no\n2 East,201-203,no\n")
    write_file("repairs", "repair,rooms\nWall leak,203-205\nTap,202\n")
    expected = """
      Work rounds
        Round 1: close 2 East
          Water off: 201 to 203 (3 rooms)
          Repair in 202: Tap

      Not planned
        Wall leak: its rooms are in doubt
          "203-205" names 205, which isn't a room

      Notices
        Room 201: Your water will be off for repairs during round 1.
        Room 203: Your water will be off for repairs during round 1.

      """
    expect run_command("plan rooms valves repairs")
      == CommandResult { exit_code: 1, stdout: expected }
  })
}

test "a backwards tag still overlaps the valves that share its rooms" with scenarios {
  with_sample(() => {
    write_file("rooms", "room,occupied\n201,yes\n205,no\n209,yes\n210,no\n218,yes\n")
    write_file("valves", "valve,rooms,stuck\nMain,201-218,no\nEast,201-210,no\nWest,218-209,no\n")
    write_file("repairs", "repair,rooms\nToilet,209\n")
    expected = """
      Work rounds
        Round 1: close Main
          Water off: 201 to 218 (5 rooms)
          Repair in 209: Toilet

      Notices
        Room 201: Your water will be off for repairs during round 1.
        Room 209: Your water will be off for repairs during round 1.
        Room 218: Your water will be off for repairs during round 1.

      Tag problems
        East and West overlap without nesting: both claim 209, 210
        West: "218-209" runs backwards

      """
    expect run_command("plan rooms valves repairs") == CommandResult { stdout: expected }
  })
}

test "a room that no tag covers is a problem for the map" with scenarios {
  with_sample(() => {
    write_file("rooms", "room,occupied\n201,yes\n202,yes\n2O3,yes\n204,yes\n")
    write_file("valves", "valve,rooms,stuck\n2 West,201-204,no\n")
    expected = """
      Plumbing map
        2 West: 201 to 204 (3 rooms)

      Tag problems
        No tag covers 2O3

      """
    expect run_command("map rooms valves") == CommandResult { exit_code: 1, stdout: expected }
  })
}

test "a plan lists the rooms that no tag covers, even vacant ones, and still exits with 0"
    with scenarios {
  with_sample(() => {
    write_file("rooms", "room,occupied\n201,yes\n202,yes\n2O3,yes\n204,yes\n204A,no\n")
    write_file("valves", "valve,rooms,stuck\n2 West,201-204,no\n")
    write_file("repairs", "repair,rooms\nTap,202\n")
    expected = """
      Work rounds
        Round 1: close 2 West
          Water off: 201 to 204 (3 rooms)
          Repair in 202: Tap

      Notices
        Room 201: Your water will be off for repairs during round 1.
        Room 202: Your water will be off for repairs during round 1.
        Room 204: Your water will be off for repairs during round 1.

      Tag problems
        No tag covers 2O3, 204A

      """
    expect run_command("plan rooms valves repairs") == CommandResult { stdout: expected }
  })
}

test "a stuck or untrusted valve's rooms count as covered" with scenarios {
  with_sample(() => {
    write_file("rooms", "room,occupied\n101,y\n102,y\n103,y\n201,y\n202,y\n218,y\n301,y\n302,y\n")
    write_file(
      "valves",
      "valve,rooms,stuck\nFloor 1,103-101,n\n1 East,101-102,n\nFloor 2,201-18,n\nFloor 3,301-302,y\n",
    )
    expected = """
      Plumbing map
        1 East: 101, 102 (2 rooms)
        Floor 3 (stuck): 301, 302 (2 rooms)

      Not trusted
        Floor 1: 101 to 103 (3 rooms)
        Floor 2: no rooms

      Tag problems
        Floor 1: "103-101" runs backwards
        Floor 2: "201-18" names 18, which isn't a room
        Floor 2: "201-18" runs backwards
        No tag covers 201 to 218

      """
    expect run_command("map rooms valves") == CommandResult { exit_code: 1, stdout: expected }
  })
}

test "a shortened list breaks where the zero padding changes" with scenarios {
  with_sample(() => {
    write_file("rooms", "room,occupied\n01,y\n2,y\n03,y\nB08,y\nB09,y\nB10,y\nB11,y\nB12,y\n")
    write_file("valves", "valve,rooms,stuck\nFront,01;2;03,no\nBack,B08-B12,no\n")
    expected = """
      Plumbing map
        Front: 01, 03, 2 (3 rooms)
        Back: B08 to B12 (5 rooms)

      """
    expect run_command("map rooms valves") == CommandResult { stdout: expected }
  })
}

fn refusal(message: Str) -> CommandResult {
  CommandResult { exit_code: 2, stderr: "shutoff: {message}\n" }
}

test "bad input is refused before anything is printed" with scenarios {
  with_sample(() => {
    expect run_command("map rooms x") == refusal("x: no such file or folder")
    expect run_command("map valves rooms")
      == refusal("valves: line 1: there's no column named room")
    write_file("valves", "valve,rooms,stuck\na,101,no\nb,102,\n")
    expect run_command("map rooms valves") == refusal("valves: line 3: the stuck cell is blank")
    write_file("valves", sample_valves)
    write_file("repairs", "repair,rooms\nTap,\n")
    expect run_command("plan rooms valves repairs")
      == refusal("repairs: line 2: the rooms cell is blank")
    expect run_command("map rooms").exit_code == 2
  })
}

test "a reader that goes away ends the tool with 141" with scenarios {
  with_sample(() => {
    process = start_command("map rooms valves")
    process.close_output()
    expect process.wait_for_exit(1m) == 141
  })
}

test "a map and a plan match the model's" (hotel: model.Hotel) with scenarios {
  set_time_limit(480s)
  model.check(main, hotel)
}

test "a map and a plan match the model's when few tags cross" (hotel: model.Hotel) with scenarios {
  set_time_limit(480s)
  model.check(main, hotel.mostly_sound())
}
