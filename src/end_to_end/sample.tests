// The hotel in sample/, whose tags have mistakes on purpose.
import server/scenarios { CommandResult }
import ./setup { Files }

const sample_rooms: Str = embed "../../sample/rooms.csv"
const sample_valves: Str = embed "../../sample/valves.csv"
const sample_repairs: Str = embed "../../sample/repairs.csv"
const sample_shifts: Str = embed "../../sample/shifts.csv"

const sample = Files {
  rooms: sample_rooms,
  valves: sample_valves,
  repairs: sample_repairs,
  shifts: sample_shifts,
}

const sample_problems = """
  Tag problems
    1 East and 1 West overlap without nesting: both claim 103
    2 West: "209-219" names 219, which isn't a room
    Annex bath: "03C" names 03C, which isn't a room
    Annex bath: "03C" covers no rooms
    Annex bath: "03C" has inconsistent zero padding: 03C and 3C
  """

test "the sample's map" with scenarios {
  expected = """
    Plumbing map
      Main: 3A to 3F, 101 to 218 (14 rooms)
        Annex: 3A to 3F (4 rooms)
        Floor 1: 101 to 104 (4 rooms)
        Floor 2: 201 to 218 (6 rooms)
          2 East (stuck): 201 to 203 (3 rooms)

    Not trusted
      1 East: 101 to 103 (3 rooms)
      1 West: 103, 104 (2 rooms)
      2 West: 209 to 218 (3 rooms)
      Annex bath: no rooms

    {sample_problems}

    """
  expect sample.map() == CommandResult { exit_code: 1, stdout: expected }
}

test "the sample's plan" with scenarios {
  expected = """
    Work rounds
      Round 1: close Annex
        Water off: 3A to 3F (4 rooms)
        Repair in 3C: Dripping tap
      Round 2: close Floor 1
        Water off: 101 to 104 (4 rooms)
        Repair in 103: Kitchen sink
      Round 3: close Floor 2
        Water off: 201 to 218 (6 rooms)
        Repair in 210: Running toilet
        Repair in 202: Shower mixer
        Repair in 203, 209: Leak in the party wall

    Notices
      Room 3A: Your water will be off for repairs during round 1.
      Room 3C: Your water will be off for repairs during round 1.
      Room 3F: Your water will be off for repairs during round 1.
      Room 101: Your water will be off for repairs during round 2.
      Room 103: Your water will be off for repairs during round 2.
      Room 104: Your water will be off for repairs during round 2.
      Room 201: Your water will be off for repairs during round 3.
      Room 202: Your water will be off for repairs during round 3.
      Room 209: Your water will be off for repairs during round 3.
      Room 218: Your water will be off for repairs during round 3.

    {sample_problems}

    """
  expect sample.plan() == CommandResult { stdout: expected }
}

test "the sample's longest round waits for a guest's promised water" with scenarios {
  expected = """
    Timetable
      Mon 2027-01-11 08:00 to 08:45: round 2, close Floor 1
      Mon 2027-01-11 08:45 to 09:05: round 1, close Annex
      Mon 2027-01-11 13:00 to 16:30: round 3, close Floor 2

    Notices
    """
  found = sample.schedule()
  expect found.exit_code == 0 and found.stdout.contains(expected)
}

test "the sample's second floor takes 20 minutes to refill" with scenarios {
  found = sample.schedule()
  expect found.stderr == "" and found.stdout.count("Refill:") == 1
  expect found.stdout.contains("Refill: Mon 2027-01-11 16:30 to 16:50\n")
  expect found.stdout.contains(
    "Room 209: Your water will be off for repairs on Mon 2027-01-11 13:00 to 16:50.\n"
  )
}
