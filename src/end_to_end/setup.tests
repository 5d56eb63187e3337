// The tests in this folder run the real main, and the real C code, on a simulated machine.
import server/scenarios { CommandResult, run_command }
import ../main

// What each of a hotel's files holds. A command line names them as these fields do.
pub data Files { rooms: Text, valves: Text, repairs: Text = "", shifts: Text = "" }

pub fn Files.on_machine(self, scene: fn()) {
  files = [
    ("rooms", @rooms.bytes),
    ("valves", @valves.bytes),
    ("repairs", @repairs.bytes),
    ("shifts", @shifts.bytes),
  ]
  scenarios.run(main.main, autostart: false, files: files, scene)
}

pub fn Files.run(self, command: Str) -> CommandResult {
  var found = CommandResult {}
  @on_machine(() => { found = run_command(command) })
  found
}

pub fn Files.map(self) -> CommandResult { @run("map rooms valves") }
pub fn Files.plan(self) -> CommandResult { @run("plan rooms valves repairs") }
pub fn Files.schedule(self) -> CommandResult { @run("schedule rooms valves repairs shifts") }

pub fn refusal(message: Str) -> CommandResult {
  CommandResult { exit_code: 2, stderr: "shutoff: {message}\n" }
}

// A sound hotel, for tests that care about only some of its files.
pub const two_floors = Files {
  rooms: "room,occupied\n101,yes\n102,no\n201,yes\n202,yes\n203,no\n",
  valves: """
    valve,rooms,stuck
    Main,101-203,no
    Floor 1,101-102,no
    Floor 2,201-203,no
    Bath 201,201,no

    """,
  repairs: "repair,rooms,minutes\nTap,101,30\n",
  shifts: "date,hours\n2027-01-11,09:00-17:00\n",
}

// Another, with three rooms on each floor and one valve for each.
pub const six_rooms = Files {
  rooms: "room,occupied\n101,yes\n102,no\n103,yes\n201,yes\n202,yes\n203,yes\n",
  valves: "valve,rooms,stuck,refill\nFloor 1,101-103,no,\nFloor 2,201-203,no,\n",
  repairs: "repair,rooms,minutes\nTap,101,30\n",
  shifts: "date,hours\n2027-01-11,08:00-12:00\n",
}
