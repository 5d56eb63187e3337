// shutoff map ROOMS VALVES
// shutoff plan ROOMS VALVES REPAIRS
// shutoff schedule ROOMS VALVES REPAIRS SHIFTS
//
// Reads the hotel's files, and prints a report. README.md describes the files and the exit codes.
import cli
import io
import system
import ./corridor { Corridor }
import ./input
import ./plumbing { Plumbing }
import ./report
import ./rounds
import ./sheet
import ./timetable { Timing }

// Works out which water valves to close, and which guests to tell.
type Command =
  | map(rooms: cli.File, valves: cli.File)  // show which valves feed which, and check their tags
  | plan(rooms: cli.File, valves: cli.File, repairs: cli.File)  // print work rounds and notices
  // print work rounds and notices, with days and times
  | schedule(rooms: cli.File, valves: cli.File, repairs: cli.File, shifts: cli.File)

Command is cli.Cli

type Failure = bad_input(Text) | lost_output(Text)

fn load<T: Owned>(file: cli.File, read: fn(Str) -> T fails sheet.BadLine) -> T {
  text = io.read_text(file.path()) catch e { fail Failure.bad_input("{e.unquoted()}") }
  read(text) catch e { fail Failure.bad_input("{file}: line {e.line}: {e.problem}") }
}

fn load_hotel(rooms: cli.File, valves: cli.File) -> (Corridor, Plumbing) {
  corridor = load(rooms, text => input.read_rooms(text))
  plumbing = load(valves, text => input.read_valves(text, corridor))
  (corridor, plumbing)
}

fn print(text: Str) {
  io.with_stdout(add => add(text)) catch e {
    fail Failure.lost_output("the output is incomplete: {e.text()}")
  }
}

// Returns whether all is well.
fn run(command: Command) -> Bool {
  match command {
    :map(rooms, valves) => {
      (corridor, plumbing) = load_hotel(rooms, valves)
      print(report.map(corridor, plumbing))
      not plumbing.has_problems(corridor)
    }
    :plan(rooms, valves, repairs_file) => {
      (corridor, plumbing) = load_hotel(rooms, valves)
      repairs = load(repairs_file, text => input.read_repairs(text, corridor))
      schedule = rounds.schedule(plumbing, repairs)
      print(report.plan(corridor, plumbing, repairs, schedule))
      schedule.unplanned.is_empty()
    }
    :schedule(rooms, valves, repairs, shifts) => run_schedule(rooms, valves, repairs, shifts)
  }
}

fn run_schedule(
  rooms: cli.File,
  valves: cli.File,
  repairs_file: cli.File,
  shifts: cli.File,
) -> Bool {
  (corridor, promised) = load(rooms, text => {
    listed = input.read_rooms(text)
    by_room = input.read_promises(text, listed)
    warn_if_mistyped(rooms, text, input.room_columns, input.promise_column)
    (listed, by_room)
  })

  (plumbing, refills) = load(valves, text => {
    found = (input.read_valves(text, corridor), input.read_refills(text))
    warn_if_mistyped(valves, text, input.valve_columns, input.refill_column)
    found
  })

  (repairs, minutes) =
    load(repairs_file, text => (input.read_repairs(text, corridor), input.read_minutes(text)))
  timing = Timing { promised, minutes, refills, shifts: load(shifts, input.read_shifts) }

  plan = rounds.schedule(plumbing, repairs)
  timed = timetable.for_rounds(corridor.rooms, plumbing, plan.rounds, timing)
  print(report.timed_plan(corridor, plumbing, repairs, plan.unplanned, timed))
  plan.unplanned.is_empty() and timed.missed.is_empty()
}

fn warn_if_mistyped(file: cli.File, text: Str, columns: [Str], optional: Str) {
  strays = sheet.stray_headings(text, columns, optional)
  if strays.is_empty() { return }
  quoted = strays.map(heading => "\"{heading}\"").join(", ")
  message = "{file}: there's no column named {optional}; ignoring {quoted}"
  Log.line("shutoff: warning: {system.unquoted_line(message)}")
}

fn main() -> u8 {
  command = cli.read<Command>("shutoff") catch e { return cli.report(e) }
  is_well = run(command) catch failure {
    return match failure {
      :bad_input(message) => io.report(2, "shutoff: {system.unquoted_line(message)}")
      :lost_output(message) => io.report(3, "shutoff: {system.unquoted_line(message)}")
    }
  }

  if is_well { 0 } else { 1 }
}
