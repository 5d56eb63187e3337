// shutoff map ROOMS VALVES
// shutoff plan ROOMS VALVES REPAIRS
// shutoff schedule ROOMS VALVES REPAIRS SHIFTS
//
// Reads the hotel's files, and prints a report. README.md describes the files and the exit codes.
import cli
import io
import system
import ./corridor { Corridor }
import ./input { Scope }
import ./plumbing { Plumbing }
import ./report
import ./rounds
import ./sheet { BadLine, Sheet }
import ./timetable

// Works out which water valves to close, and which guests to tell.
type Command =
  | map(rooms: cli.File, valves: cli.File)  // show which valves feed which, and check their tags
  | plan(rooms: cli.File, valves: cli.File, repairs: cli.File)  // print work rounds and notices
  // print work rounds and notices, with days and times
  | schedule(rooms: cli.File, valves: cli.File, repairs: cli.File, shifts: cli.File)

Command is cli.Cli

type Failure = bad_input(Text) | lost_output(Text)

// Prints the file's warnings once it has been accepted.
fn load<T: Owned>(file: cli.File, read: fn(edit Sheet) -> T fails BadLine) -> T {
  text = io.read_text(file.path()) catch e { fail Failure.bad_input("{e.unquoted()}") }
  {
    var sheet = Sheet.open(text)
    contents = read(edit sheet)
    for warning in sheet.warnings() {
      Log.line("shutoff: warning: {system.unquoted_line("{file}: {warning}")}")
    }

    contents
  } catch e {
    fail Failure.bad_input("{file}: line {e.line}: {e.problem}")
  }
}

fn load_hotel(rooms: cli.File, valves: cli.File, scope: Scope) -> (Corridor, Plumbing) {
  corridor = load(rooms, (edit sheet) => input.read_rooms(edit sheet, scope))
  plumbing = load(valves, (edit sheet) => input.read_valves(edit sheet, corridor, scope))
  (corridor, plumbing)
}

fn print(text: Str) {
  io.with_stdout(add => add(text)) catch e {
    fail Failure.lost_output("the output is incomplete: {e.text()}")
  }
}

// Returns whether all is well.
fn run(command: Command) -> Bool {
  match command {
    :map(rooms, valves) => {
      (corridor, plumbing) = load_hotel(rooms, valves, :without_times)
      print(report.map(corridor, plumbing))
      not plumbing.has_problems(corridor)
    }
    :plan(rooms, valves, repairs_file) => {
      (corridor, plumbing) = load_hotel(rooms, valves, :without_times)
      repairs = load(repairs_file, (edit sheet) => input.read_repairs(edit sheet, corridor))
      plan = rounds.plan(plumbing, repairs)
      print(report.plan(corridor, plumbing, repairs, plan))
      plan.unplanned.is_empty()
    }
    :schedule(rooms, valves, repairs_file, shifts_file) => {
      (corridor, plumbing) = load_hotel(rooms, valves, :with_times)
      timed_repairs =
        load(repairs_file, (edit sheet) => input.read_timed_repairs(edit sheet, corridor))
      shifts = load(shifts_file, input.read_shifts)
      repairs = timed_repairs.map(each => each.repair)
      plan = rounds.plan(plumbing, repairs)
      timed = timetable.for_rounds(corridor.rooms, plumbing, timed_repairs, plan.rounds, shifts)
      print(report.timed_plan(corridor, plumbing, repairs, plan.unplanned, timed))
      plan.unplanned.is_empty() and timed.missed.is_empty()
    }
  }
}

fn main() -> u8 {
  command = cli.read<Command>("shutoff") catch e { return cli.report(e) }
  is_well = run(command) catch failure {
    return match failure {
      :bad_input(message) => io.report(2, "shutoff: {system.unquoted_line(message)}")
      :lost_output(message) => io.report(3, "shutoff: {system.unquoted_line(message)}")
    }
  }

  if is_well { 0 } else { 1 }
}
