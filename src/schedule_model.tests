// Compares all that `schedule` prints with a slow model, which goes minute by minute. It starts
// from the plan in model.tests, and calls none of the program's code.
import server/scenarios { CommandResult, run_command }
import ./model { Hotel, Number, first_section, section }

const day_names: [Str; 5] = [
  "Mon 2028-02-28", "Tue 2028-02-29", "Wed 2028-03-01", "Thu 2028-03-02", "Fri 2028-03-03",
]

const day_length = 1440
const horizon = 5 * day_length

pub type Day = Int where 0 <= it <= 2
pub type Step = Int where 0 <= it <= 11
pub type Nudge = Int where -1 <= it <= 1

// Times and lengths are on or beside whole hours, so they often touch, or miss by a minute.
pub data Time { step: Step, nudge: Nudge }
pub data Hours { from: Time, to: Time } where from != to
pub data Shift { day: Day, hours: Hours }
pub data Promise { room: Number, hours: Hours }

// The repairs take their lengths from `lengths` in turn. Valves past the end of `refills` have a
// blank cell.
pub data Week {
  shifts: List<Shift>,
  promises: List<Promise>,
  lengths: List<Time>,
  refills: List<Time>,
} where lengths.size > 0

fn Time.minute(self) -> Int { (@step * 120 + @nudge + day_length) % day_length }

fn clock(minute: Int) -> Text {
  "{(minute / 60 % 24).zero_pad(2)}:{(minute % 60).zero_pad(2)}"
}

fn Hours.written(self) -> Text { "{clock(@from.minute())}-{clock(@to.minute())}" }

// Whether they include the minute, if they start on this day.
fn Hours.include(self, minute: Int, day: Int) -> Bool {
  last_day = if @to.minute() < @from.minute() { day + 1 } else { day }
  now = (minute / day_length, minute % day_length)
  (day, @from.minute()) <= now < (last_day, @to.minute())
}

fn Week.length(self, repair: Int) -> Int {
  drawn = @lengths[repair % @lengths.size]
  max(drawn.step * 60 + drawn.nudge, 1)
}

fn Week.refill(self, valve: Int) -> Int { @refills.get(valve)?.minute() else 0 }

fn Week.round_length(self, valve: Int, choices: [Int?]) -> Int {
  List.filled_by(choices.size, at => if choices[at] == valve { @length(at) } else { 0 }).sum()
}

fn Week.promises_behind(self, valve: Int, hotel: Hotel) -> List<Promise> {
  @promises.filter(
    promise => hotel.is_occupied(promise.room) and hotel.dry(valve).has(promise.room)
  )
}

// Returns, for each start, how many minutes in a row are usable.
fn runs(is_usable: fn(Int) -> Bool) -> List<Int> {
  var ahead = List.filled(horizon + 1, 0)
  for minute in reverse 0..horizon {
    if is_usable(minute) { ahead[minute] = ahead[minute + 1] + 1 }
  }

  ahead
}

// `closed_at` has the valve that's closed in each minute.
data Placing { closed_at: List<Int?>, kept_out_by_promises: List<Int> }

fn Week.place(self, hotel: Hotel, choices: [Int?]) -> Placing {
  at_work =
    List.filled_by(horizon, minute => @shifts.any(shift => shift.hours.include(minute, shift.day)))
  var closed_at: List<Int?> = List.filled(horizon, none), kept_out_by_promises = List<Int>()
  for valve in hotel.closed(choices).sorted_by(each => -@round_length(each, choices)) {
    length = @round_length(valve, choices)
    promised = @promises_behind(valve, hotel).map(promise => promise.hours)
    free = runs(minute => at_work[minute] and closed_at[minute] is none)
    unneeded = runs(minute => not is_needed(minute, promised))
    dry_for = length + @refill(valve)
    fits = List.filled_by(horizon, minute => free[minute] >= length and unneeded[minute] >= dry_for)
    if fits.find(true) is some(start) {
      for minute in start..start + length { closed_at[minute] = valve }
    } else if free.any(run => run >= length) {
      kept_out_by_promises.push(valve)
    }
  }

  Placing { closed_at, kept_out_by_promises }
}

fn is_needed(minute: Int, promised: [Hours]) -> Bool {
  today = minute / day_length
  promised.any(hours => hours.include(minute, today) or hours.include(minute, today - 1))
}

fn Placing.while_closed(self, valves: [Int]) -> List<Bool> {
  @closed_at.map(closed => closed is some(valve) and valves.has(valve))
}

fn Placing.while_refilling(self, valves: [Int], week: Week) -> List<Bool> {
  var is_refilling = List.filled(horizon, false)
  for valve in valves {
    last = @closed_at.find_last_where(closed => closed == valve) else panic("it was placed")
    for minute in 1..=week.refill(valve) { is_refilling[last + minute] = true }
  }

  is_refilling
}

// Words each unbroken stretch of minutes.
fn stretches(is_off: [Bool]) -> Text {
  var text = "", end = 0
  while is_off[end..].find(true) is some(wait) {
    start = end + wait
    end = start + (is_off[start..].find(false) else panic("no refill reaches the last minute"))
    if text != "" {
      text.add(if is_off[end..].has(true) { ", " } else { " and " })
    }

    text.add("{day_names[start / day_length]} {clock(start)} to ")
    if end / day_length > start / day_length { text.add("{day_names[end / day_length]} ") }
    text.add(clock(end))
  }

  text
}

fn Week.unplanned(self, hotel: Hotel, choices: [Int?], placing: Placing) -> List<Text> {
  var lines = List<Text>()
  for at, choice in choices {
    valve = choice else {
      lines.append(hotel.why_no_valve(at))
      continue
    }

    if placing.closed_at.has(valve) { continue }
    length = @round_length(valve, choices)
    lines.push(
      "r{at}: no free {length} minute{if length > 1 { "s" } else { "" }} to close v{valve}"
    )
    if placing.kept_out_by_promises.has(valve) {
      behind = @promises_behind(valve, hotel)
      rooms = hotel.rooms().filter(room => behind.any(promise => promise.room == room))
      lines.push("  Water is needed in {hotel.listed(rooms)}")
    }
  }

  lines
}

fn Week.expected(self, hotel: Hotel) -> CommandResult {
  choices = hotel.choices()
  placing = @place(hotel, choices)
  placed = hotel.closed(choices).filter(valve => placing.closed_at.has(valve))
  var work = List<Text>(), timetable = List<Text>(), notices = List<Text>()
  for round, valve in placed {
    when = stretches(placing.while_closed([valve]))
    work.extend(["Round {round + 1}: close v{valve}", "  When: {when}"])
    refill = stretches(placing.while_refilling([valve], self))
    if refill != "" { work.push("  Refill: {refill}") }
    work.append(hotel.round_details(valve, choices))
    timetable.push("{when}: round {round + 1}, close v{valve}")
  }

  for room in hotel.rooms().filter(each => hotel.is_occupied(each)) {
    own = placed.filter(valve => hotel.dry(valve).has(room))
    (closed, refilling) = (placing.while_closed(own), placing.while_refilling(own, self))
    when = stretches(List.filled_by(horizon, minute => closed[minute] or refilling[minute]))
    if when != "" {
      notices.push("Room {hotel.name(room)}: Your water will be off for repairs on {when}.")
    }
  }

  unplanned = @unplanned(hotel, choices, placing)
  CommandResult {
    exit_code: if unplanned.is_empty() { 0 } else { 1 },
    stdout: first_section("Work rounds", work)
      + section("Timetable", timetable.sorted_by(line => line["Mon ".size..]))
      + section("Not planned", unplanned)
      + section("Notices", notices)
      + section("Tag problems", hotel.problems()),
  }
}

pub fn check(program: concurrent fn() -> u8, hotel: Hotel, week: Week) {
  var rooms = "room,occupied,needs water\n"
  for room in hotel.rooms().reversed() {
    own = week.promises.filter(promise => promise.room == room)
    rooms.add("{hotel.room_row(room)},{own.map(promise => promise.hours.written()).join(";")}\n")
  }

  var valves = "valve,rooms,stuck,refill\n"
  for valve in hotel.valves() {
    refill = if valve < week.refills.size { "{week.refill(valve)}" } else { "" }
    valves.add("{hotel.valve_row(valve)},{refill}\n")
  }

  var repairs = "repair,rooms,minutes\n", shifts = "date,hours\n"
  for at, repair in hotel.repairs {
    repairs.add("r{at},{hotel.written(repair)},{week.length(at)}\n")
  }

  for shift in week.shifts {
    shifts.add("{day_names[shift.day]["Mon ".size..]},{shift.hours.written()}\n")
  }

  files = [
    ("rooms", rooms.bytes),
    ("valves", valves.bytes),
    ("repairs", repairs.bytes),
    ("shifts", shifts.bytes),
  ]
  scenarios.run(program, autostart: false, files: files, () => {
    expect run_command("schedule rooms valves repairs shifts") == week.expected(hotel)
  })
}
