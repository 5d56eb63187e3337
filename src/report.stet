// Words the output. Valves, rounds and notices are in corridor order, and repairs and problems are
// in the order of their files.
import ./corridor { Corridor, Room, RoomId }
import ./flaws { Flag }
import ./notices { Notice, TimedNotice }
import ./plumbing { Plumbing, ValveId }
import ./rounds { Repair, RepairId, Round, Plan }
import ./room_set { RoomSet }
import ./spans { Span }
import ./times
import ./timetable { Booking, Miss, Timetable }

pub fn map(corridor: Corridor, plumbing: Plumbing) -> Text {
  ids = List
    .filled_by(plumbing.valves.size, id => id)
    .sorted_by(id => plumbing.valves[id].rooms.first() else corridor.rooms.size)
  trusted = ids.filter(id => plumbing.is_trusted(id))
  untrusted = ids.filter(id => not plumbing.is_trusted(id))
  sections([
    ("Plumbing map", tree(corridor, plumbing, trusted)),
    ("Not trusted", untrusted.map(id => valve_line(corridor, plumbing, id))),
    ("Tag problems", tag_problems(corridor, plumbing)),
  ])
}

pub fn plan(corridor: Corridor, plumbing: Plumbing, repairs: [Repair], planned: Plan) -> Text {
  var work = List<Text>()
  for at, round in planned.rounds {
    work.push(round_title(plumbing, at, round))
    for line in round_details(corridor, plumbing, repairs, round) { work.push("  {line}") }
  }

  owed = notices.for_rounds(corridor.rooms, plumbing, planned.rounds)
  sections([
    ("Work rounds", work),
    ("Not planned", planned.unplanned.flat_map(id => unplanned_lines(corridor, repairs[id]))),
    ("Notices", owed.map(notice => notice_line(corridor, notice))),
    ("Tag problems", tag_problems(corridor, plumbing)),
  ])
}

// `unplanned` has the repairs that are in no round of the plan.
pub fn timed_plan(
  corridor: Corridor,
  plumbing: Plumbing,
  repairs: [Repair],
  unplanned: [RepairId],
  timed: Timetable,
) -> Text {
  var work = List<Text>()
  for at, booking in timed.booked {
    work.push(round_title(plumbing, at, booking.round))
    work.push("  When: {times.span_text(booking.span)}")
    if booking.refill > 0 {
      refill = Span { start: booking.span.end, end: booking.dry_span().end }
      work.push("  Refill: {times.span_text(refill)}")
    }

    for line in round_details(corridor, plumbing, repairs, booking.round) { work.push("  {line}") }
  }

  left_out = unplanned.map(id => (id, unplanned_lines(corridor, repairs[id])))
    + timed.missed.flat_map(miss => missed_repairs(corridor, plumbing, repairs, miss))
  owed = notices.for_bookings(corridor.rooms, plumbing, timed.booked)
  sections([
    ("Work rounds", work),
    ("Timetable", timetable_lines(plumbing, timed.booked)),
    ("Not planned", left_out.sorted_by(((id, _)) => id).flat_map(((_, lines)) => lines)),
    ("Notices", owed.map(notice => timed_notice_line(corridor, notice))),
    ("Tag problems", tag_problems(corridor, plumbing)),
  ])
}

fn timetable_lines(plumbing: Plumbing, booked: [Booking]) -> List<Text> {
  List.filled_by(booked.size, at => at).sorted_by(at => booked[at].span.start).map(at => {
    valve = plumbing.valves[booked[at].round.valve]
    "{times.span_text(booked[at].span)}: round {at + 1}, close {valve.name}"
  })
}

fn round_title(plumbing: Plumbing, at: Int, round: Round) -> Text {
  "Round {at + 1}: close {plumbing.valves[round.valve].name}"
}

fn round_details(
  corridor: Corridor,
  plumbing: Plumbing,
  repairs: [Repair],
  round: Round,
) -> List<Text> {
  valve = plumbing.valves[round.valve]
  var lines: List<Text> = ["Water off: {counted_rooms(corridor, valve.rooms)}"]
  for flag in valve.flags { lines.push("Check the tag: {flag_text(flag)}") }
  for id in round.repairs {
    repair = repairs[id]
    lines.push("Repair in {room_list(corridor, repair.rooms)}: {repair.name}")
    for flag in repair.flags { lines.push("  Check the rooms: {flag_text(flag)}") }
  }

  lines
}

fn unplanned_lines(corridor: Corridor, repair: Repair) -> List<Text> {
  reason = if repair.is_located() {
    "no working, trusted valve shuts off {room_list(corridor, repair.rooms)}"
  } else {
    "its rooms are in doubt"
  }

  reason_lines(repair, reason)
}

// Returns the lines for each repair of a round that fits nowhere.
fn missed_repairs(
  corridor: Corridor,
  plumbing: Plumbing,
  repairs: [Repair],
  miss: Miss,
) -> List<(RepairId, List<Text>)> {
  valve = plumbing.valves[miss.round.valve]
  reason = "no free {miss.minutes} {if miss.minutes == 1 { "minute" } else { "minutes" }} to close {valve.name}"
  var details = List<Text>()
  if not miss.water_needed_in.is_empty() {
    details.push("Water is needed in {room_list(corridor, RoomSet.of(miss.water_needed_in))}")
  }

  miss.round.repairs.map(id => (id, reason_lines(repairs[id], reason, details)))
}

fn reason_lines(repair: Repair, reason: Str, details: [Text] = []) -> List<Text> {
  below = details + repair.flags.map(flag => flag_text(flag))
  ["{repair.name}: {reason}"] + below.map(line => "  {line}")
}

fn notice_line(corridor: Corridor, notice: Notice) -> Text {
  noun = if notice.rounds.size == 1 { "round" } else { "rounds" }
  notice_text(
    corridor,
    notice.room,
    "during {noun} {with_and(notice.rounds.map(at => "{at + 1}"))}",
  )
}

fn timed_notice_line(corridor: Corridor, notice: TimedNotice) -> Text {
  notice_text(
    corridor,
    notice.room,
    "on {with_and(notice.times.map(span => times.span_text(span)))}",
  )
}

fn notice_text(corridor: Corridor, room: RoomId, when: Str) -> Text {
  "Room {corridor.rooms[room].name}: Your water will be off for repairs {when}."
}

// Lists one or more items, as in "a, b and c".
fn with_and(items: [Text]) -> Text {
  last = items.size - 1
  if last == 0 { items[0] } else { "{items[..last].join(", ")} and {items[last]}" }
}

// Leaves out empty sections, apart from the first.
fn sections(parts: [(Str, List<Text>)]) -> Text {
  var text = ""
  for at, (title, lines) in parts {
    if at > 0 and lines.is_empty() { continue }
    text.add(if at == 0 { "{title}\n" } else { "\n{title}\n" })
    if lines.is_empty() { text.add("  none\n") }
    for line in lines { text.add("  {line}\n") }
  }

  text
}

// Indents each valve below the one that feeds it.
fn tree(corridor: Corridor, plumbing: Plumbing, trusted: [ValveId]) -> List<Text> {
  fed_by = trusted.group_by(id => plumbing.feeder(id))
  var lines = List<Text>(), waiting = List<(ValveId, Int)>()
  if fed_by.get(none) is some(mains) { waiting = mains.reversed().map(id => (id, 0)) }
  while waiting.pop() is some((id, depth)) {
    lines.push("  ".repeat(depth) + valve_line(corridor, plumbing, id))
    if fed_by.get(id) is some(fed) {
      waiting.append(fed.reversed().map(next => (next, depth + 1)))
    }
  }

  lines
}

fn valve_line(corridor: Corridor, plumbing: Plumbing, id: ValveId) -> Text {
  valve = plumbing.valves[id]
  state = if valve.is_stuck { " (stuck)" } else { "" }
  "{valve.name}{state}: {counted_rooms(corridor, valve.rooms)}"
}

fn counted_rooms(corridor: Corridor, rooms: RoomSet) -> Text {
  if rooms.is_empty() { return "no rooms" }
  "{room_list(corridor, rooms)} ({rooms.size.with_noun("room")})"
}

// Shortens each run of neighbors, but only while they're named and padded alike, so that a 3A
// between 3 and 4 is seen, and so is a 03 between 01 and 2.
fn room_list(corridor: Corridor, rooms: RoomSet) -> Text {
  var parts = List<Text>()
  for run in rooms.runs {
    var start = run.start
    while start < run.end {
      end = min(corridor.break_after(start) else run.end, run.end)
      parts.push(shortened(corridor.rooms[start..end]))
      start = end
    }
  }

  parts.join(", ")
}

fn shortened(alike: [Room]) -> Text {
  if alike.size > 2 { return "{alike[0].name} to {alike[alike.size - 1].name}" }
  alike.map(room => room.name).join(", ")
}

fn tag_problems(corridor: Corridor, plumbing: Plumbing) -> List<Text> {
  var lines = List<Text>()
  for id, valve in plumbing.valves {
    for flag in valve.flags { lines.push("{valve.name}: {flag_text(flag)}") }
    for later in plumbing.overlaps[id].filter(other => other > id) {
      other = plumbing.valves[later]
      both = room_list(corridor, valve.rooms.intersection(other.rooms))
      lines.push("{valve.name} and {other.name} overlap without nesting: both claim {both}")
    }
  }

  uncovered = plumbing.uncovered(corridor)
  if not uncovered.is_empty() { lines.push("No tag covers {room_list(corridor, uncovered)}") }
  lines
}

fn flag_text(flag: Flag) -> Text {
  problem = match flag.flaw {
    :missing_end(end) => "names {end}, which isn't a room"
    :unlike_end(end, nearest) => "may be a slip, since {end} is unlike its nearest room, {nearest}"
    :uneven_padding(a, b) => "has inconsistent zero padding: {a} and {b}"
    :misplaced(room) => "has inconsistent zero padding, which decides whether it covers {room}"
    :left_out(rooms) => "leaves out {rooms.join(", ")} only because of zero padding"
    :backwards => "runs backwards"
    :no_rooms => "covers no rooms"
    :ambiguous => "can be read in more than one way"
  }

  "\"{flag.range}\" {problem}"
}
