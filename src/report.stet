// Words the output. Valves, rounds and notices are in corridor order, and repairs and problems are
// in the order of their files.
import ./corridor { Corridor, RoomId }
import ./notices { Notice }
import ./plumbing { Plumbing, ValveId }
import ./ranges { Flag }
import ./rounds { Repair, Round, Schedule }
import ./spelling

pub fn map(corridor: Corridor, plumbing: Plumbing) -> Text {
  ids = List
    .filled_by(plumbing.valves.size, id => id)
    .sorted_by(id => plumbing.valves[id].rooms.keys().min() else corridor.rooms.size)
  trusted = ids.filter(id => plumbing.is_trusted(id))
  untrusted = ids.filter(id => not plumbing.is_trusted(id))
  sections([
    ("Plumbing map", tree(corridor, plumbing, trusted)),
    ("Not trusted", untrusted.map(id => valve_line(corridor, plumbing, id))),
    ("Tag problems", tag_problems(corridor, plumbing)),
  ])
}

pub fn plan(corridor: Corridor, plumbing: Plumbing, repairs: [Repair], schedule: Schedule) -> Text {
  var work = List<Text>()
  for at, round in schedule.rounds {
    work.push("Round {at + 1}: close {plumbing.valves[round.valve].name}")
    for line in round_details(corridor, plumbing, repairs, round) { work.push("  {line}") }
  }

  owed = notices.for_rounds(corridor.rooms, plumbing, schedule.rounds)
  sections([
    ("Work rounds", work),
    ("Not planned", schedule.unplanned.flat_map(id => unplanned_lines(corridor, repairs[id]))),
    ("Notices", owed.map(notice => notice_line(corridor, notice))),
    ("Tag problems", tag_problems(corridor, plumbing)),
  ])
}

fn round_details(
  corridor: Corridor,
  plumbing: Plumbing,
  repairs: [Repair],
  round: Round,
) -> List<Text> {
  valve = plumbing.valves[round.valve]
  var lines: List<Text> = ["Water off: {counted_rooms(corridor, valve.rooms)}"]
  for flag in valve.flags { lines.push("Check the tag: {flag_text(flag)}") }
  for id in round.repairs {
    repair = repairs[id]
    lines.push("Repair in {room_list(corridor, repair.rooms)}: {repair.name}")
    for flag in repair.flags { lines.push("  Check the rooms: {flag_text(flag)}") }
  }

  lines
}

fn unplanned_lines(corridor: Corridor, repair: Repair) -> List<Text> {
  reason = if repair.is_located() {
    "no working, trusted valve shuts off {room_list(corridor, repair.rooms)}"
  } else {
    "its rooms are in doubt"
  }

  ["{repair.name}: {reason}"] + repair.flags.map(flag => "  {flag_text(flag)}")
}

fn notice_line(corridor: Corridor, notice: Notice) -> Text {
  numbers = notice.rounds.map(at => "{at + 1}")
  last = numbers.size - 1
  during = if last == 0 {
    "round {numbers[0]}"
  } else {
    "rounds {numbers[..last].join(", ")} and {numbers[last]}"
  }

  "Room {corridor.rooms[notice.room].name}: Your water will be off for repairs during {during}."
}

// Leaves out empty sections, apart from the first.
fn sections(parts: [(Str, List<Text>)]) -> Text {
  var text = ""
  for at, (title, lines) in parts {
    if at > 0 and lines.is_empty() { continue }
    text.add(if at == 0 { "{title}\n" } else { "\n{title}\n" })
    if lines.is_empty() { text.add("  none\n") }
    for line in lines { text.add("  {line}\n") }
  }

  text
}

// Indents each valve below the one that feeds it.
fn tree(corridor: Corridor, plumbing: Plumbing, trusted: [ValveId]) -> List<Text> {
  fed_by = trusted.group_by(id => plumbing.feeder(id))
  var lines = List<Text>(), waiting = List<(ValveId, Int)>()
  if fed_by.get(none) is some(mains) { waiting = mains.reversed().map(id => (id, 0)) }
  while waiting.pop() is some((id, depth)) {
    lines.push("  ".repeat(depth) + valve_line(corridor, plumbing, id))
    if fed_by.get(id) is some(fed) {
      waiting.append(fed.reversed().map(next => (next, depth + 1)))
    }
  }

  lines
}

fn valve_line(corridor: Corridor, plumbing: Plumbing, id: ValveId) -> Text {
  valve = plumbing.valves[id]
  state = if valve.is_stuck { " (stuck)" } else { "" }
  "{valve.name}{state}: {counted_rooms(corridor, valve.rooms)}"
}

fn counted_rooms(corridor: Corridor, rooms: Set<RoomId>) -> Text {
  if rooms.is_empty() { return "no rooms" }
  "{room_list(corridor, rooms)} ({rooms.size.with_noun("room")})"
}

// Shortens each run of neighbors, but only while they're named and padded alike, so that a 3A
// between 3 and 4 is seen, and so is a 03 between 01 and 2.
fn room_list(corridor: Corridor, rooms: Set<RoomId>) -> Text {
  var runs = List<List<Text>>()
  for room in rooms.keys().sorted() {
    name = corridor.rooms[room].name
    continues =
      rooms.has(room - 1) and spelling.are_padded_alike(corridor.rooms[room - 1].name, name)
    if continues { runs[runs.size - 1].push(name) } else { runs.push([name]) }
  }

  runs
    .map(run => if run.size > 2 { "{run[0]} to {run[run.size - 1]}" } else { run.join(", ") })
    .join(", ")
}

fn tag_problems(corridor: Corridor, plumbing: Plumbing) -> List<Text> {
  var lines = List<Text>()
  for id, valve in plumbing.valves {
    for flag in valve.flags { lines.push("{valve.name}: {flag_text(flag)}") }
    for later in plumbing.overlaps[id].filter(other => other > id) {
      other = plumbing.valves[later]
      both = room_list(corridor, valve.rooms.intersection(other.rooms))
      lines.push("{valve.name} and {other.name} overlap without nesting: both claim {both}")
    }
  }

  uncovered = plumbing.uncovered(corridor)
  if not uncovered.is_empty() { lines.push("No tag covers {room_list(corridor, uncovered)}") }
  lines
}

fn flag_text(flag: Flag) -> Text {
  problem = match flag.flaw {
    :missing_end(end) => "names {end}, which isn't a room"
    :unlike_end(end, nearest) => "may be a slip, since {end} is unlike its nearest room, {nearest}"
    :uneven_padding(a, b) => "has inconsistent zero padding: {a} and {b}"
    :misplaced(room) => "has inconsistent zero padding, which decides whether it covers {room}"
    :left_out(rooms) => "leaves out {rooms.join(", ")} only because of zero padding"
    :backwards => "runs backwards"
    :no_rooms => "covers no rooms"
    :ambiguous => "can be read in more than one way"
  }

  "\"{flag.range}\" {problem}"
}
