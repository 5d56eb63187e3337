// Compares all that the commands print with a slow model, on generated hotels. The model works on
// plain numbers, and calls none of the program's code.
import sim
import server/scenarios { CommandResult, run_command }

// There are few rooms, so ranges often meet, and they run past 9, where the order of text fails.
pub type Number = Int where 7 <= it <= 13
pub data Span { a: Number, b: Number }
pub data Tag { span: Span, second: Span?, is_stuck: Bool }
pub type Naming = plain | padded | lettered | dashed | by_floor

pub data Hotel {
  naming: Naming,
  gap: Number?,
  flipped: Number?,  // Ranges that reach up to this room are written backwards.
  vacant: List<Number>,
  tags: List<Tag>,
  repairs: List<Span>,
}

fn Span.low(self) -> Int { min(@a, @b) }
fn Span.high(self) -> Int { max(@a, @b) }

// Each naming keeps the numbers' order, and gains a digit at 10 as they do.
pub fn Hotel.name(self, room: Int) -> Text {
  match @naming {
    :plain => "{room}"
    :padded => room.zero_pad(2)
    :lettered => ["3A", "3B", "3F", "10A", "10F", "11A", "11B"][room - 7]
    :dashed => "B-{room}"
    :by_floor => ["1-8", "1-9", "2-1", "2-10", "2-11", "3-10", "3-11"][room - 7]
  }
}

fn Hotel.is_backwards(self, span: Span) -> Bool { span.a != span.b and @flipped == span.high() }

pub fn Hotel.written(self, span: Span) -> Text {
  (low, high) = (@name(span.low()), @name(span.high()))
  if @is_backwards(span) { "{high}-{low}" } else { "{low}-{high}" }
}

pub fn Hotel.valves(self) -> List<Int> { List.filled_by(@tags.size, valve => valve) }

fn Tag.spans(self) -> List<Span> {
  if @second is some(more) { [@span, more] } else { [@span] }
}

pub fn Hotel.rooms(self) -> List<Int> { [7, 8, 9, 10, 11, 12, 13].filter(room => @gap != room) }

fn Hotel.has_real_ends(self, span: Span) -> Bool { @rooms().has(span.a) and @rooms().has(span.b) }

fn Hotel.covered(self, spans: [Span]) -> List<Int> {
  usable = spans.filter(span => @has_real_ends(span) or not @is_backwards(span))
  @rooms().filter(room => usable.any(span => span.low() <= room <= span.high()))
}

// An end is like a room if it has as many digits.
fn is_like(end: Int, room: Int) -> Bool { (end < 10) == (room < 10) }

// A range is in doubt if an end isn't a room, or it's backwards.
fn Hotel.is_plain(self, span: Span) -> Bool { @has_real_ends(span) and not @is_backwards(span) }

fn Hotel.flags(self, spans: [Span]) -> List<Text> {
  var lines = List<Text>()
  for span in spans {
    range = "\"{@written(span)}\""
    if @gap is some(gap) and not @has_real_ends(span) {
      end = @name(gap)
      lines.push("{range} names {end}, which isn't a room")
      match @covered([span]).min_by(room => (room - gap).abs()) {
        none => if not @is_backwards(span) { lines.push("{range} covers no rooms") }
        some(nearest) => if not is_like(gap, nearest) {
          lines.push(
            "{range} may be a slip, since {end} is unlike its nearest room, {@name(nearest)}"
          )
        }
      }
    }

    if @is_backwards(span) { lines.push("{range} runs backwards") }
  }

  lines
}

pub fn Hotel.dry(self, valve: Int) -> List<Int> { @covered(@tags[valve].spans()) }

fn Hotel.shared(self, a: Int, b: Int) -> List<Int> { @dry(a).filter(room => @dry(b).has(room)) }

fn Hotel.cross(self, a: Int, b: Int) -> Bool {
  0 < @shared(a, b).size < min(@dry(a).size, @dry(b).size)
}

fn Hotel.trusted(self) -> List<Int> {
  @valves().filter(valve => {
    @tags[valve].spans().all(span => @is_plain(span))
      and not @valves().any(other => @cross(valve, other))
  })
}

fn Hotel.valve_for(self, repair: Span, trusted: [Int]) -> Int? {
  if not @is_plain(repair) { return none }
  trusted
    .filter(valve => not @tags[valve].is_stuck)
    .filter(valve => @covered([repair]).all(room => @dry(valve).has(room)))
    .min_by(valve => @dry(valve).size)
}

// Three or more neighbors are shortened to their ends.
pub fn Hotel.listed(self, rooms: [Int]) -> Text {
  var parts = List<Text>()
  for run in @rooms().split_where(room => not rooms.has(room)) {
    names = run.map(room => @name(room))
    if names.size < 3 {
      parts.extend(names)
    } else {
      parts.push("{names[0]} to {names[names.size - 1]}")
    }
  }

  parts.join(", ")
}

fn Hotel.counted(self, valve: Int) -> Text {
  rooms = @dry(valve)
  match rooms.size {
    0 => "no rooms"
    1 => "{@listed(rooms)} (1 room)"
    else => "{@listed(rooms)} ({rooms.size} rooms)"
  }
}

pub fn Hotel.problems(self) -> List<Text> {
  var lines = List<Text>()
  for a, tag in @tags {
    for flag in @flags(tag.spans()) { lines.push("v{a}: {flag}") }
    for b in @valves().filter(other => other > a and @cross(a, other)) {
      lines.push("v{a} and v{b} overlap without nesting: both claim {@listed(@shared(a, b))}")
    }
  }

  uncovered = @rooms().filter(room => not @valves().any(valve => @dry(valve).has(room)))
  if not uncovered.is_empty() { lines.push("No tag covers {@listed(uncovered)}") }
  lines
}

fn indented(lines: [Text]) -> Text { lines.map(line => "  {line}\n").join("") }

pub fn first_section(title: Str, lines: [Text]) -> Text {
  if lines.is_empty() { "{title}\n  none\n" } else { "{title}\n{indented(lines)}" }
}

pub fn section(title: Str, lines: [Text]) -> Text {
  if lines.is_empty() { "" } else { "\n{title}\n{indented(lines)}" }
}

// Each repair's valve.
pub fn Hotel.choices(self) -> List<Int?> {
  trusted = @trusted()
  @repairs.map(repair => @valve_for(repair, trusted))
}

// Each round's valve.
pub fn Hotel.closed(self, choices: [Int?]) -> List<Int> {
  @valves()
    .filter(valve => choices.has(valve))
    .sorted_by(valve => (@dry(valve)[0], @dry(valve).size))
}

pub fn Hotel.round_details(self, valve: Int, choices: [Int?]) -> List<Text> {
  var lines: List<Text> = ["  Water off: {@counted(valve)}"]
  for at, repair in @repairs {
    if choices[at] == valve {
      lines.push("  Repair in {@listed(@covered([repair]))}: r{at}")
    }
  }

  lines
}

pub fn Hotel.why_no_valve(self, at: Int) -> List<Text> {
  repair = @repairs[at]
  reason = if @is_plain(repair) {
    "r{at}: no working, trusted valve shuts off {@listed(@covered([repair]))}"
  } else {
    "r{at}: its rooms are in doubt"
  }

  [reason] + @flags([repair]).map(flag => "  {flag}")
}

fn Hotel.expected_plan(self) -> CommandResult {
  choices = @choices()
  closed = @closed(choices)
  var work = List<Text>(), unplanned = List<Text>()
  for round, valve in closed {
    work.push("Round {round + 1}: close v{valve}")
    work.append(@round_details(valve, choices))
  }

  for at, choice in choices {
    if choice is none { unplanned.append(@why_no_valve(at)) }
  }

  CommandResult {
    exit_code: if unplanned.is_empty() { 0 } else { 1 },
    stdout: first_section("Work rounds", work)
      + section("Not planned", unplanned)
      + section("Notices", @notices(closed))
      + section("Tag problems", @problems()),
  }
}

fn Hotel.notices(self, closed: [Int]) -> List<Text> {
  var lines = List<Text>()
  for room in @rooms() {
    rounds =
      List.filled_by(closed.size, at => at + 1).filter(round => @dry(closed[round - 1]).has(room))
    if rounds.is_empty() or not @is_occupied(room) { continue }
    var during: Text = if rounds.size == 1 { "round" } else { "rounds" }
    for at, round in rounds {
      during.add(if at == 0 { " " } else if at == rounds.size - 1 { " and " } else { ", " })
      during.add_int(round)
    }

    lines.push("Room {@name(room)}: Your water will be off for repairs during {during}.")
  }

  lines
}

fn Hotel.feeder(self, valve: Int, trusted: [Int]) -> Int? {
  trusted
    .filter(other => @shared(valve, other) == @dry(valve) and @dry(other) != @dry(valve))
    .min_by(other => @dry(other).size)
}

fn Hotel.valve_line(self, valve: Int) -> Text {
  "v{valve}{if @tags[valve].is_stuck { " (stuck)" } else { "" }}: {@counted(valve)}"
}

// The valves that `source` feeds, each followed by those that it feeds in turn.
fn Hotel.branch(self, source: Int?, trusted: [Int]) -> List<Text> {
  var lines = List<Text>()
  fed = trusted.filter(valve => @feeder(valve, trusted) == source)
  for valve in fed.sorted_by(each => @dry(each)[0]) {
    lines.push(@valve_line(valve))
    for line in @branch(valve, trusted) { lines.push("  {line}") }
  }

  lines
}

fn Hotel.expected_map(self) -> CommandResult {
  trusted = @trusted()
  untrusted = @valves()
    .filter(valve => not trusted.has(valve))
    .sorted_by(valve => @dry(valve).first() else Int.max_value())
  problems = @problems()
  CommandResult {
    exit_code: if problems.is_empty() { 0 } else { 1 },
    stdout: first_section("Plumbing map", @branch(none, trusted))
      + section("Not trusted", untrusted.map(valve => @valve_line(valve)))
      + section("Tag problems", problems),
  }
}

fn yes_or_no(answer: Bool) -> Str {
  if answer { "yes" } else { "no" }
}

pub fn Hotel.is_occupied(self, room: Int) -> Bool { not @vacant.any(each => each == room) }

pub fn Hotel.room_row(self, room: Int) -> Text { "{@name(room)},{yes_or_no(@is_occupied(room))}" }

pub fn Hotel.valve_row(self, valve: Int) -> Text {
  tag = @tags[valve]
  "v{valve},{tag.spans().map(span => @written(span)).join(";")},{yes_or_no(tag.is_stuck)}"
}

pub fn check(program: concurrent fn() -> u8, hotel: Hotel) {
  var rooms = "room,occupied\n", valves = "valve,rooms,stuck\n", repairs = "repair,rooms\n"
  for room in hotel.rooms().reversed() { rooms.add("{hotel.room_row(room)}\n") }
  for valve in hotel.valves() { valves.add("{hotel.valve_row(valve)}\n") }
  for at, repair in hotel.repairs { repairs.add("r{at},{hotel.written(repair)}\n") }
  files = [("rooms", rooms.bytes), ("valves", valves.bytes), ("repairs", repairs.bytes)]
  scenarios.run(program, autostart: false, files: files, () => {
    expect run_command("map rooms valves") == hotel.expected_map()
    expect run_command("plan rooms valves repairs") == hotel.expected_plan()
  })
}

// Many random tags nearly always cross, which leaves little to plan. This keeps just one of them.
pub fn Hotel.mostly_sound(self) -> Hotel {
  spans: [(Number, Number)] = [(7, 13), (7, 9), (10, 13), (10, 11), (8, 8), (13, 13)]
  sound =
    spans.map(((a, b)) => Tag { span: Span { a, b }, second: none, is_stuck: Sim.below(4) == 0 })
  Hotel { ..self, tags: sound + @tags.first_items(1), vacant: @vacant.first_items(2) }
}
