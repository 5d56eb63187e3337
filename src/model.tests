// Compares the plan command with a slow model, on generated hotels. The model works on plain
// numbers, and calls none of the program's code.
import sim
import server/scenarios { run_command }

// There are few rooms, so ranges often meet, and they run past 9, where the order of text fails.
pub type Number = Int where 7 <= it <= 13
pub data Span { a: Number, b: Number }
pub data Tag { span: Span, second: Span?, is_stuck: Bool }
pub data Hotel { gap: Number?, vacant: List<Number>, tags: List<Tag>, repairs: List<Span> }

fn Span.low(self) -> Int { min(@a, @b) }
fn Span.high(self) -> Int { max(@a, @b) }
fn Span.written(self) -> Text { "{@low()}-{@high()}" }

fn Tag.spans(self) -> List<Span> {
  if @second is some(more) { [@span, more] } else { [@span] }
}

fn Hotel.rooms(self) -> List<Int> { [7, 8, 9, 10, 11, 12, 13].filter(room => @gap != room) }

fn Hotel.covered(self, spans: [Span]) -> List<Int> {
  @rooms().filter(room => spans.any(span => span.low() <= room <= span.high()))
}

// A range is in doubt if it's empty, or an end hasn't as many digits as the room nearest to it.
fn Hotel.is_plain(self, span: Span) -> Bool {
  rooms = @covered([span])
  not rooms.is_empty()
    and (rooms[0] < 10) == (span.low() < 10)
    and (rooms[rooms.size - 1] < 10) == (span.high() < 10)
}

fn Hotel.is_usable(self, tag: Tag) -> Bool {
  mine = @covered(tag.spans())
  crosses = @tags.any(other => {
    theirs = @covered(other.spans())
    0 < mine.count(room => theirs.has(room)) < min(mine.size, theirs.size)
  })

  not tag.is_stuck and not crosses and tag.spans().all(span => @is_plain(span))
}

fn Hotel.dry(self, valve: Int) -> List<Int> { @covered(@tags[valve].spans()) }

fn Hotel.valve_for(self, repair: Span) -> Int? {
  if not @is_plain(repair) { return none }
  List
    .filled_by(@tags.size, valve => valve)
    .filter(
      valve => @is_usable(@tags[valve]) and @covered([repair]).all(room => @dry(valve).has(room))
    )
    .min_by(
      valve => (
        @dry(valve).size,
        @tags[valve].spans().count(span => @gap == span.a or @gap == span.b),
      )
    )
}

// The lines that `summary` should find.
fn Hotel.expected(self) -> List<Text> {
  choices = @repairs.map(repair => @valve_for(repair))
  closed = List
    .filled_by(@tags.size, valve => valve)
    .filter(valve => choices.has(valve))
    .sorted_by(valve => (@dry(valve)[0], @dry(valve).size))
  var lines = List<Text>()
  for round, valve in closed {
    lines.push("Round {round + 1}: close v{valve}")
    for repair, choice in choices {
      if choice == valve { lines.push("r{repair}") }
    }
  }

  for repair, choice in choices {
    if choice is none { lines.push("unplanned r{repair}") }
  }

  for room in @rooms() {
    rounds =
      List.filled_by(closed.size, at => at + 1).filter(round => @dry(closed[round - 1]).has(room))
    if not rounds.is_empty() and not @vacant.any(each => each == room) {
      lines.push("{[room] + rounds}")
    }
  }

  lines
}

// Keeps the decisions in a printed plan, and drops their wording.
fn summary(plan: Str) -> List<Text> {
  var lines = List<Text>()
  for line in plan.lines() {
    if line.starts_with("  Round ") {
      lines.push(line.trim())
    } else if line.starts_with("    Repair in ") {
      lines.push(line.cut_last(' ').1 else "")
    } else if line.starts_with("  r") {
      lines.push("unplanned {line.cut(':').0.trim()}")
    } else if line.starts_with("  Room ") {
      lines.push("{line.split_in(ascii_set(" :,.")).filter_map(word => word.to_int())}")
    }
  }

  lines
}

fn yes_or_no(answer: Bool) -> Str {
  if answer { "yes" } else { "no" }
}

pub fn check(program: concurrent fn() -> u8, hotel: Hotel) {
  var rooms = "room,occupied\n", valves = "valve,rooms,stuck\n", repairs = "repair,rooms\n"
  for room in hotel.rooms().reversed() {
    rooms.add("{room},{yes_or_no(not hotel.vacant.any(each => each == room))}\n")
  }

  for at, tag in hotel.tags {
    valves.add(
      "v{at},{tag.spans().map(span => span.written()).join(";")},{yes_or_no(tag.is_stuck)}\n"
    )
  }

  for at, repair in hotel.repairs { repairs.add("r{at},{repair.written()}\n") }
  files = [("rooms", rooms.bytes), ("valves", valves.bytes), ("repairs", repairs.bytes)]
  scenarios.run(program, autostart: false, files: files, () => {
    outcome = run_command("plan rooms valves repairs")
    expected = hotel.expected()
    expect summary(outcome.stdout) == expected
    expect (outcome.exit_code == 1) == expected.any(line => line.starts_with("unplanned"))
    expect outcome.exit_code <= 1 and outcome.stderr == ""
  })
}

// Many random tags nearly always cross, which leaves little to plan. This keeps just one of them.
pub fn Hotel.mostly_sound(self) -> Hotel {
  spans: [(Number, Number)] = [(7, 13), (7, 9), (10, 13), (10, 11), (8, 8), (13, 13)]
  sound =
    spans.map(((a, b)) => Tag { span: Span { a, b }, second: none, is_stuck: Sim.below(4) == 0 })
  Hotel { ..self, tags: sound + @tags.first_items(1), vacant: @vacant.first_items(2) }
}
