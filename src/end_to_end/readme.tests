// The example in README.md.
import server/scenarios
import ./setup { Files }

const readme: Str = embed "../../README.md"
const rooms: Str = embed "../../sample/small/rooms.csv"
const valves: Str = embed "../../sample/small/valves.csv"
const repairs: Str = embed "../../sample/small/repairs.csv"
const shifts: Str = embed "../../sample/small/shifts.csv"

// Whether the text is the whole of an indented block.
fn is_shown(text: Str) -> Bool {
  block = text.lines().map(line => if line.is_empty() { "\n" } else { "    {line}\n" }).join("")
  (_, some(after)) = readme.cut_text(":\n\n{block}\n") else return false
  not after.starts_with(" ")
}

test "README.md shows its example's files, and exactly what they print" with scenarios {
  for file in [rooms, valves, repairs, shifts] { expect is_shown(file) }
  example = Files { rooms, valves, repairs, shifts }
  for (command, found) in [
    ("plan rooms.csv valves.csv repairs.csv", example.plan()),
    ("schedule rooms.csv valves.csv repairs.csv shifts.csv", example.schedule()),
  ] {
    expect found.exit_code == 0 and found.stderr == ""
    expect is_shown("$ ../../tmp/main {command}\n{found.stdout}")
  }
}
