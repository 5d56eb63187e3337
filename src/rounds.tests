import ./fixtures { plumbing_of, rooms_1_to_9 }
import ./input
import ./sheet { Sheet }

// Returns each round as "valve: repairs", and then the unplanned.
fn planned(places: [Str]) -> List<Text> {
  corridor = rooms_1_to_9()
  valves = "valve,rooms,stuck\nmain,1-8,no\nwest,5-8,no\neast,1-4,no\nbath,2,yes\nsink,3,no\n"
  plumbing = plumbing_of(valves, corridor)
  var sheet = Sheet.open("repair,rooms\n" + places.map(place => "leak,{place}\n").join(""))
  repairs = input.read_repairs(edit sheet, corridor)
  found = plan(plumbing, repairs)
  found.rounds.map(round => "{plumbing.valves[round.valve].name}: {round.repairs}")
    + found.unplanned.map(id => "unplanned: {id}")
}

test "repairs that need the same valve share a round" {
  expect planned(["1", "6", "2", "1"]) == ["east: [0, 2, 3]", "west: [1]"]
  expect planned([]).is_empty()
}

test "rounds are in corridor order, and a small one isn't merged into the one around it" {
  expect planned(["8", "3", "4-5", "1"]) == ["east: [3]", "main: [2]", "sink: [1]", "west: [0]"]
}

test "a repair with no valve, or whose rooms are in doubt, isn't planned" {
  expect planned(["9", "1;12", "4-3", "0-2", "1-2"])
    == ["east: [4]", "unplanned: 0", "unplanned: 1", "unplanned: 2", "unplanned: 3"]
}
