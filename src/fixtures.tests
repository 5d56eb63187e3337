// Helpers that the tests of several modules share.
import ./corridor { Corridor, Room }
import ./input
import ./plumbing { Plumbing }
import ./sheet { Sheet }
import ./spans { Span }
import ./times { Hours }

// Every room is occupied.
pub fn corridor_of(names: [Text]) -> Corridor {
  Corridor.new(names.map(name => Room { name, is_occupied: true, promised: [] }))
}

pub fn rooms_1_to_9() -> Corridor { corridor_of(List.filled_by(9, at => "{at + 1}")) }

pub fn plumbing_of(csv: Str, corridor: Corridor) -> Plumbing {
  var sheet = Sheet.open(csv)
  input.read_valves(edit sheet, corridor, :with_times)
}

// From one whole hour to another, which may be past 24.
pub fn hours(start: Int, end: Int) -> Hours { Span { start: start * 60, end: end * 60 } }

// Each subset keeps the items' order.
pub fn subsets<T: Copy>(items: [T]) -> List<List<T>> {
  var found: List<List<T>> = [[]]
  for item in items { found.append(found.map(subset => subset + [item])) }
  found
}
