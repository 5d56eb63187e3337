import ./fixtures { subsets }

// Every set of the rooms 0 to 5.
fn small_sets() -> List<Set<RoomId>> { subsets([3, 0, 5, 1, 4, 2]).map(rooms => Set.of(rooms)) }

test "neighbors make one run, in whatever order they come" {
  found = RoomSet.of([7, 2, 3, 1, 5, 8])
  expect found.runs.map(run => (run.start, run.end)) == [(1, 4), (5, 6), (7, 9)]
  expect found.starts().rooms() == [1, 5, 7]
}

test "runs give the answers that sets do" {
  for a in small_sets() {
    one = RoomSet.of(a.keys())
    expect one.rooms() == a.keys().sorted() and one.first() == a.keys().min()
    expect one.size == a.size and one.is_empty() == a.is_empty()
    for b in small_sets() {
      other = RoomSet.of(b.keys())
      expect one.has_all(other) == a.has_all(b)
      expect one.intersection(other) == RoomSet.of(a.intersection(b).keys())
      expect RoomSet.union_of([one, other]) == RoomSet.of(a.union(b).keys())
    }
  }
}
