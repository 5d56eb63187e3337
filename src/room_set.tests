import ./fixtures { subsets }

// Every set of the rooms 0 to 5.
fn small_sets() -> List<Set<RoomId>> { subsets([3, 0, 5, 1, 4, 2]).map(rooms => Set.of(rooms)) }

test "neighbors make one run, in whatever order they come" {
  found = RoomSet.of(Set.of([7, 2, 3, 1, 5, 8]))
  expect found.runs.map(run => (run.start, run.end)) == [(1, 4), (5, 6), (7, 9)]
  expect found.starts().rooms() == [1, 5, 7]
}

test "runs give the answers that sets do" {
  for a in small_sets() {
    expect RoomSet.of(a).rooms() == a.keys().sorted()
    for b in small_sets() {
      expect RoomSet.of(a).has_all(RoomSet.of(b)) == a.has_all(b)
      expect RoomSet.of(a).intersection(RoomSet.of(b)) == RoomSet.of(a.intersection(b))
    }
  }
}
