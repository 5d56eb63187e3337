test "an index gives the positions of the sets that have a room, in order" {
  index = RoomIndex.of([RoomSet.of([1, 2, 5]), RoomSet.of([]), RoomSet.of([2, 3])])
  expect [0, 1, 2, 3].map(room => index.having(room)) == [[], [0], [0, 2], [2]]
  expect index.having_any(RoomSet.of([3, 5])) == Set.of([0, 2])
  expect index.having_any(RoomSet.of([0, 4])).is_empty()
}
