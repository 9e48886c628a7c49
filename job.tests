test "needs have to add up to the file's size" {
  expect Demand.of([3, 0, 4], 7)?.offsets == [0, 3, 3, 7]
  expect Demand.of([], 0)?.offsets == [0]
  expect Demand.of([3, 0, 4], each(0, 6, 8)) is none
}

test "huge needs are refused without overflowing" {
  expect Demand.of(List.filled(1000, Size.largest()), Size.largest()) is none
}
