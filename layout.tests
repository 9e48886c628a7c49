test "spare slots are spread evenly" {
  layout = Layout.spread([0, 1, 0, 0, 1, 0], [10, 11, 12, 13, 14, 20, 21, 22])
  expect layout.pattern == [0, 1, 0, none, 0, 1, 0, none]
  expect layout.order() == [0, 1, 0, 0, 1, 0]
  expect layout.blocks_by_plane(3) == [[10, 12, 14, 21], [11, 20], []]
  expect layout.spare_addresses() == [13, 22]
}
