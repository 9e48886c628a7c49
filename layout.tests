test "spare slots are spread evenly" {
  layout = Layout.spread([0, 1, 0, 0, 1, 0], [10, 11, 12, 13, 14, 20, 21, 22])
  expect layout.pattern == [0, 1, 0, none, 0, 1, 0, none]
  expect layout.order() == [0, 1, 0, 0, 1, 0]
  expect layout.blocks_by_plane(3) == [[10, 12, 14, 21], [11, 20], []]
  expect layout.spare_addresses() == [13, 22]
}

test "room comes after the spare slots, and either can be split off" {
  var layout = Layout.spread([0, 1], [10, 11, 12])
  layout.add_room([20, 21])
  expect layout.filled_end == 2 and layout.room_start == 3
  expect layout.split_off(4) == [21] and layout.room_start == 3
  expect layout.split_off(2) == [12, 20] and layout.room_start == 2
  expect layout.pattern == [0, 1] and layout.addresses == [10, 11]
}

test "spare slots that are added aren't room, and a new pattern leaves the room alone" {
  var layout = Layout.spread([0, 1], [10, 11])
  layout.add_spares([12])
  layout.add_room([20, 21])
  expect layout.pattern_before_room() == [0, 1, none] and not layout.has_empty_piece()
  layout.set_pattern_before_room([1, none, 0])
  expect layout.pattern == [1, none, 0, none, none]
  expect layout.filled_end == 3 and layout.room_start == 3
}

test "a piece is empty if all of its slots are spare" {
  expect not Layout.spread([0, 0], [1, 2, 5, 6]).has_empty_piece()
  expect not Layout.spread([0, 0], [1, 4, 5, 6]).has_empty_piece()
  expect Layout.spread([0, 0], [1, 3, 5, 6]).has_empty_piece()
  expect Layout.spread([0, 0], [1, 2, 3, 6]).has_empty_piece()
}
