fn fano_plane() -> List<Block> {
  [[0, 1, 3], [1, 2, 4], [2, 3, 5], [3, 4, 6], [0, 4, 5], [1, 5, 6], [0, 2, 6]]
}

test "the Fano plane is a design" {
  design = Design.checked(7, 3, fano_plane()) else panic("it was refused")
  expect design.blocks_per_pair == 1 and design.blocks_per_disk() == 3
}

test "changing any one disk of the Fano plane is refused" {
  var blocks = fano_plane()
  (row, position, disk) = (each(0..7), each(0..3), u8(each(0..9)))
  blocks[row][position] = disk
  expect (Design.checked(7, 3, blocks) is not none) == (blocks == fano_plane())
}

test "blocks that are missing, short or complete are refused" {
  expect Design.checked(7, 3, []) is none
  expect Design.checked(7, 3, copy fano_plane()[1..]) is none
  expect Design.checked(7, 4, fano_plane()) is none
  expect Design.checked(8, 3, fano_plane()) is none
  expect Design.checked(3, 3, [[0, 1, 2]]) is none
}
