fn with_blocks(count: Slot) -> Space { Space { block_count: count } }

test "a block that was never saved can be used again at once" {
  var space = with_blocks(2)
  expect space.allocate() == 2
  space.release(2)
  expect space.allocate() == 2 and space.allocate() == 3
}

test "a retired block is kept until its last reader has gone" {
  var space = with_blocks(4)
  space.retire([1], 1)
  space.retire([2], 2)
  space.retire([0], 2)
  expect space.allocate() == 4

  space.reclaim(generation => generation >= 2)
  expect space.allocate() == 1 and space.allocate() == 5

  space.reclaim(_ => false)
  expect space.allocate() == 0 and space.allocate() == 2 and space.allocate() == 6
}

test "free blocks at the end of the file are given up" {
  var space = with_blocks(5)
  space.retire([4, 1, 3], 1)
  space.reclaim(_ => false)
  expect space == Space { block_count: 3, free: [1] }
}
