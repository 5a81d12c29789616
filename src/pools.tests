fn of_length(length: blocks.Length, count: Size) -> List<Block> {
  List.filled_by(count, i => Block.containing(u32(i) << 24, length))
}

test "a small block fills the gap that large ones leave" {
  var pool = Pool(of_length(16, 2) + of_length(24, 3))
  expect pool.take_fitting(11) == (of_length(24, 2) + of_length(16, 1)).sorted()
  expect pool.take_fitting(2).is_empty()
  expect pool.take_fitting(7).size == 2 and pool.is_empty()
}
