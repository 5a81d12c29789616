test "a block reads back from its text" (address: u32, length: Length) {
  block = Block.containing(address, length)
  expect Block.parse("{block}") == block
}

test "bits past the length are dropped" {
  expect "{Block.containing(0x0a01_02ff, 23)}" == "10.1.2.0/23"
  expect "{Block.containing(0xffff_ffff, 0)}" == "0.0.0.0/0"
  expect "{Block.containing(0xffff_ffff, 32)}" == "255.255.255.255/32"
}

test "text that isn't exactly an IPv4 block is refused" {
  text = each("", "10.0.0.0", "10.0.0.0/", "10.0.0.0/33", "10.1.2.3/8", "10.0.0/8", "::/0")
  expect Block.parse(text) is none
}

test "a block takes only the address bytes that it needs" {
  (length, size) = each((0, 1), (1, 2), (8, 2), (9, 3), (24, 4), (25, 5), (32, 5))
  expect Block.containing(0, Length(length)).wire_size() == size
}
