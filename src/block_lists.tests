// The top and bottom bits are the only ones that vary, so blocks often hold each other.
data Spot { top: TwoBits, bottom: TwoBits }
type TwoBits = u32 where it <= 3

fn Spot.block(self, length: Length) -> Block { Block.containing((@top << 30) | @bottom, length) }

fn bits(block: Block) -> Text { Int(block.address).to_radix(2, 32).first_bytes(block.length) }

test "a list has just the blocks that begin as a range does, at its lengths" (
  drawn: List<(Spot, [Length; 3])>,
  spot: Spot,
) {
  ranges = drawn.map(((base, unsorted)) => {
    lengths = unsorted.sorted()
    BlockRange { within: base.block(lengths[0]), shortest: lengths[1], longest: lengths[2] }
  })

  list = BlockList(ranges)
  for length in 0..=32 {
    block = spot.block(Length(length))
    expect list.has(block) == ranges.any(range => {
      bits(block).starts_with(bits(range.within)) and range.shortest <= length <= range.longest
    })
  }
}
