// Blocks that are waiting for a message.
import ./blocks { Block }

// The list at index i has the blocks that take i + 1 bytes, with the next to go at its end.
pub type Pool { by_size: [List<Block>; 5] }

pub fn Pool.new(blocks: [Block]) -> Pool {
  var pool = Pool { by_size: [[], [], [], [], []] }
  for block in reverse blocks { pool.by_size[block.wire_size() - 1].push(block) }
  pool
}

pub fn Pool.is_empty(self) -> Bool { @by_size.all(waiting => waiting.is_empty()) }

// Removes blocks until none that's left would fit, and returns them in order of address. It takes
// the largest first, which keeps the small ones for the gaps.
pub fn Pool.take_fitting(edit self, room: Size) -> List<Block> {
  var taken = List<Block>(), left = room
  for index in reverse 0..5 {
    while left > index {
      taken.push(@by_size[index].pop() else break)
      left -= index + 1
    }
  }

  taken.sort()
  taken
}
