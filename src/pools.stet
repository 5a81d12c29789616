// Blocks that are waiting for a message.
import ./blocks { Block, times_in }

// The list at index i has the blocks that take i + 1 bytes, with the next to go at its end.
pub type Pool { by_size: [List<Block>; 5] }
  claim every index in 0..5 {
    every block in @by_size[index] { block.wire_size() == index + 1 }
  }

pub spec fn Pool.times(self, block: Block) -> Int {
  times_in(@by_size[block.wire_size() - 1], block)
}

pub spec fn Pool.size(self) -> Int {
  @by_size[0].size + @by_size[1].size + @by_size[2].size + @by_size[3].size + @by_size[4].size
}

pub fn Pool.new(blocks: [Block]) -> Pool {
  claim every block: Block { result.times(block) == times_in(blocks, block) }

  var by_size: [List<Block>; 5] = [[], [], [], [], []]
  for block in reverse blocks { by_size[block.wire_size() - 1].push(block) }

  Pool { by_size }
}

pub fn Pool.is_empty(self) -> Bool {
  claim result == every block: Block { @times(block) == 0 }

  @by_size.all(waiting => waiting.is_empty())
}

// Removes blocks until none that's left would fit, and returns them in order of address. It takes
// the largest first, which keeps the small ones for the gaps.
pub fn Pool.take_fitting(edit self, room: Size) -> List<Block> {
  claim every block: Block {
    (old self).times(block) == @times(block) + times_in(result, block)
  }

  claim every block in result { (old self).times(block) > 0 }
  claim result.sum(block => block.wire_size()) <= room
  claim every block: Block {
    if @times(block) > 0 {
      result.sum(each => each.wire_size()) + block.wire_size() > room
    }
  }

  claim every block: Block {
    if (old self).times(block) > 0 and block.wire_size() <= room { result.size > 0 }
  }

  claim (old self).size() == @size() + result.size

  var taken = List<Block>(), left = room
  for index in reverse 0..5 {
    invariant taken.sum(block => block.wire_size()) + left == room and left >= 0

    while left > index {
      invariant every block: Block {
        (old self).times(block) == @times(block) + times_in(taken, block)
      }

      invariant taken.sum(block => block.wire_size()) + left == room and left >= 0
      invariant every done in index + 1..5 { @by_size[done].is_empty() or left <= done }

      taken.push(@by_size[index].pop() else break)
      left -= index + 1
    }
  }

  taken.sort()
  taken
}
