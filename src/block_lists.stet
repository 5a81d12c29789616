// A policy's lists of blocks. A lookup takes at most 33 steps, however long the list is.
import ./blocks { Block, Length }

// Every block that's within this one, and whose length is from `shortest` to `longest`.
pub data BlockRange { within: Block, shortest: Length, longest: Length }
  where within.length <= shortest <= longest

pub type BlockList {
  // A range has an entry for each length that it allows.
  entries: Set<(Block, Length)>,

  // The lengths of the entries' own blocks.
  outer_lengths: List<Length>,
}

pub fn BlockList.new(ranges: [BlockRange]) -> BlockList {
  var entries = Set<(Block, Length)>(), outer_lengths = List<Length>()
  for range in ranges {
    outer_lengths.push_unique(range.within.length)
    for length in range.shortest..range.longest + 1 { entries.add((range.within, Length(length))) }
  }

  BlockList { entries, outer_lengths }
}

pub fn BlockList.has(self, block: Block) -> Bool {
  @outer_lengths.any(outer => @entries.has((Block.containing(block.address, outer), block.length)))
}
