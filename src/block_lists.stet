// Lists of blocks, as a policy and --leave give them. A lookup takes at most 33 steps, however long
// the list is.
import ./blocks { Block, Length }
import ./syntax { parse_list }

// Every block that's within this one, and whose length is from `shortest` to `longest`.
pub data BlockRange { within: Block, shortest: Length, longest: Length }
  where within.length <= shortest <= longest

spec fn is_in_range(block: Block, range: BlockRange) -> Bool {
  addresses = 1 << (32 - range.within.length)
  range.within.address <= block.address < range.within.address + addresses
    and range.shortest <= block.length <= range.longest
}

pub fn entry_for(block: Block, outer: Length) -> (Block, Length) {
  (Block.containing(block.address, outer), block.length)
}

spec fn is_entry(entry: (Block, Length), range: BlockRange) -> Bool {
  entry.0 == range.within and range.shortest <= entry.1 <= range.longest
}

proof fn in_range_is_entry(block: Block, range: BlockRange) {
  claim is_in_range(block, range) == is_entry(entry_for(block, range.within.length), range)
}

pub type BlockList {
  // A range has an entry for each length that it allows.
  pub readonly entries: Set<(Block, Length)>,

  // The lengths of the entries' own blocks.
  outer_lengths: List<Length>,
}

pub fn BlockList.new(ranges: [BlockRange]) -> BlockList {
  claim every block: Block {
    result.has(block) == any range in ranges { is_in_range(block, range) }
  }

  var entries = Set<(Block, Length)>(), outer_lengths = List<Length>()
  for at, range in ranges {
    invariant every done in ranges[..at] { outer_lengths.has(done.within.length) }
    invariant every entry: (Block, Length) {
      entries.has(entry) == any done in ranges[..at] { is_entry(entry, done) }
    }

    outer_lengths.push_unique(range.within.length)
    spec before = entries
    for length in range.shortest..range.longest + 1 {
      invariant every entry: (Block, Length) {
        entries.has(entry) == (before.has(entry) or (is_entry(entry, range) and entry.1 < length))
      }

      entries.add((range.within, Length(length)))
    }
  }

  prove every block: Block {
    every range in ranges {
      is_in_range(block, range) == is_entry(entry_for(block, range.within.length), range)
    }
  } by {
    in_range_is_entry(block, range)
  }

  BlockList { entries, outer_lengths }
}

pub fn BlockList.has(self, block: Block) -> Bool {
  @outer_lengths.any(outer => @entries.has(entry_for(block, outer)))
}

// Reads a list such as 192.0.2.0/24,10.0.0.0/8:16-24.
pub fn BlockList.parse(list: Str) -> BlockList? { BlockList(try parse_list(list, parse_range)) }

fn parse_range(text: Str) -> BlockRange? {
  (block, lengths) = text.cut(':')
  within = try Block.parse(block)
  given = lengths else return BlockRange { within, shortest: within.length, longest: within.length }
  (first, last) = given.cut('-')
  (shortest, longest) = (try parse_length(first), try parse_length(try last))
  if within.length <= shortest <= longest { BlockRange { within, shortest, longest } } else { none }
}

fn parse_length(text: Str) -> Length? { Length.of(try text.parse_digits(10)) }
