// Lists of blocks, as a policy and --leave give them. A lookup takes at most 33 steps, however long
// the list is.
import ./blocks { Block, Length }
import ./syntax { parse_list }

// Every block that's within this one, and whose length is from `shortest` to `longest`.
pub data BlockRange { within: Block, shortest: Length, longest: Length }
  where within.length <= shortest <= longest

spec fn is_in_range(block: Block, range: BlockRange) -> Bool {
  addresses = 1 << (32 - range.within.length)
  range.within.address <= block.address < range.within.address + addresses
    and range.shortest <= block.length <= range.longest
}

// Every block of one length that's within a given block, such as the /24s in 10.0.0.0/8.
pub data Layer { within: Block, length: Length }

// Returns the layer that has this block, within a block of the outer length.
pub fn layer_of(block: Block, outer: Length) -> Layer {
  Layer { within: Block.containing(block.address, outer), length: block.length }
}

spec fn has_layer(range: BlockRange, layer: Layer) -> Bool {
  layer.within == range.within and range.shortest <= layer.length <= range.longest
}

proof fn range_is_its_layers(block: Block, range: BlockRange) {
  claim is_in_range(block, range) == has_layer(range, layer_of(block, range.within.length))
}

pub type BlockList {
  // A range has a layer for each length that it allows.
  pub readonly layers: Set<Layer>,

  // The lengths of the blocks that the layers are within.
  outer_lengths: List<Length>,
}

pub fn BlockList.new(ranges: [BlockRange]) -> BlockList {
  claim every block: Block {
    result.has(block) == any range in ranges { is_in_range(block, range) }
  }

  var layers = Set<Layer>(), outer_lengths = List<Length>()
  for at, range in ranges {
    invariant every done in ranges[..at] { outer_lengths.has(done.within.length) }
    invariant every layer: Layer {
      layers.has(layer) == any done in ranges[..at] { has_layer(done, layer) }
    }

    outer_lengths.push_unique(range.within.length)
    spec before = layers
    for length in range.shortest..range.longest + 1 {
      invariant every layer: Layer {
        layers.has(layer)
          == (before.has(layer) or (has_layer(range, layer) and layer.length < length))
      }

      layers.add(Layer { within: range.within, length: Length(length) })
    }
  }

  prove every block: Block {
    every range in ranges {
      is_in_range(block, range) == has_layer(range, layer_of(block, range.within.length))
    }
  } by {
    range_is_its_layers(block, range)
  }

  BlockList { layers, outer_lengths }
}

pub fn BlockList.has(self, block: Block) -> Bool {
  @outer_lengths.any(outer => @layers.has(layer_of(block, outer)))
}

// Reads a list such as 192.0.2.0/24,10.0.0.0/8:16-24.
pub fn BlockList.parse(list: Str) -> BlockList? { BlockList(try parse_list(list, parse_range)) }

fn parse_range(text: Str) -> BlockRange? {
  (block, lengths) = text.cut(':')
  within = try Block.parse(block)
  given = lengths else return BlockRange { within, shortest: within.length, longest: within.length }
  (first, last) = given.cut('-')
  (shortest, longest) = (try parse_length(first), try parse_length(try last))
  if within.length <= shortest <= longest { BlockRange { within, shortest, longest } } else { none }
}

fn parse_length(text: Str) -> Length? { Length.of(try text.parse_digits(10)) }
