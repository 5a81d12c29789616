// IPv4 address blocks, such as 203.0.113.0/24.
import addr

pub type Length = u8 where it <= 32

// The address has no bits set past the length, so a block has only one spelling.
pub type Block { pub readonly address: u32, pub readonly length: Length }
  claim @address % (1 << (32 - @length)) == 0

Block is Ordered

Block is Shown {
  fn text(self) -> Text { "{address_text(@address)}/{@length}" }
}

// Returns the block of this length that holds the address.
pub fn Block.containing(address: u32, length: Length) -> Block {
  claim every block: Block {
    if block.address == address and block.length == length { result == block }
  }

  host_bits = u32(u64(0xffff_ffff) >> length)
  Block { address: address & ~host_bits, length }
}

// Returns none for 10.1.2.3/8, where either the address or the length is probably a slip.
pub fn Block.parse(text: Str) -> Block? {
  (address_part, length_part) = text.cut('/')
  address = try parse_address(address_part)
  length = try Length.of(try (try length_part).parse_digits(10))
  block = Block.containing(address, length)
  if block.address == address { block } else { none }
}

// In a message, a block is a byte for its length and then only the address bytes that it needs.
pub type WireSize = Int where 1 <= it <= 5

pub fn Block.wire_size(self) -> WireSize { 1 + (Int(@length) + 7) / 8 }

pub spec fn times_in(blocks: [Block], block: Block) -> Int { blocks.count(each => each == block) }

pub fn parse_address(text: Str) -> u32? {
  if addr.parse(text) is some(:v4(address)) { address } else { none }
}

pub fn address_text(address: u32) -> Text { "{addr.Addr.v4(address)}" }
