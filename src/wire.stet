// The bytes of an UPDATE, as the RFCs give them. Only claims use this. It spells out its own codes,
// flags and sizes, so that a slip in the encoder's tables can't change both.
import ./blocks { Block }

// RFC 4271, 4.1 and 4.3.
pub spec fn update(withdrawn: [Block], attributes: [u8], announced: [Block]) -> [u8] {
  body = counted(prefixes(withdrawn)) + counted(attributes) + prefixes(announced)
  repeated_byte(0xff, 16) + big_endian_bytes(19 + body.size, 2) + [2] + body
}

spec fn counted(bytes: [u8]) -> [u8] { big_endian_bytes(bytes.size, 2) + bytes }

pub spec fn prefixes(blocks: [Block]) -> [u8] { blocks.flat_map(prefix) }

pub spec fn prefix(block: Block) -> List<u8> {
  [block.length] + big_endian_bytes(block.address, 4)[..(block.length + 7) / 8]
}
