// Writes UPDATE messages. A Draft is one that's being filled, and it can't outgrow the size limit.
import ./blocks { Block }
import ./decode
import ./encode_attributes
import ./routes { Announcement, Shared, Update }
import ./sessions { Terms }
import ./wire

// The header, and the lengths of the withdrawals and of the attributes.
const fixed_size = decode.header_size + 2 + 2

pub type Draft {
  pub readonly terms: Terms,
  pub readonly withdrawn: List<Block> = [],
  pub readonly attributes: Shared? = none,
  pub readonly announced: List<Block> = [],
  attribute_bytes: List<u8> = [],
  pub readonly room: Size,
}
  claim fixed_size + size_of(@withdrawn) + @attribute_bytes.size + size_of(@announced) + @room
    == @terms.max_message_size
  claim @attribute_bytes == attribute_section(@attributes, @terms)

  // A message announces or withdraws, and never does both (RFC 7606, 5.1).
  claim if @attributes is none { @announced.is_empty() } else { @withdrawn.is_empty() }

spec fn attribute_section(attributes: Shared?, terms: Terms) -> [u8] {
  if attributes is some(route) { wire.attributes(route.value, terms.width) } else { [] }
}

pub fn size_of(blocks: [Block]) -> Int { blocks.sum(block => block.wire_size()) }

// Returns a draft that can only withdraw.
pub fn Draft.new(terms: Terms) -> Draft {
  Draft { terms, room: terms.max_message_size - fixed_size }
}

// Returns none if the attributes alone are over the limit.
pub fn Draft.announcing(attributes: Shared, terms: Terms) -> Draft? {
  spec spare = terms.max_message_size - 23 - wire.attributes(attributes.value, terms.width).size
  claim if result is some(draft) { draft.room == spare } else { spare < 0 }

  attribute_bytes = try encode_attributes.bytes(attributes.value, terms.width)
  room = try Size.of(terms.max_message_size - fixed_size - attribute_bytes.size)
  Draft { terms, attributes, attribute_bytes, room }
}

pub fn Draft.announce(edit self, blocks: [Block]) {
  proved require @attributes is not none, size_of(blocks) <= @room

  @room -= size_of(blocks)
  @announced.extend(blocks)
}

pub fn Draft.withdraw(edit self, blocks: [Block]) {
  proved require @attributes is none, size_of(blocks) <= @room

  @room -= size_of(blocks)
  @withdrawn.extend(blocks)
}

// Returns what the message says.
pub fn Draft.update(self) -> Update {
  announcement = @attributes.map(attributes => Announcement { attributes, blocks: @announced })
  Update { withdrawn: @withdrawn, announcement }
}

pub fn Draft.size(self) -> Int { @terms.max_message_size - @room }

// The UPDATE that says what the draft does, at its session's width.
pub spec fn wire_form(draft: Draft) -> List<u8> {
  wire.update(draft.withdrawn, attribute_section(draft.attributes, draft.terms), draft.announced)
}

pub fn Draft.bytes(self) -> List<u8> {
  claim result.size == @size() and result.size <= @terms.max_message_size
  claim result == wire_form(self)

  var out = List<u8>()
  out.extend(decode.marker)
  out.put_be16(u16(@size()))
  out.push(decode.MessageType.update.code)
  out.put_be16(u16(size_of(@withdrawn)))
  put_blocks(edit out, @withdrawn)
  out.put_be16(u16(@attribute_bytes.size))
  out.extend(@attribute_bytes)
  put_blocks(edit out, @announced)
  out
}

fn put_blocks(edit out: List<u8>, blocks: [Block]) {
  claim out.size == old out.size + size_of(blocks)
  claim out == old out + wire.prefixes(blocks)

  for at, block in blocks {
    invariant out == old out + wire.prefixes(blocks[..at])

    out.push(block.length)
    out.extend(block.address.be_bytes()[..block.wire_size() - 1])
  }
}
