// BGP's bytes, as the RFCs give them. Only claims use this. It spells out its own codes, flags and
// sizes, so that a slip in the program's tables can't change both.
import ./attributes { Aggregator, Attributes, Hop, LargeCommunity, Opaque, has_two_byte_numbers }
import ./blocks { Block }
import ./sessions { Width }

// RFC 4271, 4.1 and 4.3.
pub spec fn update(withdrawn: [Block], attributes: [u8], announced: [Block]) -> [u8] {
  body = counted(prefixes(withdrawn)) + counted(attributes) + prefixes(announced)
  repeated_byte(0xff, 16) + big_endian_bytes(19 + body.size, 2) + [2] + body
}

spec fn counted(bytes: [u8]) -> [u8] { big_endian_bytes(bytes.size, 2) + bytes }

pub spec fn prefixes(blocks: [Block]) -> [u8] { blocks.flat_map(prefix) }

pub spec fn prefix(block: Block) -> List<u8> {
  [block.length] + big_endian_bytes(block.address, 4)[..(block.length + 7) / 8]
}

// ## Attributes

// All of a route's attributes, in order of their codes.
pub spec fn attributes(route: Attributes, width: Width) -> List<u8> {
  range_list(0, 256).flat_map(code => {
    named(route, width, code) + with_code(route.others.items, code)
  })
}

pub spec fn named(route: Attributes, width: Width, code: Int) -> List<u8> {
  if value(route, width, code) is some(bytes) { attribute(flags(code), code, bytes) } else { [] }
}

pub spec fn with_code(others: [Opaque], code: Int) -> List<u8> {
  others.filter(other => other.code == code).flat_map(unnamed)
}

pub spec fn unnamed(other: Opaque) -> List<u8> { attribute(other.flags, other.code, other.value) }

// A value of over 255 bytes has the Extended Length flag, and a length of two bytes.
pub spec fn attribute(bits: u8, code: Int, bytes: [u8]) -> List<u8> {
  require 0 <= code <= 255

  if bytes.size <= 255 {
    [bits, u8(code), u8(bytes.size)] + bytes
  } else {
    [bits | 0x10, u8(code)] + counted(bytes)
  }
}

// The flags of an attribute that has a name in a plan, or that stands beside one.
pub spec fn flags(code: Int) -> u8 {
  match code {
    1 | 2 | 3 | 5 | 6 => 0x40
    4 => 0x80
    else => 0xc0
  }
}

// Returns that attribute's value, or none if the route doesn't send it. The codes above 7 are from
// RFCs 1997, 4360, 6793 and 8092.
pub spec fn value(route: Attributes, width: Width, code: Int) -> List<u8>? {
  match code {
    1 => match route.origin {
      :igp => [0]
      :egp => [1]
      :incomplete => [2]
    }
    2 => path(route.path, width)
    3 => word(route.next_hop)
    4 if route.med is some(med) => word(med)
    5 if route.local_pref is some(preference) => word(preference)
    6 if route.atomic_aggregate => []
    7 if route.aggregator is some(by) => aggregator(by, width)
    8 if route.communities.items.size > 0 => route.communities.items.flat_map(word)
    16 if route.extended_communities.items.size > 0 =>
      route.extended_communities.items.flat_map(extended_community)
    17 if width == :two and route.path.any(has_wide) =>
      path(route.path.filter(hop => segment_type(hop) <= 2), :four)
    18 if width == :two and route.aggregator is some(by) and by.network > 65535 =>
      aggregator(by, :four)
    32 if route.large_communities.items.size > 0 =>
      route.large_communities.items.flat_map(large_community)
    else => none
  }
}

// A route that fits in two-byte numbers has nothing of RFC 6793's beside it, and nor does any route
// on a four-byte session.
pub proof fn sends_no_needless_extras(route: Attributes, width: Width) {
  require width == :four or has_two_byte_numbers(route)
  claim value(route, width, 17) is none and value(route, width, 18) is none
  claim every other in route.others.items { other.code != 17 and other.code != 18 }
}

pub spec fn word(number: u32) -> List<u8> { big_endian_bytes(number, 4) }

pub spec fn extended_community(number: u64) -> List<u8> { big_endian_bytes(Int(number), 8) }

pub spec fn large_community(community: LargeCommunity) -> List<u8> {
  word(community.network) + word(community.first) + word(community.second)
}

pub spec fn network(number: u32, width: Width) -> List<u8> {
  match width {
    :two => big_endian_bytes(if number <= 65535 { number } else { 23456 }, 2)
    :four => word(number)
  }
}

pub spec fn aggregator(by: Aggregator, width: Width) -> List<u8> {
  network(by.network, width) + word(by.address)
}

// ## Paths

// RFC 4271, 4.3, and RFC 5065.
pub spec fn segment_type(hop: Hop) -> u8 {
  match hop {
    :set(_) => 1
    :network(_) => 2
    :confederation_network(_) => 3
    :confederation_set(_) => 4
  }
}

pub spec fn members(hop: Hop) -> List<u32> {
  match hop {
    :network(number) | :confederation_network(number) => [number]
    :set(set) | :confederation_set(set) => set.items
  }
}

pub spec fn has_wide(hop: Hop) -> Bool { members(hop).any(number => number > 65535) }

// How many hops go in the first segment: one set, or as many single hops of one type as fit.
pub spec fn segment_size(hops: [Hop]) -> Int {
  require hops.size > 0
  claim 1 <= result <= min(hops.size, 255)

  kind = segment_type(hops[0])
  if kind == 1 or kind == 4 { return 1 }
  min(hops.find_where(hop => segment_type(hop) != kind) else hops.size, 255)
}

pub spec fn networks(numbers: [u32], width: Width) -> List<u8> {
  numbers.flat_map(number => network(number, width))
}

pub spec fn path(hops: [Hop], width: Width) -> List<u8> {
  decreases hops.size

  if hops.size == 0 { return [] }
  numbers = hops[..segment_size(hops)].flat_map(members)
  [segment_type(hops[0])]
    + big_endian_bytes(numbers.size, 1)
    + networks(numbers, width)
    + path(hops[segment_size(hops)..], width)
}

// AS4_PATH leaves out a confederation's hops, and a neighbor takes only the leading ones from
// AS_PATH, where they have two-byte numbers (RFC 6793, 4.2.3).
pub spec fn survives_as4_path(hops: [Hop]) -> Bool {
  not hops.any(has_wide) or every at, hop in hops {
    if segment_type(hop) > 2 {
      not has_wide(hop) and every earlier in 0..at { segment_type(hops[earlier]) > 2 }
    }
  }
}

// ## What a reader has to insist on

// The bytes are whole messages with nothing left over, and each UPDATE has allowed attributes.
pub spec fn are_messages(bytes: [u8]) -> Bool {
  decreases bytes.size

  bytes.size == 0
    or (begins_with_message(bytes, 65535) and are_messages(bytes[message_size(bytes)..]))
}

pub spec fn begins_with_message(bytes: [u8], limit: Int) -> Bool {
  is_framed(bytes, limit) and (bytes[18] != 2 or is_allowed_update(bytes[19..message_size(bytes)]))
}

// An UPDATE's attributes are allowed. If any blocks follow, it has ORIGIN, AS_PATH and NEXT_HOP.
pub spec fn is_allowed_update(body: [u8]) -> Bool {
  found = heads(attribute_part(body))
  announces = body.size > 2 + length_at(body, 0) + 2 + attribute_part(body).size
  are_allowed(found)
    and (not announces or every code in 1..=3 { found.any(head => head.code == code) })
}

// The bytes begin with the marker, a size that they reach and that's within the limit, and a type.
pub spec fn is_framed(bytes: [u8], limit: Int) -> Bool {
  bytes.size >= 19
    and (every at in 0..16 { bytes[at] == 0xff })
    and 19 <= message_size(bytes) <= min(limit, bytes.size)
    and 1 <= bytes[18] <= 5
}

pub spec fn message_size(bytes: [u8]) -> Int { length_at(bytes, 16) }

pub spec fn length_at(bytes: [u8], at: Int) -> Int {
  claim 0 <= result <= 65535

  256 * (bytes.get(at) else 0) + (bytes.get(at + 1) else 0)
}

// The attributes in an UPDATE's body.
pub spec fn attribute_part(body: [u8]) -> [u8] {
  start = 2 + length_at(body, 0) + 2
  body.slice(start, start + length_at(body, start - 2)) else []
}

pub data Head { flags: u8, code: u8 }

// The flags and code of each of those attributes.
pub spec fn heads(part: [u8]) -> List<Head> {
  decreases part.size

  if part.size < 3 { return [] }
  size = if (part[0] & 0x10) == 0 { 3 + part[2] } else { 4 + length_at(part, 2) }
  [Head { flags: part[0], code: part[1] }] + heads(part[min(size, part.size)..])
}

// It isn't multiprotocol, and has the Optional and Transitive flags of its type. One that the
// program doesn't know has to be optional, and can be partial only if it's transitive.
pub spec fn is_allowed(head: Head) -> Bool {
  match head.code {
    14 | 15 => false
    1..=8 | 16 | 17 | 18 | 32 => (head.flags & 0xc0) == flags(head.code)
    else => (head.flags & 0xe0) is 0x80 | 0xc0 | 0xe0
  }
}

pub spec fn are_allowed(all: [Head]) -> Bool {
  all.all(is_allowed) and all.all_distinct(head => head.code)
}
