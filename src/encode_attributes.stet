// Writes a route's attributes, in order of their codes and with the shortest lengths.
part proofs/encode_attributes

import ./as4
import ./attributes {
  Aggregator, Attributes, Hop, Known, LargeCommunity, Opaque, Others, max_segment_size,
}
import ./decode { SegmentType }
import ./sessions { Width }
import ./wire

// Returns none if one attribute is too long for any message.
pub fn bytes(route: Attributes, width: Width) -> List<u8>? {
  claim if result is some(out) { out == wire.attributes(route, width) }
  claim if result is none { wire.attributes(route, width).size > 65535 }

  all = listed(route, width)
  var out = List<u8>()
  for at, attribute in all {
    invariant out == all[..at].flat_map(wire.unnamed)

    size = try u16.of(attribute.value.size)
    if u8.of(size) is some(short) {
      out.extend([attribute.flags, attribute.code, short])
    } else {
      out.extend([attribute.flags | decode.extended_length_flag, attribute.code])
      out.put_be16(size)
    }

    out.extend(attribute.value)
  }

  out
}

// Returns the attributes to send, in order of their codes.
fn listed(route: Attributes, width: Width) -> List<Opaque> {
  // A neighbor would refuse a repeated code, or the wrong flags.
  claim result.all_distinct(each => each.code)
  claim every each in result {
    wire.is_allowed(wire.Head { flags: each.flags, code: each.code })
  }

  claim result.flat_map(wire.unnamed) == wire.attributes(route, width)

  var all = named(route, width)
  proof codes_differ(all, route.others)
  all.extend(route.others.items)
  spec unsorted = all
  all.sort_by(attribute => attribute.code)
  proof sorts_by_code(all, unsorted)
  prove every code in 0..256 {
    wire.with_code(unsorted, code)
      == wire.named(route, width, code) + wire.with_code(route.others.items, code)
  }

  all
}

fn named(route: Attributes, width: Width) -> List<Opaque> {
  claim every code in 0..256 {
    wire.with_code(result, code) == wire.named(route, width, code)
  }

  claim every each in result {
    wire.is_allowed(wire.Head { flags: each.flags, code: each.code })
  }

  var found = List<Opaque>()
  for at, known in Known.all {
    invariant every each in found { Known.all[..at].any(done => done.code == each.code) }
    invariant every code in 0..256 {
      wire.with_code(found, code)
        == if Known.all[..at].any(done => done.code == code) {
          wire.named(route, width, code)
        } else {
          []
        }
    }

    value = value_of(known, route, width) else continue
    found.push(Opaque { code: known.code, flags: known.flags, value })
  }

  found
}

// Returns none if the attribute isn't sent.
fn value_of(known: Known, route: Attributes, width: Width) -> List<u8>? {
  claim result == wire.value(route, width, known.code)

  match known {
    :origin => [u8(Int(route.origin))]
    :as_path => path_bytes(route.path, width)
    :next_hop => words([route.next_hop])
    :med => words([try route.med])
    :local_pref => words([try route.local_pref])
    :atomic_aggregate => if route.atomic_aggregate { [] } else { none }
    :aggregator => aggregator_bytes(try route.aggregator, width)
    :communities => unless_empty(words(route.communities.items))
    :extended_communities => unless_empty(extended_bytes(route.extended_communities.items))
    :large_communities => unless_empty(large_bytes(route.large_communities.items))
    :as4_path | :as4_aggregator if width == :four => none
    :as4_path => path_bytes(try as4.extras(route).path, :four)
    :as4_aggregator => aggregator_bytes(try as4.extras(route).aggregator, :four)
    :mp_reach_nlri | :mp_unreach_nlri => none
  }
}

fn words(numbers: [u32]) -> List<u8> {
  claim result == numbers.flat_map(wire.word)

  var out = List<u8>()
  for number in numbers { out.put_be32(number) }
  out
}

fn extended_bytes(communities: [u64]) -> List<u8> {
  claim result == communities.flat_map(wire.extended_community)

  var out = List<u8>()
  for each in communities { out.put_be64(each) }
  out
}

fn large_bytes(communities: [LargeCommunity]) -> List<u8> {
  claim result == communities.flat_map(wire.large_community)

  var out = List<u8>()
  for each in communities {
    for number in [each.network, each.first, each.second] { out.put_be32(number) }
  }

  out
}

fn unless_empty(take value: List<u8>) -> List<u8>? {
  if value.is_empty() { none } else { value }
}

fn put_network(edit out: List<u8>, number: u32, width: Width) {
  claim out.size == old out.size + width.bytes
  claim out == old out + wire.network(number, width)

  match width {
    :two => out.put_be16(u16.of(number) else as4.stand_in)
    :four => out.put_be32(number)
  }
}

fn aggregator_bytes(aggregator: Aggregator, width: Width) -> List<u8> {
  claim result == wire.aggregator(aggregator, width)

  var out = List<u8>()
  put_network(edit out, aggregator.network, width)
  out.put_be32(aggregator.address)
  out
}

fn path_bytes(path: [Hop], width: Width) -> List<u8> {
  claim result == wire.path(path, width)

  var out = List<u8>(), rest = path
  while not rest.is_empty() {
    invariant out + wire.path(rest, width) == wire.path(path, width)

    size = segment_size(rest)
    numbers = rest[..size].flat_map(hop => hop.networks())
    count = u8.of(numbers.size) else panic("a segment has one set, or at most 255 single hops")
    out.extend([segment_type(rest[0]).code, count])
    put_networks(edit out, numbers, width)
    rest = rest[size..]
  }

  out
}

fn put_networks(edit out: List<u8>, numbers: [u32], width: Width) {
  claim out == old out + wire.networks(numbers, width)

  for number in numbers { put_network(edit out, number, width) }
}

// Returns how many of the hops go in the next segment.
fn segment_size(hops: [Hop]) -> Size {
  require hops.size > 0
  claim result == wire.segment_size(hops)

  kind = segment_type(hops[0])
  if kind is :set | :confederation_set { return 1 }
  most = hops.first_items(max_segment_size)
  most.find_where(hop => segment_type(hop) != kind) else most.size
}

fn segment_type(hop: Hop) -> SegmentType {
  match hop {
    :network(_) => :sequence
    :set(_) => :set
    :confederation_network(_) => :confederation_sequence
    :confederation_set(_) => :confederation_set
  }
}
