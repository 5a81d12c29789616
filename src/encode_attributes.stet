// Writes a route's attributes, in order of their codes and with the shortest lengths.
import ./as4
import ./attributes { Aggregator, Attributes, Hop, Known, Opaque, max_segment_size }
import ./decode { SegmentType }
import ./sessions { Width }

// Returns none if one attribute is too long for any message.
pub fn bytes(route: Attributes, width: Width) -> List<u8>? {
  var out = List<u8>()
  for attribute in listed(route, width).sorted_by(attribute => attribute.code) {
    size = try u16.of(attribute.value.size)
    if u8.of(size) is some(short) {
      out.extend([attribute.flags, attribute.code, short])
    } else {
      out.extend([attribute.flags | decode.extended_length_flag, attribute.code])
      out.put_be16(size)
    }

    out.extend(attribute.value)
  }

  out
}

fn listed(route: Attributes, width: Width) -> List<Opaque> {
  extras = if width == :two { as4.extras(route) } else { as4.Extras {} }
  known = Known.all.filter_map(known => {
    Opaque {
      code: known.code,
      flags: known.flags,
      value: try value_of(known, route, extras, width),
    }
  })

  known + route.others.items
}

// Returns none if the attribute isn't sent.
fn value_of(known: Known, route: Attributes, extras: as4.Extras, width: Width) -> List<u8>? {
  match known {
    :origin => [u8(Int(route.origin))]
    :as_path => path_bytes(route.path, width)
    :next_hop => words([route.next_hop])
    :med => words([try route.med])
    :local_pref => words([try route.local_pref])
    :atomic_aggregate => if route.atomic_aggregate { [] } else { none }
    :aggregator => aggregator_bytes(try route.aggregator, width)
    :communities => unless_empty(words(route.communities.items))
    :extended_communities =>
      unless_empty(route.extended_communities.items.flat_map(each => copy each.be_bytes()[..]))
    :large_communities => unless_empty(route.large_communities.items.flat_map(c => words([
      c.network,
      c.first,
      c.second,
    ])))
    :as4_path => path_bytes(try extras.path, :four)
    :as4_aggregator => aggregator_bytes(try extras.aggregator, :four)
    :mp_reach_nlri | :mp_unreach_nlri => none
  }
}

fn words(numbers: [u32]) -> List<u8> {
  var out = List<u8>()
  for number in numbers { out.put_be32(number) }
  out
}

fn unless_empty(take value: List<u8>) -> List<u8>? {
  if value.is_empty() { none } else { value }
}

fn put_network(edit out: List<u8>, number: u32, width: Width) {
  claim out.size == old out.size + width.bytes

  match width {
    :two => out.put_be16(u16.of(number) else as4.stand_in)
    :four => out.put_be32(number)
  }
}

fn aggregator_bytes(aggregator: Aggregator, width: Width) -> List<u8> {
  var out = List<u8>()
  put_network(edit out, aggregator.network, width)
  out.put_be32(aggregator.address)
  out
}

fn path_bytes(path: [Hop], width: Width) -> List<u8> {
  var out = List<u8>()
  for run in path.chunks_by(segment_type) {
    kind = segment_type(run[0])
    hops_per_segment = if kind is :set | :confederation_set { 1 } else { max_segment_size }
    for hops in run.chunks(hops_per_segment) {
      numbers = hops.flat_map(hop => hop.networks())
      count = u8.of(numbers.size) else panic("a segment has one set, or at most 255 single hops")
      out.extend([kind.code, count])
      for number in numbers { put_network(edit out, number, width) }
    }
  }

  out
}

fn segment_type(hop: Hop) -> SegmentType {
  match hop {
    :network(_) => :sequence
    :set(_) => :set
    :confederation_network(_) => :confederation_sequence
    :confederation_set(_) => :confederation_set
  }
}
