// What can keep a route from being announced, and the checks of its values and network numbers.
// Its size is judged as it's packed, in src/repack.stet.
import ./as4
import ./attributes { Opaque, has_two_byte_numbers }
import ./routes { Shared }
import ./sessions { Terms }
import ./wire

pub table Obstacle | message: Str {
  too_large        | "its attributes leave no room for it in a message"
  wide_number      | "it has a four-byte network number, which the two sides didn't both offer; see --as4-path"
  confederation    | "AS4_PATH can't carry its confederation hops"
  bad_next_hop     | "a router would reject the address in its `next-hop`"
  bad_path         | "a router would reject the network number 0 in its `path`"
  bad_aggregator   | "a router would reject the network number 0 in its `aggregator`"
  bad_others       | "a router would reject the flags or length of code 9, 10 or 35 in its `others`"
}

// Looks for a value that would make a router drop the route. It knows only those in README.md.
pub fn value_obstacle(route: Shared) -> Obstacle? {
  if is_bad_next_hop(route.next_hop) { return :bad_next_hop }
  if route.path.any(hop => hop.networks().has(0)) { return :bad_path }
  if route.aggregator is some(by) and by.network == 0 { return :bad_aggregator }
  if route.others.items.all(is_well_formed) { none } else { :bad_others }
}

// 0.0.0.0/8, loopback, multicast and broadcast addresses can't be a router's.
fn is_bad_next_hop(address: u32) -> Bool {
  (address >> 24) is 0 | 127 | 224..=239 or address == 0xffff_ffff
}

fn is_well_formed(other: Opaque) -> Bool {
  size = other.value.size
  match other.code {
    9 => other.flags == 0x80 and size == 4                    // ORIGINATOR_ID (RFC 4456)
    10 => other.flags == 0x80 and size > 0 and size % 4 == 0  // CLUSTER_LIST (RFC 4456)
    35 => other.flags is 0xc0 | 0xe0 and size == 4            // Only to Customer (RFC 9234)
    else => true
  }
}

// The session may be told the route's network numbers.
pub spec fn has_usable_numbers(route: Shared, terms: Terms, allows_as4_path: Bool) -> Bool {
  terms.width == :four
    or has_two_byte_numbers(route.value)
    or (allows_as4_path and wire.survives_as4_path(route.path))
}

pub fn number_obstacle(attributes: Shared, terms: Terms, allows_as4_path: Bool) -> Obstacle? {
  claim (result is none) == has_usable_numbers(attributes, terms, allows_as4_path)

  if terms.width == :four or not as4.is_needed(attributes.value) { return none }
  if not allows_as4_path { return :wide_number }
  if as4.can_carry(attributes.path) { none } else { :confederation }
}
