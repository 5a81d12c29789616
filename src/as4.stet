// Four-byte network numbers on a two-byte session (RFC 6793). A stand-in takes each one's place,
// and the real ones go in two attributes of their own, AS4_PATH and AS4_AGGREGATOR.
import ./attributes { Aggregator, Attributes, Hop }
import ./wire

// AS_TRANS.
pub const stand_in: u16 = 23456

pub data Extras { path: List<Hop>? = none, aggregator: Aggregator? = none }

fn is_wide(number: u32) -> Bool { number > 0xffff }

fn has_wide(hop: Hop) -> Bool { hop.networks().any(is_wide) }

pub fn is_needed(route: Attributes) -> Bool {
  claim result == not attributes.has_two_byte_numbers(route)

  route.path.any(has_wide) or (route.aggregator is some(by) and is_wide(by.network))
}

// Returns what has to be sent beside the route's own attributes.
pub fn extras(route: Attributes) -> Extras {
  claim if attributes.has_two_byte_numbers(route) {
    result.path is none and result.aggregator is none
  }

  Extras {
    path: if route.path.any(has_wide) {
      route.path.filter(hop => not hop.is_confederation())
    } else {
      none
    },
    aggregator: if route.aggregator is some(by) and is_wide(by.network) { by } else { none },
  }
}

// Returns true if a neighbor can put the path together again. AS4_PATH can't hold a confederation's
// hops, so they survive only at the front, and only with two-byte numbers.
pub fn can_carry(path: [Hop]) -> Bool {
  claim result == wire.survives_as4_path(path)

  front = path.find_where(hop => not hop.is_confederation()) else path.size
  not path.any(has_wide)
    or not (path[..front].any(has_wide) or path[front..].any(Hop.is_confederation))
}

// Puts the real numbers back, as section 4.2.3 says.
pub fn restore(edit route: Attributes, received: Extras) {
  if route.aggregator is some(sent) and received.aggregator is some(real) {
    // A two-byte router has aggregated the route since the extras were written.
    if sent.network != stand_in { return }
    route.aggregator = real
  }

  if received.path is some(tail) { route.path = merged(route.path, tail) }
}

// Two-byte routers add hops to AS_PATH alone, so AS4_PATH replaces only its end.
fn merged(path: [Hop], as4_path: [Hop]) -> List<Hop> {
  tail = as4_path.filter(hop => not hop.is_confederation())
  var missing = path.count(hop => not hop.is_confederation()) - tail.size, front = List<Hop>()
  if missing < 0 { return path }
  for hop in path {
    if not hop.is_confederation() {
      if missing == 0 { break }
      missing -= 1
    }

    front.push(hop)
  }

  front + tail
}
