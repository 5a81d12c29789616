// How an accepted route is changed before it's sent.
import ./attributes { Attributes, Members, Others, optional_flag }

// An external neighbor is outside our network, whose number it holds.
pub type Neighbor = internal | external(Network)
pub type Network = u32 where it != 0

// In an extended community's first byte (RFC 4360).
const non_transitive_bit: u64 = 0x40 << 56

pub fn rewritten(take route: Attributes, neighbor: Neighbor) -> Attributes {
  if neighbor is :external(ours) {
    drop_internal_parts(edit route)
    route.path.insert(0, :network(ours))
  }

  route
}

fn drop_internal_parts(edit route: Attributes) {
  route.med = none
  route.local_pref = none
  route.path.retain(hop => not hop.is_confederation())
  route.others = Others(route.others.filter(other => other.flags != optional_flag))
  route.extended_communities =
    route.extended_communities.filter(community => (community & non_transitive_bit) == 0)
}
