// How an accepted route is changed before it's sent.
import ./attributes { Attributes, Hop, Members, Others, optional_flag }
import ./conditions { CommunityList }

// An external neighbor is outside our network, whose number it holds.
pub type Neighbor = internal | external(Network)
pub type Network = u32 where it != 0

pub data Actions {
  next_hop: u32? = none,
  med: u32? = none,
  local_pref: u32? = none,
  prepended: List<u32> = [],
  removed_communities: CommunityList = CommunityList {},
  added_communities: List<u32> = [],
}

pub fn Actions.suit(self, neighbor: Neighbor) -> Bool {
  match neighbor {
    :internal => @prepended.is_empty()
    :external(_) => @local_pref is none
  }
}

// In an extended community's first byte (RFC 4360).
const non_transitive_bit: u64 = 0x40 << 56

pub fn rewritten(take route: Attributes, neighbor: Neighbor, actions: Actions) -> Attributes {
  if neighbor is :external(_) { drop_internal_parts(edit route) }
  apply(edit route, actions)
  if neighbor is :external(ours) { route.path.insert(0, :network(ours)) }
  route
}

fn drop_internal_parts(edit route: Attributes) {
  route.med = none
  route.local_pref = none
  route.path.retain(hop => not hop.is_confederation())
  route.others = Others(route.others.filter(other => other.flags != optional_flag))
  route.extended_communities =
    route.extended_communities.filter(community => (community & non_transitive_bit) == 0)
}

fn apply(edit route: Attributes, actions: Actions) {
  route.next_hop = actions.next_hop else route.next_hop
  route.med = actions.med else route.med
  route.local_pref = actions.local_pref else route.local_pref
  route.path = actions.prepended.map(number => Hop.network(number)) + route.path
  kept = route.communities.items.filter(community => not actions.removed_communities.has(community))
  route.communities = Members.of(kept + actions.added_communities)
}
