// How an accepted route is changed before it's sent.
import ./attributes { Attributes, Hop, Members, Opaque, Others, optional_flag }
import ./conditions { CommunityList, is_listed }
import ./neighbors { Neighbor, Network }
import ./wire

pub data Actions {
  next_hop: u32? = none,
  med: u32? = none,
  local_pref: u32? = none,
  prepended: List<u32> = [],
  removed_communities: CommunityList = CommunityList {},
  added_communities: List<u32> = [],
}

pub fn Actions.suit(self, neighbor: Neighbor) -> Bool {
  match neighbor {
    :internal => @prepended.is_empty()
    :external(_) => @local_pref is none
  }
}

// Our number comes first, and nothing shows our confederation or our preferences.
pub spec fn may_leave(route: Attributes, ours: Network) -> Bool {
  route.path.first() == :network(ours)
    and (every hop in route.path { hop is :network(_) | :set(_) })
    and route.local_pref is none
}

pub fn rewritten(take route: Attributes, neighbor: Neighbor, actions: Actions) -> Attributes {
  proved require actions.suit(neighbor)
  claim if neighbor is :external(ours) { may_leave(result, ours) }

  spec given = old route
  spec is_internal = neighbor is :internal
  claim result.next_hop == (actions.next_hop else given.next_hop)
  claim result.med == if is_internal { actions.med else given.med } else { actions.med }
  claim if is_internal {
    result.local_pref == (actions.local_pref else given.local_pref)
  }

  claim result.path == match neighbor {
    :internal => given.path
    :external(ours) => [Hop.network(ours)]
      + actions.prepended.map(number => Hop.network(number))
      + given.path.filter(hop => wire.segment_type(hop) <= 2)
  }

  claim every community: u32 {
    is_kept = given.communities.items.has(community)
      and not is_listed(community, actions.removed_communities)
    result.communities.items.has(community) == (is_kept or actions.added_communities.has(community))
  }

  claim every community: u64 {
    is_kept = is_internal or community / (1 << 56) is 0x00..=0x3f | 0x80..=0xbf
    result.extended_communities.items.has(community)
      == (is_kept and given.extended_communities.items.has(community))
  }

  claim every other: Opaque {
    is_kept = is_internal or other.flags != 0x80
    result.others.items.has(other) == (is_kept and given.others.items.has(other))
  }

  claim result.origin == given.origin
    and result.atomic_aggregate == given.atomic_aggregate
    and result.aggregator == given.aggregator
    and result.large_communities == given.large_communities

  if neighbor is :external(_) { drop_internal_parts(edit route) }
  apply(edit route, actions)
  if neighbor is :external(ours) { route.path.insert(0, :network(ours)) }
  route
}

fn drop_internal_parts(edit route: Attributes) {
  route.med = none
  route.local_pref = none
  route.path.retain(hop => not hop.is_confederation())
  route.others = Others(route.others.filter(other => other.flags != optional_flag))
  route.extended_communities = route.extended_communities.filter(is_transitive)
}

// An extended community's first byte says whether it may leave a network (RFC 4360).
fn is_transitive(community: u64) -> Bool {
  claim result == (community / (1 << 56) is 0x00..=0x3f | 0x80..=0xbf) by bits

  ((community >> 56) & 0x40) == 0
}

fn apply(edit route: Attributes, actions: Actions) {
  route.next_hop = actions.next_hop else route.next_hop
  route.med = actions.med else route.med
  route.local_pref = actions.local_pref else route.local_pref
  route.path = actions.prepended.map(number => Hop.network(number)) + route.path
  kept = route.communities.items.filter(community => not actions.removed_communities.has(community))
  route.communities = Members.of(kept + actions.added_communities)
}
