// What a policy's rule can ask of a route. Each condition holds if any item in its list does.
import ./attributes { Attributes, Hop }
import ./block_lists { BlockList }
import ./blocks { Block }
import ./wire

pub type Condition = block(BlockList) | community(CommunityList) | via(Set<u32>) | from(Set<Source>)

pub fn Condition.holds(self, block: Block, route: Attributes) -> Bool {
  claim result == match self {
    :block(list) => list.has(block)
    :community(list) => any community in route.communities.items { is_listed(community, list) }
    :via(numbers) => any hop in route.path {
      any number in wire.members(hop) { numbers.has(number) }
    }
    :from(sources) => any source in sources { is_from(route.path, source) }
  }

  match self {
    :block(list) => list.has(block)
    :community(list) => route.communities.items.any(community => list.has(community))
    :via(numbers) => route.path.any(hop => hop.networks().any(number => numbers.has(number)))
    :from(sources) => source_of(route.path) is some(source) and sources.has(source)
  }
}

// `64500:1` or `64500:*`.
pub type CommunityPattern = exactly(u32) | first_half(u16)

pub data CommunityList { patterns: Set<CommunityPattern> = Set() }

pub spec fn is_listed(community: u32, list: CommunityList) -> Bool {
  any pattern in list.patterns {
    match pattern {
      :exactly(whole) => community == whole
      :first_half(half) => community / 65536 == half
    }
  }
}

pub fn CommunityList.has(self, community: u32) -> Bool {
  claim result == is_listed(community, self)

  @patterns.has(:exactly(community)) or @patterns.has(:first_half(u16(community >> 16)))
}

// Where a route began.
pub type Source = local | network(u32)

spec fn is_from(path: [Hop], source: Source) -> Bool {
  match source {
    :local => every hop in path { wire.segment_type(hop) > 2 }
    :network(number) => path.size > 0 and path[path.size - 1] == :network(number)
  }
}

// Returns none if the path leaves our confederation, but doesn't end with a plain number.
pub fn source_of(path: [Hop]) -> Source? {
  if path.last() is some(:network(number)) { return :network(number) }
  if path.all(Hop.is_confederation) { :local } else { none }
}
