// What a policy's rule can ask of a route. Each condition holds if any item in its list does.
import ./attributes { Attributes, Hop }
import ./block_lists { BlockList }
import ./blocks { Block }

pub type Condition = block(BlockList) | community(CommunityList) | via(Set<u32>) | from(Set<Source>)

pub fn Condition.holds(self, block: Block, route: Attributes) -> Bool {
  match self {
    :block(list) => list.has(block)
    :community(list) => route.communities.items.any(community => list.has(community))
    :via(numbers) => route.path.any(hop => hop.networks().any(number => numbers.has(number)))
    :from(sources) => source_of(route.path) is some(source) and sources.has(source)
  }
}

// `64500:1` or `64500:*`.
pub type CommunityPattern = exactly(u32) | first_half(u16)

pub data CommunityList { patterns: Set<CommunityPattern> = Set() }

pub fn CommunityList.has(self, community: u32) -> Bool {
  @patterns.has(:exactly(community)) or @patterns.has(:first_half(u16(community >> 16)))
}

// Where a route began.
pub type Source = local | network(u32)

// Returns none if the path leaves our confederation, but doesn't end with a plain number.
fn source_of(path: [Hop]) -> Source? {
  if path.last() is some(:network(number)) { return :network(number) }
  if path.all(Hop.is_confederation) { :local } else { none }
}
