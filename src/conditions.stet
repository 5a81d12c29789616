// What a policy's rule can ask of a route. Each condition holds if any item in its list does.
import ./attributes { Attributes, Hop }
import ./block_lists { BlockList, entry_for }
import ./blocks { Block, Length }
import ./wire

pub type Condition = block(BlockList) | community(CommunityList) | via(Set<u32>) | from(Set<Source>)

pub fn Condition.holds(self, block: Block, route: Attributes) -> Bool {
  claim result == match self {
    :block(list) => list.has(block)
    :community(list) => any community in route.communities.items { is_listed(community, list) }
    :via(numbers) => any hop in route.path {
      any number in wire.members(hop) { numbers.has(number) }
    }
    :from(sources) => any source in sources { is_from(route.path, source) }
  }

  match self {
    :block(list) => list.has(block)
    :community(list) => route.communities.items.any(community => list.has(community))
    :via(numbers) => route.path.any(hop => hop.networks().any(number => numbers.has(number)))
    :from(sources) => source_of(route.path) is some(source) and sources.has(source)
  }
}

// `64500:1` or `64500:*`.
pub type CommunityPattern = exactly(u32) | first_half(u16)

pub data CommunityList { patterns: Set<CommunityPattern> = Set() }

pub spec fn is_listed(community: u32, list: CommunityList) -> Bool {
  any pattern in list.patterns {
    match pattern {
      :exactly(whole) => community == whole
      :first_half(half) => community / 65536 == half
    }
  }
}

pub fn CommunityList.has(self, community: u32) -> Bool {
  claim result == is_listed(community, self)

  @patterns.has(:exactly(community)) or @patterns.has(:first_half(u16(community >> 16)))
}

// Where a route began.
pub type Source = local | network(u32)

spec fn is_from(path: [Hop], source: Source) -> Bool {
  match source {
    :local => every hop in path { wire.segment_type(hop) > 2 }
    :network(number) => path.size > 0 and path[path.size - 1] == :network(number)
  }
}

// Returns none if the path leaves our confederation, but doesn't end with a plain number.
fn source_of(path: [Hop]) -> Source? {
  if path.last() is some(:network(number)) { return :network(number) }
  if path.all(Hop.is_confederation) { :local } else { none }
}

// ## Keys, by which a route finds the conditions that it meets

pub type Key =
  | any_route
  | block((Block, Length))
  | community(CommunityPattern)
  | via(u32)
  | from(Source)

// What has to be looked at to find a route's keys of one kind.
pub type Part = nothing | outer_block(Length) | communities | first_halves | hops | source

pub fn Key.part(self) -> Part {
  match self {
    :any_route => :nothing
    :block((outer, _)) => :outer_block(outer.length)
    :community(:exactly(_)) => :communities
    :community(:first_half(_)) => :first_halves
    :via(_) => :hops
    :from(_) => :source
  }
}

pub spec fn has_key(block: Block, route: Attributes, key: Key) -> Bool {
  match key {
    :any_route => true
    :block(entry) => entry == entry_for(block, entry.0.length)
    :community(:exactly(whole)) => route.communities.items.has(whole)
    :community(:first_half(half)) => any mark in route.communities.items { mark / 65536 == half }
    :via(number) => any hop in route.path { hop.networks().has(number) }
    :from(source) => source_of(route.path) == source
  }
}

pub fn Condition.keys(self) -> List<Key> {
  claim every block: Block, route: Attributes {
    if @holds(block, route) {
      any key in result { has_key(block, route, key) }
    }
  }

  match self {
    :block(list) => list.entries.map(entry => Key.block(entry))
    :community(list) => list.patterns.map(pattern => Key.community(pattern))
    :via(numbers) => numbers.map(number => Key.via(number))
    :from(sources) => sources.map(source => Key.from(source))
  }
}

pub fn Part.keys(self, block: Block, route: Attributes) -> List<Key> {
  claim every key: Key {
    if key.part() == self and has_key(block, route, key) { result.has(key) }
  }

  marks = route.communities.items
  match self {
    :nothing => [:any_route]
    :outer_block(length) => [:block(entry_for(block, length))]
    :communities => marks.map(mark => Key.community(:exactly(mark)))
    :first_halves => marks.map(mark => Key.community(:first_half(u16(mark >> 16))))
    :hops => route.path.flat_map(hop => hop.networks()).map(number => Key.via(number))
    :source => if source_of(route.path) is some(source) { [:from(source)] } else { [] }
  }
}
