// A route's attributes. They're kept in one form for each meaning, whatever order, widths and
// segments they were sent in, so `==` says whether a route has changed.

pub data Attributes {
  origin: Origin = :igp,
  path: List<Hop>,
  next_hop: u32,
  med: u32? = none,
  local_pref: u32? = none,
  atomic_aggregate: Bool = false,
  aggregator: Aggregator? = none,
  communities: Members<u32> = Members.empty(),
  extended_communities: Members<u64> = Members.empty(),
  large_communities: Members<LargeCommunity> = Members.empty(),
  others: Others = Members.empty(),
}

// Every network number in the path and the aggregator fits in two bytes.
pub spec fn has_two_byte_numbers(route: Attributes) -> Bool {
  (every hop in route.path {
    match hop {
      :network(number) | :confederation_network(number) => number <= 65535
      :set(set) | :confederation_set(set) => every number in set.items { number <= 65535 }
    }
  }) and if route.aggregator is some(by) { by.network <= 65535 } else { true }
}

// The cases are in the order of their codes.
pub type Origin = igp | egp | incomplete

// One step of a path: a network's number, or a set of them where routes were aggregated. The last
// two cases are the same inside a confederation (RFC 5065).
pub type Hop =
  | network(u32)
  | set(NetworkSet)
  | confederation_network(u32)
  | confederation_set(NetworkSet)

pub fn Hop.networks(self) -> List<u32> {
  match self {
    :network(number) | :confederation_network(number) => [number]
    :set(set) | :confederation_set(set) => set.items
  }
}

pub fn Hop.is_confederation(self) -> Bool {
  self is :confederation_network(_) | :confederation_set(_)
}

// A set has to fit in one segment, since two segments would be two hops.
pub const max_segment_size = 255
pub type NetworkSet = Members<u32> where 1 <= it.items.size <= max_segment_size

pub data Aggregator { network: u32, address: u32 }

pub data LargeCommunity { network: u32, first: u32, second: u32 }

LargeCommunity is Ordered

// An optional attribute that this program doesn't interpret, and passes on as it is.
pub data Opaque { code: u8, flags: u8, value: List<u8> }

Opaque is Ordered

// A message can't have two attributes with one code, so these differ from each other and from the
// known ones.
pub type Others = Members<Opaque>
  where it.items.all(other => is_other(other.code, other.flags))
    and every i in 1..it.items.size { it.items[i - 1].code < it.items[i].code }

pub const optional_flag: u8 = 0x80
pub const transitive_flag: u8 = 0x40
pub const partial_flag: u8 = 0x20

// The attributes that this program interprets, with the flags that each must have.
pub table Known        | code: u8 | flags: u8 {
  origin               | 1        | 0x40
  as_path              | 2        | 0x40
  next_hop             | 3        | 0x40
  med                  | 4        | 0x80
  local_pref           | 5        | 0x40
  atomic_aggregate     | 6        | 0x40
  aggregator           | 7        | 0xc0
  communities          | 8        | 0xc0
  mp_reach_nlri        | 14       | 0x80
  mp_unreach_nlri      | 15       | 0x80
  extended_communities | 16       | 0xc0
  as4_path             | 17       | 0xc0
  as4_aggregator       | 18       | 0xc0
  large_communities    | 32       | 0xc0
}

pub fn Known.with_code(code: u8) -> Known? { Known.all.first_where(known => known.code == code) }

// Returns true if the flags are those of an optional attribute, and the code isn't a known one.
fn is_other(code: u8, flags: u8) -> Bool {
  transitive = optional_flag | transitive_flag
  is_optional = flags == optional_flag or flags == transitive or flags == transitive | partial_flag
  is_optional and Known.with_code(code) is none
}

pub fn Opaque.checked(code: u8, flags: u8, value: [u8]) -> Opaque? {
  if is_other(code, flags) { Opaque { code, flags, value } } else { none }
}

// A set that's kept as a sorted list, because a Set can't be part of a Map's key.
pub type Members<T: Ordered> { pub readonly items: List<T> }
  claim every i in 1..@items.size { @items[i - 1] < @items[i] }

pub fn Members.empty<T: Ordered>() -> Members<T> { Members { items: [] } }

pub fn Members.of<T: Ordered>(take items: List<T>) -> Members<T> {
  items.sort()
  items.dedup()
  Members { items }
}

pub fn Members.filter<T: Ordered + Copy>(self, keep: fn(T) -> Bool) -> Members<T> {
  Members { items: @items.filter(keep) }
}
