// Attributes as words, such as `next-hop=192.0.2.1 path=64500,64501 med=10`.
import codec
import ./attributes {
  Aggregator, Attributes, Hop, LargeCommunity, Members, NetworkSet, Opaque, Origin, Others,
}
import ./blocks { address_text, parse_address }
import ./syntax { Mistake, each_setting, has_setting, parse_list, parse_u32 }

table Field            | word: Str              | example: Str {
  next_hop             | "next-hop"             | "=192.0.2.1"
  path                 | "path"                 | `=64500,64501,{64502,64503}`
  origin               | "origin"               | "=igp, egp or incomplete"
  med                  | "med"                  | "=10"
  local_pref           | "local-pref"           | "=100"
  atomic_aggregate     | "atomic-aggregate"     | ", with no value"
  aggregator           | "aggregator"           | "=64500:192.0.2.1"
  communities          | "communities"          | "=64500:1,64500:2"
  extended_communities | "extended-communities" | "=0002fbf400000001"
  large_communities    | "large-communities"    | "=64500:1:2"
  others               | "others"               | "=35:c0:0000fbf4, for an optional attribute"
}

pub fn parse(words: [Str]) -> Attributes {
  var result = Attributes { path: [], next_hop: 0 }
  each_setting(words, setting => {
    field = Field.all.first_where(field => field.word == setting.name)
      else fail Mistake { reason: "`{setting.name}` isn't an attribute" }
    set_field(edit result, field, setting.value)
      else fail Mistake { reason: "`{setting.word}` should be like {field.word}{field.example}" }
  })

  for field in [Field.next_hop, Field.path] {
    if not has_setting(words, field.word) { fail Mistake { reason: "`{field.word}` is missing" } }
  }

  result
}

// Returns none if the value is malformed.
fn set_field(edit route: Attributes, field: Field, value: Str?) -> ()? {
  match field {
    :next_hop => route.next_hop = try parse_address(try value)
    :path => route.path = try parse_path(try value)
    :origin => route.origin = try Origin.from_name(try value)
    :med => route.med = try parse_u32(try value)
    :local_pref => route.local_pref = try parse_u32(try value)
    :atomic_aggregate => if value is none { route.atomic_aggregate = true } else { return none }
    :aggregator => route.aggregator = try parse_aggregator(try value)
    :communities => route.communities = try parse_members(try value, parse_community)
    :extended_communities =>
      route.extended_communities = try parse_members(try value, parse_extended)
    :large_communities => route.large_communities = try parse_members(try value, parse_large)
    :others => route.others = try parse_others(try value)
  }

  ()
}

fn parse_members<T: Ordered + Owned>(text: Str, parse_item: fn(Str) -> T?) -> Members<T>? {
  Members.of(try parse_list(text, parse_item))
}

fn parse_path(text: Str) -> List<Hop>? {
  var path = List<Hop>(), start = 0, is_in_set = false
  if text.is_empty() { return path }
  for at, byte in text.bytes {
    if byte is '{' | '[' { is_in_set = true }
    if byte is '}' | ']' { is_in_set = false }
    if byte == ',' and not is_in_set {
      path.push(try parse_hop(text[start..at]))
      start = at + 1
    }
  }

  path.push(try parse_hop(text[start..]))
  path
}

fn parse_hop(text: Str) -> Hop? {
  if between(text, "\{", "}") is some(set) { return :set(try parse_set(set)) }
  if between(text, "[", "]") is some(set) { return :confederation_set(try parse_set(set)) }
  if between(text, "(", ")") is some(one) { return :confederation_network(try parse_u32(one)) }
  :network(try parse_u32(text))
}

fn between(text: Str, open: Str, close: Str) -> Str? {
  from text

  (try text.strip_prefix(open)).strip_suffix(close)
}

fn parse_set(text: Str) -> NetworkSet? { NetworkSet.of(try parse_members(text, parse_u32)) }

fn parse_aggregator(text: Str) -> Aggregator? {
  (network, address) = text.cut(':')
  Aggregator { network: try parse_u32(network), address: try parse_address(try address) }
}

pub fn parse_community(text: Str) -> u32? {
  (network, value) = text.cut(':')
  high = try u16.of(try network.parse_digits(10))
  low = try u16.of(try (try value).parse_digits(10))
  (u32(high) << 16) | u32(low)
}

fn parse_extended(text: Str) -> u64? {
  bytes = try codec.from_hex(text)
  if bytes.size == 8 { bytes.be64(0) } else { none }
}

fn parse_large(text: Str) -> LargeCommunity? {
  [network, first, second] = text.split(':').list() else return none
  LargeCommunity {
    network: try parse_u32(network),
    first: try parse_u32(first),
    second: try parse_u32(second),
  }
}

fn parse_others(text: Str) -> Others? { Others.of(try parse_members(text, parse_opaque)) }

fn parse_opaque(text: Str) -> Opaque? {
  [code, flags, value] = text.split(':').list() else return none
  Opaque.checked(
    try u8.of(try code.parse_digits(10)),
    try u8.of(try flags.parse_digits(16)),
    try codec.from_hex(value),
  )
}

pub fn print(route: Attributes) -> Text {
  var words = List<Text>()
  for field in Field.all {
    if field == :atomic_aggregate and route.atomic_aggregate { words.push(field.word) }
    if value_text(route, field) is some(value) { words.push("{field.word}={value}") }
  }

  words.join(" ")
}

// Returns none if the route has no value for the field.
fn value_text(route: Attributes, field: Field) -> Text? {
  match field {
    :next_hop => address_text(route.next_hop)
    :path => route.path.map(hop_text).join(",")
    :origin => route.origin.name
    :med => route.med.map(med => "{med}")
    :local_pref => route.local_pref.map(preference => "{preference}")
    :atomic_aggregate => none
    :aggregator => route.aggregator.map(by => "{by.network}:{address_text(by.address)}")
    :communities => members_text(route.communities, c => "{c >> 16}:{c & 0xffff}")
    :extended_communities => members_text(route.extended_communities, c => codec.hex(c.be_bytes()))
    :large_communities =>
      members_text(route.large_communities, c => "{c.network}:{c.first}:{c.second}")
    :others => members_text(route.others, opaque_text)
  }
}

fn members_text<T: Ordered>(members: Members<T>, item_text: fn(T) -> Text) -> Text? {
  if members.items.is_empty() { none } else { members.items.map(item_text).join(",") }
}

fn hop_text(hop: Hop) -> Text {
  match hop {
    :network(number) => "{number}"
    :set(set) => "\{{set_text(set)}}"
    :confederation_network(number) => "({number})"
    :confederation_set(set) => "[{set_text(set)}]"
  }
}

fn set_text(set: NetworkSet) -> Text { set.items.map(number => "{number}").join(",") }

fn opaque_text(other: Opaque) -> Text {
  "{other.code}:{codec.hex([other.flags])}:{codec.hex(other.value)}"
}
