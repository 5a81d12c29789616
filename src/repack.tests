import runtime
import sim
import tasks
import ./attributes { Attributes }
import ./route_text { parse_table }

const standard = Terms { width: :four, max_message_size: 4096 }
const two_byte = Terms { width: :two, max_message_size: 4096 }

// These differ in one attribute each.
table Route   | text: Str {
  plain       | "next-hop=1.1.1.1 path=1"
  other_hop   | "next-hop=1.1.1.2 path=1"
  with_med    | "next-hop=1.1.1.1 path=1 med=0"
  with_opaque | "next-hop=1.1.1.1 path=1 others=99:c0:"
}

// There are few enough of these that two tables often have the same block.
data Entry { network: Few, size: Few, route: Route }
type Few = Int where 0 <= it <= 4

fn table_of(entries: [Entry]) -> Table {
  var table = Table()
  for entry in entries {
    block = Block.containing(u32(entry.network) << 24, blocks.Length(entry.size * 8))
    table[block] = parse_table("{block} {entry.route.text}")[block]
  }

  table
}

// Limits at which a message holds from one block to a few.
type TinyLimit = Int where 55 <= it <= 70

test "the messages reach the plan, mention only what changed, and waste no room" (
  before: List<Entry>,
  after: List<Entry>,
  limit: TinyLimit,
) {
  (current, planned) = (table_of(before), table_of(after))
  drafts = messages(current, planned, Terms { ..standard, max_message_size: limit }, false)
  var held = copy current, mentioned = Set<Block>()
  for at, draft in drafts {
    expect draft.bytes().size <= limit
    expect draft.announced.size + draft.withdrawn.size > 0
    for block in draft.announced + draft.withdrawn {
      expect not mentioned.has(block) and current.get(block) != planned.get(block)
      mentioned.add(block)
    }

    routes.apply(edit held, draft.update())
    for earlier in drafts[..at] {
      if earlier.attributes == draft.attributes {
        blocks = if draft.attributes is none { draft.withdrawn } else { draft.announced }
        expect blocks.all(block => earlier.bytes().size + block.wire_size() > limit)
      }
    }
  }

  expect held == planned
}

// A site's only block is replaced by one that may be shorter or longer.
data Site { old_length: SiteLength, new_length: SiteLength, route: Route }
type SiteLength = u8 where 8 <= it <= 32

test "a site whose block is replaced can be reached after every message" (
  sites: [Site; 6],
  limit: TinyLimit,
) {
  var current = Table(), planned = Table()
  for at, site in sites {
    before = Block.containing(u32(at) << 24, site.old_length)
    after = Block.containing(u32(at) << 24, site.new_length)
    current[before] = parse_table("{before} {site.route.text}")[before]
    planned[after] = current[before]
  }

  var held = copy current
  for draft in messages(current, planned, Terms { ..standard, max_message_size: limit }, false) {
    routes.apply(edit held, draft.update())
    for site, _ in current { expect held.any((block, _) => block.address == site.address) }
  }
}

test "equal tables need no messages" (entries: List<Entry>) {
  expect messages(table_of(entries), table_of(entries.reversed() + entries), standard, false)
    .is_empty()
}

fn slash_24s(count: Size) -> Table {
  attributes = Frozen.of(Attributes { path: [:network(1), :network(2)], next_hop: 1 << 24 })
  Map.of_pairs(List.filled_by(count, i => (Block.containing(u32(i) << 8, 24), attributes)))
}

test "a message is filled to its last byte, and one more block starts another" {
  // With 23 bytes of framing and 24 of attributes, 1012 blocks of 4 bytes leave 1 for the default.
  var planned = slash_24s(1012)
  planned[Block.containing(0, 0)] = copy planned.value_at(0)
  expect messages(Table(), planned, standard, false).map(d => d.bytes().size) == [4096]
  expect messages(Table(), slash_24s(1013), standard, false).map(d => d.bytes().size) == [4095, 51]
  expect messages(slash_24s(1019), Table(), standard, false).map(d => d.bytes().size) == [4095, 27]
}

test "a block is withdrawn after both of its halves are announced" {
  current = parse_table("10.0.0.0/8 next-hop=1.1.1.1 path=1")
  planned = parse_table("10.0.0.0/9 next-hop=1.1.1.1 path=1\n10.128.0.0/9 next-hop=2.2.2.2 path=1")
  expect messages(current, planned, standard, false).map(d => d.withdrawn.size) == [0, 0, 1]
}

test "a route is refused just when it can't fit in a message" {
  // These attributes take 4070 bytes, which leaves 3.
  longer = Block.containing(11 << 24, 17)
  attributes = "next-hop=1.1.1.1 path= others=99:c0:{"00".repeat(4052)}"
  expect messages(Table(), parse_table("10.0.0.0/16 {attributes}"), standard, false)[0].size()
    == 4096
  expect messages(
    Table(),
    parse_table("10.0.0.0/16 11.0.0.0/17 {attributes}"),
    standard,
    false,
  ) fails Unsendable { block: longer, obstacle: :too_large }
  expect messages(
    Table(),
    parse_table("0.0.0.0/0 {attributes} med=1"),
    standard,
    false,
  ) fails Unsendable { obstacle: :too_large, .. }
}

test "a two-byte session is told a four-byte number only on request" {
  words = each("path=65536", `path={1,65536}`, "path=1 aggregator=65536:1.1.1.1")
  planned = parse_table("10.0.0.0/8 next-hop=1.1.1.1 {words}")
  expect messages(Table(), planned, two_byte, false) fails Unsendable { obstacle: :wide_number, .. }
  expect messages(Table(), planned, two_byte, true).size == 1
  expect messages(Table(), planned, standard, false).size == 1
  expect messages(planned, planned, two_byte, false).is_empty()
}

test "a confederation's hops that AS4_PATH would lose are refused" {
  planned = parse_table("10.0.0.0/8 next-hop=1.1.1.1 path={each("(65536)", "65536,(1)")}")
  expect messages(Table(), planned, two_byte, true) fails Unsendable {
    obstacle: :confederation,
    ..,
  }
}

// On a session of either width, a route with these attributes meets just this obstacle if it's new
// or changed, and none if it's kept, replaced or withdrawn.
fn expect_obstacle(words: Str, expected: Obstacle?) {
  tried = parse_table("10.0.0.0/8 {words}")
  sound = parse_table("10.0.0.0/8 {Route.with_med.text}")
  for terms in [standard, two_byte] {
    for current in [Table(), sound] {
      expect (words, obstacle_between(current, tried, terms)) == (words, expected)
    }

    for planned in [Table(), sound, tried] {
      expect obstacle_between(tried, planned, terms) is none
    }
  }
}

fn obstacle_between(current: Table, planned: Table, terms: Terms) -> Obstacle? {
  _ = messages(current, planned, terms, true) catch e { return e.obstacle }
  none
}

test "a next hop is refused just if it's in a block that's ruled out" {
  ruled_out =
    ["0.0.0.0/8", "127.0.0.0/8", "224.0.0.0/4", "255.255.255.255/32"].filter_map(Block.parse)
  for first in 0..=255 {
    for rest in ["0.0.0", "0.0.1", "127.224.0", "255.255.254", "255.255.255"] {
      address = blocks.parse_address("{first}.{rest}") else panic("bad address")
      is_bad = ruled_out.any(block => Block.containing(address, block.length) == block)
      expect_obstacle("next-hop={first}.{rest} path=1", if is_bad { :bad_next_hop } else { none })
    }
  }
}

test "a network number is refused just if it's 0, in any kind of hop or in the aggregator" {
  number = each(0, 1, 256, 23456, 65535)
  for hop in ["{number}", "({number})", "\{{number}}", "\{7,{number}}", "[{number},7]"] {
    for path in [hop, "{hop},8", "8,{hop},9", "8,{hop}"] {
      expect_obstacle("next-hop=1.1.1.1 path={path}", if number == 0 { :bad_path } else { none })
    }
  }

  expect_obstacle(
    "next-hop=1.1.1.1 path=65536,4294967295 aggregator={number}:{each("0.0.0.0", "1.1.1.1")}",
    if number == 0 { :bad_aggregator } else { none },
  )
}

test "in others, just codes 9, 10 and 35 are held to their flags and lengths" {
  allowed: List<(Int, Str, Int)> = [
    (9, "80", 4),
    (10, "80", 4),
    (10, "80", 8),
    (10, "80", 260),
    (35, "c0", 4),
    (35, "e0", 4),
  ]
  (flags, size) = (each("80", "c0", "e0"), each(0, 1, 2, 3, 4, 5, 6, 8, 260))
  for code in 0..=255 {
    if code is 1..=8 | 14..=18 | 32 { continue }  // These can't be in `others`.
    is_bad = code is 9 | 10 | 35 and not allowed.has((code, flags, size))
    other = "{code}:{flags}:{"00".repeat(size)}"
    others = if code == 20 { other } else { "{other},20:c0:aa" }
    expect_obstacle(
      "next-hop=1.1.1.1 path=1 others={others}",
      if is_bad { :bad_others } else { none },
    )
  }
}

test "bytes that don't lead to the plan, or can't be read back, stop the run" {
  sim.allow_panics(1)
  var session = Session()
  route_text.play(edit session, "open\nopen\nannounce 9.0.0.0/8 next-hop=1.1.1.1 path=1")
  planned = parse_table("10.0.0.0/8 next-hop=1.1.1.1 path=1")
  right = messages(session.table, planned, two_byte, false)
  expect checked_bytes(right, session, planned) == right[0].bytes() + right[1].bytes()

  other_plan = parse_table("10.0.0.0/8 next-hop=1.1.1.1 path=1 med=0")
  (wrong, reason) = each(
    (List<Draft>(), "doesn't lead to"),
    (messages(Table(), planned, two_byte, false), "doesn't lead to"),
    (messages(session.table, other_plan, two_byte, false), "doesn't lead to"),
    (messages(session.table, planned, standard, false), "can't be read back"),
  )
  _ = tasks.isolated(() => checked_bytes(wrong, session, planned)) catch _ {
    expect runtime.last_stop() is some(stop) and stop.message.contains(reason)
    return
  }

  expect false
}
