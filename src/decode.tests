import ./route_text
import ./samples { hex, message, open, reply, update }

fn played(stream: [u8]) -> Session {
  var session = Session()
  play(edit session, stream)
  session
}

// Returns why the stream is refused, or "" if it isn't.
fn refusal(stream: [u8]) -> Text {
  _ = played(stream) catch e { return e.reason }
  ""
}

// Returns the offer in a stream that has just one OPEN.
fn offer_in(stream: [u8]) -> Offer {
  session = played(stream)
  expect session.stage == :half_open and session.opens.size == 1
  session.opens[0]
}

const router = Router { network: 64500, id: 0xc000_0201 }

test "an OPEN's capabilities are read, and unknown ones are skipped" {
  (capabilities, offer) = each(
    ("", Offer {}),
    ("0200 40020078 41040000fbf4", Offer { four_byte_numbers: true }),
    ("0600", Offer { extended_messages: true }),
    ("010400020001", Offer { ipv4_routes: false }),
    ("010400010001 010400020001", Offer {}),
    ("4508 00010101 00020103", Offer { receives_path_ids: true }),
    ("4504 00010203", Offer {}),
    ("4504 00010102", Offer { sends_path_ids: true }),
    ("4504 00010103", Offer { sends_path_ids: true, receives_path_ids: true }),
  )
  expect offer_in(open(capabilities)) == Offer { ..offer, router }
}

test "a side that names families offers IPv4 unicast only if it names that one" {
  family = each("0000", "0001", "0002", "0101")
  subfamily = each("00", "01", "02", "04", "80")
  offer = open("0104 {family} 00 {subfamily}")
  expected = if family == "0001" and subfamily == "01" {
    ""
  } else {
    sessions.Problem.no_ipv4.message
  }

  expect refusal(offer + reply("")) == expected and refusal(reply("") + offer) == expected
}

// Each is a capability's code and one entry of its value.
const entries: List<(Text, Text)> = [
  ("01", "00010001"),
  ("01", "00020001"),
  ("06", ""),
  ("40", "0078"),
  ("41", "0000fbf4"),
  ("45", "00010100"),
  ("45", "00010101"),
  ("45", "00010102"),
  ("45", "00010103"),
  ("45", "00010107"),
  ("45", "00010203"),
  ("45", "00020103"),
]

// If `joins` is true, ADD-PATH entries that are side by side share a capability.
fn offer_with(chosen: [(Text, Text)], joins: Bool) -> Offer {
  var capabilities = List<(Text, Text)>()
  for (code, value) in chosen {
    if joins and code == "45" and edit capabilities.last() is some(last) and last.0 == code {
      last.1.add(value)
    } else {
      capabilities.push((code, value))
    }
  }

  bytes = capabilities.map(((code, value)) => "{code} {(value.size / 2).hex(2)} {value}")
  offer_in(open(bytes.join(" ")))
}

test "an OPEN offers all that any of its entries offers, in one capability or several" {
  chosen = List.filled_by(3, _ => entries[each(0..entries.size)])
  alone = chosen.map(entry => offer_with([entry], joins: false))
  families = chosen.filter(entry => entry.0 == "01")
  expect offer_with(chosen, joins: each(false, true)) == Offer {
    router,
    four_byte_numbers: alone.any(offer => offer.four_byte_numbers),
    extended_messages: alone.any(offer => offer.extended_messages),
    ipv4_routes: families.is_empty() or families.has(entries[0]),
    sends_path_ids: alone.any(offer => offer.sends_path_ids),
    receives_path_ids: alone.any(offer => offer.receives_path_ids),
  }
}

test "capabilities may be in several parameters, in the short form or the wide one" {
  parameters = each("0c 0202 0600 0206 41040000fbf4", "ff ff 000e 020002 0600 020006 41040000fbf4")
  expect offer_in(message(1, hex("04 fbf4 005a c0000201 {parameters}")))
    == Offer { router, four_byte_numbers: true, extended_messages: true }
}

test "one router's OPEN doesn't count as both sides' offers" {
  offer = open(samples.four_byte_capability)
  expect refusal(offer + offer) == sessions.Problem.same_router.message
  expect refusal(offer + open("4104 0000fbf5")) == ""  // Another network may use the same id.
}

test "a KEEPALIVE or a refresh request changes nothing, and a NOTIFICATION ends the session" {
  up = open("") + reply("") + message(4, []) + message(5, hex("0001 00 01"))
  expect played(up).stage == :established(sessions.Terms { width: :two, max_message_size: 4096 })
  expect played(up + message(3, hex("0602 00"))).stage == :closed
}

test "a damaged message is refused with its place" {
  (bytes, damage) = each(
    (hex("ffff"), Damage.cut_off),
    (copy open("")[..30], Damage.cut_off),
    (List.filled(19, u8(0)), Damage.bad_marker),
    (List.filled(16, u8(0xff)) + hex("0012 04"), Damage.bad_length),
    (message(4, [0]), Damage.bad_length),
    (message(3, [6]), Damage.bad_length),
    (open("4102 fbf4"), Damage.bad_length),
    (open("0601 00"), Damage.bad_length),
    (message(3, List.filled(4078, u8(0))), Damage.too_long),
    (message(6, []), Damage.unknown_type),
    (message(1, hex("03 fbf4 005a c0000201 00")), Damage.bad_version),
    (message(5, hex("0001 01 01")), Damage.enhanced_refresh),
  )
  expect played(open("") + bytes) fails BadMessage { number: 2, offset: 31, reason: damage.message }
}

test "every bit of the marker is checked" {
  var keepalive = message(4, [])
  keepalive[each(0..16)] ^= u8(1) << each(0..8)
  expect refusal(keepalive) == Damage.bad_marker.message
}

test "a message over 4096 bytes needs both sides to have offered extended messages" {
  long = message(3, List.filled(65535 - 19, u8(0)))
  expect refusal(open("0600") + reply("0600") + long) == ""
  expect refusal(open("0600") + reply("") + long) == Damage.too_long.message
}

// ## UPDATE

fn two_byte_start() -> List<u8> { open(samples.four_byte_capability) + reply("") }

fn four_byte_start() -> List<u8> {
  open(samples.four_byte_capability) + reply(samples.four_byte_capability)
}

const origin_and_next_hop = "40010100 400304c0000201"

test "every attribute is read, in any order and with either size of length" {
  all = "e0c801aa d0080008 00020001 00010002 40010102 400304c0000201 800404 00000005"
    + " 400504 00000064 400600 c00708 fa56ea00 c0000209 e01008 0002fbf400000001"
    + " c0200c fa56ea00 00000001 00000002 9f090001bb"
    + " 400222 0301 0000fde9 0401 0000fdea 0201 0000fbf4 0201 fa56ea00 0102 00000002 00000001"
  expect played(four_byte_start() + update("", all, "00 17cb0071 20c0000201")).table
    == route_text.parse_table(
      "0.0.0.0/0 203.0.112.0/23 192.0.2.1/32 next-hop=192.0.2.1 origin=incomplete"
        + ` path=(65001),[65002],64500,4200000000,{1,2} med=5 local-pref=100 atomic-aggregate`
        + " aggregator=4200000000:192.0.2.9 communities=1:2,2:1 large-communities=4200000000:1:2"
        + " extended-communities=0002fbf400000001 others=9:80:bb,200:e0:aa"
    )
}

test "the same bytes are another path when the numbers have another width" {
  announcement = update("", "{origin_and_next_hop} 40020a 0202 0001 0002 0201 0003", "080a")
  expect played(two_byte_start() + announcement).table
    == route_text.parse_table("10.0.0.0/8 next-hop=192.0.2.1 path=1,2,3")
  expect played(four_byte_start() + announcement).table
    == route_text.parse_table("10.0.0.0/8 next-hop=192.0.2.1 path=65538,33619971")
}

test "a withdrawal removes a route, and an end-of-table marker changes nothing" {
  stream = two_byte_start()
    + update("", "{origin_and_next_hop} 400200", "080a 080b")
    + update("080a 080c", "", "")
    + update("", "", "")
  expect played(stream).table == route_text.parse_table("11.0.0.0/8 next-hop=192.0.2.1 path=")
}

test "a damaged attribute is refused with its code" {
  (attribute, code, damage) = each(
    ("", 2, Damage.missing),
    ("400200 400200", 2, Damage.repeated),
    ("800200", 2, Damage.bad_flags),
    ("406300", 99, Damage.bad_flags),
    ("400202 0200", 2, Damage.bad_value),
    ("400204 0501 0001", 2, Damage.bad_value),
    ("400204 0202 0001", 2, Damage.bad_length),
    ("800405 0000000000", 4, Damage.bad_length),
    ("c00708 00000001 c0000201", 7, Damage.bad_length),
    ("c00800", 8, Damage.bad_length),
    ("800f03 000201", 15, Damage.multiprotocol),
  )
  expect refusal(two_byte_start() + update("", "{origin_and_next_hop} {attribute}", "080a"))
    == "attribute {code}: {damage.message}"
}

test "an announcement needs ORIGIN, AS_PATH and NEXT_HOP, but a withdrawal doesn't" {
  (attributes, missing) = each(
    ("400200 400304c0000201", 1),
    ("40010100 400304c0000201", 2),
    ("40010100 400200", 3),
    ("", 1),
  )
  expect refusal(two_byte_start() + update("", attributes, "080a"))
    == "attribute {missing}: {Damage.missing.message}"
  expect refusal(two_byte_start() + update("080a", attributes, "")) == ""
}

test "multiprotocol routes are refused, with or without other blocks" {
  (attribute, code) = each(("800e0b 000101 04c0000201 00 080b", 14), ("800f05 000101 080b", 15))
  sent = update("", "{origin_and_next_hop} 400200 {attribute}", each("", "080a"))
  expect refusal(two_byte_start() + sent) == "attribute {code}: {Damage.multiprotocol.message}"
}

test "an attribute is accepted only with the Optional and Transitive flags of its type" {
  // The last column has the values that the top three bits of the flags may have.
  (code, value, allowed) = each(
    (1, "00", "23"),
    (2, "0201 0001", "23"),
    (3, "c0000201", "23"),
    (4, "00000005", "45"),
    (5, "00000064", "23"),
    (6, "", "23"),
    (7, "0001 c0000201", "67"),
    (8, "00010002", "67"),
    (16, "0002fbf400000001", "67"),
    (17, "0201 00010000", "67"),
    (18, "00010000 c0000201", "67"),
    (32, "00000001 00000002 00000003", "67"),
    (99, "aa", "467"),
  )
  bits = each(0..8)
  attribute = "{(bits * 32).hex(2)} {code.hex(2)} {hex(value).size.hex(2)} {value}"
  expect refusal(two_byte_start() + update("", attribute, ""))
    == if allowed.contains("{bits}") { "" } else { "attribute {code}: {Damage.bad_flags.message}" }
}

test "a damaged or early UPDATE is refused" {
  expect refusal(two_byte_start() + update("21 0a00000000", "", "")) == Damage.bad_block.message
  expect refusal(two_byte_start() + update("18 0a00", "", "")) == Damage.bad_length.message
  expect refusal(two_byte_start() + update("", "40010103", ""))
    == "attribute 1: {Damage.bad_value.message}"
  expect refusal(open("") + update("", "", "")) == sessions.Problem.early_update.message
}

test "a two-byte session's real numbers are put back as RFC 6793 says" {
  as4_path = "c01106 0201 00010000"
  as4_aggregator = "c01208 00010000 01010101"
  (sent, route) = each(
    ("400206 0202 0007 5ba0 {as4_path}", "path=7,65536"),
    ("400208 0301 0009 0201 5ba0 {as4_path}", "path=(9),65536"),
    ("40020a 0102 0001 0002 0201 5ba0 {as4_path}", `path={1,2},65536`),
    ("400204 0201 5ba0 c0110c 0301 00000009 0201 00010000", "path=65536"),
    ("400200 {as4_path}", "path="),
    ("400204 0201 5ba0 {as4_path} {as4_aggregator}", "path=65536"),
    (
      "400204 0201 5ba0 c00706 5b9f 02020202 {as4_path} {as4_aggregator}",
      "path=23456 aggregator=23455:2.2.2.2",
    ),
    (
      "400204 0201 5ba0 c00706 5ba0 01010101 {as4_path} {as4_aggregator}",
      "path=65536 aggregator=65536:1.1.1.1",
    ),
    (
      "400204 0201 5ba0 c00706 0007 02020202 {as4_path} {as4_aggregator}",
      "path=23456 aggregator=7:2.2.2.2",
    ),
  )
  expect played(two_byte_start() + update("", "{origin_and_next_hop} {sent}", "080a")).table
    == route_text.parse_table("10.0.0.0/8 next-hop=192.0.2.1 {route}")
}

test "a four-byte session ignores AS4_PATH" {
  sent = "{origin_and_next_hop} 400206 0201 00005ba0 c01106 0201 00010000"
  expect played(four_byte_start() + update("", sent, "080a")).table
    == route_text.parse_table("10.0.0.0/8 next-hop=192.0.2.1 path=23456")
}
