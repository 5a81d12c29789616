import ./as4
import ./attribute_text
import ./attributes { Attributes, Hop, Members, Opaque, Others }
import ./samples { hex, route_of, update }
import ./sessions { Session, Width }

fn block(text: Str) -> Block { Block.parse(text) else panic("bad block") }

fn terms(width: Width) -> Terms { Terms { width, max_message_size: 65535 } }

fn announcing(attributes: Shared, width: Width) -> Draft {
  var draft = Draft.announcing(attributes, terms(width)) else panic("too large")
  draft.announce([block("10.0.0.0/8")])
  draft
}

// Returns the attributes that a neighbor has after one announcement.
fn received(attributes: Shared, width: Width) -> Shared? {
  offers = if width == :four { "0600 41040000fbf4" } else { "0600" }
  opened = samples.open(offers) + samples.reply(offers)
  var session = Session()
  decode.play(edit session, opened + announcing(attributes, width).bytes())
  session.table.get(block("10.0.0.0/8"))
}

test "an announcement's bytes, worked by hand" {
  (width, path, aggregator) = each(
    (Width.two, "400206 0202 fbf4 fbf5", "c00706 fbf4 c0000209"),
    (Width.four, "40020a 0202 0000fbf4 0000fbf5", "c00708 0000fbf4 c0000209"),
  )
  attributes = route_of(
    "next-hop=192.0.2.1 path=64500,64501 med=5 aggregator=64500:192.0.2.9"
      + " large-communities=1:2:3 others=9:80:bb"
  )
  expect announcing(Frozen.of(attributes), width).bytes() == update(
    "",
    "40010100 {path} 400304c0000201 80040400000005 {aggregator} 800901bb"
      + " c0200c 00000001 00000002 00000003",
    "080a",
  )
}

test "a withdrawal's bytes, worked by hand" {
  var draft = Draft(terms(each(Width.all)))
  draft.withdraw([block("0.0.0.0/0"), block("203.0.113.128/25")])
  expect draft.bytes() == update("00 19cb007180", "", "")
}

test "a two-byte session gets stand-ins, with the real numbers beside them" {
  attributes = route_of("next-hop=192.0.2.1 path=(1),65535,65536 aggregator=65536:192.0.2.9")
  expect announcing(Frozen.of(attributes), :two).bytes() == update(
    "",
    "40010100 40020a 0301 0001 0202 ffff 5ba0 400304c0000201 c00706 5ba0 c0000209"
      + " c0110a 0202 0000ffff 00010000 c01208 00010000 c0000209",
    "080a",
  )
}

test "any attributes read back, on a session of either width" (
  attributes: Attributes,
  drawn: List<Opaque>,
) {
  // Those that couldn't have been read from a session or a plan are left out.
  var others = drawn.sorted().filter_map(a => Opaque.checked(a.code, a.flags, a.value))
  others.dedup_by(other => other.code)
  shared = Frozen.of(Attributes { ..attributes, others: Others(Members.of(others)) })
  expect received(shared, :four) == shared
  expect (received(shared, :two) == shared) == as4.can_carry(shared.path)
  expect route_of(attribute_text.print(shared.value)) == shared.value
}

test "a long path is split into segments, and a long value gets a two-byte length" {
  size = each(63, 64, 254, 255, 256, 511)
  path = List.filled_by(size, i => Hop.network(u32(i)))
  shared = Frozen.of(Attributes {
    path,
    next_hop: 1,
    communities: Members.of(List.filled_by(size, i => u32(i))),
  })

  expect received(shared, each(Width.all)) == shared
}

test "attributes that no message could hold are refused" {
  count = each(16_380, 16_384)
  communities = Members.of(List.filled_by(count, i => u32(i)))
  shared = Frozen.of(Attributes { path: [], next_hop: 1, communities })
  expect Draft.announcing(shared, terms(:four)) is none
}
