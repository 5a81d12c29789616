// Rule 6, for saved sessions: whatever the damage, the program refuses just what a plain reader
// refuses, and otherwise finds the same blocks and next hops.
import codec
import random { Rng }
import ./decode
import ./plain_reader { NextHops }
import ./samples { hex, message }
import ./sessions { Session }

fn next_hops(stream: [u8]) -> NextHops? {
  var session = Session(), held = NextHops()
  decode.play(edit session, stream) catch _ { return none }
  _ = session.terms() catch _ { return none }
  for block, route in session.table {
    held[(Int(block.address), Int(block.length))] = Int(route.next_hop)
  }

  held
}

// Returns true if the session is accepted. A failure shows the stream.
fn compare(stream: [u8]) -> Bool {
  (shown, found) = (codec.hex(stream), next_hops(stream))
  expect (shown, found) == (shown, plain_reader.next_hops(stream))
  found is not none
}

// Builds a session from the inside out, and may damage each part before its length is written.
// Otherwise the outermost length would catch nearly all the damage.
data Builder { rng: Rng, damaged_parts: List<Int>, parts: Int = 0 }

fn Builder.part(edit self, take bytes: List<u8>) -> List<u8> {
  @parts += 1
  if not @damaged_parts.has(@parts) { return bytes }
  at = @rng.below(bytes.size + 1)
  byte = u8(@rng.below(if @rng.below(2) == 0 { 5 } else { 256 }))
  match @rng.below(5) {
    0 => bytes.truncate(at)
    1 if at < bytes.size => bytes.remove(at)
    2 if at < bytes.size => bytes[at] = byte
    3 if at < bytes.size => bytes[at] ^= u8(1) << @rng.below(8)
    else => bytes.insert(at, byte)
  }

  bytes
}

// Damage to a list drops an item or repeats one.
fn Builder.list(edit self, take items: List<List<u8>>) -> List<u8> {
  @parts += 1
  if @damaged_parts.has(@parts) {
    at = @rng.below(items.size)
    if @rng.below(2) == 0 { items.remove(at) } else { items.push(copy items[at]) }
  }

  @part(items.flat_map(item => item))
}

fn Builder.field(edit self, head: Str, value: [u8], is_wide: Bool = false) -> List<u8> {
  sent = @part(value)
  length = u16(sent.size).be_bytes()
  @part(concat([hex(head), length[if is_wide { 0 } else { 1 }..], sent]))
}

fn Builder.open(edit self, id: Str, offers: [(Str, Str)], is_wide: Bool) -> List<u8> {
  var capabilities = List<List<u8>>()
  for (code, value) in offers { capabilities.push(@field(code, hex(value))) }
  parameter = @field("02", @list(capabilities), is_wide)
  head = "04 fbf4 005a {id} {if is_wide { "ffff" } else { "" }}"
  message(1, @field(head, parameter, is_wide))
}

fn Builder.update(edit self, withdrawn: Str, all: [(Str, Str)], announced: Str) -> List<u8> {
  var attributes = List<List<u8>>()
  for (head, value) in all {
    attributes.push(@field(head, hex(value), is_wide: head.starts_with("d")))
  }

  first = @field("", hex(withdrawn), is_wide: true)
  second = @field("", @list(attributes), is_wide: true)
  message(2, first + second + @part(hex(announced)))
}

// The session has every kind of message, capability, attribute and segment.
fn Builder.session(edit self, is_four_byte: Bool) -> List<u8> {
  (pad, last_offer) = if is_four_byte { ("0000", "41") } else { ("", "40") }
  path = "0301 {pad}0009 0401 {pad}0008 0202 {pad}0007 {pad}5ba0 0101 {pad}0001"
  required = [("4001", "02"), ("4002", path[..]), ("4003", "c0000201")]
  aggregator = "{pad}5ba0 c0000209"
  optional = [
    ("8004", "00000005"),
    ("4005", "00000064"),
    ("4006", ""),
    ("c007", aggregator[..]),
    ("d008", "00010002 00020001"),
    ("c010", "0002fbf400000001"),
    ("c011", "0201 00010000 0101 00000001"),
    ("c012", "00010000 c0000209"),
    ("c020", "00000001 00000002 00000003"),
    ("800a", "bb"),
  ]
  first_offers = [("01", "00010001"), ("06", ""), ("41", "0000fbf4"), ("45", "00010101")]
  second_offers = [("45", "00010101 00020103"), (last_offer, "0000fbf4")]
  @list([
    message(3, @part(hex("0602"))),
    @open("c0000201", first_offers, is_wide: false),
    @open("c0000203", second_offers, is_wide: true),
    message(4, @part([])),
    @update("", required[..] + optional, "00 080a 17cb0071 20c0000201"),
    message(5, @part(hex("0001 00 01"))),
    @update("080a 100b00", required, "090b80"),
  ])
}

fn builder(seed: Int) -> Builder { Builder { rng: random.new(seed), damaged_parts: [] } }

test "every cut and every changed byte is judged as the plain reader judges it" {
  var whole = builder(0)
  stream = whole.session(is_four_byte: each(false, true))
  expect compare(stream) and next_hops(stream)?.size == 4
  for at, byte in stream {
    _ = compare(stream[..at])
    var changed = copy stream
    for other in List.filled_by(8, bit => byte ^ (u8(1) << bit)) + [0, 255, byte +% 1, byte -% 1] {
      changed[at] = other
      _ = compare(changed)
    }
  }
}

test "drawn damage is judged as the plain reader judges it" (seed: Int, is_four_byte: Bool) {
  var whole = builder(seed), rng = random.new(seed)
  _ = whole.session(is_four_byte)
  for part in 1..=whole.parts {
    // Half the time, a second part is damaged too.
    damaged_parts: List<Int> = [part, rng.below(2 * whole.parts)]
    var damaging = Builder { ..builder(rng.below(1 << 32)), damaged_parts }
    _ = compare(damaging.session(is_four_byte))
  }
}
