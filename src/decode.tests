import ./samples { hex, message, open }

fn played(stream: [u8]) -> Session {
  var session = Session()
  play(edit session, stream)
  session
}

// Returns why the stream is refused, or "" if it isn't.
fn refusal(stream: [u8]) -> Text {
  _ = played(stream) catch e { return e.reason }
  ""
}

test "an OPEN's capabilities are read, and unknown ones are skipped" {
  (capabilities, offer) = each(
    ("", Offer {}),
    ("0200 40020078 41040000fbf4", Offer { four_byte_numbers: true }),
    ("0600", Offer { extended_messages: true }),
    ("010400020001", Offer { ipv4_routes: false }),
    ("010400010001 010400020001", Offer {}),
    ("4508 00010101 00020103", Offer { receives_path_ids: true }),
    ("4504 00010102", Offer { sends_path_ids: true }),
    ("4504 00010103", Offer { sends_path_ids: true, receives_path_ids: true }),
  )
  expect played(open(capabilities)).stage == :half_open(offer)
}

test "capabilities may be in several parameters, in the short form or the wide one" {
  parameters = each("0c 0202 0600 0206 41040000fbf4", "ff ff 000e 020002 0600 020006 41040000fbf4")
  expect played(message(1, hex("04 fbf4 005a c0000201 {parameters}"))).stage
    == :half_open(Offer { four_byte_numbers: true, extended_messages: true })
}

test "a KEEPALIVE or a refresh request changes nothing, and a NOTIFICATION ends the session" {
  up = open("") + open("") + message(4, []) + message(5, hex("0001 00 01"))
  expect played(up).stage == :established(sessions.Terms { width: :two, max_message_size: 4096 })
  expect played(up + message(3, hex("0602 00"))).stage == :closed
}

test "a damaged message is refused with its place" {
  (bytes, damage) = each(
    (hex("ffff"), Damage.cut_off),
    (copy open("")[..30], Damage.cut_off),
    (List.filled(19, u8(0)), Damage.bad_marker),
    (List.filled(16, u8(0xff)) + hex("0012 04"), Damage.bad_length),
    (message(4, [0]), Damage.bad_length),
    (message(3, [6]), Damage.bad_length),
    (open("4102 fbf4"), Damage.bad_length),
    (open("0601 00"), Damage.bad_length),
    (message(3, List.filled(4078, u8(0))), Damage.too_long),
    (message(6, []), Damage.unknown_type),
    (message(1, hex("03 fbf4 005a c0000201 00")), Damage.bad_version),
    (message(5, hex("0001 01 01")), Damage.enhanced_refresh),
  )
  expect played(open("") + bytes) fails BadMessage { number: 2, offset: 31, reason: damage.message }
}

test "a message over 4096 bytes needs both sides to have offered extended messages" {
  long = message(3, List.filled(65535 - 19, u8(0)))
  expect refusal(open("0600") + open("0600") + long) == ""
  expect refusal(open("0600") + open("") + long) == Damage.too_long.message
}
