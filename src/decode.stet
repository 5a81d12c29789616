// Reads BGP messages (RFC 4271). Anything malformed is refused, since a guess would give a table
// that the neighbor may not have.
part decode_update

import cursor
import ./as4
import ./attributes {
  Aggregator, Attributes, Hop, Known, LargeCommunity, Members, NetworkSet, Opaque, Origin, Others,
  optional_flag, partial_flag, transitive_flag,
}
import ./blocks { Block, Length }
import ./routes { Announcement, Update }
import ./sessions { Message, Offer, Router, Session, Width }
import ./wire

pub const marker: [u8; 16] = [0xff; 16]
pub const header_size = 19

pub table MessageType | code: u8 {
  open                | 1
  update              | 2
  notification        | 3
  keepalive           | 4
  route_refresh       | 5
}

table Damage       | message: Str {
  cut_off          | "the input ends inside the message"
  bad_marker       | "it doesn't begin with BGP's marker"
  bad_length       | "its length doesn't match its contents"
  too_long         | "it's over the session's size limit"
  unknown_type     | "its type is unknown"
  bad_version      | "it isn't BGP version 4"
  enhanced_refresh | "enhanced route refresh isn't supported"
  bad_block        | "a block is longer than 32 bits"
  missing          | "it's missing"
  repeated         | "it's given twice"
  bad_flags        | "its flags are wrong for its type"
  bad_value        | "its value is malformed"
  multiprotocol    | "multiprotocol routes aren't supported"
}

// Messages are numbered from 1, and bytes from 0.
pub data BadMessage { number: Int, offset: Size, reason: Text }

BadMessage is Shown {
  fn text(self) -> Text { "message {@number}, at byte {@offset}: {@reason}" }
}

// Gives the session each message in the stream.
pub fn play(edit session: Session, stream: [u8]) {
  claim if succeeds { wire.are_messages(stream) }

  // No refusal is swallowed, and no message that was read is skipped.
  claim if succeeds {
    read_message never failed and read_update never failed and Session.receive never failed
  }

  claim if succeeds { Session.receive.calls.size == read_message.calls.size }
  claim before Session.receive(receiver, received) {
    last read_message(_, stage) returned message and stage == receiver.stage and received == message
  }

  var input = cursor.new(stream), number = 0
  while not input.is_at_end() {
    invariant wire.are_messages(input.rest) == wire.are_messages(stream)

    number += 1
    offset = input.position()
    session.receive(read_message(edit input, session.stage)) catch e {
      reason: Text = match e {
        Damage(damage) => damage.message
        BadAttribute(bad) => "attribute {bad.code}: {bad.damage.message}"
        cursor.Error(_) => Damage.bad_length.message
        sessions.Problem(problem) => problem.message
      }

      fail BadMessage { number, offset, reason }
    }
  }
}

fn read_message(edit input: cursor.Cursor, stage: sessions.Stage) -> Message {
  claim if succeeds {
    wire.begins_with_message(
      old input.rest,
      if stage is :established(terms) { terms.max_message_size } else { 4096 },
    ) and input.rest == (old input.rest)[wire.message_size(old input.rest)..]
  }

  header = input.bytes(header_size) catch _ { fail Damage.cut_off }
  if not header.starts_with(marker) { fail Damage.bad_marker }
  size = header.load_be16(16)
  code = header[18]
  limit = if stage is :established(terms) {
    terms.max_message_size
  } else {
    sessions.standard_message_size
  }

  if size < header_size { fail Damage.bad_length }
  if size > limit { fail Damage.too_long }

  var body = cursor.new(input.bytes(Int(size) - header_size) catch _ { fail Damage.cut_off })
  kind = MessageType.all.first_where(kind => kind.code == code) else fail Damage.unknown_type
  message: Message = match kind {
    :open => :open(read_open(edit body))
    :update => {
      :established(terms) = stage else fail sessions.Problem.early_update
      :update(read_update(edit body, terms.width))
    }
    :notification => {
      _error_code = body.be16()
      _details = body.bytes(body.remaining())
      :notification
    }
    :keepalive => :other
    :route_refresh => read_refresh(edit body)
  }

  if not body.is_at_end() { fail Damage.bad_length }
  message
}

// A plain request changes nothing, but the subtypes of RFC 7313 make a neighbor drop stale routes.
fn read_refresh(edit body: cursor.Cursor) -> Message {
  _family = body.be16()
  if body.u8() != 0 { fail Damage.enhanced_refresh }
  _subfamily = body.u8()
  _filters = body.bytes(body.remaining())
  :other
}

// Reads a length of one or two bytes, and then that many bytes.
fn read_counted(edit input: cursor.Cursor, is_wide: Bool) -> [u8] {
  size = if is_wide { Int(input.be16()) } else { Int(input.u8()) }
  input.bytes(size)
}

// ## OPEN

const capabilities_parameter = 2
const multiprotocol_capability = 1
const extended_message_capability = 6
const four_byte_capability = 65
const add_path_capability = 69
const ipv4_family = 1
const unicast_subfamily = 1

data Capability { code: u8, value: [u8] }

fn read_open(edit body: cursor.Cursor) -> Offer {
  if body.u8() != 4 { fail Damage.bad_version }
  (network, _hold_time, id) = (body.be16(), body.be16(), body.be32())

  // In RFC 9072's form, a parameter of type 255 says that the lengths have two bytes.
  is_wide = body.rest is [1..=255, 255, ..]
  if is_wide { _ = body.bytes(2) }

  var parameters = cursor.new(read_counted(edit body, is_wide))
  var capabilities = List<Capability>()
  while not parameters.is_at_end() {
    kind = parameters.u8()
    var value = cursor.new(read_counted(edit parameters, is_wide))
    while kind == capabilities_parameter and not value.is_at_end() {
      code = value.u8()
      capabilities.push(Capability { code, value: read_counted(edit value, is_wide: false) })
    }
  }

  offer_of(Router { network, id }, capabilities)
}

fn offer_of(router: Router, capabilities: [Capability]) -> Offer {
  claim if succeeds {
    result.four_byte_numbers == capabilities.any(each => each.code == 65)
      and result.extended_messages == capabilities.any(each => each.code == 6)
  }

  claim if succeeds {
    result.ipv4_routes
      == (capabilities.all(each => each.code != 1)
        or capabilities.any(each => each.code == 1 and each.value is [0, 1, _, 1]))
  }

  // The four-byte capability's number stands in for the one in the OPEN's own field.
  claim if succeeds {
    result.router is some(sender)
      and if result.four_byte_numbers {
        capabilities.any(each => each.code == 65 and each.value.be32(0) == sender.network)
      } else {
        sender.network == router.network
      }
  }

  // A side that names no families has just IPv4 unicast.
  var offer = Offer {
    router,
    ipv4_routes: capabilities.all(each => each.code != multiprotocol_capability),
  }

  for capability in capabilities {
    var value = cursor.new(capability.value)
    match capability.code {
      decode.multiprotocol_capability => {
        family = value.be16()
        _reserved = value.u8()
        subfamily = value.u8()
        if family == ipv4_family and subfamily == unicast_subfamily { offer.ipv4_routes = true }
      }
      decode.extended_message_capability => offer.extended_messages = true
      decode.four_byte_capability => {
        offer.router = Router { ..router, network: value.be32() }
        offer.four_byte_numbers = true
      }
      decode.add_path_capability => while not value.is_at_end() {
        (family, subfamily, mode) = (value.be16(), value.u8(), value.u8())
        if family == ipv4_family and subfamily == unicast_subfamily {
          if mode is 1 | 3 { offer.receives_path_ids = true }
          if mode is 2 | 3 { offer.sends_path_ids = true }
        }
      }
      else => continue
    }

    if not value.is_at_end() { fail Damage.bad_length }
  }

  offer
}
