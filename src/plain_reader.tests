// A slow, plain reader of saved sessions, written from the RFCs and NOTES.md. It judges the real
// one, so it must import nothing from the program. Each function returns none for damage.

// The next hop of each block, by its address and length.
pub type NextHops = Map<(Int, Int), Int>

// A capability, a parameter or an attribute.
data Field { code: Int, value: List<u8> }

data Side { router: (Int, Int), capabilities: List<Field> }

// Returns none unless the stream is sound, and leaves the session up.
pub fn next_hops(stream: [u8]) -> NextHops? {
  var rest = copy stream, sides = List<Side>(), held = NextHops()
  while not rest.is_empty() {
    if (try front(edit rest, 16)).any(byte => byte != 0xff) { return none }
    size = try number(edit rest, 2)
    kind = try number(edit rest, 1)
    if size > (if both_offer(sides, 6) { 65535 } else { 4096 }) { return none }
    body = try front(edit rest, size - 19)
    match kind {
      1 if sides.size == 0 => sides.push(try side(body))
      1 if sides.size == 1 => {
        sides.push(try side(body))
        if not can_talk(sides[0], sides[1]) or not can_talk(sides[1], sides[0]) { return none }
      }
      2 if sides.size == 2 => try update(edit held, body, if both_offer(sides, 65) { 4 } else { 2 })
      3 if body.size >= 2 => {
        sides.clear()
        held.clear()
      }
      4 if body.size == 0 => {}
      5 if body.size >= 4 and body[2] == 0 => {}
      else => return none
    }
  }

  if sides.size == 2 { held } else { none }
}

fn front(edit rest: List<u8>, size: Int) -> List<u8>? {
  taken = copy try rest.slice(0, size)
  rest.remove_range(0, size)
  taken
}

fn value_of(bytes: [u8]) -> Int {
  var value = 0
  for byte in bytes { value = value * 256 + byte }
  value
}

fn number(edit rest: List<u8>, size: Int) -> Int? { value_of(try front(edit rest, size)) }

fn counted(edit rest: List<u8>, length_size: Int) -> List<u8>? {
  size = try number(edit rest, length_size)
  front(edit rest, size)
}

fn fields(take rest: List<u8>, length_size: Int) -> List<Field>? {
  var found = List<Field>()
  while not rest.is_empty() {
    code = try number(edit rest, 1)
    found.push(Field { code, value: try counted(edit rest, length_size) })
  }

  found
}

// ## OPEN

fn side(take rest: List<u8>) -> Side? {
  if (try number(edit rest, 1)) != 4 { return none }
  var network = try number(edit rest, 2)
  _hold_time = try number(edit rest, 2)
  id = try number(edit rest, 4)
  length_size = if rest.size >= 2 and rest[0] != 0 and rest[1] == 255 { 2 } else { 1 }
  if length_size == 2 { rest.remove_range(0, 2) }
  var capabilities = List<Field>()
  for parameter in try fields(try counted(edit rest, length_size), length_size) {
    if parameter.code == 2 { capabilities.append(try fields(parameter.value, 1)) }
  }

  for each in capabilities {
    size = each.value.size
    match each.code {
      1 | 65 if size != 4 => return none
      6 if size != 0 => return none
      69 if size % 4 != 0 => return none
      65 => network = value_of(each.value)
      else => {}
    }
  }

  if rest.is_empty() { Side { router: (network, id), capabilities } } else { none }
}

fn both_offer(sides: [Side], code: Int) -> Bool {
  sides.count(each => each.capabilities.any(capability => capability.code == code)) == 2
}

fn can_talk(sender: Side, receiver: Side) -> Bool {
  families = sender.capabilities.filter(each => each.code == 1)
  sender.router != receiver.router
    and (families.is_empty() or families.any(family => family.value is [0, 1, _, 1]))
    and not (add_path_modes(sender).any(mode => mode is 2 | 3)
      and add_path_modes(receiver).any(mode => mode is 1 | 3))
}

// An OPEN offers all that any of its entries offers.
fn add_path_modes(of: Side) -> List<u8> {
  var modes = List<u8>()
  for each in of.capabilities.filter(each => each.code == 69) {
    for entry in each.value.chunks(4) {
      if entry is [0, 1, 1, offered] { modes.push(offered) }
    }
  }

  modes
}

// ## UPDATE

fn update(edit held: NextHops, take rest: List<u8>, width: Int) -> ()? {
  for block in try blocks(try counted(edit rest, 2)) { held.swap_remove(block) }
  values = try attributes(try counted(edit rest, 2), width)
  for block in try blocks(rest) {
    if not values.has(1) or not values.has(2) { return none }
    held[block] = value_of(try values.get(3))
  }

  ()
}

fn blocks(take rest: List<u8>) -> List<(Int, Int)>? {
  var found = List<(Int, Int)>()
  while not rest.is_empty() {
    length = try number(edit rest, 1)
    if length > 32 { return none }
    var bytes = try front(edit rest, (length + 7) / 8)
    bytes.grow_to(4, 0)
    address = value_of(bytes)
    found.push((address - address % 2.pow(32 - length), length))
  }

  found
}

fn attributes(take rest: List<u8>, width: Int) -> Map<Int, List<u8>>? {
  var values = Map<Int, List<u8>>()
  while not rest.is_empty() {
    flags = try number(edit rest, 1)
    code = try number(edit rest, 1)
    value = try counted(edit rest, if flags / 16 % 2 == 1 { 2 } else { 1 })
    if values.has(code) or not has_right_flags(code, flags) or not is_sound(code, value, width) {
      return none
    }

    values[code] = value
  }

  values
}

fn has_right_flags(code: Int, flags: Int) -> Bool {
  match code {
    1 | 2 | 3 | 5 | 6 => 0x40 <= flags < 0x80
    4 => 0x80 <= flags < 0xc0
    7 | 8 | 16 | 17 | 18 | 32 => flags >= 0xc0
    else => 0x80 <= flags < 0xa0 or flags >= 0xc0
  }
}

fn is_sound(code: Int, value: [u8], width: Int) -> Bool {
  match code {
    1 => value is [0..=2]
    2 => path(value, width) is not none
    3 | 4 | 5 => value.size == 4
    6 => value.size == 0
    7 => value.size == width + 4
    8 => value.size > 0 and value.size % 4 == 0
    14 | 15 => false
    16 => value.size > 0 and value.size % 8 == 0
    17 => width == 4 or path(value, 4) is not none
    18 => width == 4 or value.size == 8
    32 => value.size > 0 and value.size % 12 == 0
    else => true
  }
}

fn path(take rest: List<u8>, width: Int) -> ()? {
  while not rest.is_empty() {
    kind = try number(edit rest, 1)
    count = try number(edit rest, 1)
    if not (1 <= kind <= 4) or count == 0 { return none }
    _numbers = try front(edit rest, count * width)
  }

  ()
}
