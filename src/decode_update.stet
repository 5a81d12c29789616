// Reads an UPDATE's blocks and attributes.
part of decode

pub const extended_length_flag: u8 = 0x10

pub table SegmentType    | code: u8 {
  set                    | 1
  sequence               | 2
  confederation_sequence | 3
  confederation_set      | 4
}

// Damage in the attribute with this code.
data BadAttribute { code: u8, damage: Damage }

fn read_update(edit body: cursor.Cursor, width: Width) -> Update {
  claim if succeeds { wire.is_allowed_update(old body.rest) }

  withdrawn = read_blocks(read_counted(edit body, is_wide: true))
  found = read_attributes(read_counted(edit body, is_wide: true), width)
  blocks = read_blocks(body.bytes(body.remaining()))
  if blocks.is_empty() { return Update { withdrawn } }

  for known in [Known.origin, Known.as_path, Known.next_hop] {
    if not found.codes.has(known.code) { fail BadAttribute { code: known.code, damage: :missing } }
  }

  Update { withdrawn, announcement: Announcement { attributes: Frozen.of(found.route), blocks } }
}

fn read_blocks(bytes: [u8]) -> List<Block> {
  claim if succeeds { result.is_empty() == bytes.is_empty() }

  // No block is lost or changed on its way through a message.
  claim every sent: List<Block> {
    if bytes == wire.prefixes(sent) { succeeds and result == sent }
  }

  var input = cursor.new(bytes), blocks = List<Block>()
  while not input.is_at_end() {
    invariant every sent: List<Block> {
      if bytes == wire.prefixes(sent) {
        blocks.size <= sent.size
          and blocks == sent[..blocks.size]
          and input.rest == wire.prefixes(sent[blocks.size..])
      }
    }

    blocks.push(read_block(edit input))
  }

  blocks
}

fn read_block(edit input: cursor.Cursor) -> Block {
  claim every sent: Block {
    if (old input.rest).starts_with(wire.prefix(sent)) {
      succeeds and result == sent and old input.rest == wire.prefix(sent) + input.rest
    }
  }

  length = Length.of(input.u8()) else fail Damage.bad_block
  block_of(input.bytes(Int(length).ceil_div(8)), length)
}

fn block_of(leading: [u8], length: Length) -> Block {
  require leading.size <= 4
  claim every sent: Block {
    if sent.length == length and leading == wire.word(sent.address)[..(length + 7) / 8] {
      result == sent
    }
  }

  var address = [u8(0); 4]
  for at, byte in leading {
    invariant every i in 0..4 {
      address[i] == if i < at { leading[i] } else { 0 }
    }

    address[at] = byte
  }

  Block.containing(address.load_be32(0), length)
}

// The attributes that have been read so far.
data Found {
  route: Attributes,
  codes: List<u8> = [],
  others: List<Opaque> = [],
  extras: as4.Extras = as4.Extras {},
}

fn read_attributes(bytes: [u8], width: Width) -> Found {
  claim if succeeds {
    wire.are_allowed(wire.heads(bytes)) and result.codes == wire.heads(bytes).map(head => head.code)
  }

  spec var done = List<wire.Head>()
  var input = cursor.new(bytes), found = Found { route: Attributes { path: [], next_hop: 0 } }
  while not input.is_at_end() {
    invariant done + wire.heads(input.rest) == wire.heads(bytes)
    invariant wire.are_allowed(done) and found.codes == done.map(head => head.code)

    (flags, code) = (input.u8(), input.u8())
    spec done = done + [wire.Head { flags, code }]
    value = read_counted(edit input, is_wide: (flags & extended_length_flag) != 0)
    found.add(code, flags, value, width) catch e {
      fail BadAttribute { code, damage: if e is Damage(damage) { damage } else { :bad_length } }
    }
  }

  found.route.others = Others.of(Members.of(found.others)) else panic("each code was checked")
  as4.restore(edit found.route, found.extras)
  found
}

fn Found.add(edit self, code: u8, flags: u8, value: [u8], width: Width) {
  claim if succeeds {
    wire.is_allowed(wire.Head { flags, code })
      and not (old @codes).has(code)
      and @codes == old @codes + [code]
  }

  if @codes.has(code) { fail Damage.repeated }
  @codes.push(code)
  if Known.with_code(code) is some(known) {
    if (flags & (optional_flag | transitive_flag)) != known.flags { fail Damage.bad_flags }
    var input = cursor.new(value)
    @add_known(known, edit input, width)
    if not input.is_at_end() { fail Damage.bad_length }
  } else {
    kept_flags = flags & (optional_flag | transitive_flag | partial_flag)
    @others.push(Opaque.checked(code, kept_flags, value) else fail Damage.bad_flags)
  }
}

fn Found.add_known(edit self, known: Known, edit input: cursor.Cursor, width: Width) {
  edit route = @route
  match known {
    :origin => route.origin = Origin.all.get(input.u8()) else fail Damage.bad_value
    :as_path => route.path = read_path(edit input, width)
    :next_hop => route.next_hop = input.be32()
    :med => route.med = input.be32()
    :local_pref => route.local_pref = input.be32()
    :atomic_aggregate => route.atomic_aggregate = true
    :aggregator => route.aggregator = read_aggregator(edit input, width)
    :communities => route.communities = read_members(edit input, (edit each) => each.be32())
    :extended_communities =>
      route.extended_communities = read_members(edit input, (edit each) => each.be64())
    :large_communities => route.large_communities = read_members(edit input, read_large)
    // A four-byte session has no use for these, and its routers discard them.
    :as4_path | :as4_aggregator if width == :four => _ = input.bytes(input.remaining())
    :as4_path => @extras.path = read_path(edit input, :four)
    :as4_aggregator => @extras.aggregator = read_aggregator(edit input, :four)
    :mp_reach_nlri | :mp_unreach_nlri => fail Damage.multiprotocol
  }
}

fn read_network(edit input: cursor.Cursor, width: Width) -> u32 {
  match width {
    :two => input.be16()
    :four => input.be32()
  }
}

fn read_path(edit input: cursor.Cursor, width: Width) -> List<Hop> {
  var path = List<Hop>()
  while not input.is_at_end() {
    (code, count) = (input.u8(), input.u8())
    kind = SegmentType.all.first_where(kind => kind.code == code) else fail Damage.bad_value
    if count == 0 { fail Damage.bad_value }
    var numbers = List<u32>()
    for _ in 0..count { numbers.push(read_network(edit input, width)) }
    match kind {
      :sequence => for number in numbers { path.push(:network(number)) }
      :confederation_sequence => for number in numbers { path.push(:confederation_network(number)) }
      :set => path.push(:set(NetworkSet(Members.of(numbers))))
      :confederation_set => path.push(:confederation_set(NetworkSet(Members.of(numbers))))
    }
  }

  path
}

fn read_aggregator(edit input: cursor.Cursor, width: Width) -> Aggregator {
  Aggregator { network: read_network(edit input, width), address: input.be32() }
}

fn read_large(edit input: cursor.Cursor) -> LargeCommunity {
  LargeCommunity { network: input.be32(), first: input.be32(), second: input.be32() }
}

// Reads one item or more, to the end of the input.
fn read_members<T: Ordered + Owned>(
  edit input: cursor.Cursor,
  read_item: fn(edit cursor.Cursor) -> T fails cursor.Error,
) -> Members<T> {
  var items: List<T> = [read_item(edit input)]
  while not input.is_at_end() { items.push(read_item(edit input)) }
  Members.of(items)
}
