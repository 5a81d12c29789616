// Tables and made-up sessions as text. A table's line has one or more blocks and then their
// attributes, and a session's has a message. In both, # begins a comment.
import ./attribute_text
import ./blocks { Block }
import ./routes { Announcement, Table, Update }
import ./sessions { Message, Offer, Session }
import ./syntax { Mistake, each_line }

pub fn parse_table(text: Str) -> Table {
  var table = Table()
  each_line(text, (_, words) => {
    announcement = parse_announcement(words)
    for block in announcement.blocks {
      if table.has(block) { fail Mistake { reason: "{block} is listed twice" } }
      table[block] = announcement.attributes
    }
  })

  table
}

// Prints a line for each block, in order of address.
pub fn print_table<E>(table: Table, add: fn([u8]) fails E) {
  for block in table.keys().sorted() { add("{block} {attribute_text.print(table[block].value)}\n") }
}

// Returns the lines that would have an update's effect in a made-up session.
pub fn update_text(update: Update) -> Text {
  var text = ""
  if not update.withdrawn.is_empty() { text.add("withdraw {blocks_text(update.withdrawn)}\n") }
  if update.announcement is some(announcement) {
    attributes = attribute_text.print(announcement.attributes.value)
    text.add("announce {blocks_text(announcement.blocks)} {attributes}\n")
  }

  text
}

fn blocks_text(blocks: [Block]) -> Text { blocks.map(block => "{block}").join(" ") }

// Gives the session each message of a made-up one.
pub fn play(edit session: Session, text: Str) {
  each_line(text, (_, words) => {
    session.receive(parse_message(words[0], words[1..])) catch sessions.Problem(problem) {
      fail Mistake { reason: problem.message }
    }
  })
}

fn parse_message(verb: Str, rest: [Str]) -> Message {
  match verb {
    "open" => :open(parse_offer(rest))
    "announce" => :update(Update { announcement: parse_announcement(rest) })
    "withdraw" => :update(Update { withdrawn: parse_blocks(rest) })
    "notification" if rest.is_empty() => :notification
    else => fail Mistake { reason: "expected open, announce, withdraw or a bare notification" }
  }
}

fn parse_offer(words: [Str]) -> Offer {
  claim if succeeds {
    result.four_byte_numbers == words.any(word => word == "four-byte-as")
      and result.extended_messages == words.any(word => word == "extended-messages")
  }

  var offer = Offer {}
  for word in words {
    match word {
      "four-byte-as" => offer.four_byte_numbers = true
      "extended-messages" => offer.extended_messages = true
      else => fail Mistake { reason: "`{word}` isn't four-byte-as or extended-messages" }
    }
  }

  offer
}

fn parse_announcement(words: [Str]) -> Announcement {
  block_count = words.find_where(word => word.get(0) is not some('0'..='9')) else words.size
  blocks = parse_blocks(words[..block_count])
  Announcement { attributes: Frozen.of(attribute_text.parse(words[block_count..])), blocks }
}

fn parse_blocks(words: [Str]) -> List<Block> {
  if words.is_empty() {
    fail Mistake { reason: "expected a block, such as 203.0.113.0/24" }
  }

  words.map(word => {
    Block.parse(word)
      else fail Mistake { reason: "`{word}` isn't an IPv4 block with no bits set past its length" }
  })
}
