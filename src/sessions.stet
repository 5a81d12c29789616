// A session: the terms that its two OPENs settle, and the table that its UPDATEs build.
import ./blocks { Block }
import ./routes { Table, Update }

// A router's network and BGP identifier.
pub data Router { network: u32, id: u32 }

// Who sent an OPEN, and those of its capabilities that change how UPDATEs are written.
pub data Offer {
  router: Router? = none,           // A made-up session doesn't say.
  four_byte_numbers: Bool = false,  // RFC 6793
  extended_messages: Bool = false,  // RFC 8654
  ipv4_routes: Bool = true,         // RFC 4760
  sends_path_ids: Bool = false,     // RFC 7911
  receives_path_ids: Bool = false,
}

// How wide a network's number is in a path or an aggregator.
pub table Width | bytes: Int {
  two           | 2
  four          | 4
}

// There's always room to withdraw one block.
pub type MessageSize = Int where 28 <= it <= 65535

pub data Terms { width: Width, max_message_size: MessageSize }

Terms is Shown {
  fn text(self) -> Text {
    "{@width.name}-byte network numbers, messages of up to {@max_message_size} bytes"
  }
}

pub const standard_message_size = 4096
pub const extended_message_size = 65535

// `other` is a KEEPALIVE or a request for a route refresh, which change no route.
pub type Message = open(Offer) | update(Update) | notification | other

pub table Problem | message: Str {
  not_opened      | "the session doesn't have an OPEN from each side"
  early_update    | "an UPDATE comes before both sides' OPENs"
  extra_open      | "a third OPEN comes with no NOTIFICATION before it"
  closed          | "a NOTIFICATION ended the session, so the neighbor has dropped its routes"
  same_router     | "both OPENs come from the same router"
  no_ipv4         | "the two sides didn't both offer IPv4 unicast routes"
  path_ids        | "the two sides agreed on ADD-PATH, which isn't supported"
}

// The terms use each capability just if both sides offered it.
spec fn were_offered(terms: Terms, first: Offer, second: Offer) -> Bool {
  (terms.width == :four) == (first.four_byte_numbers and second.four_byte_numbers)
    and terms.max_message_size
      == if first.extended_messages and second.extended_messages { 65535 } else { 4096 }
}

pub fn negotiate(first: Offer, second: Offer) -> Terms {
  claim if succeeds { were_offered(result, first, second) }

  if first.router is not none and first.router == second.router { fail Problem.same_router }
  if not (first.ipv4_routes and second.ipv4_routes) { fail Problem.no_ipv4 }
  if has_path_ids(first, second) or has_path_ids(second, first) { fail Problem.path_ids }
  is_extended = first.extended_messages and second.extended_messages
  Terms {
    width: if first.four_byte_numbers and second.four_byte_numbers { :four } else { :two },
    max_message_size: if is_extended { extended_message_size } else { standard_message_size },
  }
}

fn has_path_ids(sender: Offer, receiver: Offer) -> Bool {
  sender.sends_path_ids and receiver.receives_path_ids
}

pub type Stage = new | half_open | established(Terms) | closed

pub type Session {
  pub readonly stage: Stage,
  pub readonly table: Table,
  // The OPENs since the last NOTIFICATION.
  pub readonly opens: List<Offer> = [],
}
  claim match @stage {
    :new | :closed => @opens.size == 0
    :half_open => @opens.size == 1
    :established(terms) => @opens.size == 2 and were_offered(terms, @opens[0], @opens[1])
  }

  // No route outlives the terms that it was sent under.
  claim @stage is :established(_) or @table.is_empty()

pub fn Session.new() -> Session {
  claim result.opens.size == 0

  Session { stage: :new, table: Table() }
}

pub fn Session.receive(edit self, message: Message) {
  claim if fails { identical(self, old self) }
  claim if succeeds {
    match message {
      :open(offer) => @opens == old @opens + [offer]
      :notification => @opens.size == 0
      :update(_) | :other => @opens == old @opens and @stage == old @stage
    }
  }

  claim if succeeds {
    every block: Block {
      held = (old @table).get(block)
      @table.get(block) == match message {
        :update(update) => routes.after_update(held, update, block)
        :notification => none
        :open(_) | :other => held
      }
    }
  }

  // An UPDATE is taken just when both sides have sent their OPENs.
  claim if message is :update(_) { succeeds == (old @opens.size == 2) }

  match message {
    :open(offer) => {
      @stage = match @opens {
        [] => :half_open
        [first] => :established(negotiate(first, offer))
        else => fail Problem.extra_open
      }

      @opens.push(offer)
    }
    :update(update) => {
      if @stage is not :established(_) { fail Problem.early_update }
      routes.apply(edit @table, update)
    }
    :notification => {
      @stage = :closed
      @opens.clear()
      @table.clear()
    }
    :other => {}
  }
}

// Fails unless the session is up.
pub fn Session.terms(self) -> Terms {
  claim succeeds == (@opens.size == 2)
  claim if succeeds {
    @stage == :established(result) and were_offered(result, @opens[0], @opens[1])
  }

  match @stage {
    :established(terms) => terms
    :new | :half_open => fail Problem.not_opened
    :closed => fail Problem.closed
  }
}
