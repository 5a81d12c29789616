// Works out the messages that move a neighbor from one table to another.
import ./attributes { has_two_byte_numbers }
import ./blocks { Block, times_in }
import ./decode
import ./differences { is_planned, times_announced }
import ./encode { Draft }
import ./obstacles { Obstacle, has_usable_numbers, number_obstacle, value_obstacle }
import ./pools { Pool }
import ./routes { Announcement, Shared, Table }
import ./sessions { Session, Terms }
import ./wire

// A planned route that this session can't announce.
pub data Unsendable { block: Block, obstacle: Obstacle }

Unsendable is Shown {
  fn text(self) -> Text { "can't announce {@block}: {@obstacle.message}" }
}

// A message that announced just this block would be within the limit.
spec fn fits_alone(block: Block, route: Shared, terms: Terms) -> Bool {
  23 + wire.attributes(route.value, terms.width).size + 1 + (block.length + 7) / 8
    <= terms.max_message_size
}

spec fn can_send(block: Block, route: Shared, terms: Terms, allows_as4_path: Bool) -> Bool {
  value_obstacle(route) is none
    and has_usable_numbers(route, terms, allows_as4_path)
    and fits_alone(block, route, terms)
}

// How many times the messages announce or withdraw a block.
spec fn mentions(drafts: [Draft], block: Block) -> Int {
  drafts.sum(draft => times_in(draft.announced, block) + times_in(draft.withdrawn, block))
}

// The message announces only planned routes, and withdraws only blocks that aren't in the plan.
spec fn follows(draft: Draft, planned: Table) -> Bool {
  (every block in draft.announced {
    planned.has(block) and planned.get(block) == draft.attributes
  }) and (every block in draft.withdrawn { not planned.has(block) })
}

spec fn all_follow(drafts: [Draft], planned: Table, terms: Terms) -> Bool {
  every draft in drafts { follows(draft, planned) and draft.terms == terms }
}

spec fn all_two_byte(drafts: [Draft]) -> Bool {
  every draft in drafts {
    if draft.attributes is some(route) { has_two_byte_numbers(route.value) }
  }
}

spec fn all_acceptable(drafts: [Draft]) -> Bool {
  every draft in drafts {
    if draft.attributes is some(route) { value_obstacle(route) is none }
  }
}

// Each message that withdraws comes after every message that announces, so none does both.
spec fn announces_first(drafts: [Draft]) -> Bool {
  every at, draft in drafts {
    every later in at..drafts.size {
      draft.withdrawn.is_empty() or drafts[later].announced.is_empty()
    }
  }
}

// What a neighbor holds for a block after the messages, given what it held before.
spec fn replayed(held: Shared?, drafts: [Draft], block: Block) -> Shared? {
  last = drafts.last() else return held
  routes.after_update(replayed(held, drafts[..drafts.size - 1], block), last.update(), block)
}

proof fn last_mention_settles(held: Shared?, drafts: [Draft], planned: Table, block: Block) {
  require every draft in drafts { follows(draft, planned) }
  claim replayed(held, drafts, block)
    == if mentions(drafts, block) == 0 { held } else { planned.get(block) }

  if drafts.size > 0 {
    last_mention_settles(held, drafts[..drafts.size - 1], planned, block)
  }
}

pub fn messages(
  current: Table,
  planned: Table,
  terms: Terms,
  allows_as4_path: Bool,
) -> List<Draft> {
  // A plan is accepted just if each route that has changed can be sent.
  claim succeeds == every block, route in planned {
    current.get(block) == route or can_send(block, route, terms, allows_as4_path)
  }

  claim never panics
  claim terminates

  // Replaying the messages gives exactly the planned table.
  claim if succeeds {
    every block: Block {
      replayed(current.get(block), result, block) == planned.get(block)
    }
  }

  // A block that has changed is mentioned once, and any other isn't mentioned.
  claim if succeeds {
    every block: Block {
      mentions(result, block) == if current.get(block) == planned.get(block) { 0 } else { 1 }
    }
  }

  // So what's announced is always a planned route that the neighbor doesn't hold.
  claim if succeeds {
    every draft in result {
      every block in draft.announced {
        draft.attributes is some(sent) and planned.get(block) == sent and current.get(block) != sent
      }
    }
  }

  // No block is withdrawn while its replacement may be still to come.
  claim if succeeds { announces_first(result) }

  // Blocks share a message only if the plan gives them the same attributes.
  claim if succeeds { all_follow(result, planned, terms) }

  // No announcement has a value that a router would reject.
  claim if succeeds { all_acceptable(result) }

  // A two-byte session isn't told a four-byte number unless the user asked for that.
  claim if succeeds and terms.width == :two and not allows_as4_path { all_two_byte(result) }

  changes = differences.between(current, planned)
  var drafts = announce_all(changes.groups, terms, allows_as4_path)
  drafts.append(withdrawals(changes.withdrawn, terms))
  prove every draft in drafts { follows(draft, planned) }
  prove every block: Block {
    replayed(current.get(block), drafts, block) == planned.get(block)
  } by {
    last_mention_settles(current.get(block), drafts, planned, block)
  }

  drafts
}

fn announce_all(groups: [Announcement], terms: Terms, allows_as4_path: Bool) -> List<Draft> {
  proved require every group in groups { group.blocks.size > 0 }
  claim succeeds == every group in groups {
    every block in group.blocks { can_send(block, group.attributes, terms, allows_as4_path) }
  }

  claim if succeeds {
    every block: Block { mentions(result, block) == times_announced(groups, block) }
  }

  claim if succeeds {
    every planned: Table {
      if (every group in groups { is_planned(group, planned) }) {
        all_follow(result, planned, terms)
      }
    }
  }

  claim if succeeds and terms.width == :two and not allows_as4_path { all_two_byte(result) }
  claim if succeeds { all_acceptable(result) }
  claim if succeeds {
    every draft in result { draft.withdrawn.is_empty() }
  }

  var drafts = List<Draft>()
  for group in groups {
    found = value_obstacle(group.attributes)
      else number_obstacle(group.attributes, terms, allows_as4_path)
    if found is some(obstacle) { fail first_unsendable(group.blocks, obstacle) }

    drafts.append(announcements(group.attributes, group.blocks, terms))
  }

  drafts
}

fn first_unsendable(group: [Block], obstacle: Obstacle) -> Unsendable {
  Unsendable { block: group.first() else panic("a group has a block"), obstacle }
}

fn announcements(attributes: Shared, group: [Block], terms: Terms) -> List<Draft> {
  proved require group.size > 0
  claim succeeds == every block in group { fits_alone(block, attributes, terms) }
  claim if succeeds {
    every block: Block { mentions(result, block) == times_in(group, block) }
  }

  claim if succeeds {
    every draft in result {
      draft.attributes == attributes
        and draft.terms == terms
        and draft.withdrawn.is_empty()
        and every block in draft.announced { group.has(block) }
    }
  }

  empty = Draft.announcing(attributes, terms) else fail first_unsendable(group, :too_large)
  if group.first_where(block => block.wire_size() > empty.room) is some(block) {
    fail Unsendable { block, obstacle: :too_large }
  }

  var pool = Pool(group), drafts = List<Draft>()
  while not pool.is_empty() {
    decreases pool.size()
    invariant every block: Block {
      mentions(drafts, block) + pool.times(block) == times_in(group, block)
    }

    prove every block: Block {
      if pool.times(block) > 0 { group.has(block) and block.wire_size() <= empty.room }
    }

    var draft = copy empty
    draft.announce(pool.take_fitting(draft.room))
    drafts.push(draft)
  }

  drafts
}

fn withdrawals(withdrawn: [Block], terms: Terms) -> List<Draft> {
  claim every block: Block { mentions(result, block) == times_in(withdrawn, block) }
  claim every draft in result {
    draft.attributes is none
      and draft.terms == terms
      and every block in draft.withdrawn { withdrawn.has(block) }
  }

  var pool = Pool(withdrawn), drafts = List<Draft>()
  while not pool.is_empty() {
    decreases pool.size()
    invariant every block: Block {
      if pool.times(block) > 0 { withdrawn.has(block) }
    }

    invariant every block: Block {
      mentions(drafts, block) + pool.times(block) == times_in(withdrawn, block)
    }

    var draft = Draft(terms)
    draft.withdraw(pool.take_fitting(draft.room))
    drafts.push(draft)
  }

  drafts
}

// Returns the messages' bytes. It first replays them to the session, and panics unless they bring
// it to the planned table.
pub fn checked_bytes(drafts: [Draft], take session: Session, planned: Table) -> List<u8> {
  claim result == drafts.flat_map(encode.wire_form)
  claim table_after(old session, result) == planned

  stream = drafts.flat_map(draft => draft.bytes())
  reached = table_after(session, stream) catch e { panic("the output can't be read back: {e}") }
  if reached != planned { panic("the output doesn't lead to the planned table") }
  stream
}

fn table_after(take session: Session, stream: [u8]) -> Table {
  decode.play(edit session, stream)
  session.table
}
