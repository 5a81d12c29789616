// Works out the messages that move a neighbor from one table to another.
import ./as4
import ./blocks { Block }
import ./decode
import ./encode { Draft }
import ./pools { Pool }
import ./routes { Shared, Table }
import ./sessions { Session, Terms }

pub table Obstacle | message: Str {
  too_large        | "its attributes leave no room for it in a message"
  wide_number      | "it has a four-byte network number, which the two sides didn't both offer; see --as4-path"
  confederation    | "AS4_PATH can't carry its confederation hops"
}

// A planned route that this session can't announce.
pub data Unsendable { block: Block, obstacle: Obstacle }

Unsendable is Shown {
  fn text(self) -> Text { "can't announce {@block}: {@obstacle.message}" }
}

pub fn messages(
  current: Table,
  planned: Table,
  terms: Terms,
  allows_as4_path: Bool,
) -> List<Draft> {
  changed = planned.keys().filter(block => current.get(block) != planned.get(block)).sorted()
  var drafts = List<Draft>()
  for attributes, group in changed.group_by(block => planned[block]) {
    if number_obstacle(attributes, terms, allows_as4_path) is some(obstacle) {
      fail Unsendable { block: group[0], obstacle }
    }

    drafts.append(announcements(attributes, group, terms))
  }

  add_withdrawals(
    edit drafts,
    current.keys().filter(block => not planned.has(block)).sorted(),
    terms,
  )
  drafts
}

fn number_obstacle(attributes: Shared, terms: Terms, allows_as4_path: Bool) -> Obstacle? {
  if terms.width == :four or not as4.is_needed(attributes.value) { return none }
  if not allows_as4_path { return :wide_number }
  if as4.can_carry(attributes.path) { none } else { :confederation }
}

fn announcements(attributes: Shared, group: [Block], terms: Terms) -> List<Draft> {
  empty = Draft.announcing(attributes, terms)
    else fail Unsendable { block: group[0], obstacle: :too_large }
  if group.first_where(block => block.wire_size() > empty.room) is some(block) {
    fail Unsendable { block, obstacle: :too_large }
  }

  var pool = Pool(group), drafts = List<Draft>()
  while not pool.is_empty() {
    var draft = copy empty
    draft.announce(pool.take_fitting(draft.room))
    drafts.push(draft)
  }

  drafts
}

// Withdrawals use the room that announcements have left, before they get messages of their own.
// They go as late as they can, so that a block's replacement usually arrives first.
fn add_withdrawals(edit drafts: List<Draft>, withdrawn: [Block], terms: Terms) {
  var pool = Pool(withdrawn)
  for at in reverse 0..drafts.size { drafts[at].withdraw(pool.take_fitting(drafts[at].room)) }
  while not pool.is_empty() {
    var draft = Draft(terms)
    draft.withdraw(pool.take_fitting(draft.room))
    drafts.push(draft)
  }
}

// Returns the messages' bytes. The encoder isn't proved, so this first replays them to the session,
// and panics unless they bring it to the planned table.
pub fn checked_bytes(drafts: [Draft], take session: Session, planned: Table) -> List<u8> {
  stream = drafts.flat_map(draft => draft.bytes())
  decode.play(edit session, stream) catch e { panic("the output can't be read back: {e}") }
  if session.table != planned { panic("the output doesn't lead to the planned table") }
  stream
}
