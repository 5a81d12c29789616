// Tables of routes, and what an UPDATE does to one.
import ./attributes { Attributes }
import ./blocks { Block }

// The blocks of one announcement share one copy of its attributes.
pub type Shared = Frozen<Attributes>

pub type Table = Map<Block, Shared>

pub data Announcement { attributes: Shared, blocks: List<Block> }

pub data Update { withdrawn: List<Block> = [], announcement: Announcement? = none }

// Returns what a neighbor holds for a block after an update, given what it held before. If one
// update both withdraws and announces a block, the announcement counts (RFC 4271, 4.3).
pub spec fn after_update(held: Shared?, update: Update, block: Block) -> Shared? {
  if update.announcement is some(announcement) and announcement.blocks.has(block) {
    announcement.attributes
  } else if update.withdrawn.has(block) {
    none
  } else {
    held
  }
}

pub fn apply(edit table: Table, update: Update) {
  claim every block: Block {
    table.get(block) == after_update((old table).get(block), update, block)
  }

  for block in update.withdrawn { table.swap_remove(block) }
  if update.announcement is some(announcement) {
    for block in announcement.blocks { table[block] = announcement.attributes }
  }
}
