// What differs between two tables.
import ./blocks { Block, times_in }
import ./routes { Announcement, Table }

// There's one group for each set of attributes, of any size. Everything is in order of address.
pub data Difference { withdrawn: List<Block>, groups: List<Announcement> }

pub spec fn times_announced(groups: [Announcement], block: Block) -> Int {
  groups.sum(group => times_in(group.blocks, block))
}

pub spec fn is_planned(group: Announcement, planned: Table) -> Bool {
  every block in group.blocks { planned.get(block) == group.attributes }
}

pub fn between(current: Table, planned: Table) -> Difference {
  claim every block: Block {
    times_in(result.withdrawn, block)
      == if current.has(block) and not planned.has(block) { 1 } else { 0 }
  }

  claim every block: Block {
    is_changed = planned.has(block) and current.get(block) != planned.get(block)
    times_announced(result.groups, block) == if is_changed { 1 } else { 0 }
  }

  claim every block: Block {
    (planned.has(block) and current.get(block) != planned.get(block))
      == any group in result.groups { group.blocks.has(block) }
  }

  claim every group in result.groups { is_planned(group, planned) and group.blocks.size > 0 }

  withdrawn = not_in(current, planned).filter(block => not planned.has(block))
  Difference { withdrawn, groups: grouped(not_in(planned, current), planned) }
}

// Returns the blocks whose routes the other table lacks, or has with other attributes.
fn not_in(table: Table, other: Table) -> List<Block> {
  claim every block: Block {
    times_in(result, block)
      == if table.has(block) and other.get(block) != table.get(block) { 1 } else { 0 }
  }

  var found = List<Block>()
  for block, attributes in table {
    invariant every each: Block {
      is_done = table.has(each) and not _rest.has(each)
      times_in(found, each) == if is_done and other.get(each) != table.get(each) { 1 } else { 0 }
    }

    if other.get(block) != attributes { found.push(block) }
  }

  found.sort()
  found
}

fn grouped(changed: [Block], planned: Table) -> List<Announcement> {
  proved require every block in changed { planned.has(block) }
  claim every block: Block { times_announced(result, block) == times_in(changed, block) }
  claim every group in result { is_planned(group, planned) and group.blocks.size > 0 }

  var groups = List<Announcement>(), positions = Map<routes.Shared, Size>()
  for at, block in changed {
    invariant every each: Block {
      times_announced(groups, each) == times_in(changed[..at], each)
    }

    invariant every attributes, position in positions {
      position < groups.size and groups[position].attributes == attributes
    }

    attributes = planned[block]
    if positions.get(attributes) is some(position) {
      groups[position].blocks.push(block)
    } else {
      positions[attributes] = groups.size
      groups.push(Announcement { attributes, blocks: [block] })
    }
  }

  groups
}
