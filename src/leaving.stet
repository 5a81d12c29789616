// Leaves some blocks as the neighbor holds them.
import ./block_lists { BlockList }
import ./routes { Table }

// Returns the wanted table, except that it has just what's held for each block in the list.
pub fn goal(take wanted: Table, held: Table, list: BlockList) -> Table {
  wanted.retain((block, _) => not list.has(block))
  for block, route in held {
    if list.has(block) { wanted[block] = route }
  }

  wanted
}
