// Leaves some blocks as the neighbor holds them.
import ./block_lists { BlockList }
import ./blocks { Block }
import ./routes { Table }

// Returns the wanted table, except that it has just what's held for each block in the list. A
// withheld block is never kept, since a policy mustn't leave such a route with the neighbor.
pub fn goal(take wanted: Table, held: Table, list: BlockList, withheld: [Block]) -> Table {
  claim every block: Block {
    result.get(block)
      == if withheld.has(block) {
        none
      } else if list.has(block) {
        held.get(block)
      } else {
        (old wanted).get(block)
      }
  }

  wanted.retain((block, _) => not list.has(block))
  for block, route in held {
    if list.has(block) { wanted[block] = route }
  }

  for block in withheld { wanted.swap_remove(block) }
  wanted
}

// A neighbor that has reached the goal has the same goal again, so a second run changes nothing.
pub proof fn goal_is_settled(wanted: Table, held: Table, list: BlockList, withheld: [Block]) {
  claim goal(wanted, goal(wanted, held, list, withheld), list, withheld)
    == goal(wanted, held, list, withheld)
}
