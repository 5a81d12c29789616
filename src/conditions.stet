// What a policy's rule can ask of a route. Each condition holds if any item in its list does.
import ./block_lists { BlockList }
import ./blocks { Block }

pub type Condition = | block(BlockList)

pub fn Condition.holds(self, block: Block) -> Bool {
  match self {
    :block(list) => list.has(block)
  }
}
