// One rule of a policy: which routes it matches, and what becomes of them.
import ./attributes { Attributes }
import ./blocks { Block }
import ./conditions { Condition }
import ./neighbors { Neighbor }
import ./rewrites { Actions }

pub data Rule { line: Int, conditions: List<Condition>, verdict: Verdict }

pub type Verdict = reject | accept(Actions)

// Returns false if the rule has an action for the other kind of neighbor.
pub fn Rule.suits(self, neighbor: Neighbor) -> Bool {
  if @verdict is :accept(actions) { actions.suit(neighbor) } else { true }
}

pub fn Rule.matches(self, block: Block, route: Attributes) -> Bool {
  claim result == every condition in @conditions { condition.holds(block, route) }

  @conditions.all(condition => condition.holds(block, route))
}
