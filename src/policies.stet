// Export policies, which turn a plan into the table that one neighbor should hold.
import ./attributes { Attributes }
import ./blocks { Block }
import ./conditions { Condition }
import ./rewrites { Actions, Neighbor }
import ./routes { Shared, Table }

pub type Policy { pub readonly neighbor: Neighbor, pub readonly rules: List<Rule> = [] }
  claim every rule in @rules { rule.suits(@neighbor) }

pub data Rule { line: Int, conditions: List<Condition>, verdict: Verdict }

pub type Verdict = reject | accept(Actions)

fn Rule.suits(self, neighbor: Neighbor) -> Bool {
  if @verdict is :accept(actions) { actions.suit(neighbor) } else { true }
}

pub fn Policy.new(neighbor: Neighbor) -> Policy { Policy { neighbor } }

// Returns false if the rule has an action for the other kind of neighbor.
pub fn Policy.add(edit self, take rule: Rule) -> Bool {
  if not rule.suits(@neighbor) { return false }
  @rules.push(rule)
  true
}

// What settles a route. A rule is given by its position in the policy.
pub type Decision = withheld | unmatched | rule(Size)

// The table that the neighbor should hold, and how many of the plan's routes met each decision.
pub data Export { table: Table, counts: Map<Decision, Int> }

pub fn Export.count(self, decision: Decision) -> Int { @counts.get(decision) else 0 }

// RFC 1997.
const no_export: u32 = 0xffff_ff01
const no_advertise: u32 = 0xffff_ff02
const no_export_subconfed: u32 = 0xffff_ff03

fn is_withheld(route: Attributes, neighbor: Neighbor) -> Bool {
  marks = route.communities.items
  marks.has(no_advertise)
    or (neighbor is :external(_) and (marks.has(no_export) or marks.has(no_export_subconfed)))
}

fn Policy.decide(self, block: Block, route: Attributes) -> Decision {
  if is_withheld(route, @neighbor) { return :withheld }
  first = @rules.find_where(rule => rule.conditions.all(condition => condition.holds(block, route)))
  if first is some(at) { :rule(at) } else { :unmatched }
}

pub fn export(policy: Policy, plan: Table) -> Export {
  var table = Table(), counts = Map<Decision, Int>()

  // Each rule rewrites a set of attributes once, so that its blocks still share one copy.
  var rewritten = Map<(Size, Shared), Shared>()
  for block, route in plan {
    decision = policy.decide(block, route.value)
    counts.increment(decision)
    if decision is :rule(at) and policy.rules[at].verdict is :accept(actions) {
      table[block] = rewritten.get_or_insert_by((at, route), () => {
        Frozen.of(rewrites.rewritten(route.value, policy.neighbor, actions))
      })
    }
  }

  Export { table, counts }
}
