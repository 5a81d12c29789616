// Export policies, which turn a plan into the table that one neighbor should hold.
import ./attributes { Attributes }
import ./routes { Table }

pub data Policy { rules: List<Rule> = [] }

pub data Rule { line: Int, verdict: Verdict }

pub type Verdict = reject | accept

// What settles a route. A rule is given by its position in the policy.
pub type Decision = withheld | unmatched | rule(Size)

// The table that the neighbor should hold, and how many of the plan's routes met each decision.
pub data Export { table: Table, counts: Map<Decision, Int> }

pub fn Export.count(self, decision: Decision) -> Int { @counts.get(decision) else 0 }

// RFC 1997.
const no_advertise: u32 = 0xffff_ff02

fn is_withheld(route: Attributes) -> Bool { route.communities.items.has(no_advertise) }

fn Policy.decide(self, route: Attributes) -> Decision {
  if is_withheld(route) { return :withheld }
  if @rules.is_empty() { :unmatched } else { :rule(0) }
}

pub fn export(policy: Policy, plan: Table) -> Export {
  var table = Table(), counts = Map<Decision, Int>()
  for block, route in plan {
    decision = policy.decide(route.value)
    counts.increment(decision)
    if decision is :rule(at) and policy.rules[at].verdict is :accept { table[block] = route }
  }

  Export { table, counts }
}
