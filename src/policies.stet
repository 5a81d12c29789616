// Export policies, which turn a plan into the table that one neighbor should hold.
import ./attributes { Attributes }
import ./blocks { Block }
import ./neighbors { Neighbor }
import ./rewrites { may_leave }
import ./routes { Shared, Table }
import ./rule_index { RuleIndex }
import ./rules { Rule }

pub type Policy { pub readonly neighbor: Neighbor, pub readonly rules: List<Rule> = [] }
  claim every rule in @rules { rule.suits(@neighbor) }

pub fn Policy.new(neighbor: Neighbor) -> Policy { Policy { neighbor } }

// Returns false if the rule has an action for the other kind of neighbor.
pub fn Policy.add(edit self, take rule: Rule) -> Bool {
  if not rule.suits(@neighbor) { return false }
  @rules.push(rule)
  true
}

// What settles a route. A rule is given by its position in the policy.
pub type Decision = withheld | unmatched | rule(Size)

// The table that the neighbor should hold, the blocks that it must not hold, and how many of the
// plan's routes met each decision.
pub data Export {
  table: Table = Table(),
  withheld: List<Block> = [],
  counts: Map<Decision, Int> = Map(),
}

pub fn Export.count(self, decision: Decision) -> Int { @counts.get(decision) else 0 }

fn Export.record(edit self, block: Block, decision: Decision) {
  @counts.increment(decision)
  if decision is :withheld { @withheld.push(block) }
}

// RFC 1997.
const no_export: u32 = 0xffff_ff01
const no_advertise: u32 = 0xffff_ff02
const no_export_subconfed: u32 = 0xffff_ff03

fn is_withheld(route: Attributes, neighbor: Neighbor) -> Bool {
  marks = route.communities.items
  marks.has(no_advertise)
    or (neighbor is :external(_) and (marks.has(no_export) or marks.has(no_export_subconfed)))
}

pub spec fn must_withhold(route: Attributes, neighbor: Neighbor) -> Bool {
  any community in route.communities.items {
    community / 65536 == 65535 and match neighbor {
      :internal => community % 65536 == 65282
      :external(_) => 65281 <= community % 65536 <= 65283
    }
  }
}

// What it means to decide a route. `decide_by` is the code that does it.
spec fn Policy.decide(self, block: Block, route: Attributes) -> Decision {
  claim (result is :withheld) == must_withhold(route, @neighbor)
  claim match result {
    :withheld => true
    :unmatched => every rule in @rules { not rule.matches(block, route) }
    :rule(at) => at < @rules.size
      and @rules[at].matches(block, route)
      and every earlier in 0..at { not @rules[earlier].matches(block, route) }
  }

  if is_withheld(route, @neighbor) { return :withheld }
  first = @rules.find_where(rule => rule.matches(block, route))
  if first is some(at) { :rule(at) } else { :unmatched }
}

// This and `OutcomeCache.outcome` run for every route, and are measurably quicker inline.
inline fn Policy.decide_by(self, index: RuleIndex, block: Block, route: Attributes) -> Decision {
  proved require identical(index.rules, @rules)
  claim result == @decide(block, route)

  if is_withheld(route, @neighbor) { return :withheld }
  if index.first_match(block, route) is some(at) { :rule(at) } else { :unmatched }
}

// Returns what a rule makes of a route that it has decided, or none if it rejects it.
fn Policy.outcome(self, at: Size, route: Shared) -> Shared? {
  proved require at < @rules.size
  claim (result is none) == (@rules[at].verdict is :reject)
  claim if result is some(sent) and @rules[at].verdict is :accept(actions) {
    sent.value == rewrites.rewritten(route.value, @neighbor, actions)
  }

  :accept(actions) = @rules[at].verdict else return none
  Frozen.of(rewrites.rewritten(route.value, @neighbor, actions))
}

// Each rule rewrites a set of attributes once, so that its blocks still share one copy.
type OutcomeCache { saved: Map<(Size, Shared), Shared?> = Map() }

spec fn OutcomeCache.is_right(self, policy: Policy) -> Bool {
  every key, saved in @saved {
    key.0 < policy.rules.size and saved == policy.outcome(key.0, key.1)
  }
}

inline fn OutcomeCache.outcome(edit self, policy: Policy, at: Size, route: Shared) -> Shared? {
  proved require at < policy.rules.size

  @saved.get_or_insert_by((at, route), () => policy.outcome(at, route))
}

// What the neighbor should hold for a block.
spec fn told(policy: Policy, plan: Table, block: Block) -> Shared? {
  route = plan.get(block) else return none
  :rule(at) = policy.decide(block, route.value) else return none
  policy.outcome(at, route)
}

// Whatever the rules say, the block is in the plan and isn't withheld, and the route is fit to be
// seen by an external neighbor.
pub spec fn is_safe(block: Block, sent: Shared, policy: Policy, plan: Table) -> Bool {
  plan.get(block) is some(route)
    and not must_withhold(route.value, policy.neighbor)
    and if policy.neighbor is :external(ours) { may_leave(sent.value, ours) } else { true }
}

pub spec fn withholds(policy: Policy, plan: Table, block: Block) -> Bool {
  plan.get(block) is some(route) and must_withhold(route.value, policy.neighbor)
}

spec fn times_decided(
  policy: Policy,
  routes: [MapEntry<Block, Shared>],
  decision: Decision,
) -> Int {
  routes.count(route => policy.decide(route.key, route.value.value) == decision)
}

pub fn export(policy: Policy, plan: Table) -> Export {
  claim every block: Block { result.table.get(block) == told(policy, plan, block) }
  claim every block, sent in result.table { is_safe(block, sent, policy, plan) }
  claim every block: Block { result.withheld.has(block) == withholds(policy, plan, block) }
  claim every decision: Decision {
    result.count(decision) == times_decided(policy, plan.entry_list(), decision)
  }

  index = RuleIndex(policy.rules, plan)
  var cache = OutcomeCache {}, exported = Export {}
  for block, route in plan {
    invariant cache.is_right(policy)
    invariant every each: Block {
      exported.table.get(each) == if _rest.has(each) { none } else { told(policy, plan, each) }
    }

    invariant every each: Block {
      exported.withheld.has(each) == (not _rest.has(each) and withholds(policy, plan, each))
    }

    invariant every counted: Decision {
      exported.count(counted) + times_decided(policy, _rest.entry_list(), counted)
        == times_decided(policy, plan.entry_list(), counted)
    }

    decision = policy.decide_by(index, block, route.value)
    exported.record(block, decision)
    if decision is :rule(at) and cache.outcome(policy, at, route) is some(sent) {
      exported.table[block] = sent
    }
  }

  exported
}
