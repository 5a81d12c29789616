// Finds the first rule that matches a route, without trying every rule. Each is filed under the
// keys of one of its conditions, and is tried only for the routes that have one of those keys.
import random
import ./attributes { Attributes }
import ./block_lists { Layer, layer_of }
import ./blocks { Block, Length }
import ./conditions { CommunityPattern, Condition, Source, source_of }
import ./routes { Shared, Table }
import ./rules { Rule }

// ## Keys, by which a route finds the conditions that it meets

type Key = any_route | block(Layer) | community(CommunityPattern) | via(u32) | from(Source)

// What has to be looked at to find a route's keys of one kind.
type Part = nothing | outer_block(Length) | communities | first_halves | hops | source

fn Key.part(self) -> Part {
  match self {
    :any_route => :nothing
    :block(layer) => :outer_block(layer.within.length)
    :community(:exactly(_)) => :communities
    :community(:first_half(_)) => :first_halves
    :via(_) => :hops
    :from(_) => :source
  }
}

spec fn has_key(block: Block, route: Attributes, key: Key) -> Bool {
  match key {
    :any_route => true
    :block(layer) => layer == layer_of(block, layer.within.length)
    :community(:exactly(whole)) => route.communities.items.has(whole)
    :community(:first_half(half)) => any mark in route.communities.items { mark / 65536 == half }
    :via(number) => any hop in route.path { hop.networks().has(number) }
    :from(source) => source_of(route.path) == source
  }
}

fn keys_of(condition: Condition) -> List<Key> {
  claim every block: Block, route: Attributes {
    if condition.holds(block, route) {
      any key in result { has_key(block, route, key) }
    }
  }

  match condition {
    :block(list) => list.layers.map(layer => Key.block(layer))
    :community(list) => list.patterns.map(pattern => Key.community(pattern))
    :via(numbers) => numbers.map(number => Key.via(number))
    :from(sources) => sources.map(source => Key.from(source))
  }
}

fn Part.keys(self, block: Block, route: Attributes) -> List<Key> {
  claim every key: Key {
    if key.part() == self and has_key(block, route, key) { result.has(key) }
  }

  marks = route.communities.items
  match self {
    :nothing => [:any_route]
    :outer_block(length) => [:block(layer_of(block, length))]
    :communities => marks.map(mark => Key.community(:exactly(mark)))
    :first_halves => marks.map(mark => Key.community(:first_half(u16(mark >> 16))))
    :hops => route.path.flat_map(hop => hop.networks()).map(number => Key.via(number))
    :source => if source_of(route.path) is some(source) { [:from(source)] } else { [] }
  }
}

// ## The index

// These three affect only speed. The sample just has to tell a common condition from a rare one.
// One that a twentieth of the routes meet shows up in 99% of samples of this size, and judging a
// rule costs no more than trying it on that many routes.
const sample_size = 100

// A rule with too many keys is tried on every route instead. Filing a key takes memory, and about
// as long as five tries, so with this many routes for each key it's a clear gain.
const min_routes_per_key = 20

// This many keys cost next to nothing, so small plans, such as the tests', use the index too.
const keys_always_filed = 100

pub type RuleIndex {
  pub readonly rules: [Rule],

  // The positions of the rules that are filed under each key, in order.
  filed: Map<Key, List<Size>>,

  // The first rule that's filed under a key from each part of a route.
  earliest: Map<Part, Size>,
}
  claim every at, rule in @rules { can_be_found(@filed, at, rule) }
  claim is_in_order(@filed, @earliest, @rules.size)

// Each key's rules are in order, from its part's earliest up to `end`.
spec fn is_in_order(filed: Map<Key, List<Size>>, earliest: Map<Part, Size>, end: Int) -> Bool {
  (every _, first in earliest { first < end }) and every key, positions in filed {
    positions.is_sorted()
      and earliest.get(key.part()) is some(first)
      and every at in positions { first <= at < end }
  }
}

spec fn is_filed(filed: Map<Key, List<Size>>, key: Key, at: Size) -> Bool {
  filed.get(key) is some(positions) and positions.has(at)
}

// Any route that the rule matches has a key that it's filed under.
spec fn can_be_found(filed: Map<Key, List<Size>>, at: Size, rule: Rule) -> Bool {
  every block: Block, route: Attributes {
    if rule.matches(block, route) {
      any key: Key { has_key(block, route, key) and is_filed(filed, key, at) }
    }
  }
}

// The plan only affects how fast the index is.
pub fn RuleIndex.new(rules: [Rule], plan: Table) -> RuleIndex {
  claim identical(result.rules, rules)

  sample = sample_of(plan)
  max_keys = max(plan.size / min_routes_per_key, keys_always_filed)
  var filed = Map<Key, List<Size>>(), earliest = Map<Part, Size>()
  for at, rule in rules {
    invariant every done in 0..at { can_be_found(filed, done, rules[done]) }
    invariant is_in_order(filed, earliest, at)

    keys = keys_for(rule, sample, max_keys)
    spec before = filed
    for count, key in keys {
      invariant every each: Key, done: Size {
        if is_filed(before, each, done) { is_filed(filed, each, done) }
      }

      invariant every each in keys[..count] { is_filed(filed, each, at) }
      invariant is_in_order(filed, earliest, at + 1)

      filed.get_or_insert(key, []).push(at)
      if not earliest.has(key.part()) { earliest[key.part()] = at }
    }
  }

  RuleIndex { rules, filed, earliest }
}

// It's drawn at random, since routes at even steps may all be alike.
fn sample_of(plan: Table) -> List<(Block, Shared)> {
  if plan.is_empty() { return [] }
  var rng = random.new(0)
  List.filled_by(sample_size, _ => {
    at = rng.below(plan.size)
    (plan.key_at(at), plan.value_at(at))
  })
}

// Any of a rule's conditions would do, but the one that fewest routes meet saves the most tries.
fn keys_for(rule: Rule, sample: [(Block, Shared)], max_keys: Int) -> List<Key> {
  claim every block: Block, route: Attributes {
    if rule.matches(block, route) {
      any key in result { has_key(block, route, key) }
    }
  }

  rarest = rule.conditions.min_by(condition => {
    sample.count(((block, route)) => condition.holds(block, route.value))
  }) else return [:any_route]

  keys = keys_of(rarest)
  if keys.size <= max_keys { keys } else { [:any_route] }
}

pub fn RuleIndex.first_match(self, block: Block, route: Attributes) -> Size? {
  claim if result is some(at) { at < @rules.size and @rules[at].matches(block, route) }
  claim every earlier in 0..(result else @rules.size) { not @rules[earlier].matches(block, route) }

  var first = @rules.size
  for part, earliest in @earliest {
    invariant first == @rules.size or (first < @rules.size and @rules[first].matches(block, route))
    invariant every key: Key {
      if @earliest.has(key.part()) and not _rest.has(key.part()) and has_key(block, route, key) {
        @none_before(first, key, block, route)
      }
    }

    if earliest >= first { continue }
    keys = part.keys(block, route)
    spec before = first
    for count, key in keys {
      invariant first <= before
      invariant first == @rules.size
        or (first < @rules.size and @rules[first].matches(block, route))
      invariant every done in keys[..count] { @none_before(first, done, block, route) }

      positions = @filed.get(key) else continue
      stop = positions.first_where(at => at >= first or @rules[at].matches(block, route))
      if stop is some(at) { first = min(first, at) }
    }
  }

  if first < @rules.size { first } else { none }
}

spec fn RuleIndex.none_before(self, end: Int, key: Key, block: Block, route: Attributes) -> Bool {
  every at in 0..min(end, @rules.size) {
    if is_filed(@filed, key, at) { not @rules[at].matches(block, route) }
  }
}
