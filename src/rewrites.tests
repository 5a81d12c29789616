import ./samples { route_of }

const kept = "next-hop=10.0.0.1 origin=egp atomic-aggregate aggregator=1:10.0.0.9"
  + " communities=1:2 large-communities=1:2:3"

const everything = "{kept} path=(1),[2,3],4,(5),\{6,7} med=0 local-pref=100"
  + " extended-communities=0040000000000040,4000000000000000,bfffffffffffffff,c000000000000001"
  + " others=9:80:0a000001,35:c0:0000fbf4,200:e0:aa,201:80:"

test "an internal neighbor is told a route as it is" (route: Attributes) {
  expect rewritten(route, :internal, Actions {}) == route
}

test "an external neighbor is told all but the internal parts, after our number" {
  expected = "{kept} path=64500,4,\{6,7} extended-communities=0040000000000040,bfffffffffffffff"
    + " others=35:c0:0000fbf4,200:e0:aa"
  expect rewritten(route_of(everything), :external(64500), Actions {}) == route_of(expected)
}

test "our number goes before a path that's empty, or that already begins with it" {
  (before, after) = each(("", "7"), ("(7)", "7"), ("7", "7,7"))
  expect rewritten(route_of("{kept} path={before}"), :external(7), Actions {})
    == route_of("{kept} path={after}")
}

test "an action replaces a value, or gives the route one" {
  actions = Actions { next_hop: 0x0101_0101, med: 0, local_pref: 5 }
  before = route_of("next-hop=10.0.0.1 path=(1) {each("", "med=7 local-pref=100")}")
  expect rewritten(before, :internal, actions)
    == route_of("next-hop=1.1.1.1 path=(1) med=0 local-pref=5")
}

test "the actions come after the internal parts are dropped, and before our number" {
  actions = Actions { med: 10, prepended: [3, 2, 2] }
  expect rewritten(route_of("{kept} path=(1),4 med=7"), :external(9), actions)
    == route_of("{kept} path=9,3,2,2,4 med=10")
}

test "communities are removed before any are added" {
  removed_communities = CommunityList { patterns: Set.of([:first_half(1), :exactly(0x0002_0001)]) }
  actions = Actions { removed_communities, added_communities: [0x0002_0002, 0x0001_0001] }
  before = route_of("next-hop=10.0.0.1 path= communities=0:1,1:1,1:2,2:1,2:2")
  expect rewritten(before, :internal, actions)
    == route_of("next-hop=10.0.0.1 path= communities=0:1,1:1,2:2")
}
