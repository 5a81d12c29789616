import ./attribute_text

fn route_of(words: Str) -> Attributes { attribute_text.parse(words.words().list()) }

const kept = "next-hop=10.0.0.1 origin=egp atomic-aggregate aggregator=1:10.0.0.9"
  + " communities=1:2 large-communities=1:2:3"

const everything = "{kept} path=(1),[2,3],4,(5),\{6,7} med=0 local-pref=100"
  + " extended-communities=0040000000000040,4000000000000000,bfffffffffffffff,c000000000000001"
  + " others=9:80:0a000001,35:c0:0000fbf4,200:e0:aa,201:80:"

test "an internal neighbor is told a route as it is" (route: Attributes) {
  expect rewritten(route, :internal) == route
}

test "an external neighbor is told all but the internal parts, after our number" {
  expected = "{kept} path=64500,4,\{6,7} extended-communities=0040000000000040,bfffffffffffffff"
    + " others=35:c0:0000fbf4,200:e0:aa"
  expect rewritten(route_of(everything), :external(64500)) == route_of(expected)
}

test "our number goes before a path that's empty, or that already begins with it" {
  (before, after) = each(("", "7"), ("(7)", "7"), ("7", "7,7"))
  expect rewritten(route_of("{kept} path={before}"), :external(7))
    == route_of("{kept} path={after}")
}
