import ./policy_text
import ./samples { route_of }

// Says whether the condition holds for a route with these attributes.
fn holds(condition: Str, words: Str) -> Bool {
  policy = policy_text.parse("internal\naccept {condition}") else panic("it has a first line")
  route = route_of("next-hop=10.0.0.1 {words}")
  policy.rules[0].conditions[0].holds(Block.containing(0, 0), route)
}

test "community looks for a whole community, or for a first half" {
  for (communities, expected) in [
    ("1:2", true),
    ("0:0,1:2,9:9", true),
    ("7:0", true),
    ("7:65535", true),
    ("1:3,2:1,2:2", false),
    ("0:7,6:65535,8:0", false),
  ] {
    expect holds("community=1:2,7:*", "path= communities={communities}") == expected
  }

  expect not holds("community=0:*,1:*", "path= large-communities=1:1:1")
}

test "via looks in every kind of hop, and nowhere else" {
  path = each("7", "(7)", "\{6,7}", "[7,8]", "1,7,2")
  expect holds("via=9,7", "path={path}")
  expect not holds("via=9,65543", "path={path} aggregator=9:10.0.0.1")
}

test "from looks at the last hop, and local is a path that never left the confederation" {
  (path, is_seven, is_local) = each(
    ("7", true, false),
    ("(1),\{2},7", true, false),
    ("7,8", false, false),
    ("\{7}", false, false),
    ("7,\{8}", false, false),
    ("7,(8)", false, false),
    ("", false, true),
    ("(7)", false, true),
    ("(1),[7]", false, true),
  )
  expect holds("from=7", "path={path}") == is_seven
  expect holds("from=local", "path={path}") == is_local
  expect holds("from=9,local,7", "path={path}") == (is_seven or is_local)
}
