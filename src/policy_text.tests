import ./syntax { BadLine }

test "a policy begins by saying who the neighbor is" {
  expect parse("internal")?.neighbor == :internal
  expect parse("\n\texternal  4294967295 # Ours")?.neighbor == :external(0xffff_ffff)

  line = each(
    "accept",
    "internal 1",
    "external",
    "external 0",
    "external 00",
    "external 1 2",
    "external 4294967296",
    "external +1",
    "External 1",
  )
  expect parse("# A policy\n{line}\naccept") fails BadLine { number: 2, .. }
}

test "it says so only once" {
  expect parse("internal\n{each("internal", "external 1")}") fails BadLine { number: 2, .. }
}

// Expects a mistake in this rule, though an earlier one would decide every route.
fn expect_mistake(rule: Str, reason: Str) {
  expect parse("internal\nreject\n{rule}") fails BadLine { number: 3, reason }
}

test "a condition has to be known, and can be named only once in a rule" {
  expect_mistake("accept blocks=10.0.0.0/8", "`blocks` isn't a condition")
  expect_mistake(
    "accept block=10.0.0.0/8, 11.0.0.0/8",
    "`block` takes a list of items like {ConditionName.block.example}",
  )
  expect_mistake("reject block=10.0.0.0/8 block=10.0.0.0/8", "`block` is given twice")
}

test "a block has no stray bits, and a range's lengths rise to at most 32" {
  for list in ["0.0.0.0/0:0-0", "0.0.0.0/0:0-32", "1.1.1.1/32:32-32", "8.0.0.0/8,8.0.0.0/8:8-9"] {
    expect parse("internal\naccept block={list}") is not none
  }

  rest = each(
    "",
    "=",
    "=,",
    "=10.0.0.0/8,",
    "=10.0.0.1/8",
    "=10.0.0.1/8:32-32",
    "=10.0.0.0/8:",
    "=10.0.0.0/8:16",
    "=10.0.0.0/8:16-",
    "=10.0.0.0/8:7-24",
    "=10.0.0.0/8:17-16",
    "=10.0.0.0/8:16-33",
    "=10.0.0.0/8:16-24-32",
  )
  expect_mistake(
    "accept block{rest}",
    "`block` takes a list of items like {ConditionName.block.example}",
  )
}

test "the other conditions take only their own kinds of item" {
  (name, items): (ConditionName, List<Str>) = each(
    (ConditionName.community, ["", "1", "*", "*:1", "*:*", "1:2:*", "65536:*", "1:65536", "1:1,"]),
    (ConditionName.via, ["", "local", "(1)", "\{1}", "4294967296", "1,,2"]),
    (ConditionName.from, ["", "Local", "(1)", "-1", ",local"]),
  )
  for item in items {
    expect_mistake(
      "reject {name.name}={item}",
      "`{name.name}` takes a list of items like {name.example}",
    )
  }
}

test "actions come once each, after the `then` of a rule that accepts" {
  expect_mistake("accept then", "expected an action after `then`")
  expect_mistake("reject then", "a rule that rejects can't have `then`")
  expect_mistake("reject via=1 then med=1", "a rule that rejects can't have `then`")
  expect_mistake("then med=1", "expected `accept` or `reject`")
  expect_mistake("accept med=1", "`med` isn't a condition")
  expect_mistake("accept then via=1", "`via` isn't an action")
  expect_mistake("accept then med=1 then local-pref=1", "`then` isn't an action")
  expect_mistake("accept then med=1 local-pref=1 med=1", "`med` is given twice")
}

test "an action takes only its own kind of value" {
  (action, wrong): (ActionName, Str) = each(
    (ActionName.next_hop, "10.0.0.0/8"),
    (ActionName.med, "1,2"),
    (ActionName.local_pref, "4294967296"),
    (ActionName.prepend, "1,(2)"),
    (ActionName.remove_communities, "*"),
    (ActionName.add_communities, "1:*"),
  )
  for rest in ["", "=", "={wrong}"] {
    expect_mistake(
      "accept then {action.word}{rest}",
      "`{action.word}` should be like {action.word}={action.example}",
    )
  }
}

test "an action for the other kind of neighbor is a mistake" {
  reason = "`local-pref` is only for `internal`, and `prepend` for `external`"
  expect_mistake("accept then prepend=1", reason)
  expect parse("external 1\naccept then local-pref=0") fails BadLine { number: 2, reason }
}
