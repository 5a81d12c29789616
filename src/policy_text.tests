import ./route_text { BadLine }

test "a policy begins by saying who the neighbor is" {
  expect parse("internal")?.neighbor == :internal
  expect parse("\n\texternal  4294967295 # Ours")?.neighbor == :external(0xffff_ffff)

  line = each(
    "accept",
    "internal 1",
    "external",
    "external 0",
    "external 00",
    "external 1 2",
    "external 4294967296",
    "external +1",
    "External 1",
  )
  expect parse("# A policy\n{line}\naccept") fails BadLine { number: 2, .. }
}

test "it says so only once" {
  expect parse("internal\n{each("internal", "external 1")}") fails BadLine { number: 2, .. }
}
