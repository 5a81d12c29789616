fn via(next_hop: u32) -> Shared { Frozen.of(Attributes { path: [], next_hop }) }

test "an announcement replaces a route, and wins over a withdrawal in the same update" {
  [a, b, c, absent] = List.filled_by(4, i => Block.containing(u32(i), 32)) else panic("four")
  var table = Map.of_pairs([(a, via(1)), (b, via(1)), (c, via(1))])
  apply(edit table, Update {
    withdrawn: [a, b, absent],
    announcement: Announcement { attributes: via(2), blocks: [b] },
  })

  expect table == Map.of_pairs([(b, via(2)), (c, via(1))])
}
