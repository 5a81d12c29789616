// A route's values, width and size refuse the run just if it would be sent with them.
import server/scenarios { read_file, run_command, write_file }
import ../obstacles { Obstacle }
import ./tool { expect_sent, no_routes_held, refused, run_diff, three_routes, with_tool }

test "a new or changed route that a router would reject is refused" with scenarios {
  bad_route = "192.0.2.0/24 next-hop=0.0.0.0 path=64500 origin=igp"
  good = "next-hop=10.0.0.1 path=64500"
  (session, plan, block, attribute): (Text, Text, Str, Str) = each(
    (no_routes_held, "192.0.2.0/24 next-hop=0.0.0.0 path=1", "192.0.2.0/24", "next-hop"),
    ("{no_routes_held}announce {bad_route}", "{bad_route} med=5", "192.0.2.0/24", "next-hop"),
    (
      three_routes,
      "192.0.2.0/24 {good}\n198.51.100.0/24 {good},\{0,64501}\n203.0.113.0/24 {good}",
      "198.51.100.0/24",
      "path",
    ),
    (no_routes_held, "192.0.2.0/24 {good} aggregator=0:10.0.0.1", "192.0.2.0/24", "aggregator"),
    (no_routes_held, "192.0.2.0/24 {good} others=9:c0:aa", "192.0.2.0/24", "others"),
    // Of two blocks with the same attributes, only the new one is at fault.
    (
      "{no_routes_held}announce {bad_route}",
      "203.0.113.0/24 {bad_route}",
      "203.0.113.0/24",
      "next-hop",
    ),
  )
  with_tool(() => {
    write_file("session", session)
    write_file("out", "old")
    for options in ["", "-o out", "-o -", "--as4-path", "--allow-empty-plan"] {
      result = run_command("diff session --plan - {options}", input: plan)
      expect result.exit_code == 1 and result.stdout == ""
      expect result.stderr.contains(block) and result.stderr.contains("`{attribute}`")
    }

    expect read_file("out") == "old"
  })
}

test "a route that a router would reject may be held, printed, kept and withdrawn" with scenarios {
  bad = "next-hop=0.0.0.0 path=0 origin=igp"
  added = "203.0.113.0/24 next-hop=10.0.0.1 path=64500 origin=igp"
  listing = """
    # message 1, 47 bytes
    announce {added}
    # message 2, 27 bytes
    withdraw 198.51.100.0/24

    """
  with_tool(() => {
    write_file("session", "{no_routes_held}announce 192.0.2.0/24 198.51.100.0/24 {bad}")
    expect run_command("table session").stdout
      .ends_with("192.0.2.0/24 {bad}\n198.51.100.0/24 {bad}\n")
    listed = run_command("diff session --plan -", input: "192.0.2.0/24 {bad}\n{added}")
    expect_sent(listed, listing)
  })
}

test "odd values that aren't ruled out are announced" with scenarios {
  first = "0.0.0.0/0 next-hop=223.255.255.255 path= origin=igp communities=0:0"
  second = "192.0.2.0/24 next-hop=240.0.0.1 path=64500 origin=igp"
    + " others=9:80:0a000001,10:80:0a0000020a000003,35:e0:0000fbf4,200:c0:aa"
  listing = """
    # message 1, 45 bytes
    announce {first}
    # message 2, 76 bytes
    announce {second}

    """
  with_tool(() => {
    write_file("session", no_routes_held)
    expect_sent(run_command("diff session --plan -", input: "{first}\n{second}"), listing)
  })
}

test "a value that an action sets is judged just if it would be sent" with scenarios {
  (action, obstacle) = each(
    ("next-hop=127.0.0.1", Obstacle.bad_next_hop),
    ("prepend=0", Obstacle.bad_path),
    ("prepend=65536", Obstacle.wide_number),
  )
  (session, plan) = ("open\nopen", "192.0.2.0/24 next-hop=10.0.0.1 path=")
  with_tool(() => {
    expect run_diff(session, plan, "external 1\naccept then {action}")
      == refused("can't announce 192.0.2.0/24: {obstacle.message}")
    expect run_diff(session, plan, "external 1\naccept\naccept then {action}").exit_code == 0
  })
}

test "--as4-path sends a four-byte number on a session that stays two-byte" with scenarios {
  route = "192.0.2.0/24 next-hop=10.0.0.1 path=64500,4200000001"
  with_tool(() => {
    write_file("session", "open four-byte-as\nopen\n")
    listed = run_command("diff session --plan - --as4-path", input: route)
    expect_sent(listed, "# message 1, 60 bytes\nannounce {route} origin=igp\n", "two-byte")
  })
}

test "our own number is held to the session's width" with scenarios {
  (session, plan) = ("open four-byte-as\nopen\n", "192.0.2.0/24 next-hop=10.0.0.1 path=\n")
  policy = "external 4200000001\naccept\n"
  with_tool(() => {
    expect run_diff(session, plan, policy)
      == refused("can't announce 192.0.2.0/24: {Obstacle.wide_number.message}")
    expect run_diff(session, plan, policy, "--as4-path").stdout
      .ends_with("announce 192.0.2.0/24 next-hop=10.0.0.1 path=4200000001 origin=igp\n")
  })
}

test "a route's size is judged as it would be sent" with scenarios {
  // The first fills a message to its last byte, and the second is too large for one.
  full = "10.0.0.0/16 next-hop=1.1.1.1 path= others=99:c0:{"00".repeat(4052)}"
  over = "10.0.0.0/16 next-hop=1.1.1.1 path= others=99:80:{"00".repeat(4053)}"
  too_large = refused("can't announce 10.0.0.0/16: {Obstacle.too_large.message}")
  with_tool(() => {
    expect run_diff(no_routes_held, full, "internal\naccept").exit_code == 0
    expect run_diff(no_routes_held, full, "external 1\naccept") == too_large
    expect run_diff(no_routes_held, over, "internal\naccept") == too_large
    expect run_diff(no_routes_held, over, "external 1\naccept").exit_code == 0
  })
}

test "values and widths that aren't sent aren't judged" with scenarios {
  session = """
    open four-byte-as
    open
    """
  plan = """
    192.0.2.0/24 next-hop=0.0.0.0 path=(4200000001),64501 atomic-aggregate aggregator=64501:10.0.0.9 extended-communities=0002fbf400000001,4004fbf400000001 others=9:80:aa,200:c0:bb
    198.51.100.0/24 next-hop=127.0.0.1 path=4200000002
    """
  policy = """
    external 64500
    reject from=4200000002
    accept then next-hop=192.0.2.1
    """
  listing = """
    # message 1, 74 bytes
    announce 192.0.2.0/24 next-hop=192.0.2.1 path=64500,64501 origin=igp atomic-aggregate aggregator=64501:10.0.0.9 extended-communities=0002fbf400000001 others=200:c0:bb

    """
  with_tool(() => { expect_sent(run_diff(session, plan, policy), listing) })
}

test "a left block's planned values, width and size aren't judged, but damage is" with scenarios {
  session = "open four-byte-as\nopen\nannounce 192.0.2.0/24 next-hop=10.0.0.1 path=64500\n"
  plan = """
    192.0.2.0/24 next-hop=10.0.0.1 path=64500,4200000001
    198.51.100.0/24 next-hop=10.0.0.1 path=64500
    203.0.113.0/24 next-hop=0.0.0.0 path=64500

    """
  listing = """
    # message 1, 45 bytes
    announce 198.51.100.0/24 next-hop=10.0.0.1 path=64500 origin=igp

    """
  leave = "--leave=192.0.2.0/24,203.0.113.0/24"
  counts = "1 announced, 0 withdrawn, 1 unchanged"
  too_large = "10.0.0.0/8 next-hop=1.1.1.1 path= others=99:c0:{"00".repeat(4096)}"
  with_tool(() => {
    expect_sent(run_diff(session, plan, options: leave), listing, counts)
    listed = run_diff(session, plan + too_large, options: "{leave},10.0.0.0/8")
    expect_sent(listed, listing, counts)
    expect run_diff(session, plan + too_large, options: leave)
      == refused("can't announce 10.0.0.0/8: {Obstacle.too_large.message}")
    expect run_diff(session, plan + "10.0.0.0/8 path=1", options: "{leave},10.0.0.0/8")
      == refused("plan: line 4: `next-hop` is missing")
  })
}
