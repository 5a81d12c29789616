// A block that --leave lists stays as the neighbor holds it.
import server/scenarios
import ./tool { expect_sent, filtered_session, no_routes_held, run_diff, with_tool }

test "a left route stays though the plan omits it" with scenarios {
  plan = "192.0.2.0/24 next-hop=10.0.0.1 path=64500 med=5\n"
  listing = """
    # message 1, 54 bytes
    announce 192.0.2.0/24 next-hop=10.0.0.1 path=64500 origin=igp med=5
    # message 2, 27 bytes
    withdraw 198.51.100.0/24

    """
  with_tool(() => {
    listed = run_diff(filtered_session, plan, options: "--leave=0.0.0.0/0:32-32")
    expect_sent(listed, listing, "1 announced, 1 withdrawn, 2 unchanged")
  })
}

test "a left route stays though the plan changes it, but those inside it don't" with scenarios {
  session =
    no_routes_held + "announce 10.0.0.0/8 10.1.0.0/16 10.2.0.0/16 next-hop=10.0.0.1 path=64500\n"
  plan = "10.0.0.0/8 10.1.0.0/16 next-hop=10.0.0.1 path=64500 med=5\n"
  listing = """
    # message 1, 53 bytes
    announce 10.1.0.0/16 next-hop=10.0.0.1 path=64500 origin=igp med=5
    # message 2, 26 bytes
    withdraw 10.2.0.0/16

    """
  with_tool(() => {
    listed = run_diff(session, plan, options: "--leave=10.0.0.0/8")
    expect_sent(listed, listing, "1 announced, 1 withdrawn, 1 unchanged")
  })
}

test "a left block that isn't held isn't announced or counted, in one list or two" with scenarios {
  plan = "10.0.0.0/15 10.2.0.0/16 10.3.0.0/24 10.4.0.0/25 11.0.0.0/16 192.0.2.0/24"
    + " next-hop=10.0.0.1 path=64500\n"
  listing = """
    # message 1, 54 bytes
    announce 10.0.0.0/15 10.4.0.0/25 11.0.0.0/16 next-hop=10.0.0.1 path=64500 origin=igp

    """
  leave = "--leave=10.0.0.0/8:16-24{each(",", " --leave ")}192.0.2.0/24"
  with_tool(() => {
    listed = run_diff(no_routes_held, plan, options: leave)
    expect_sent(listed, listing, "3 announced, 0 withdrawn, 0 unchanged")
  })
}

test "a left route stays though a rule rejects or rewrites it, and is reported" with scenarios {
  blocks = "10.1.0.0/16 10.2.0.0/16 192.0.2.0/24 198.51.100.0/24"
  session = "{no_routes_held}announce {blocks} next-hop=10.0.0.1 path=64500\n"
  plan = "{blocks} next-hop=10.0.0.1 path=\n"
  policy = "external 64500\nreject block=10.0.0.0/8:8-32\naccept then prepend=64500\n"
  listing = """
    # message 1, 51 bytes
    announce 198.51.100.0/24 next-hop=10.0.0.1 path=64500,64500 origin=igp
    # message 2, 26 bytes
    withdraw 10.2.0.0/16

    """
  counts = """
    policy line 2: 2 rejected
    policy line 3: 2 accepted
    policy: 0 unmatched, 0 withheld
    1 announced, 1 withdrawn, 2 unchanged
    """
  with_tool(() => {
    listed = run_diff(session, plan, policy, "--leave=10.1.0.0/16,192.0.2.0/24")
    expect_sent(listed, listing, counts)
  })
}

test "an empty or malformed list is a wrong command line" with scenarios {
  list = each(
    "192.0.2.0/24,10.0.0.0/8:7-24",
    "",
    ",",
    "192.0.2.0/24,",
    "192.0.2.1/24",
    "0.0.0.0/0:32",
    "0.0.0.0/0:32-33",
    "block=192.0.2.0/24",
    "192.0.2.0/24#",
    " --leave 192.0.2.0/24",
    "192.0.2.0/24 --leave=",
  )
  plan = "192.0.2.0/24 next-hop=10.0.0.1 path=64500\n"
  with_tool(() => {
    // It's found first, even if the session would be refused.
    for session in [filtered_session, ""] {
      result = run_diff(session, plan, options: "--leave={list}")
      expect result.exit_code == 2 and result.stderr.contains("--leave")
    }
  })
}
