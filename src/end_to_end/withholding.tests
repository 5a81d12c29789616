// A policy withholds a route that's marked no-advertise or no-export, whatever its rules or --leave
// say.
import server/scenarios { CommandResult }
import ./tool { expect_sent, no_routes_held, run_diff, three_routes, with_tool }

test "a withheld route is withdrawn, and the report comes before the summary" with scenarios {
  many = List.filled_by(1500, i => "9.{i / 256}.{i % 256}.0/24").join(" ")
  plan = """
    {many} 192.0.2.0/24 next-hop=10.0.0.1 path=64500
    198.51.100.0/24 next-hop=10.0.0.1 path=64500 communities=65535:65282
    """
  session = "{three_routes}\nannounce {many} next-hop=10.0.0.1 path=64500"
  report = """
    policy line 4: 1501 accepted
    policy line 5: 0 rejected
    policy: 0 unmatched, 1 withheld
    0 announced, 2 withdrawn, 1,501 unchanged: 1 message, 31 bytes; four-byte network numbers, messages of up to 4096 bytes

    """
  with_tool(() => {
    expect run_diff(session, plan, "# Ours\ninternal\r\n\naccept  # All\nreject") == CommandResult {
      stdout: "# message 1, 31 bytes\nwithdraw 198.51.100.0/24 203.0.113.0/24\n",
      stderr: report,
    }
  })
}

test "no-export withholds a route only from an external neighbor" with scenarios {
  plan = """
    1.0.0.0/8 next-hop=10.0.0.1 path= communities=65535:65281
    2.0.0.0/8 next-hop=10.0.0.1 path= communities=65535:65282
    3.0.0.0/8 next-hop=10.0.0.1 path= communities=1:1,65535:65283
    4.0.0.0/8 next-hop=10.0.0.1 path= communities=65534:65282,65535:65280,65535:65284
    """
  (neighbor, expected): (Str, List<Str>) =
    each(("internal", ["1.0.0.0/8", "3.0.0.0/8", "4.0.0.0/8"]), ("external 1", ["4.0.0.0/8"]))
  with_tool(() => {
    listed = run_diff(no_routes_held, plan, "{neighbor}\naccept")
    expect listed.stdout.words().filter(word => word.ends_with("/8")) == expected
  })
}

test "no action frees a withheld route, but one may add no-export" with scenarios {
  session = no_routes_held + """
    announce 192.0.2.0/24 next-hop=10.0.0.1 path=64500 communities=65535:65281
    announce 198.51.100.0/24 next-hop=10.0.0.1 path=64500 communities=65535:65281
    announce 203.0.113.0/24 next-hop=10.0.0.1 path=64500
    """
  plan = """
    192.0.2.0/24 next-hop=10.0.0.1 path= local-pref=100
    198.51.100.0/24 next-hop=10.0.0.1 path= communities=65535:65281
    203.0.113.0/24 next-hop=10.0.0.1 path= communities=65535:65283
    203.0.113.0/25 next-hop=10.0.0.1 path= communities=65535:65282
    """
  policy = """
    external 64500
    accept then remove-communities=65535:* add-communities=65535:65281
    """
  listing = """
    # message 1, 31 bytes
    withdraw 198.51.100.0/24 203.0.113.0/24

    """
  with_tool(() => {
    listed = run_diff(session, plan, policy)
    expect_sent(listed, listing)
    expect listed.stderr.starts_with("policy line 2: 1 accepted\npolicy: 0 unmatched, 3 withheld\n")
  })
}

test "a withheld route is withdrawn though it's left, and only the plan's marks count"
    with scenarios {
  session = no_routes_held
    + "announce 1.0.0.0/8 2.0.0.0/8 3.0.0.0/8 next-hop=10.0.0.1 path=1\n"
    + "announce 4.0.0.0/8 5.0.0.0/8 next-hop=10.0.0.1 path=1 communities=65535:65282\n"
  plan = """
    1.0.0.0/8 next-hop=10.0.0.1 path= communities=65535:65281
    2.0.0.0/8 6.0.0.0/8 next-hop=10.0.0.1 path= communities=65535:65282
    3.0.0.0/8 next-hop=10.0.0.1 path= communities=65535:65283
    4.0.0.0/8 next-hop=10.0.0.1 path=
    """
  (neighbor, listing, counts): (Str, Str, Str) = each(
    (
      "internal",
      "# message 1, 25 bytes\nwithdraw 2.0.0.0/8\n",
      "2 withheld\n0 announced, 1 withdrawn, 4 unchanged",
    ),
    (
      "external 1",
      "# message 1, 29 bytes\nwithdraw 1.0.0.0/8 2.0.0.0/8 3.0.0.0/8\n",
      "4 withheld\n0 announced, 3 withdrawn, 2 unchanged",
    ),
  )
  leave = "--leave=0.0.0.0/0:0-32"
  with_tool(() => {
    expect_sent(run_diff(session, plan, "{neighbor}\naccept", leave), listing, counts)

    // Only a policy withholds.
    expect_sent(run_diff(session, plan, options: leave), "", "0 withdrawn, 5 unchanged")
  })
}

test "a withheld route is withdrawn though the plan has it just as it's held" with scenarios {
  blackhole = "next-hop=10.0.0.1 path=64500 communities=65535:666,65535:65281"
  session = "open\nopen\nannounce 192.0.2.7/32 192.0.2.8/32 {blackhole}\n"
  plan = "10.0.0.0/8 next-hop=10.0.0.1 path=64501\n192.0.2.7/32 {blackhole}\n"
  listing = """
    # message 1, 45 bytes
    announce 10.0.0.0/8 next-hop=10.0.0.1 path=64500,64501 origin=igp
    # message 2, 28 bytes
    withdraw 192.0.2.7/32

    """
  with_tool(() => {
    listed = run_diff(session, plan, "external 64500\naccept\n", "--leave=0.0.0.0/0:32-32")
    expect_sent(listed, listing, "1 withheld")
  })
}
