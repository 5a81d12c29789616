// These tests run the real main on a simulated machine.
import server/scenarios { CommandResult, read_file, read_file_bytes, run_command, write_file }
import ./samples { open, open_from, reply, update }

const no_routes_held = "open four-byte-as\nopen four-byte-as\n"

const three_routes = no_routes_held
  + "announce 192.0.2.0/24 198.51.100.0/24 203.0.113.0/24 next-hop=10.0.0.1 path=64500"

const session_text = """
  open four-byte-as
  open four-byte-as extended-messages
  announce 10.1.0.0/16 10.2.0.0/16 10.3.0.0/16 10.4.0.0/16 next-hop=192.0.2.1 path=64500
  withdraw 10.4.0.0/16
  """

const plan_text = """
  10.1.0.0/16 10.5.0.0/16 10.6.0.0/24 next-hop=192.0.2.1 path=64500
  10.2.0.0/16 next-hop=192.0.2.1 path=64500,4200000000
  """

fn with_tool(scene: fn()) {
  scenarios.run(
    main,
    autostart: false,
    files: [("session", session_text), ("plan", plan_text)],
    scene,
  )
}

fn refused(reason: Str) -> CommandResult {
  CommandResult { exit_code: 1, stderr: "repack: {reason}\n" }
}

// Expects a run to list just these messages, and to have `said` somewhere in its standard error.
fn expect_sent(result: CommandResult, listing: Str, said: Str = "") {
  expect result.exit_code == 0 and result.stdout == listing
  expect result.stderr.contains(said)
}

// Lists the messages. It also saves them, with any policy piped in, and expects the same verdict.
// Then it replays them, and expects a second run to send nothing.
fn run_diff(session: [u8], plan: Str, policy: Str? = none, options: Str = "") -> CommandResult {
  write_file("session", session)
  write_file("plan", plan)
  write_file("out", "old")
  if policy is some(text) { write_file("policy", text) }
  (by_name, by_pipe) = if policy is none { ("", "") } else { ("--policy policy", "--policy -") }

  listed = run_command("diff session --plan plan {by_name} {options}")
  saved = run_command("diff session --plan plan {by_pipe} {options} -o out", input: policy else "")
  stderr = listed.stderr.replace("repack: policy:", "repack: -:")
  expect saved == CommandResult { exit_code: listed.exit_code, stderr }
  if listed.exit_code == 0 {
    expect_sent(run_command("diff session out --plan plan {by_name} {options}"), "")
  } else {
    expect listed.stdout == "" and read_file("out") == "old"
  }

  listed
}

test "table replays a session's files in order" with scenarios {
  expected = """
    # 2 routes; four-byte network numbers, messages of up to 4096 bytes
    10.1.0.0/16 next-hop=192.0.2.1 path=64500 origin=igp
    10.3.0.0/16 next-hop=192.0.2.1 path=64500 origin=igp

    """
  with_tool(() => {
    expect run_command("table session -", input: "withdraw 10.2.0.0/16")
      == CommandResult { stdout: expected }
  })
}

test "a session that can't be used exits with 1, and a wrong command line with 2" with scenarios {
  with_tool(() => {
    write_file("more", "\nopen")
    expect run_command("table session more")
      == refused("more: line 2: a third OPEN comes with no NOTIFICATION before it")
    expect run_command("table more") == refused("the session doesn't have an OPEN from each side")
    expect run_command("table x")
      == CommandResult { exit_code: 2, stderr: "repack: \"x\": no such file or folder\n" }
    expect run_command("table").exit_code == 2
  })
}

test "table reads a saved session, and says where one is damaged" with scenarios {
  saved = open("") + reply("") + update("", "40010100 4002040201fbf4 400304c0000201", "080a")
  expected = """
    # 1 route; two-byte network numbers, messages of up to 4096 bytes
    10.0.0.0/8 next-hop=192.0.2.1 path=64500 origin=igp

    """
  with_tool(() => {
    expect run_command("table -", input: saved) == CommandResult { stdout: expected }
    write_file("cut", saved[..saved.size - 1])
    expect run_command("table cut")
      == refused("cut: message 3, at byte 62: the input ends inside the message")
    write_file("pcap", samples.hex("d4c3b2a1"))
    expect run_command("table pcap") == refused("pcap: it's neither BGP messages nor text")
  })
}

test "a session with ADD-PATH is refused, though an OPEN lists IPv4 twice" with scenarios {
  entries = each("00010102 00010101", "00010101 00010102")
  both_ways = samples.message(1, samples.hex("04 fbf4 005a 00000001 0c 020a 4508 {entries}"))
  receiver = samples.message(1, samples.hex("04 fde7 005a 00000002 08 0206 4504 00010101"))
  neither = samples.message(1, samples.hex("04 fde7 005a 00000002 00"))
  route = "40010100 4002040201fbf4 4003040a000001"
  expected = """
    # 1 route; two-byte network numbers, messages of up to 4096 bytes
    10.0.0.0/24 next-hop=10.0.0.1 path=64500 origin=igp

    """
  with_tool(() => {
    with_ids = both_ways + receiver + update("", route, "00000001 180a0000")
    expect run_command("table -", input: with_ids)
      == refused("-: message 2, at byte 41: {sessions.Problem.path_ids.message}")
    expect run_command("table -", input: both_ways + neither + update("", route, "180a0000"))
      == CommandResult { stdout: expected }
  })
}

const summary_line = "3 announced, 1 withdrawn, 1 unchanged: 3 messages, 126 bytes;"
  + " four-byte network numbers, messages of up to 4096 bytes\n"

test "diff lists the messages, and the list can be replayed" with scenarios {
  listing = """
    # message 1, 50 bytes
    announce 10.2.0.0/16 next-hop=192.0.2.1 path=64500,4200000000 origin=igp
    # message 2, 50 bytes
    announce 10.5.0.0/16 10.6.0.0/24 next-hop=192.0.2.1 path=64500 origin=igp
    # message 3, 26 bytes
    withdraw 10.3.0.0/16

    """
  with_tool(() => {
    expect run_command("diff session --plan plan")
      == CommandResult { stdout: listing, stderr: summary_line }
    expect run_command("diff session - --plan plan", input: listing).stdout == ""
  })
}

test "a long list replays to the plan too, and its summary adds up" with scenarios {
  old_blocks = List.filled_by(1500, i => "9.{i / 256}.{i % 256}.0/24").join(" ")
  new_blocks = List.filled_by(1200, i => "8.{i / 256}.{i % 256}.0/24").join(" ")
  with_tool(() => {
    write_file("more", "announce {old_blocks} next-hop=192.0.2.1 path=1")
    write_file("plan", "{plan_text}\n{new_blocks} next-hop=192.0.2.1 path=1")
    listed = run_command("diff session more --plan plan")
    expect listed.stderr.starts_with("1,203 announced, 1,501 withdrawn, 1 unchanged: ")
    again = run_command("diff session more - --plan plan", input: listed.stdout)
    expect again.stderr.starts_with("0 announced, 0 withdrawn, 1,204 unchanged: 0 messages")
  })
}

test "diff saves the messages as bytes, which can be replayed" with scenarios {
  expected = update("", "40010100 40020a 0202 0000fbf4 fa56ea00 400304c0000201", "100a02")
    + update("", "40010100 400206 0201 0000fbf4 400304c0000201", "100a05 180a0600")
    + update("100a03", "", "")
  with_tool(() => {
    expect run_command("diff session --plan plan -o out") == CommandResult { stderr: summary_line }
    expect read_file_bytes("out") == expected
    expect run_command("diff session out --plan plan -o rest").exit_code == 0
    expect read_file("rest") == "" and run_command("table session out rest").exit_code == 0
  })
}

test "a refusal leaves the output as it was" with scenarios {
  with_tool(() => {
    write_file("out", "old")
    expect run_command("diff session --plan - -o out", input: "10.0.0.0/8 path=1")
      == refused("-: line 1: `next-hop` is missing")
    expect run_command("diff - --plan plan -o out", input: open("") + [0xff])
      == refused("-: message 2, at byte 31: the input ends inside the message")
    expect run_command("diff - --plan plan -o out", input: "open four-byte-as\nopen")
      == refused("can't announce 10.2.0.0/16: {repack.Obstacle.wide_number.message}")
    expect run_command("diff session --plan - -o out", input: samples.hex("fffe 2300"))
      == refused("-: it isn't text")
    expect run_command("diff session - --plan plan -o out", input: "notification")
      == refused(sessions.Problem.closed.message)
    expect read_file("out") == "old"
    expect run_command("diff - --plan plan --as4-path", input: "open\nopen").exit_code == 0
  })
}

test "a named input is never overwritten, and standard input isn't read twice" with scenarios {
  with_tool(() => {
    expect run_command("diff session --plan plan -o ./plan")
      == CommandResult { exit_code: 2, stderr: "repack: --out is one of the inputs (see --help)\n" }
    expect run_command("diff session --plan plan -o session").exit_code == 2
    expect run_command("diff - --plan -", input: session_text).exit_code == 2
    expect read_file("plan") == plan_text and read_file("session") == session_text
  })
}

test "whatever fails, the output is the old file or the whole new one" with scenarios {
  with_tool(() => {
    write_file("out", "old")
    scenarios.check_all_or_nothing("diff session --plan plan -o out")
  })
}

test "a withdrawal gets a message of its own, though an announcement has room" with scenarios {
  halves = "203.0.113.0/25 203.0.113.128/25 next-hop=10.0.0.2 path=64500,4200000001 origin=igp"
    + " communities=64500:7"
  plan = """
    192.0.2.0/24 next-hop=10.0.0.1 path=64500 origin=igp
    198.51.100.0/24 next-hop=10.0.0.1 path=64500 origin=igp med=50
    {halves}
    """
  listing = """
    # message 1, 54 bytes
    announce 198.51.100.0/24 next-hop=10.0.0.1 path=64500 origin=igp med=50
    # message 2, 64 bytes
    announce {halves}
    # message 3, 27 bytes
    withdraw 203.0.113.0/24

    """
  with_tool(() => {
    write_file("session", three_routes)
    expect_sent(run_command("diff session --plan -", input: plan), listing)
  })
}

test "no block is withdrawn before its replacement, in the list or in the bytes" with scenarios {
  held = List.filled_by(2048, i => "10.{i / 256}.{i % 256}.0/24")
  held_hex = List.filled_by(2048, i => "180a{i.hex(4)}")
  plan = """
    10.0.0.0/14 next-hop=192.0.2.1 path=64500
    10.4.0.0/14 next-hop=192.0.2.2 path=64500
    """
  listing = """
    # message 1, 44 bytes
    announce 10.0.0.0/14 next-hop=192.0.2.1 path=64500 origin=igp
    # message 2, 44 bytes
    announce 10.4.0.0/14 next-hop=192.0.2.2 path=64500 origin=igp
    # message 3, 4095 bytes
    withdraw {held[..1018].join(" ")}
    # message 4, 4095 bytes
    withdraw {held[1018..2036].join(" ")}
    # message 5, 71 bytes
    withdraw {held[2036..].join(" ")}

    """
  stream = update("", "40010100 400204 0201 fbf4 400304c0000201", "0e0a00")
    + update("", "40010100 400204 0201 fbf4 400304c0000202", "0e0a04")
    + update(held_hex[..1018].join(""), "", "")
    + update(held_hex[1018..2036].join(""), "", "")
    + update(held_hex[2036..].join(""), "", "")
  with_tool(() => {
    write_file("session", "open\nopen\nannounce {held.join(" ")} next-hop=192.0.2.1 path=64500")
    write_file("plan", plan)
    expect run_command("diff session --plan plan").stdout == listing
    expect run_command("diff session --plan plan -o out").exit_code == 0
    expect read_file_bytes("out") == stream
  })
}

test "an empty plan is refused" with scenarios {
  with_tool(() => {
    write_file("session", three_routes)
    expect run_command("diff session --plan -", input: "")
      == refused("-: it has no routes; see --allow-empty-plan")
  })
}

// Lines that give a plan no route.
table Filler    | text: Str {
  empty         | "\n"
  blank         | " \t\r\n"
  comment       | "# The site closes.\n"
  commented_out | " # 10.0.0.0/8 next-hop=10.0.0.1 path=1"
}

test "a plan with no routes is used just when that's asked for" (lines: List<Filler>)
    with scenarios {
  plan = lines.map(line => line.text).join("")
  everything = "# message 1, 35 bytes\nwithdraw 192.0.2.0/24 198.51.100.0/24 203.0.113.0/24\n"
  with_tool(() => {
    write_file("plan", plan)
    write_file("out", "old")
    for (session, listing) in [(three_routes, everything), ("open\nopen", "")] {
      write_file("session", session)
      for name in ["plan", "-"] {
        for options in ["", "-o out", "-o new", "-o -", "--as4-path"] {
          expect run_command("diff session --plan {name} {options}", input: plan)
            == refused("{name}: it has no routes; see --allow-empty-plan")
        }

        allowed = run_command("diff session --plan {name} --allow-empty-plan", input: plan)
        expect_sent(allowed, listing)
      }
    }

    expect read_file("out") == "old" and read_file("new") is none
  })
}

test "--allow-empty-plan changes nothing for any other plan" with scenarios {
  (session, plan) = (each(session_text, "open\nopen", ""), each(plan_text, "10.0.0.0/8"))
  with_tool(() => {
    write_file("session", session)
    expect run_command("diff session --plan - --allow-empty-plan", input: plan)
      == run_command("diff session --plan -", input: plan)
  })
}

test "a new or changed route that a router would reject is refused" with scenarios {
  bad_route = "192.0.2.0/24 next-hop=0.0.0.0 path=64500 origin=igp"
  good = "next-hop=10.0.0.1 path=64500"
  (session, plan, block, attribute): (Text, Text, Str, Str) = each(
    (no_routes_held, "192.0.2.0/24 next-hop=0.0.0.0 path=1", "192.0.2.0/24", "next-hop"),
    ("{no_routes_held}announce {bad_route}", "{bad_route} med=5", "192.0.2.0/24", "next-hop"),
    (
      three_routes,
      "192.0.2.0/24 {good}\n198.51.100.0/24 {good},\{0,64501}\n203.0.113.0/24 {good}",
      "198.51.100.0/24",
      "path",
    ),
    (no_routes_held, "192.0.2.0/24 {good} aggregator=0:10.0.0.1", "192.0.2.0/24", "aggregator"),
    (no_routes_held, "192.0.2.0/24 {good} others=9:c0:aa", "192.0.2.0/24", "others"),
    // Of two blocks with the same attributes, only the new one is at fault.
    (
      "{no_routes_held}announce {bad_route}",
      "203.0.113.0/24 {bad_route}",
      "203.0.113.0/24",
      "next-hop",
    ),
  )
  with_tool(() => {
    write_file("session", session)
    write_file("out", "old")
    for options in ["", "-o out", "-o -", "--as4-path", "--allow-empty-plan"] {
      result = run_command("diff session --plan - {options}", input: plan)
      expect result.exit_code == 1 and result.stdout == ""
      expect result.stderr.contains(block) and result.stderr.contains("`{attribute}`")
    }

    expect read_file("out") == "old"
  })
}

test "a route that a router would reject may be held, printed, kept and withdrawn" with scenarios {
  bad = "next-hop=0.0.0.0 path=0 origin=igp"
  added = "203.0.113.0/24 next-hop=10.0.0.1 path=64500 origin=igp"
  listing = """
    # message 1, 47 bytes
    announce {added}
    # message 2, 27 bytes
    withdraw 198.51.100.0/24

    """
  with_tool(() => {
    write_file("session", "{no_routes_held}announce 192.0.2.0/24 198.51.100.0/24 {bad}")
    expect run_command("table session").stdout
      .ends_with("192.0.2.0/24 {bad}\n198.51.100.0/24 {bad}\n")
    listed = run_command("diff session --plan -", input: "192.0.2.0/24 {bad}\n{added}")
    expect_sent(listed, listing)
  })
}

test "odd values that aren't ruled out are announced" with scenarios {
  first = "0.0.0.0/0 next-hop=223.255.255.255 path= origin=igp communities=0:0"
  second = "192.0.2.0/24 next-hop=240.0.0.1 path=64500 origin=igp"
    + " others=9:80:0a000001,10:80:0a0000020a000003,35:e0:0000fbf4,200:c0:aa"
  listing = """
    # message 1, 45 bytes
    announce {first}
    # message 2, 76 bytes
    announce {second}

    """
  with_tool(() => {
    write_file("session", no_routes_held)
    expect_sent(run_command("diff session --plan -", input: "{first}\n{second}"), listing)
  })
}

// ## With a policy

test "a withheld route is withdrawn, and the report comes before the summary" with scenarios {
  many = List.filled_by(1500, i => "9.{i / 256}.{i % 256}.0/24").join(" ")
  plan = """
    {many} 192.0.2.0/24 next-hop=10.0.0.1 path=64500
    198.51.100.0/24 next-hop=10.0.0.1 path=64500 communities=65535:65282
    """
  session = "{three_routes}\nannounce {many} next-hop=10.0.0.1 path=64500"
  report = """
    policy line 4: 1501 accepted
    policy line 5: 0 rejected
    policy: 0 unmatched, 1 withheld
    0 announced, 2 withdrawn, 1,501 unchanged: 1 message, 31 bytes; four-byte network numbers, messages of up to 4096 bytes

    """
  with_tool(() => {
    expect run_diff(session, plan, "# Ours\ninternal\r\n\naccept  # All\nreject") == CommandResult {
      stdout: "# message 1, 31 bytes\nwithdraw 198.51.100.0/24 203.0.113.0/24\n",
      stderr: report,
    }
  })
}

test "a policy that leaves no routes is used just when that's asked for" with scenarios {
  (words, rules, report) = each(
    ("", "", "policy: 1 unmatched, 0 withheld\n"),
    ("", "reject\naccept", "policy line 2: 1 rejected\npolicy line 3: 0 accepted\n"),
    ("communities=65535:65282", "", "policy: 0 unmatched, 1 withheld\n"),
  )
  (plan, policy) = ("192.0.2.0/24 next-hop=10.0.0.1 path=64500 {words}", "internal\n{rules}")
  with_tool(() => {
    for session in [three_routes, no_routes_held] {
      expect run_diff(session, plan, policy)
        == refused("policy: it accepts no routes; see --allow-empty-plan")
    }

    expect run_diff(three_routes, "", policy)
      == refused("plan: it has no routes; see --allow-empty-plan")
    allowed = run_diff(three_routes, plan, policy, "--allow-empty-plan")
    expect allowed.stdout.ends_with("withdraw 192.0.2.0/24 198.51.100.0/24 203.0.113.0/24\n")
    expect allowed.stderr.starts_with(report)
  })
}

test "a damaged policy or plan is refused, though no route would be sent" with scenarios {
  (plan, policy, reason): (Str, Str, Str) = each(
    (plan_text, "", "policy: it has no `internal` or `external N` line"),
    (plan_text, "# internal\n", "policy: it has no `internal` or `external N` line"),
    (plan_text, "internal\nreject\nallow", "policy: line 3: expected `accept` or `reject`"),
    (plan_text, "internal\n# All\rreject", "policy: line 2: its comment has a control character"),
    ("10.0.0.0/8 path=1", "internal\nreject", "plan: line 1: `next-hop` is missing"),
  )
  with_tool(() => {
    expect run_diff(three_routes, plan, policy, "--allow-empty-plan") == refused(reason)
  })
}

test "a policy is an input like any other" with scenarios {
  with_tool(() => {
    write_file("policy", "internal\naccept")
    expect run_command("diff session --plan plan --policy policy -o ./policy").exit_code == 2
    expect run_command("diff session --plan - --policy -", input: plan_text).exit_code == 2
    expect run_command("diff session --plan plan --policy missing").exit_code == 2
    expect run_command("diff session --plan plan --policy -", input: samples.hex("fffe"))
      == refused("-: it isn't text")
    expect read_file("policy") == "internal\naccept"
  })
}

test "no-export withholds a route only from an external neighbor" with scenarios {
  plan = """
    1.0.0.0/8 next-hop=10.0.0.1 path= communities=65535:65281
    2.0.0.0/8 next-hop=10.0.0.1 path= communities=65535:65282
    3.0.0.0/8 next-hop=10.0.0.1 path= communities=1:1,65535:65283
    4.0.0.0/8 next-hop=10.0.0.1 path= communities=65534:65282,65535:65280,65535:65284
    """
  (neighbor, expected): (Str, List<Str>) =
    each(("internal", ["1.0.0.0/8", "3.0.0.0/8", "4.0.0.0/8"]), ("external 1", ["4.0.0.0/8"]))
  with_tool(() => {
    listed = run_diff(no_routes_held, plan, "{neighbor}\naccept")
    expect listed.stdout.words().filter(word => word.ends_with("/8")) == expected
  })
}

test "our own number is held to the session's width" with scenarios {
  (session, plan) = ("open four-byte-as\nopen\n", "192.0.2.0/24 next-hop=10.0.0.1 path=\n")
  policy = "external 4200000001\naccept\n"
  with_tool(() => {
    expect run_diff(session, plan, policy)
      == refused("can't announce 192.0.2.0/24: {repack.Obstacle.wide_number.message}")
    expect run_diff(session, plan, policy, "--as4-path").stdout
      .ends_with("announce 192.0.2.0/24 next-hop=10.0.0.1 path=4200000001 origin=igp\n")
  })
}

test "a route's size is judged as it would be sent" with scenarios {
  // The first fills a message to its last byte, and the second is too large for one.
  full = "10.0.0.0/16 next-hop=1.1.1.1 path= others=99:c0:{"00".repeat(4052)}"
  over = "10.0.0.0/16 next-hop=1.1.1.1 path= others=99:80:{"00".repeat(4053)}"
  too_large = refused("can't announce 10.0.0.0/16: {repack.Obstacle.too_large.message}")
  with_tool(() => {
    expect run_diff(no_routes_held, full, "internal\naccept").exit_code == 0
    expect run_diff(no_routes_held, full, "external 1\naccept") == too_large
    expect run_diff(no_routes_held, over, "internal\naccept") == too_large
    expect run_diff(no_routes_held, over, "external 1\naccept").exit_code == 0
  })
}

test "a range has just the blocks within it at its lengths, and the first rule decides"
    with scenarios {
  plan = "10.0.0.0/7 10.0.0.0/8 10.0.0.0/15 10.0.0.0/16 10.255.255.0/24 10.255.255.0/25"
    + " 11.0.0.0/16 192.0.2.0/24 192.0.2.0/25 next-hop=10.0.0.1 path=64501\n"
  policy = """
    internal
    accept block=10.0.0.0/8:16-24,192.0.2.0/24

    reject block=10.0.0.0/16
    """
  listing = """
    # message 1, 54 bytes
    announce 10.0.0.0/16 10.255.255.0/24 192.0.2.0/24 next-hop=10.0.0.1 path=64501 origin=igp

    """
  with_tool(() => {
    listed = run_diff(no_routes_held, plan, policy)
    expect_sent(listed, listing)
    expect listed.stderr.starts_with(
      "policy line 2: 3 accepted\npolicy line 4: 0 rejected\npolicy: 6 unmatched, 0 withheld\n"
    )
  })
}

test "a rule decides only if all its conditions hold" with scenarios {
  plan = """
    1.0.0.0/8 2.0.0.0/8 next-hop=10.0.0.1 path=(5),6 communities=64500:1
    1.1.0.0/16 next-hop=10.0.0.1 path=(5),6 communities=64501:1
    1.2.0.0/16 next-hop=10.0.0.1 path=6 communities=64500:1
    1.3.0.0/16 next-hop=10.0.0.1 path=(5),7 communities=64500:1
    """
  policy = "external 9\naccept from=6 via=5 community=64500:* block=1.0.0.0/8:8-32"
  with_tool(() => {
    listed = run_diff(no_routes_held, plan, policy)
    expect listed.stdout.words().filter(word => word.contains("/")) == ["1.0.0.0/8"]
    expect listed.stderr.starts_with("policy line 2: 1 accepted\npolicy: 4 unmatched, 0 withheld\n")
  })
}

test "the first rule decides, though routes with the same attributes differ in it" with scenarios {
  plan = """
    10.0.0.0/8 10.1.0.0/16 10.2.0.0/16 192.0.2.0/24 next-hop=10.0.0.1 path=64501 communities=64500:7
    198.51.100.0/24 next-hop=10.0.0.1 path=64502
    """
  policy = """
    external 64500
    reject block=10.1.0.0/16 community=64500:7
    accept block=192.0.2.0/24,198.51.100.0/24 via=64501 then med=1
    accept community=64500:7 then med=2
    reject block=10.2.0.0/16
    accept then med=3
    """
  listing = """
    # message 1, 62 bytes
    announce 10.0.0.0/8 10.2.0.0/16 next-hop=10.0.0.1 path=64500,64501 origin=igp med=2 communities=64500:7
    # message 2, 61 bytes
    announce 192.0.2.0/24 next-hop=10.0.0.1 path=64500,64501 origin=igp med=1 communities=64500:7
    # message 3, 54 bytes
    announce 198.51.100.0/24 next-hop=10.0.0.1 path=64500,64502 origin=igp med=3

    """
  with_tool(() => {
    expect_sent(run_diff("open\nopen", plan, policy), listing, "policy line 4: 2 accepted")
  })
}

test "a condition that no route meets doesn't withdraw everything" with scenarios {
  session = "{no_routes_held}announce 192.0.2.0/24 next-hop=10.0.0.1 path=64500\n"
  plan = "192.0.2.0/24 next-hop=10.0.0.1 path=\n"
  with_tool(() => {
    expect run_diff(session, plan, "external 64500\naccept community=64500:1\n")
      == refused("policy: it accepts no routes; see --allow-empty-plan")
  })
}

test "routes that come out alike are grouped" with scenarios {
  plan = """
    10.1.0.0/16 next-hop=10.0.0.1 path=
    100.64.0.0/24 next-hop=10.0.0.4 path=64510 communities=64500:100
    192.0.2.0/24 next-hop=10.0.0.1 path= local-pref=200 communities=64500:1
    198.51.100.0/24 next-hop=10.0.0.2 path=(65001) med=7 communities=64500:2
    203.0.113.0/24 next-hop=10.0.0.3 path=64501,64502 communities=64500:100,64501:5
    """
  policy = """
    # What the transit provider is told
    external 64500
    reject block=10.0.0.0/8:8-32
    accept from=local then next-hop=192.0.2.1 remove-communities=64500:*
    accept community=64500:100 via=64501 then next-hop=192.0.2.1 prepend=64500,64500 med=10 add-communities=64500:9 remove-communities=64500:*
    """
  listing = """
    # message 1, 51 bytes
    announce 192.0.2.0/24 198.51.100.0/24 next-hop=192.0.2.1 path=64500 origin=igp
    # message 2, 81 bytes
    announce 203.0.113.0/24 next-hop=192.0.2.1 path=64500,64500,64500,64501,64502 origin=igp med=10 communities=64500:9,64501:5

    """
  with_tool(() => {
    listed = run_diff(no_routes_held, plan, policy)
    expect_sent(listed, listing)
    expect listed.stderr.starts_with(
      "policy line 3: 1 rejected\npolicy line 4: 2 accepted\npolicy line 5: 1 accepted\n"
    )
  })
}

test "no action frees a withheld route, but one may add no-export" with scenarios {
  session = no_routes_held + """
    announce 192.0.2.0/24 next-hop=10.0.0.1 path=64500 communities=65535:65281
    announce 198.51.100.0/24 next-hop=10.0.0.1 path=64500 communities=65535:65281
    announce 203.0.113.0/24 next-hop=10.0.0.1 path=64500
    """
  plan = """
    192.0.2.0/24 next-hop=10.0.0.1 path= local-pref=100
    198.51.100.0/24 next-hop=10.0.0.1 path= communities=65535:65281
    203.0.113.0/24 next-hop=10.0.0.1 path= communities=65535:65283
    203.0.113.0/25 next-hop=10.0.0.1 path= communities=65535:65282
    """
  policy = """
    external 64500
    accept then remove-communities=65535:* add-communities=65535:65281
    """
  listing = """
    # message 1, 31 bytes
    withdraw 198.51.100.0/24 203.0.113.0/24

    """
  with_tool(() => {
    listed = run_diff(session, plan, policy)
    expect_sent(listed, listing)
    expect listed.stderr.starts_with("policy line 2: 1 accepted\npolicy: 0 unmatched, 3 withheld\n")
  })
}

test "an internal neighbor is told all that no action changes" with scenarios {
  plan = """
    192.0.2.0/24 next-hop=10.0.0.1 path=(65001),64501 med=7 local-pref=100 communities=65535:65281 others=9:80:0a000001
    198.51.100.0/24 next-hop=10.0.0.1 path=64501 communities=65535:65282
    203.0.113.0/24 next-hop=10.0.0.1 path=64502,\{64501} local-pref=100
    """
  policy = """
    internal
    accept from=64501 then local-pref=300
    accept via=64501
    """
  listing = """
    # message 1, 81 bytes
    announce 192.0.2.0/24 next-hop=10.0.0.1 path=(65001),64501 origin=igp med=7 local-pref=300 communities=65535:65281 others=9:80:0a000001
    # message 2, 60 bytes
    announce 203.0.113.0/24 next-hop=10.0.0.1 path=64502,\{64501} origin=igp local-pref=100

    """
  with_tool(() => {
    listed = run_diff(no_routes_held, plan, policy)
    expect_sent(listed, listing)
    expect listed.stderr.starts_with(
      "policy line 2: 1 accepted\npolicy line 3: 1 accepted\npolicy: 0 unmatched, 1 withheld\n"
    )
  })
}

test "values and widths that aren't sent aren't judged" with scenarios {
  session = """
    open four-byte-as
    open
    """
  plan = """
    192.0.2.0/24 next-hop=0.0.0.0 path=(4200000001),64501 atomic-aggregate aggregator=64501:10.0.0.9 extended-communities=0002fbf400000001,4004fbf400000001 others=9:80:aa,200:c0:bb
    198.51.100.0/24 next-hop=127.0.0.1 path=4200000002
    """
  policy = """
    external 64500
    reject from=4200000002
    accept then next-hop=192.0.2.1
    """
  listing = """
    # message 1, 74 bytes
    announce 192.0.2.0/24 next-hop=192.0.2.1 path=64500,64501 origin=igp atomic-aggregate aggregator=64501:10.0.0.9 extended-communities=0002fbf400000001 others=200:c0:bb

    """
  with_tool(() => { expect_sent(run_diff(session, plan, policy), listing) })
}

test "a value that an action sets is judged just if it would be sent" with scenarios {
  (action, obstacle) = each(
    ("next-hop=127.0.0.1", repack.Obstacle.bad_next_hop),
    ("prepend=0", repack.Obstacle.bad_path),
    ("prepend=65536", repack.Obstacle.wide_number),
  )
  (session, plan) = ("open\nopen", "192.0.2.0/24 next-hop=10.0.0.1 path=")
  with_tool(() => {
    expect run_diff(session, plan, "external 1\naccept then {action}")
      == refused("can't announce 192.0.2.0/24: {obstacle.message}")
    expect run_diff(session, plan, "external 1\naccept\naccept then {action}").exit_code == 0
  })
}

test "a mistake is refused even in a rule that matches nothing" with scenarios {
  policy = "external 64500\naccept\naccept via=64999 then local-pref=50\n"
  with_tool(() => {
    expect run_diff(no_routes_held, "192.0.2.0/24 next-hop=10.0.0.1 path=\n", policy) == refused(
      "policy: line 3: `local-pref` is only for `internal`, and `prepend` for `external`"
    )
  })
}

// ## A policy and the saved OPENs

// The OPENs of two routers, with these numbers in their two-byte fields.
fn opens(first: Int, second: Int) -> List<u8> {
  open_from(first, "00000001") + open_from(second, "00000002")
}

const one_route = "10.0.0.0/8 next-hop=10.0.0.1 path=64501"

fn expect_suits(session: [u8], neighbor: Str) {
  expect run_diff(session, one_route, "{neighbor}\naccept").exit_code == 0
}

fn expect_contradicts(session: [u8], neighbor: Str, numbers: Str) {
  expect run_diff(session, one_route, "{neighbor}\naccept")
    == refused("policy: its first line doesn't suit the session, whose OPENs are from {numbers}")
}

test "between two networks, a policy has to be external, and name one of them" with scenarios {
  (first, second) = each((64500, 64999), (64999, 64500))
  with_tool(() => {
    expect_suits(opens(first, second), "external 64500")
    expect_suits(opens(first, second), "external 64999")
    expect_contradicts(opens(first, second), "internal", "{first} and {second}")
    expect_contradicts(opens(first, second), "external 7", "{first} and {second}")
  })
}

test "inside one network, a policy has to be internal" with scenarios {
  with_tool(() => {
    expect_suits(opens(64500, 64500), "internal")
    expect_contradicts(opens(64500, 64500), "external 64500", "64500 and 64500")
  })
}

test "an OPEN's number is the one in its four-byte capability, if it has one" with scenarios {
  wide = open_from(23456, "00000001", "4104 fa56ea01")
  both_wide = wide + open_from(23456, "00000002", "4104 fa56ea02")
  with_tool(() => {
    expect_suits(both_wide, "external 4200000001")
    expect_contradicts(both_wide, "internal", "4200000001 and 4200000002")
    expect_contradicts(both_wide, "external 23456", "4200000001 and 4200000002")

    // That holds though the other side has no such capability.
    one_wide = wide + open_from(64999, "00000002")
    expect_suits(one_wide, "external 64999")
    expect_contradicts(one_wide, "external 23456", "4200000001 and 64999")
  })
}

test "only the OPENs since the last NOTIFICATION count" with scenarios {
  session = opens(64500, 64500) + samples.message(3, samples.hex("0602")) + opens(64500, 64999)
  with_tool(() => {
    expect_suits(session, "external 64500")
    expect_contradicts(session, "internal", "64500 and 64999")
  })
}

test "nothing is checked if an OPEN is made up, or there's no policy" with scenarios {
  files = each("saved made-up", "made-up saved", "session reset")
  with_tool(() => {
    write_file("session", opens(64500, 64999))
    write_file("saved", open_from(64500, "00000001"))
    write_file("made-up", "open")
    write_file("reset", "notification\nopen\nopen")
    write_file("plan", one_route)
    expect run_command("diff session --plan plan").exit_code == 0
    for policy in ["external 7\naccept", "internal\naccept"] {
      expect run_command("diff {files} --plan plan --policy -", input: policy).exit_code == 0
    }
  })
}

test "an internal policy tells a no-export route only to an internal neighbor" with scenarios {
  plan = "{one_route} local-pref=200 communities=65535:65281"
  listing = """
    # message 1, 59 bytes
    announce 10.0.0.0/8 next-hop=10.0.0.1 path=64501 origin=igp local-pref=200 communities=65535:65281

    """
  with_tool(() => {
    expect_sent(run_diff(no_routes_held, plan, "internal\naccept"), listing, "1 announced")
    expect run_diff(opens(64500, 64999), plan, "internal\naccept").exit_code == 1
  })
}

// ## With --leave

const filtered_session = no_routes_held + """
  announce 192.0.2.0/24 198.51.100.0/24 next-hop=10.0.0.1 path=64500
  announce 192.0.2.7/32 203.0.113.9/32 next-hop=192.0.2.66 path=64500 communities=65535:666
  """

test "a left route stays though the plan omits it" with scenarios {
  plan = "192.0.2.0/24 next-hop=10.0.0.1 path=64500 med=5\n"
  listing = """
    # message 1, 54 bytes
    announce 192.0.2.0/24 next-hop=10.0.0.1 path=64500 origin=igp med=5
    # message 2, 27 bytes
    withdraw 198.51.100.0/24

    """
  with_tool(() => {
    listed = run_diff(filtered_session, plan, options: "--leave=0.0.0.0/0:32-32")
    expect_sent(listed, listing, "1 announced, 1 withdrawn, 2 unchanged")
  })
}

test "a left route stays though the plan changes it, but those inside it don't" with scenarios {
  session =
    no_routes_held + "announce 10.0.0.0/8 10.1.0.0/16 10.2.0.0/16 next-hop=10.0.0.1 path=64500\n"
  plan = "10.0.0.0/8 10.1.0.0/16 next-hop=10.0.0.1 path=64500 med=5\n"
  listing = """
    # message 1, 53 bytes
    announce 10.1.0.0/16 next-hop=10.0.0.1 path=64500 origin=igp med=5
    # message 2, 26 bytes
    withdraw 10.2.0.0/16

    """
  with_tool(() => {
    listed = run_diff(session, plan, options: "--leave=10.0.0.0/8")
    expect_sent(listed, listing, "1 announced, 1 withdrawn, 1 unchanged")
  })
}

test "a left block that isn't held isn't announced or counted, in one list or two" with scenarios {
  plan = "10.0.0.0/15 10.2.0.0/16 10.3.0.0/24 10.4.0.0/25 11.0.0.0/16 192.0.2.0/24"
    + " next-hop=10.0.0.1 path=64500\n"
  listing = """
    # message 1, 54 bytes
    announce 10.0.0.0/15 10.4.0.0/25 11.0.0.0/16 next-hop=10.0.0.1 path=64500 origin=igp

    """
  leave = "--leave=10.0.0.0/8:16-24{each(",", " --leave ")}192.0.2.0/24"
  with_tool(() => {
    listed = run_diff(no_routes_held, plan, options: leave)
    expect_sent(listed, listing, "3 announced, 0 withdrawn, 0 unchanged")
  })
}

test "a left route stays though a rule rejects or rewrites it, and is reported" with scenarios {
  blocks = "10.1.0.0/16 10.2.0.0/16 192.0.2.0/24 198.51.100.0/24"
  session = "{no_routes_held}announce {blocks} next-hop=10.0.0.1 path=64500\n"
  plan = "{blocks} next-hop=10.0.0.1 path=\n"
  policy = "external 64500\nreject block=10.0.0.0/8:8-32\naccept then prepend=64500\n"
  listing = """
    # message 1, 51 bytes
    announce 198.51.100.0/24 next-hop=10.0.0.1 path=64500,64500 origin=igp
    # message 2, 26 bytes
    withdraw 10.2.0.0/16

    """
  counts = """
    policy line 2: 2 rejected
    policy line 3: 2 accepted
    policy: 0 unmatched, 0 withheld
    1 announced, 1 withdrawn, 2 unchanged
    """
  with_tool(() => {
    listed = run_diff(session, plan, policy, "--leave=10.1.0.0/16,192.0.2.0/24")
    expect_sent(listed, listing, counts)
  })
}

test "a left block's planned values, width and size aren't judged, but damage is" with scenarios {
  session = "open four-byte-as\nopen\nannounce 192.0.2.0/24 next-hop=10.0.0.1 path=64500\n"
  plan = """
    192.0.2.0/24 next-hop=10.0.0.1 path=64500,4200000001
    198.51.100.0/24 next-hop=10.0.0.1 path=64500
    203.0.113.0/24 next-hop=0.0.0.0 path=64500

    """
  listing = """
    # message 1, 45 bytes
    announce 198.51.100.0/24 next-hop=10.0.0.1 path=64500 origin=igp

    """
  leave = "--leave=192.0.2.0/24,203.0.113.0/24"
  counts = "1 announced, 0 withdrawn, 1 unchanged"
  too_large = "10.0.0.0/8 next-hop=1.1.1.1 path= others=99:c0:{"00".repeat(4096)}"
  with_tool(() => {
    expect_sent(run_diff(session, plan, options: leave), listing, counts)
    listed = run_diff(session, plan + too_large, options: "{leave},10.0.0.0/8")
    expect_sent(listed, listing, counts)
    expect run_diff(session, plan + too_large, options: leave)
      == refused("can't announce 10.0.0.0/8: {repack.Obstacle.too_large.message}")
    expect run_diff(session, plan + "10.0.0.0/8 path=1", options: "{leave},10.0.0.0/8")
      == refused("plan: line 4: `next-hop` is missing")
  })
}

test "an empty or malformed list is a wrong command line" with scenarios {
  list = each(
    "192.0.2.0/24,10.0.0.0/8:7-24",
    "",
    ",",
    "192.0.2.0/24,",
    "192.0.2.1/24",
    "0.0.0.0/0:32",
    "0.0.0.0/0:32-33",
    "block=192.0.2.0/24",
    "192.0.2.0/24#",
    " --leave 192.0.2.0/24",
    "192.0.2.0/24 --leave=",
  )
  plan = "192.0.2.0/24 next-hop=10.0.0.1 path=64500\n"
  with_tool(() => {
    // It's found first, even if the session would be refused.
    for session in [filtered_session, ""] {
      result = run_diff(session, plan, options: "--leave={list}")
      expect result.exit_code == 2 and result.stderr.contains("--leave")
    }
  })
}

test "left routes don't make an empty plan or result acceptable" with scenarios {
  leave = "--leave=0.0.0.0/0:32-32"
  listing = "# message 1, 31 bytes\nwithdraw 192.0.2.0/24 198.51.100.0/24\n"
  with_tool(() => {
    expect run_diff(filtered_session, "# nothing\n", options: leave)
      == refused("plan: it has no routes; see --allow-empty-plan")
    allowed = run_diff(filtered_session, "# nothing\n", options: "{leave} --allow-empty-plan")
    expect_sent(allowed, listing, "0 announced, 2 withdrawn, 2 unchanged")

    expect run_diff(filtered_session, plan_text, "internal\nreject", leave)
      == refused("policy: it accepts no routes; see --allow-empty-plan")
  })
}

test "a plan isn't empty just because all its blocks are left" with scenarios {
  policy: Str? = each(none, "internal\naccept")
  listing = "# message 1, 35 bytes\nwithdraw 192.0.2.0/24 198.51.100.0/24 203.0.113.0/24\n"
  with_tool(() => {
    listed = run_diff(three_routes, plan_text, policy, "--leave=10.0.0.0/8:8-32")
    expect_sent(listed, listing, "0 announced, 3 withdrawn, 0 unchanged")
  })
}

test "a withheld route is withdrawn though it's left, and only the plan's marks count"
    with scenarios {
  session = no_routes_held
    + "announce 1.0.0.0/8 2.0.0.0/8 3.0.0.0/8 next-hop=10.0.0.1 path=1\n"
    + "announce 4.0.0.0/8 5.0.0.0/8 next-hop=10.0.0.1 path=1 communities=65535:65282\n"
  plan = """
    1.0.0.0/8 next-hop=10.0.0.1 path= communities=65535:65281
    2.0.0.0/8 6.0.0.0/8 next-hop=10.0.0.1 path= communities=65535:65282
    3.0.0.0/8 next-hop=10.0.0.1 path= communities=65535:65283
    4.0.0.0/8 next-hop=10.0.0.1 path=
    """
  (neighbor, listing, counts): (Str, Str, Str) = each(
    (
      "internal",
      "# message 1, 25 bytes\nwithdraw 2.0.0.0/8\n",
      "2 withheld\n0 announced, 1 withdrawn, 4 unchanged",
    ),
    (
      "external 1",
      "# message 1, 29 bytes\nwithdraw 1.0.0.0/8 2.0.0.0/8 3.0.0.0/8\n",
      "4 withheld\n0 announced, 3 withdrawn, 2 unchanged",
    ),
  )
  leave = "--leave=0.0.0.0/0:0-32"
  with_tool(() => {
    expect_sent(run_diff(session, plan, "{neighbor}\naccept", leave), listing, counts)

    // Only a policy withholds.
    expect_sent(run_diff(session, plan, options: leave), "", "0 withdrawn, 5 unchanged")
  })
}

test "a withheld route is withdrawn though the plan has it just as it's held" with scenarios {
  blackhole = "next-hop=10.0.0.1 path=64500 communities=65535:666,65535:65281"
  session = "open\nopen\nannounce 192.0.2.7/32 192.0.2.8/32 {blackhole}\n"
  plan = "10.0.0.0/8 next-hop=10.0.0.1 path=64501\n192.0.2.7/32 {blackhole}\n"
  listing = """
    # message 1, 45 bytes
    announce 10.0.0.0/8 next-hop=10.0.0.1 path=64500,64501 origin=igp
    # message 2, 28 bytes
    withdraw 192.0.2.7/32

    """
  with_tool(() => {
    listed = run_diff(session, plan, "external 64500\naccept\n", "--leave=0.0.0.0/0:32-32")
    expect_sent(listed, listing, "1 withheld")
  })
}

// ## Repeated options

// Returns the option with its value, in a spelling that the test chooses.
fn spelled(option: Str, value: Str) -> Text {
  starts: List<Text> = if option == "--out" {
    ["--out ", "--out=", "-o ", "-o"]
  } else {
    ["{option} ", "{option}="]
  }

  starts[each(0..starts.size)] + value
}

test "a second plan, policy or output is a wrong command line, in any spelling" with scenarios {
  (option, first, second, rest) = each(
    ("--plan", "plan", "other", "-o out"),
    ("--policy", "strict", "all", "--plan plan -o out"),
    ("--out", "out", "new", "--plan plan"),
  )
  command =
    "diff {spelled(option, first)} session {rest} {spelled(option, each(second, first, "-"))}"
  with_tool(() => {
    write_file("other", "198.51.100.0/24 next-hop=10.0.0.1 path=64500")
    write_file("strict", "external 64496\nreject block=10.1.0.0/16\naccept")
    write_file("all", "external 64496\naccept")
    write_file("out", "old")
    expect run_command(command)
      == CommandResult { exit_code: 2, stderr: "repack: {option} was given twice (see --help)\n" }
    expect read_file("out") == "old" and read_file("new") is none
  })
}

test "--leave and switches may be repeated, and every session file counts" with scenarios {
  listing = """
    # message 1, 54 bytes
    announce 192.0.2.0/24 next-hop=10.0.0.1 path=64500 origin=igp med=5
    # message 2, 27 bytes
    withdraw 203.0.113.0/24

    """
  options = "--leave 198.51.100.0/24 --as4-path --leave 10.0.0.0/8 --as4-path"
    + each("", " --allow-empty-plan --allow-empty-plan")
  with_tool(() => {
    write_file("session", three_routes)
    write_file("later", "announce 10.0.0.0/8 next-hop=10.0.0.1 path=64500\n")
    write_file("empty", "")
    write_file("plan", "192.0.2.0/24 next-hop=10.0.0.1 path=64500 med=5\n")
    listed = run_command("diff session later empty --plan plan {options}")
    expect_sent(listed, listing, "1 announced, 1 withdrawn, 2 unchanged")
  })
}

test "table shows only what follows the last NOTIFICATION, in one form and order" with scenarios {
  first = no_routes_held + """
    announce 172.16.0.0/12 next-hop=10.0.0.1 path=64500
    notification
    open extended-messages four-byte-as
    """
  second = """
    open extended-messages
    announce 10.0.0.0/16 9.0.0.0/8 10.0.0.0/8 192.0.2.0/24 path=64500,\{64502,64501} communities=2:1,1:2,2:1 next-hop=10.0.0.1
    withdraw 192.0.2.0/24 198.51.100.0/24
    announce 10.0.0.0/8 next-hop=10.0.0.2 path= origin=egp
    """
  expected = """
    # 3 routes; two-byte network numbers, messages of up to 65535 bytes
    9.0.0.0/8 next-hop=10.0.0.1 path=64500,\{64501,64502} origin=igp communities=1:2,2:1
    10.0.0.0/8 next-hop=10.0.0.2 path= origin=egp
    10.0.0.0/16 next-hop=10.0.0.1 path=64500,\{64501,64502} origin=igp communities=1:2,2:1

    """
  with_tool(() => {
    write_file("first", first)
    expect run_command("table first -", input: second) == CommandResult { stdout: expected }
  })
}

test "table refuses a session that a NOTIFICATION has left closed" with scenarios {
  session = "{no_routes_held}announce 10.0.0.0/8 next-hop=10.0.0.1 path=64500\nnotification\n"
  with_tool(() => {
    expect run_command("table -", input: session)
      == refused("a NOTIFICATION ended the session, so the neighbor has dropped its routes")
  })
}

test "--as4-path sends a four-byte number on a session that stays two-byte" with scenarios {
  route = "192.0.2.0/24 next-hop=10.0.0.1 path=64500,4200000001"
  with_tool(() => {
    write_file("session", "open four-byte-as\nopen\n")
    listed = run_command("diff session --plan - --as4-path", input: route)
    expect_sent(listed, "# message 1, 60 bytes\nannounce {route} origin=igp\n", "two-byte")
  })
}

test "a route that's only spelled differently is unchanged, but a MED of 0 is a change"
    with scenarios {
  session = no_routes_held
    + "announce 192.0.2.0/24 next-hop=10.0.0.1 path=64500,\{1,2} communities=1:2,2:1\n"
    + "announce 198.51.100.0/24 next-hop=10.0.0.1 path=64500\n"
  plan = "192.0.2.0/24 communities=2:1,1:2,2:1 origin=igp path=64500,\{2,1,2} next-hop=10.0.0.1"
    + "  # The same\r\n"
    + "198.51.100.0/24 next-hop=10.0.0.1 path=64500 med=0  # Changed\u{c}\n"
  listing = """
    # message 1, 54 bytes
    announce 198.51.100.0/24 next-hop=10.0.0.1 path=64500 origin=igp med=0

    """
  with_tool(() => {
    write_file("session", session)
    listed = run_command("diff session --plan -", input: plan)
    expect_sent(listed, listing, "1 announced, 0 withdrawn, 1 unchanged")
  })
}

test "an attribute's repeat is reported before its value is read" with scenarios {
  with_tool(() => {
    write_file("plan", "# A plan\n\n192.0.2.0/24 next-hop=10.0.0.1 path=64500 med=5 med=bad\n")
    expect run_command("diff session --plan plan") == refused("plan: line 3: `med` is given twice")
  })
}

test "a plan begun with table gets our number twice under an external policy" with scenarios {
  session = "{no_routes_held}announce 192.0.2.0/24 next-hop=10.0.0.1 path=64500\n"
  listing = """
    # message 1, 51 bytes
    announce 192.0.2.0/24 next-hop=10.0.0.1 path=64500,64500 origin=igp

    """
  with_tool(() => {
    plan = run_command("table -", input: session).stdout
    expect_sent(run_diff(session, plan, "external 64500\naccept\n"), listing, "1 announced")
  })
}

test "the first rule decides, whichever kind of condition each has" with scenarios {
  plan = """
    1.1.0.0/16 next-hop=10.0.0.1 path=64501
    5.1.0.0/16 6.0.0.0/8 next-hop=10.0.0.1 path= communities=64500:7
    7.0.0.0/8 next-hop=10.0.0.1 path=
    8.0.0.0/8 next-hop=10.0.0.1 path=64502,\{64503}
    """
  policy = """
    internal
    accept via=64501 then med=1
    reject block=1.0.0.0/8:8-32,2.0.0.0/8:8-32,3.0.0.0/8:8-32,4.0.0.0/8:8-32,5.0.0.0/8:8-32
    accept community=64500:* then med=2
    accept from=local,64502,64503 then med=3
    """
  listing = """
    # message 1, 53 bytes
    announce 1.1.0.0/16 next-hop=10.0.0.1 path=64501 origin=igp med=1
    # message 2, 53 bytes
    announce 6.0.0.0/8 next-hop=10.0.0.1 path= origin=igp med=2 communities=64500:7
    # message 3, 46 bytes
    announce 7.0.0.0/8 next-hop=10.0.0.1 path= origin=igp med=3

    """
  with_tool(() => {
    listed = run_diff(no_routes_held, plan, policy)
    expect_sent(listed, listing, "policy: 1 unmatched, 0 withheld")
  })
}
