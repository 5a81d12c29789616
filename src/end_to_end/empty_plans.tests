// An empty plan, or one that a policy leaves empty, is used only with --allow-empty-plan.
import server/scenarios { read_file, run_command, write_file }
import ./tool {
  expect_sent, filtered_session, no_routes_held, plan_text, refused, run_diff, session_text,
  three_routes, with_tool,
}

test "an empty plan is refused" with scenarios {
  with_tool(() => {
    write_file("session", three_routes)
    expect run_command("diff session --plan -", input: "")
      == refused("-: it has no routes; see --allow-empty-plan")
  })
}

// Lines that give a plan no route.
table Filler    | text: Str {
  empty         | "\n"
  blank         | " \t\r\n"
  comment       | "# The site closes.\n"
  commented_out | " # 10.0.0.0/8 next-hop=10.0.0.1 path=1"
}

test "a plan with no routes is used just when that's asked for" (lines: List<Filler>)
    with scenarios {
  plan = lines.map(line => line.text).join("")
  everything = "# message 1, 35 bytes\nwithdraw 192.0.2.0/24 198.51.100.0/24 203.0.113.0/24\n"
  with_tool(() => {
    write_file("plan", plan)
    write_file("out", "old")
    for (session, listing) in [(three_routes, everything), ("open\nopen", "")] {
      write_file("session", session)
      for name in ["plan", "-"] {
        for options in ["", "-o out", "-o new", "-o -", "--as4-path"] {
          expect run_command("diff session --plan {name} {options}", input: plan)
            == refused("{name}: it has no routes; see --allow-empty-plan")
        }

        allowed = run_command("diff session --plan {name} --allow-empty-plan", input: plan)
        expect_sent(allowed, listing)
      }
    }

    expect read_file("out") == "old" and read_file("new") is none
  })
}

test "--allow-empty-plan changes nothing for any other plan" with scenarios {
  (session, plan) = (each(session_text, "open\nopen", ""), each(plan_text, "10.0.0.0/8"))
  with_tool(() => {
    write_file("session", session)
    expect run_command("diff session --plan - --allow-empty-plan", input: plan)
      == run_command("diff session --plan -", input: plan)
  })
}

test "a policy that leaves no routes is used just when that's asked for" with scenarios {
  (words, rules, report) = each(
    ("", "", "policy: 1 unmatched, 0 withheld\n"),
    ("", "reject\naccept", "policy line 2: 1 rejected\npolicy line 3: 0 accepted\n"),
    ("communities=65535:65282", "", "policy: 0 unmatched, 1 withheld\n"),
  )
  (plan, policy) = ("192.0.2.0/24 next-hop=10.0.0.1 path=64500 {words}", "internal\n{rules}")
  with_tool(() => {
    for session in [three_routes, no_routes_held] {
      expect run_diff(session, plan, policy)
        == refused("policy: it accepts no routes; see --allow-empty-plan")
    }

    expect run_diff(three_routes, "", policy)
      == refused("plan: it has no routes; see --allow-empty-plan")
    allowed = run_diff(three_routes, plan, policy, "--allow-empty-plan")
    expect allowed.stdout.ends_with("withdraw 192.0.2.0/24 198.51.100.0/24 203.0.113.0/24\n")
    expect allowed.stderr.starts_with(report)
  })
}

test "a condition that no route meets doesn't withdraw everything" with scenarios {
  session = "{no_routes_held}announce 192.0.2.0/24 next-hop=10.0.0.1 path=64500\n"
  plan = "192.0.2.0/24 next-hop=10.0.0.1 path=\n"
  with_tool(() => {
    expect run_diff(session, plan, "external 64500\naccept community=64500:1\n")
      == refused("policy: it accepts no routes; see --allow-empty-plan")
  })
}

test "left routes don't make an empty plan or result acceptable" with scenarios {
  leave = "--leave=0.0.0.0/0:32-32"
  listing = "# message 1, 31 bytes\nwithdraw 192.0.2.0/24 198.51.100.0/24\n"
  with_tool(() => {
    expect run_diff(filtered_session, "# nothing\n", options: leave)
      == refused("plan: it has no routes; see --allow-empty-plan")
    allowed = run_diff(filtered_session, "# nothing\n", options: "{leave} --allow-empty-plan")
    expect_sent(allowed, listing, "0 announced, 2 withdrawn, 2 unchanged")

    expect run_diff(filtered_session, plan_text, "internal\nreject", leave)
      == refused("policy: it accepts no routes; see --allow-empty-plan")
  })
}

test "a plan isn't empty just because all its blocks are left" with scenarios {
  policy: Str? = each(none, "internal\naccept")
  listing = "# message 1, 35 bytes\nwithdraw 192.0.2.0/24 198.51.100.0/24 203.0.113.0/24\n"
  with_tool(() => {
    listed = run_diff(three_routes, plan_text, policy, "--leave=10.0.0.0/8:8-32")
    expect_sent(listed, listing, "0 announced, 3 withdrawn, 0 unchanged")
  })
}
