// Damage anywhere in the input refuses the run, and nothing is written.
import server/scenarios { read_file, run_command, write_file }
import ../obstacles { Obstacle }
import ../samples { open }
import ../sessions
import ./tool { no_routes_held, plan_text, refused, run_diff, three_routes, with_tool }

test "a refusal leaves the output as it was" with scenarios {
  with_tool(() => {
    write_file("out", "old")
    expect run_command("diff session --plan - -o out", input: "10.0.0.0/8 path=1")
      == refused("-: line 1: `next-hop` is missing")
    expect run_command("diff - --plan plan -o out", input: open("") + [0xff])
      == refused("-: message 2, at byte 31: the input ends inside the message")
    expect run_command("diff - --plan plan -o out", input: "open four-byte-as\nopen")
      == refused("can't announce 10.2.0.0/16: {Obstacle.wide_number.message}")
    expect run_command("diff session --plan - -o out", input: samples.hex("fffe 2300"))
      == refused("-: it isn't text")
    expect run_command("diff session - --plan plan -o out", input: "notification")
      == refused(sessions.Problem.closed.message)
    expect read_file("out") == "old"
    expect run_command("diff - --plan plan --as4-path", input: "open\nopen").exit_code == 0
  })
}

test "an attribute's repeat is reported before its value is read" with scenarios {
  with_tool(() => {
    write_file("plan", "# A plan\n\n192.0.2.0/24 next-hop=10.0.0.1 path=64500 med=5 med=bad\n")
    expect run_command("diff session --plan plan") == refused("plan: line 3: `med` is given twice")
  })
}

test "a damaged policy or plan is refused, though no route would be sent" with scenarios {
  (plan, policy, reason): (Str, Str, Str) = each(
    (plan_text, "", "policy: it has no `internal` or `external N` line"),
    (plan_text, "# internal\n", "policy: it has no `internal` or `external N` line"),
    (plan_text, "internal\nreject\nallow", "policy: line 3: expected `accept` or `reject`"),
    (plan_text, "internal\n# All\rreject", "policy: line 2: its comment has a control character"),
    ("10.0.0.0/8 path=1", "internal\nreject", "plan: line 1: `next-hop` is missing"),
  )
  with_tool(() => {
    expect run_diff(three_routes, plan, policy, "--allow-empty-plan") == refused(reason)
  })
}

test "a mistake is refused even in a rule that matches nothing" with scenarios {
  policy = "external 64500\naccept\naccept via=64999 then local-pref=50\n"
  with_tool(() => {
    expect run_diff(no_routes_held, "192.0.2.0/24 next-hop=10.0.0.1 path=\n", policy) == refused(
      "policy: line 3: `local-pref` is only for `internal`, and `prepend` for `external`"
    )
  })
}
