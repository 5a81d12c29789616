// No file that the command line names is ignored, read twice or overwritten. test/aliases.py tries
// the links, pipes and redirections that need a real machine.
import server/scenarios { CommandResult, read_file, run_command, write_file }
import ../samples
import ./tool { expect_sent, plan_text, refused, session_text, three_routes, with_tool }

test "a named input is never overwritten, and standard input isn't read twice" with scenarios {
  with_tool(() => {
    expect run_command("diff session --plan plan -o ./plan")
      == CommandResult { exit_code: 2, stderr: "repack: --out is one of the inputs (see --help)\n" }
    expect run_command("diff session --plan plan -o session").exit_code == 2
    expect run_command("diff - --plan -", input: session_text).exit_code == 2
    expect read_file("plan") == plan_text and read_file("session") == session_text
  })
}

test "a policy is an input like any other" with scenarios {
  with_tool(() => {
    write_file("policy", "internal\naccept")
    expect run_command("diff session --plan plan --policy policy -o ./policy").exit_code == 2
    expect run_command("diff session --plan - --policy -", input: plan_text).exit_code == 2
    expect run_command("diff session --plan plan --policy missing").exit_code == 2
    expect run_command("diff session --plan plan --policy -", input: samples.hex("fffe"))
      == refused("-: it isn't text")
    expect read_file("policy") == "internal\naccept"
  })
}

test "whatever fails, the output is the old file or the whole new one" with scenarios {
  with_tool(() => {
    write_file("out", "old")
    scenarios.check_all_or_nothing("diff session --plan plan -o out")
  })
}

// Returns the option with its value, in a spelling that the test chooses.
fn spelled(option: Str, value: Str) -> Text {
  starts: List<Text> = if option == "--out" {
    ["--out ", "--out=", "-o ", "-o"]
  } else {
    ["{option} ", "{option}="]
  }

  starts[each(0..starts.size)] + value
}

test "a second plan, policy or output is a wrong command line, in any spelling" with scenarios {
  (option, first, second, rest) = each(
    ("--plan", "plan", "other", "-o out"),
    ("--policy", "strict", "all", "--plan plan -o out"),
    ("--out", "out", "new", "--plan plan"),
  )
  command =
    "diff {spelled(option, first)} session {rest} {spelled(option, each(second, first, "-"))}"
  with_tool(() => {
    write_file("other", "198.51.100.0/24 next-hop=10.0.0.1 path=64500")
    write_file("strict", "external 64496\nreject block=10.1.0.0/16\naccept")
    write_file("all", "external 64496\naccept")
    write_file("out", "old")
    expect run_command(command)
      == CommandResult { exit_code: 2, stderr: "repack: {option} was given twice (see --help)\n" }
    expect read_file("out") == "old" and read_file("new") is none
  })
}

test "--leave and switches may be repeated, and every session file counts" with scenarios {
  listing = """
    # message 1, 54 bytes
    announce 192.0.2.0/24 next-hop=10.0.0.1 path=64500 origin=igp med=5
    # message 2, 27 bytes
    withdraw 203.0.113.0/24

    """
  options = "--leave 198.51.100.0/24 --as4-path --leave 10.0.0.0/8 --as4-path"
    + each("", " --allow-empty-plan --allow-empty-plan")
  with_tool(() => {
    write_file("session", three_routes)
    write_file("later", "announce 10.0.0.0/8 next-hop=10.0.0.1 path=64500\n")
    write_file("empty", "")
    write_file("plan", "192.0.2.0/24 next-hop=10.0.0.1 path=64500 med=5\n")
    listed = run_command("diff session later empty --plan plan {options}")
    expect_sent(listed, listing, "1 announced, 1 withdrawn, 2 unchanged")
  })
}
