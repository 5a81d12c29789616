// What the tests in this folder share. They run the real main on a simulated machine, and there's a
// file for each rule or family of rules.
import server/scenarios { CommandResult, read_file, run_command, write_file }
import ../main

pub const no_routes_held = "open four-byte-as\nopen four-byte-as\n"

pub const three_routes = no_routes_held
  + "announce 192.0.2.0/24 198.51.100.0/24 203.0.113.0/24 next-hop=10.0.0.1 path=64500"

pub const filtered_session = no_routes_held + """
  announce 192.0.2.0/24 198.51.100.0/24 next-hop=10.0.0.1 path=64500
  announce 192.0.2.7/32 203.0.113.9/32 next-hop=192.0.2.66 path=64500 communities=65535:666
  """

pub const session_text = """
  open four-byte-as
  open four-byte-as extended-messages
  announce 10.1.0.0/16 10.2.0.0/16 10.3.0.0/16 10.4.0.0/16 next-hop=192.0.2.1 path=64500
  withdraw 10.4.0.0/16
  """

pub const plan_text = """
  10.1.0.0/16 10.5.0.0/16 10.6.0.0/24 next-hop=192.0.2.1 path=64500
  10.2.0.0/16 next-hop=192.0.2.1 path=64500,4200000000
  """

pub fn with_tool(scene: fn()) {
  scenarios.run(
    main.main,
    autostart: false,
    files: [("session", session_text), ("plan", plan_text)],
    scene,
  )
}

pub fn refused(reason: Str) -> CommandResult {
  CommandResult { exit_code: 1, stderr: "repack: {reason}\n" }
}

// Expects a run to list just these messages, and to have `said` somewhere in its standard error.
pub fn expect_sent(result: CommandResult, listing: Str, said: Str = "") {
  expect result.exit_code == 0 and result.stdout == listing
  expect result.stderr.contains(said)
}

// Lists the messages. It also saves them, with any policy piped in, and expects the same verdict.
// Then it replays them, and expects a second run to send nothing.
pub fn run_diff(session: [u8], plan: Str, policy: Str? = none, options: Str = "") -> CommandResult {
  write_file("session", session)
  write_file("plan", plan)
  write_file("out", "old")
  if policy is some(text) { write_file("policy", text) }
  (by_name, by_pipe) = if policy is none { ("", "") } else { ("--policy policy", "--policy -") }

  listed = run_command("diff session --plan plan {by_name} {options}")
  saved = run_command("diff session --plan plan {by_pipe} {options} -o out", input: policy else "")
  stderr = listed.stderr.replace("repack: policy:", "repack: -:")
  expect saved == CommandResult { exit_code: listed.exit_code, stderr }
  if listed.exit_code == 0 {
    expect_sent(run_command("diff session out --plan plan {by_name} {options}"), "")
  } else {
    expect listed.stdout == "" and read_file("out") == "old"
  }

  listed
}
