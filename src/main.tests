// These tests run the real main on a simulated machine.
import server/scenarios { CommandResult, run_command, write_file }
import ./samples { open, update }

const session_text = """
  open four-byte-as
  open four-byte-as extended-messages
  announce 10.1.0.0/16 10.2.0.0/16 10.3.0.0/16 10.4.0.0/16 next-hop=192.0.2.1 path=64500
  withdraw 10.4.0.0/16
  """

fn with_tool(scene: fn()) {
  scenarios.run(main, autostart: false, files: [("session", session_text)], scene)
}

fn refused(reason: Str) -> CommandResult {
  CommandResult { exit_code: 1, stderr: "repack: {reason}\n" }
}

test "table replays a session's files in order" with scenarios {
  expected = """
    # 2 routes; four-byte network numbers, messages of up to 4096 bytes
    10.1.0.0/16 next-hop=192.0.2.1 path=64500 origin=igp
    10.3.0.0/16 next-hop=192.0.2.1 path=64500 origin=igp

    """
  with_tool(() => {
    expect run_command("table session -", input: "withdraw 10.2.0.0/16")
      == CommandResult { stdout: expected }
  })
}

test "a session that can't be used exits with 1, and a wrong command line with 2" with scenarios {
  with_tool(() => {
    write_file("more", "\nopen")
    expect run_command("table session more")
      == refused("more: line 2: a third OPEN comes with no NOTIFICATION before it")
    expect run_command("table more") == refused("the session doesn't have an OPEN from each side")
    expect run_command("table x")
      == CommandResult { exit_code: 2, stderr: "repack: \"x\": no such file or folder\n" }
    expect run_command("table").exit_code == 2
  })
}

test "table reads a saved session, and says where one is damaged" with scenarios {
  saved = open("") + open("") + update("", "40010100 4002040201fbf4 400304c0000201", "080a")
  expected = """
    # 1 route; two-byte network numbers, messages of up to 4096 bytes
    10.0.0.0/8 next-hop=192.0.2.1 path=64500 origin=igp

    """
  with_tool(() => {
    expect run_command("table -", input: saved) == CommandResult { stdout: expected }
    write_file("cut", saved[..saved.size - 1])
    expect run_command("table cut")
      == refused("cut: message 3, at byte 62: the input ends inside the message")
    write_file("pcap", samples.hex("d4c3b2a1"))
    expect run_command("table pcap") == refused("pcap: it's neither BGP messages nor text")
  })
}
