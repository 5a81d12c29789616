// A session is replayed in order, and `table` prints the routes that it leaves.
import server/scenarios { CommandResult, run_command, write_file }
import ../samples { open, reply, update }
import ../sessions
import ./tool { no_routes_held, refused, with_tool }

test "table replays a session's files in order" with scenarios {
  expected = """
    # 2 routes; four-byte network numbers, messages of up to 4096 bytes
    10.1.0.0/16 next-hop=192.0.2.1 path=64500 origin=igp
    10.3.0.0/16 next-hop=192.0.2.1 path=64500 origin=igp

    """
  with_tool(() => {
    expect run_command("table session -", input: "withdraw 10.2.0.0/16")
      == CommandResult { stdout: expected }
  })
}

test "table reads a saved session, and says where one is damaged" with scenarios {
  saved = open("") + reply("") + update("", "40010100 4002040201fbf4 400304c0000201", "080a")
  expected = """
    # 1 route; two-byte network numbers, messages of up to 4096 bytes
    10.0.0.0/8 next-hop=192.0.2.1 path=64500 origin=igp

    """
  with_tool(() => {
    expect run_command("table -", input: saved) == CommandResult { stdout: expected }
    write_file("cut", saved[..saved.size - 1])
    expect run_command("table cut")
      == refused("cut: message 3, at byte 62: the input ends inside the message")
    write_file("pcap", samples.hex("d4c3b2a1"))
    expect run_command("table pcap") == refused("pcap: it's neither BGP messages nor text")
  })
}

test "table shows only what follows the last NOTIFICATION, in one form and order" with scenarios {
  first = no_routes_held + """
    announce 172.16.0.0/12 next-hop=10.0.0.1 path=64500
    notification
    open extended-messages four-byte-as
    """
  second = """
    open extended-messages
    announce 10.0.0.0/16 9.0.0.0/8 10.0.0.0/8 192.0.2.0/24 path=64500,\{64502,64501} communities=2:1,1:2,2:1 next-hop=10.0.0.1
    withdraw 192.0.2.0/24 198.51.100.0/24
    announce 10.0.0.0/8 next-hop=10.0.0.2 path= origin=egp
    """
  expected = """
    # 3 routes; two-byte network numbers, messages of up to 65535 bytes
    9.0.0.0/8 next-hop=10.0.0.1 path=64500,\{64501,64502} origin=igp communities=1:2,2:1
    10.0.0.0/8 next-hop=10.0.0.2 path= origin=egp
    10.0.0.0/16 next-hop=10.0.0.1 path=64500,\{64501,64502} origin=igp communities=1:2,2:1

    """
  with_tool(() => {
    write_file("first", first)
    expect run_command("table first -", input: second) == CommandResult { stdout: expected }
  })
}

test "table refuses a session that a NOTIFICATION has left closed" with scenarios {
  session = "{no_routes_held}announce 10.0.0.0/8 next-hop=10.0.0.1 path=64500\nnotification\n"
  with_tool(() => {
    expect run_command("table -", input: session)
      == refused("a NOTIFICATION ended the session, so the neighbor has dropped its routes")
  })
}

test "a session that can't be used exits with 1, and a wrong command line with 2" with scenarios {
  with_tool(() => {
    write_file("more", "\nopen")
    expect run_command("table session more")
      == refused("more: line 2: a third OPEN comes with no NOTIFICATION before it")
    expect run_command("table more") == refused("the session doesn't have an OPEN from each side")
    expect run_command("table x")
      == CommandResult { exit_code: 2, stderr: "repack: \"x\": no such file or folder\n" }
    expect run_command("table").exit_code == 2
  })
}

test "a session with ADD-PATH is refused, though an OPEN lists IPv4 twice" with scenarios {
  entries = each("00010102 00010101", "00010101 00010102")
  both_ways = samples.message(1, samples.hex("04 fbf4 005a 00000001 0c 020a 4508 {entries}"))
  receiver = samples.message(1, samples.hex("04 fde7 005a 00000002 08 0206 4504 00010101"))
  neither = samples.message(1, samples.hex("04 fde7 005a 00000002 00"))
  route = "40010100 4002040201fbf4 4003040a000001"
  expected = """
    # 1 route; two-byte network numbers, messages of up to 4096 bytes
    10.0.0.0/24 next-hop=10.0.0.1 path=64500 origin=igp

    """
  with_tool(() => {
    with_ids = both_ways + receiver + update("", route, "00000001 180a0000")
    expect run_command("table -", input: with_ids)
      == refused("-: message 2, at byte 41: {sessions.Problem.path_ids.message}")
    expect run_command("table -", input: both_ways + neither + update("", route, "180a0000"))
      == CommandResult { stdout: expected }
  })
}
