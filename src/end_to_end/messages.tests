// `diff` sends just what has changed, and withdraws last.
import server/scenarios { CommandResult, read_file, read_file_bytes, run_command, write_file }
import ../samples { update }
import ./tool { expect_sent, no_routes_held, plan_text, three_routes, with_tool }

const summary_line = "3 announced, 1 withdrawn, 1 unchanged: 3 messages, 126 bytes;"
  + " four-byte network numbers, messages of up to 4096 bytes\n"

test "diff lists the messages, and the list can be replayed" with scenarios {
  listing = """
    # message 1, 50 bytes
    announce 10.2.0.0/16 next-hop=192.0.2.1 path=64500,4200000000 origin=igp
    # message 2, 50 bytes
    announce 10.5.0.0/16 10.6.0.0/24 next-hop=192.0.2.1 path=64500 origin=igp
    # message 3, 26 bytes
    withdraw 10.3.0.0/16

    """
  with_tool(() => {
    expect run_command("diff session --plan plan")
      == CommandResult { stdout: listing, stderr: summary_line }
    expect run_command("diff session - --plan plan", input: listing).stdout == ""
  })
}

test "a long list replays to the plan too, and its summary adds up" with scenarios {
  old_blocks = List.filled_by(1500, i => "9.{i / 256}.{i % 256}.0/24").join(" ")
  new_blocks = List.filled_by(1200, i => "8.{i / 256}.{i % 256}.0/24").join(" ")
  with_tool(() => {
    write_file("more", "announce {old_blocks} next-hop=192.0.2.1 path=1")
    write_file("plan", "{plan_text}\n{new_blocks} next-hop=192.0.2.1 path=1")
    listed = run_command("diff session more --plan plan")
    expect listed.stderr.starts_with("1,203 announced, 1,501 withdrawn, 1 unchanged: ")
    again = run_command("diff session more - --plan plan", input: listed.stdout)
    expect again.stderr.starts_with("0 announced, 0 withdrawn, 1,204 unchanged: 0 messages")
  })
}

test "diff saves the messages as bytes, which can be replayed" with scenarios {
  expected = update("", "40010100 40020a 0202 0000fbf4 fa56ea00 400304c0000201", "100a02")
    + update("", "40010100 400206 0201 0000fbf4 400304c0000201", "100a05 180a0600")
    + update("100a03", "", "")
  with_tool(() => {
    expect run_command("diff session --plan plan -o out") == CommandResult { stderr: summary_line }
    expect read_file_bytes("out") == expected
    expect run_command("diff session out --plan plan -o rest").exit_code == 0
    expect read_file("rest") == "" and run_command("table session out rest").exit_code == 0
  })
}

test "a route that's only spelled differently is unchanged, but a MED of 0 is a change"
    with scenarios {
  session = no_routes_held
    + "announce 192.0.2.0/24 next-hop=10.0.0.1 path=64500,\{1,2} communities=1:2,2:1\n"
    + "announce 198.51.100.0/24 next-hop=10.0.0.1 path=64500\n"
  plan = "192.0.2.0/24 communities=2:1,1:2,2:1 origin=igp path=64500,\{2,1,2} next-hop=10.0.0.1"
    + "  # The same\r\n"
    + "198.51.100.0/24 next-hop=10.0.0.1 path=64500 med=0  # Changed\u{c}\n"
  listing = """
    # message 1, 54 bytes
    announce 198.51.100.0/24 next-hop=10.0.0.1 path=64500 origin=igp med=0

    """
  with_tool(() => {
    write_file("session", session)
    listed = run_command("diff session --plan -", input: plan)
    expect_sent(listed, listing, "1 announced, 0 withdrawn, 1 unchanged")
  })
}

test "a withdrawal gets a message of its own, though an announcement has room" with scenarios {
  halves = "203.0.113.0/25 203.0.113.128/25 next-hop=10.0.0.2 path=64500,4200000001 origin=igp"
    + " communities=64500:7"
  plan = """
    192.0.2.0/24 next-hop=10.0.0.1 path=64500 origin=igp
    198.51.100.0/24 next-hop=10.0.0.1 path=64500 origin=igp med=50
    {halves}
    """
  listing = """
    # message 1, 54 bytes
    announce 198.51.100.0/24 next-hop=10.0.0.1 path=64500 origin=igp med=50
    # message 2, 64 bytes
    announce {halves}
    # message 3, 27 bytes
    withdraw 203.0.113.0/24

    """
  with_tool(() => {
    write_file("session", three_routes)
    expect_sent(run_command("diff session --plan -", input: plan), listing)
  })
}

test "no block is withdrawn before its replacement, in the list or in the bytes" with scenarios {
  held = List.filled_by(2048, i => "10.{i / 256}.{i % 256}.0/24")
  held_hex = List.filled_by(2048, i => "180a{i.hex(4)}")
  plan = """
    10.0.0.0/14 next-hop=192.0.2.1 path=64500
    10.4.0.0/14 next-hop=192.0.2.2 path=64500
    """
  listing = """
    # message 1, 44 bytes
    announce 10.0.0.0/14 next-hop=192.0.2.1 path=64500 origin=igp
    # message 2, 44 bytes
    announce 10.4.0.0/14 next-hop=192.0.2.2 path=64500 origin=igp
    # message 3, 4095 bytes
    withdraw {held[..1018].join(" ")}
    # message 4, 4095 bytes
    withdraw {held[1018..2036].join(" ")}
    # message 5, 71 bytes
    withdraw {held[2036..].join(" ")}

    """
  stream = update("", "40010100 400204 0201 fbf4 400304c0000201", "0e0a00")
    + update("", "40010100 400204 0201 fbf4 400304c0000202", "0e0a04")
    + update(held_hex[..1018].join(""), "", "")
    + update(held_hex[1018..2036].join(""), "", "")
    + update(held_hex[2036..].join(""), "", "")
  with_tool(() => {
    write_file("session", "open\nopen\nannounce {held.join(" ")} next-hop=192.0.2.1 path=64500")
    write_file("plan", plan)
    expect run_command("diff session --plan plan").stdout == listing
    expect run_command("diff session --plan plan -o out").exit_code == 0
    expect read_file_bytes("out") == stream
  })
}
