// A policy is refused if the session's saved OPENs contradict it.
import server/scenarios { run_command, write_file }
import ../samples { open_from }
import ./tool { expect_sent, no_routes_held, refused, run_diff, with_tool }

// The OPENs of two routers, with these numbers in their two-byte fields.
fn opens(first: Int, second: Int) -> List<u8> {
  open_from(first, "00000001") + open_from(second, "00000002")
}

const one_route = "10.0.0.0/8 next-hop=10.0.0.1 path=64501"

fn expect_suits(session: [u8], neighbor: Str) {
  expect run_diff(session, one_route, "{neighbor}\naccept").exit_code == 0
}

fn expect_contradicts(session: [u8], neighbor: Str, numbers: Str) {
  expect run_diff(session, one_route, "{neighbor}\naccept")
    == refused("policy: its first line doesn't suit the session, whose OPENs are from {numbers}")
}

test "between two networks, a policy has to be external, and name one of them" with scenarios {
  (first, second) = each((64500, 64999), (64999, 64500))
  with_tool(() => {
    expect_suits(opens(first, second), "external 64500")
    expect_suits(opens(first, second), "external 64999")
    expect_contradicts(opens(first, second), "internal", "{first} and {second}")
    expect_contradicts(opens(first, second), "external 7", "{first} and {second}")
  })
}

test "inside one network, a policy has to be internal" with scenarios {
  with_tool(() => {
    expect_suits(opens(64500, 64500), "internal")
    expect_contradicts(opens(64500, 64500), "external 64500", "64500 and 64500")
  })
}

test "an OPEN's number is the one in its four-byte capability, if it has one" with scenarios {
  wide = open_from(23456, "00000001", "4104 fa56ea01")
  both_wide = wide + open_from(23456, "00000002", "4104 fa56ea02")
  with_tool(() => {
    expect_suits(both_wide, "external 4200000001")
    expect_contradicts(both_wide, "internal", "4200000001 and 4200000002")
    expect_contradicts(both_wide, "external 23456", "4200000001 and 4200000002")

    // That holds though the other side has no such capability.
    one_wide = wide + open_from(64999, "00000002")
    expect_suits(one_wide, "external 64999")
    expect_contradicts(one_wide, "external 23456", "4200000001 and 64999")
  })
}

test "only the OPENs since the last NOTIFICATION count" with scenarios {
  session = opens(64500, 64500) + samples.message(3, samples.hex("0602")) + opens(64500, 64999)
  with_tool(() => {
    expect_suits(session, "external 64500")
    expect_contradicts(session, "internal", "64500 and 64999")
  })
}

test "nothing is checked if an OPEN is made up, or there's no policy" with scenarios {
  files = each("saved made-up", "made-up saved", "session reset")
  with_tool(() => {
    write_file("session", opens(64500, 64999))
    write_file("saved", open_from(64500, "00000001"))
    write_file("made-up", "open")
    write_file("reset", "notification\nopen\nopen")
    write_file("plan", one_route)
    expect run_command("diff session --plan plan").exit_code == 0
    for policy in ["external 7\naccept", "internal\naccept"] {
      expect run_command("diff {files} --plan plan --policy -", input: policy).exit_code == 0
    }
  })
}

test "an internal policy tells a no-export route only to an internal neighbor" with scenarios {
  plan = "{one_route} local-pref=200 communities=65535:65281"
  listing = """
    # message 1, 59 bytes
    announce 10.0.0.0/8 next-hop=10.0.0.1 path=64501 origin=igp local-pref=200 communities=65535:65281

    """
  with_tool(() => {
    expect_sent(run_diff(no_routes_held, plan, "internal\naccept"), listing, "1 announced")
    expect run_diff(opens(64500, 64999), plan, "internal\naccept").exit_code == 1
  })
}
