// The first rule that matches a route decides whether it's sent, and how it's rewritten.
import server/scenarios { run_command }
import ./tool { expect_sent, no_routes_held, run_diff, with_tool }

test "a range has just the blocks within it at its lengths, and the first rule decides"
    with scenarios {
  plan = "10.0.0.0/7 10.0.0.0/8 10.0.0.0/15 10.0.0.0/16 10.255.255.0/24 10.255.255.0/25"
    + " 11.0.0.0/16 192.0.2.0/24 192.0.2.0/25 next-hop=10.0.0.1 path=64501\n"
  policy = """
    internal
    accept block=10.0.0.0/8:16-24,192.0.2.0/24

    reject block=10.0.0.0/16
    """
  listing = """
    # message 1, 54 bytes
    announce 10.0.0.0/16 10.255.255.0/24 192.0.2.0/24 next-hop=10.0.0.1 path=64501 origin=igp

    """
  with_tool(() => {
    listed = run_diff(no_routes_held, plan, policy)
    expect_sent(listed, listing)
    expect listed.stderr.starts_with(
      "policy line 2: 3 accepted\npolicy line 4: 0 rejected\npolicy: 6 unmatched, 0 withheld\n"
    )
  })
}

test "a rule decides only if all its conditions hold" with scenarios {
  plan = """
    1.0.0.0/8 2.0.0.0/8 next-hop=10.0.0.1 path=(5),6 communities=64500:1
    1.1.0.0/16 next-hop=10.0.0.1 path=(5),6 communities=64501:1
    1.2.0.0/16 next-hop=10.0.0.1 path=6 communities=64500:1
    1.3.0.0/16 next-hop=10.0.0.1 path=(5),7 communities=64500:1
    """
  policy = "external 9\naccept from=6 via=5 community=64500:* block=1.0.0.0/8:8-32"
  with_tool(() => {
    listed = run_diff(no_routes_held, plan, policy)
    expect listed.stdout.words().filter(word => word.contains("/")) == ["1.0.0.0/8"]
    expect listed.stderr.starts_with("policy line 2: 1 accepted\npolicy: 4 unmatched, 0 withheld\n")
  })
}

test "the first rule decides, though routes with the same attributes differ in it" with scenarios {
  plan = """
    10.0.0.0/8 10.1.0.0/16 10.2.0.0/16 192.0.2.0/24 next-hop=10.0.0.1 path=64501 communities=64500:7
    198.51.100.0/24 next-hop=10.0.0.1 path=64502
    """
  policy = """
    external 64500
    reject block=10.1.0.0/16 community=64500:7
    accept block=192.0.2.0/24,198.51.100.0/24 via=64501 then med=1
    accept community=64500:7 then med=2
    reject block=10.2.0.0/16
    accept then med=3
    """
  listing = """
    # message 1, 62 bytes
    announce 10.0.0.0/8 10.2.0.0/16 next-hop=10.0.0.1 path=64500,64501 origin=igp med=2 communities=64500:7
    # message 2, 61 bytes
    announce 192.0.2.0/24 next-hop=10.0.0.1 path=64500,64501 origin=igp med=1 communities=64500:7
    # message 3, 54 bytes
    announce 198.51.100.0/24 next-hop=10.0.0.1 path=64500,64502 origin=igp med=3

    """
  with_tool(() => {
    expect_sent(run_diff("open\nopen", plan, policy), listing, "policy line 4: 2 accepted")
  })
}

test "the first rule decides, whichever kind of condition each has" with scenarios {
  plan = """
    1.1.0.0/16 next-hop=10.0.0.1 path=64501
    5.1.0.0/16 6.0.0.0/8 next-hop=10.0.0.1 path= communities=64500:7
    7.0.0.0/8 next-hop=10.0.0.1 path=
    8.0.0.0/8 next-hop=10.0.0.1 path=64502,\{64503}
    """
  policy = """
    internal
    accept via=64501 then med=1
    reject block=1.0.0.0/8:8-32,2.0.0.0/8:8-32,3.0.0.0/8:8-32,4.0.0.0/8:8-32,5.0.0.0/8:8-32
    accept community=64500:* then med=2
    accept from=local,64502,64503 then med=3
    """
  listing = """
    # message 1, 53 bytes
    announce 1.1.0.0/16 next-hop=10.0.0.1 path=64501 origin=igp med=1
    # message 2, 53 bytes
    announce 6.0.0.0/8 next-hop=10.0.0.1 path= origin=igp med=2 communities=64500:7
    # message 3, 46 bytes
    announce 7.0.0.0/8 next-hop=10.0.0.1 path= origin=igp med=3

    """
  with_tool(() => {
    listed = run_diff(no_routes_held, plan, policy)
    expect_sent(listed, listing, "policy: 1 unmatched, 0 withheld")
  })
}

test "routes that come out alike are grouped" with scenarios {
  plan = """
    10.1.0.0/16 next-hop=10.0.0.1 path=
    100.64.0.0/24 next-hop=10.0.0.4 path=64510 communities=64500:100
    192.0.2.0/24 next-hop=10.0.0.1 path= local-pref=200 communities=64500:1
    198.51.100.0/24 next-hop=10.0.0.2 path=(65001) med=7 communities=64500:2
    203.0.113.0/24 next-hop=10.0.0.3 path=64501,64502 communities=64500:100,64501:5
    """
  policy = """
    # What the transit provider is told
    external 64500
    reject block=10.0.0.0/8:8-32
    accept from=local then next-hop=192.0.2.1 remove-communities=64500:*
    accept community=64500:100 via=64501 then next-hop=192.0.2.1 prepend=64500,64500 med=10 add-communities=64500:9 remove-communities=64500:*
    """
  listing = """
    # message 1, 51 bytes
    announce 192.0.2.0/24 198.51.100.0/24 next-hop=192.0.2.1 path=64500 origin=igp
    # message 2, 81 bytes
    announce 203.0.113.0/24 next-hop=192.0.2.1 path=64500,64500,64500,64501,64502 origin=igp med=10 communities=64500:9,64501:5

    """
  with_tool(() => {
    listed = run_diff(no_routes_held, plan, policy)
    expect_sent(listed, listing)
    expect listed.stderr.starts_with(
      "policy line 3: 1 rejected\npolicy line 4: 2 accepted\npolicy line 5: 1 accepted\n"
    )
  })
}

test "an internal neighbor is told all that no action changes" with scenarios {
  plan = """
    192.0.2.0/24 next-hop=10.0.0.1 path=(65001),64501 med=7 local-pref=100 communities=65535:65281 others=9:80:0a000001
    198.51.100.0/24 next-hop=10.0.0.1 path=64501 communities=65535:65282
    203.0.113.0/24 next-hop=10.0.0.1 path=64502,\{64501} local-pref=100
    """
  policy = """
    internal
    accept from=64501 then local-pref=300
    accept via=64501
    """
  listing = """
    # message 1, 81 bytes
    announce 192.0.2.0/24 next-hop=10.0.0.1 path=(65001),64501 origin=igp med=7 local-pref=300 communities=65535:65281 others=9:80:0a000001
    # message 2, 60 bytes
    announce 203.0.113.0/24 next-hop=10.0.0.1 path=64502,\{64501} origin=igp local-pref=100

    """
  with_tool(() => {
    listed = run_diff(no_routes_held, plan, policy)
    expect_sent(listed, listing)
    expect listed.stderr.starts_with(
      "policy line 2: 1 accepted\npolicy line 3: 1 accepted\npolicy: 0 unmatched, 1 withheld\n"
    )
  })
}

test "a plan begun with table gets our number twice under an external policy" with scenarios {
  session = "{no_routes_held}announce 192.0.2.0/24 next-hop=10.0.0.1 path=64500\n"
  listing = """
    # message 1, 51 bytes
    announce 192.0.2.0/24 next-hop=10.0.0.1 path=64500,64500 origin=igp

    """
  with_tool(() => {
    plan = run_command("table -", input: session).stdout
    expect_sent(run_diff(session, plan, "external 64500\naccept\n"), listing, "1 announced")
  })
}
