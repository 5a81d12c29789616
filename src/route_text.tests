import ./syntax { BadLine }

fn printed(table: Table) -> Text {
  var out = List<u8>()
  print_table(table, bytes => out.extend(bytes))
  out.into_text() else panic("a table prints as UTF-8")
}

test "a table prints a line for each block, in order of address" {
  plan = """
    # Comments and blank lines are skipped.

    10.0.0.0/16 9.0.0.0/8 path=1 next-hop=1.1.1.1  # So is this.
    10.0.0.0/8 next-hop=2.2.2.2 path= med=5
    """
  expect printed(parse_table(plan)) == """
    9.0.0.0/8 next-hop=1.1.1.1 path=1 origin=igp
    10.0.0.0/8 next-hop=2.2.2.2 path= origin=igp med=5
    10.0.0.0/16 next-hop=1.1.1.1 path=1 origin=igp

    """
  expect parse_table(printed(parse_table(plan))) == parse_table(plan)
}

test "a mistake in a table is refused with its line" {
  (line, reason) = each(
    ("9.0.0.0/8 next-hop=1.1.1.1 path=1", "9.0.0.0/8 is listed twice"),
    ("next-hop=1.1.1.1 path=1", "expected a block, such as 203.0.113.0/24"),
    ("8.0.0.1/8 path=1", "`8.0.0.1/8` isn't an IPv4 block with no bits set past its length"),
    ("8.0.0.0/8", "`next-hop` is missing"),
  )
  expect parse_table("9.0.0.0/8 next-hop=1.1.1.1 path=1\r\n\n{line}") fails BadLine {
    number: 3,
    reason,
  }
}

test "a damaged plan isn't taken for one long comment, which would withdraw everything" {
  plan = each("# 1 route\r9.0.0.0/8 next-hop=1.1.1.1 path=1\r", "# 1 ro\u{0}\u{0}\u{0}\u{0}")
  expect parse_table(plan) fails BadLine {
    number: 1,
    reason: "its comment has a control character",
  }

  expect parse_table("#\tZürich\r\n# The end\r").is_empty()
}

test "nor is a plan whose lines end with NEL or with Unicode's line separator" {
  ending = each("\u{85}", "\u{2028}")
  expect parse_table("# 1 route{ending}9.0.0.0/8 next-hop=1.1.1.1 path=1{ending}") fails BadLine {
    number: 1,
    ..,
  }
}

test "a mistake in a made-up session is refused with its line" {
  (line, reason) = each(
    ("open add-path", "`add-path` isn't four-byte-as or extended-messages"),
    ("withdraw", "expected a block, such as 203.0.113.0/24"),
    ("9.0.0.0/8", "expected open, announce, withdraw or a bare notification"),
  )
  var session = Session()
  expect play(edit session, "open\nopen\n{line}") fails BadLine { number: 3, reason }
}
