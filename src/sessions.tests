import ./route_text
import ./syntax { BadLine }

fn played(script: Str) -> Session {
  var session = Session()
  route_text.play(edit session, script)
  session
}

test "a capability counts only if both sides offered it" {
  both = "four-byte-as extended-messages"
  (first, second, terms) = each(
    (both, both, Terms { width: :four, max_message_size: 65535 }),
    (both, "four-byte-as", Terms { width: :four, max_message_size: 4096 }),
    ("extended-messages", both, Terms { width: :two, max_message_size: 65535 }),
    (both, "", Terms { width: :two, max_message_size: 4096 }),
  )
  expect played("open {first}\nopen {second}").terms() == terms
}

test "a session without IPv4 routes, or with path ids in either direction, is refused" {
  sender = Offer { sends_path_ids: true }
  receiver = Offer { receives_path_ids: true }
  expect negotiate(Offer {}, Offer { ipv4_routes: false }) fails :no_ipv4
  expect negotiate(sender, receiver) fails :path_ids
  expect negotiate(receiver, sender) fails :path_ids
  expect negotiate(receiver, receiver) == negotiate(Offer {}, Offer {})
}

test "a NOTIFICATION drops the routes, and the next OPENs settle new terms" {
  ended = "open\nopen\nannounce 9.0.0.0/8 next-hop=1.1.1.1 path=1\nnotification\n"
  expect played(ended).terms() fails :closed

  again = played(ended + "open four-byte-as\nopen four-byte-as")
  expect again.table.is_empty() and again.terms().width == :four
}

test "messages out of order are refused" {
  expect played("open").terms() fails :not_opened
  expect played("open\nwithdraw 9.0.0.0/8") fails BadLine {
    number: 2,
    reason: Problem.early_update.message,
  }

  expect played("open\nopen\nopen") fails BadLine { number: 3, reason: Problem.extra_open.message }
}
