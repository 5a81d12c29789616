// Who a policy says the neighbor is, and whether the session's OPENs bear that out.
import ./sessions { Offer }

// An external neighbor is outside our network, whose number it holds.
pub type Neighbor = internal | external(Network)
pub type Network = u32 where it != 0

// Both OPENs are saved ones, and their networks differ.
pub spec fn joins_two_networks(opens: [Offer]) -> Bool {
  opens is [first, second]
    and first.router is some(one)
    and second.router is some(other)
    and one.network != other.network
}

// An internal session stays in one network, and just one end of an external one is ours.
pub spec fn agrees_with(neighbor: Neighbor, opens: [Offer]) -> Bool {
  match neighbor {
    :internal => not joins_two_networks(opens)
    :external(ours) => opens.any(offer => offer.router is none)
      or opens.count(offer => offer.router?.network == u32(ours)) == 1
  }
}

// The numbers in two OPENs that aren't from a session with the policy's neighbor.
pub data Contradiction { first: u32, second: u32 }

Contradiction is Shown {
  fn text(self) -> Text {
    "its first line doesn't suit the session, whose OPENs are from {@first} and {@second}"
  }
}

// Nothing is checked if either OPEN is made up. They don't say which side is ours, so either may
// be.
pub fn check_opens(neighbor: Neighbor, opens: [Offer]) {
  claim if opens.size == 2 { succeeds == agrees_with(neighbor, opens) }

  [one, other] = opens else return
  (some(first), some(second)) = (one.router?.network, other.router?.network) else return
  agrees = match neighbor {
    :internal => first == second
    :external(ours) => first != second and (first == ours or second == ours)
  }

  if not agrees { fail Contradiction { first, second } }
}
