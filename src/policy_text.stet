// Policies as text, and the report on what one did.
import ./attribute_text { Mistake, parse_u32 }
import ./policies { Export, Policy, Rule }
import ./rewrites { Neighbor, Network }
import ./route_text

// Returns none if the text has only comments and blank lines.
pub fn parse(text: Str) -> Policy? {
  var found: Policy? = none
  route_text.each_line(text, (line, words) => {
    if edit found is some(policy) {
      policy.rules.push(parse_rule(line, words))
    } else {
      neighbor = parse_neighbor(words)
        else fail Mistake { reason: "expected `internal`, or `external N` where N isn't 0" }
      found = Policy { neighbor }
    }
  })

  found
}

fn parse_neighbor(words: [Str]) -> Neighbor? {
  match words {
    ["internal"] => :internal
    ["external", number] => :external(try Network.of(try parse_u32(number)))
    else => none
  }
}

fn parse_rule(line: Int, words: [Str]) -> Rule {
  match words {
    ["reject"] => Rule { line, verdict: :reject }
    ["accept"] => Rule { line, verdict: :accept }
    else => fail Mistake { reason: "expected `accept` or `reject`" }
  }
}

// Says how many routes each rule decided. Every line ends with a newline.
pub fn report(policy: Policy, export: Export) -> Text {
  var text = ""
  for at, rule in policy.rules {
    outcome = if rule.verdict is :reject { "rejected" } else { "accepted" }
    text.add("policy line {rule.line}: {export.count(:rule(at))} {outcome}\n")
  }

  text + "policy: {export.count(:unmatched)} unmatched, {export.count(:withheld)} withheld\n"
}
