// Policies as text, and the report on what one did.
import ./attribute_text { parse_community }
import ./block_lists { BlockList }
import ./blocks { parse_address }
import ./conditions { CommunityList, CommunityPattern, Condition, Source }
import ./neighbors { Neighbor, Network }
import ./policies { Export, Policy }
import ./rewrites { Actions }
import ./rules { Rule, Verdict }
import ./syntax { Mistake, each_line, each_setting, parse_list, parse_u32 }

table ConditionName | example: Str {
  block             | "10.0.0.0/8 or 10.0.0.0/8:16-24, with no bits set past a block's length"
  community         | "64500:1 or 64500:*"
  via               | "64501"
  from              | "64501 or local"
}

table ActionName     | word: Str            | example: Str {
  next_hop           | "next-hop"           | "192.0.2.1"
  med                | "med"                | "10"
  local_pref         | "local-pref"         | "100"
  prepend            | "prepend"            | "64500,64500"
  remove_communities | "remove-communities" | "64500:1,64501:*"
  add_communities    | "add-communities"    | "64500:1,64500:2"
}

// Returns none if the text has only comments and blank lines.
pub fn parse(text: Str) -> Policy? {
  var found: Policy? = none
  each_line(text, (line, words) => {
    if edit found is some(policy) {
      if not policy.add(parse_rule(line, words)) {
        fail Mistake { reason: "`local-pref` is only for `internal`, and `prepend` for `external`" }
      }
    } else {
      neighbor = parse_neighbor(words)
        else fail Mistake { reason: "expected `internal`, or `external N` where N isn't 0" }
      found = Policy(neighbor)
    }
  })

  found
}

fn parse_neighbor(words: [Str]) -> Neighbor? {
  match words {
    ["internal"] => :internal
    ["external", number] => :external(try Network.of(try parse_u32(number)))
    else => none
  }
}

fn parse_rule(line: Int, words: [Str]) -> Rule {
  [verb, ..] = words else panic("a line that's passed on has a word")
  end = words.find("then") else words.size
  verdict: Verdict = match (verb, words[end..]) {
    ("reject", []) => :reject
    ("reject", _) => fail Mistake { reason: "a rule that rejects can't have `then`" }
    ("accept", []) => :accept(Actions {})
    ("accept", ["then"]) => fail Mistake { reason: "expected an action after `then`" }
    ("accept", _) => :accept(parse_actions(words[end + 1..]))
    else => fail Mistake { reason: "expected `accept` or `reject`" }
  }

  Rule { line, conditions: parse_conditions(words[1..end]), verdict }
}

fn parse_conditions(words: [Str]) -> List<Condition> {
  var found = List<Condition>()
  each_setting(words, setting => {
    known = ConditionName.from_name(setting.name)
      else fail Mistake { reason: "`{setting.name}` isn't a condition" }
    condition = parse_condition(known, setting.value)
      else fail Mistake { reason: "`{known.name}` takes a list of items like {known.example}" }
    found.push(condition)
  })

  found
}

fn parse_actions(words: [Str]) -> Actions {
  var actions = Actions {}
  each_setting(words, setting => {
    known = ActionName.all.first_where(action => action.word == setting.name)
      else fail Mistake { reason: "`{setting.name}` isn't an action" }
    set_action(edit actions, known, setting.value)
      else fail Mistake { reason: "`{known.word}` should be like {known.word}={known.example}" }
  })

  actions
}

fn parse_condition(name: ConditionName, value: Str?) -> Condition? {
  list = try value
  match name {
    :block => :block(try BlockList.parse(list))
    :community => :community(try parse_community_list(list))
    :via => :via(Set.of(try parse_list(list, parse_u32)))
    :from => :from(Set.of(try parse_list(list, parse_source)))
  }
}

// Returns none if the value is missing or malformed.
fn set_action(edit actions: Actions, name: ActionName, given: Str?) -> ()? {
  value = try given
  match name {
    :next_hop => actions.next_hop = try parse_address(value)
    :med => actions.med = try parse_u32(value)
    :local_pref => actions.local_pref = try parse_u32(value)
    :prepend => actions.prepended = try parse_list(value, parse_u32)
    :remove_communities => actions.removed_communities = try parse_community_list(value)
    :add_communities => actions.added_communities = try parse_list(value, parse_community)
  }

  ()
}

fn parse_community_list(list: Str) -> CommunityList? {
  CommunityList { patterns: Set.of(try parse_list(list, parse_pattern)) }
}

fn parse_pattern(text: Str) -> CommunityPattern? {
  half = text.strip_suffix(":*") else return :exactly(try parse_community(text))
  :first_half(try u16.of(try half.parse_digits(10)))
}

fn parse_source(text: Str) -> Source? {
  if text == "local" { :local } else { :network(try parse_u32(text)) }
}

// Says how many routes each rule decided. Every line ends with a newline.
pub fn report(policy: Policy, export: Export) -> Text {
  var text = ""
  for at, rule in policy.rules {
    outcome = if rule.verdict is :reject { "rejected" } else { "accepted" }
    text.add("policy line {rule.line}: {export.count(:rule(at))} {outcome}\n")
  }

  text + "policy: {export.count(:unmatched)} unmatched, {export.count(:withheld)} withheld\n"
}
