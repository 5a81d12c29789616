// Rule 6, for plans, made-up sessions and policies: whatever the damage, the program refuses just
// the line that a plain reading of README.md refuses.
import random { Rng }
import unicode
import ./policy_text
import ./route_text
import ./sessions { Session }

// ## The plain reading, which shares nothing with the program

fn number(text: Str, radix: Int = 10) -> Int? {
  var value = 0
  for byte in text.bytes {
    value = min(value * radix + try byte.to_digit(radix), 1 << 40)
  }

  if text.is_empty() { none } else { value }
}

fn is_number(text: Str, bits: Int = 32) -> Bool { number(text) is some(n) and n < 1 << bits }

fn are_numbers(text: Str, count: Int, bits: Int) -> Bool {
  parts = text.split(':').list()
  parts.size == count and parts.all(part => is_number(part, bits))
}

fn is_hex(text: Str) -> Bool { text.size % 2 == 0 and number("0{text}", 16) is not none }

fn address(text: Str) -> Int? {
  var value = 0
  for part in text.split('.') {
    if not is_number(part, 8) or part != "{try number(part)}" or text.count(".") != 3 {
      return none
    }

    value = value * 256 + try number(part)
  }

  value
}

fn block(text: Str) -> (Int, Int)? {
  [first, second] = text.split('/').list() else return none
  (start, length) = (try address(first), try number(second))
  if length <= 32 and start % 2.pow(32 - length) == 0 { (start, length) } else { none }
}

fn is_path(text: Str) -> Bool {
  var closer = ""
  for part in text.split(',') {
    var item = part
    for (open, close) in [("\{", "}"), ("[", "]"), ("(", ")")] {
      if closer == "" and item.starts_with(open) {
        item = item.trim_prefix(open)
        closer = close
      }
    }

    if item.strip_suffix(closer) is some(inner) {
      item = inner
      closer = ""
    }

    if not is_number(item) or closer == ")" { return text == "" }
  }

  closer == ""
}

fn are_others(text: Str) -> Bool {
  var seen = Map<Int, (Int?, Text)>()
  for item in text.split(',') {
    [code_text, flags_text, value] = item.split(':').list() else return false
    code = number(code_text) else return false
    flags = number(flags_text, 16)
    if code is 1..=8 | 14..=18 | 32 or code > 255 { return false }
    if flags is not some(0x80 | 0xc0 | 0xe0) or not is_hex(value) { return false }
    content = (flags, value.lower_ascii())
    if seen.get_or_insert(code, content) != content { return false }
  }

  true
}

fn is_attribute(word: Str) -> Bool {
  (name, some(value)) = word.cut('=') else return word == "atomic-aggregate"
  items = value.split(',').list()
  match name {
    "next-hop" => address(value) is not none
    "path" => is_path(value)
    "origin" => value is "igp" | "egp" | "incomplete"
    "med" | "local-pref" => is_number(value)
    "aggregator" => value.cut(':') is (by, some(at)) and is_number(by) and address(at) is not none
    "communities" => items.all(item => are_numbers(item, 2, 16))
    "large-communities" => items.all(item => are_numbers(item, 3, 32))
    "extended-communities" => items.all(item => item.size == 16 and is_hex(item))
    "others" => are_others(value)
    else => false
  }
}

// Returns the blocks of `BLOCK... ATTRIBUTE...`.
fn announced(words: [Str]) -> List<(Int, Int)>? {
  blocks = words.filter_map(block)
  attributes = words[blocks.size..]
  names = Set.of(attributes.map(word => word.cut('=').0))
  has_names = names.size == attributes.size and names.has("next-hop") and names.has("path")
  if blocks.size > 0 and has_names and attributes.all(is_attribute) { blocks } else { none }
}

fn hides_damage(line: Str) -> Bool {
  line.cut('#').1 is some(comment) and comment.trim_end().char_list().any(c => {
    c != '\t' and unicode.category(c) is :control | :line_separator | :paragraph_separator
  })
}

// The blocks that are left, or else the first bad line.
type Verdict = holds(Set<(Int, Int)>) | refused(Int)

fn plan_verdict(text: Str) -> Verdict {
  var held = Set<(Int, Int)>()
  for index, line in text.lines() {
    words = line.cut('#').0.words().list()
    if hides_damage(line) { return :refused(index + 1) }
    if words.is_empty() { continue }
    for each in announced(words) else return :refused(index + 1) {
      if held.has(each) { return :refused(index + 1) }
      held.add(each)
    }
  }

  :holds(held)
}

fn session_verdict(text: Str) -> Verdict {
  var held = Set<(Int, Int)>(), opens = 0
  for index, line in text.lines() {
    words = line.cut('#').0.words().list()
    if hides_damage(line) { return :refused(index + 1) }
    verb = words.first() else continue
    rest = words[1..]
    match verb {
      "open" if opens < 2 and rest.all(word => word is "four-byte-as" | "extended-messages") =>
        opens += 1
      "announce" if opens == 2 and announced(rest) is some(blocks) => held.extend(blocks)
      "withdraw"
        if opens == 2
          and rest.size > 0
          and rest.filter_map(block).size == rest.size => for each in rest.filter_map(block) {
            held.swap_remove(each)
          }
      "notification" if rest.is_empty() => {
        held.clear()
        opens = 0
      }
      else => return :refused(index + 1)
    }
  }

  :holds(held)
}

// ## The comparison

fn verdict(text: Str, is_plan: Bool) -> Verdict {
  var session = Session()
  table = {
    if not is_plan { route_text.play(edit session, text) }
    if is_plan { route_text.parse_table(text) } else { copy session.table }
  } catch bad {
    return :refused(bad.number)
  }

  :holds(Set.of(table.keys().map(each => (Int(each.address), Int(each.length)))))
}

fn compare(bytes: [u8], is_plan: Bool) {
  text = bytes.utf8() else panic("the damage keeps it UTF-8")
  expected = if is_plan { plan_verdict(text) } else { session_verdict(text) }
  expect (text, verdict(text, is_plan)) == (text, expected)
}

const everything = `next-hop=192.0.2.1 path=(1),[2,3],4294967295,{4,5} origin=egp med=0`
  + " local-pref=4294967295 atomic-aggregate aggregator=6:192.0.2.255 communities=0:1,65535:65535"
  + " extended-communities=0002fbf400000001 large-communities=7:8:9 others=9:80:0a,19:e0:"

const plan = """
  # A plan
  10.0.0.0/8 0.0.0.0/0 {everything}
  11.0.0.0/8 192.0.2.1/32 path= next-hop=1.1.1.1  # Two more
  """

const made_up = """
  notification  # A session
  open four-byte-as extended-messages
  open
  announce 10.0.0.0/8 0.0.0.0/0 {everything}
  withdraw 10.0.0.0/8 192.0.2.1/32
  """

const strays = "01369afxE+-.,:/=#()[]\{} \t\r\n\u{0}"

test "every cut, lost character and stray one is judged as the README says" {
  is_plan = each(true, false)
  whole = if is_plan { plan.bytes } else { made_up.bytes }
  expect verdict(whole.utf8_lossy(), is_plan) is :holds(held) and not held.is_empty()
  for at in 0..whole.size {
    compare(whole[..at], is_plan)
    compare(whole[..at] + whole[at + 1..], is_plan)
    for stray in strays.bytes {
      compare(concat([whole[..at], [stray], whole[at..]]), is_plan)
      compare(concat([whole[..at], [stray], whole[at + 1..]]), is_plan)
    }
  }
}

test "every character in a comment is judged as the notes say" {
  is_plan = each(true, false)
  hidden = if is_plan { "9.0.0.0/8 next-hop=1.1.1.1 path=1" } else { "notification" }
  for code in 0..=0x10_ffff {
    character = Char.of(u32(code)) else continue
    compare("# A comment{character}{hidden}", is_plan)
  }
}

// Drops, repeats or moves one of the pieces between separators.
fn damaged(text: [u8], separator: u8, edit rng: Rng) -> List<u8> {
  var pieces = text.split(separator).map(piece => copy piece)
  at = rng.below(pieces.size)
  piece = copy pieces[at]
  if rng.below(2) == 0 { pieces.remove(at) }
  if rng.below(3) != 0 { pieces.insert(rng.below(pieces.size + 1), piece) }
  pieces.join([separator])
}

test "drawn damage is judged as the README says" (seed: Int, is_plan: Bool) {
  var rng = random.new(seed)
  for separator in "\n ,:=.".bytes {
    var text = copy if is_plan { plan.bytes } else { made_up.bytes }
    for _ in 0..3 {
      text = damaged(text, separator, edit rng)
      compare(text, is_plan)
    }
  }
}

// ## Policies

fn is_block_item(item: Str) -> Bool {
  [first, second] = item.split(':').list() else return block(item) is not none
  (_, length) = block(first) else return false
  [some(low), some(high)] = second.split('-').map(part => number(part)) else return false
  length <= low <= high <= 32
}

fn is_community_item(item: Str) -> Bool {
  [first, second] = item.split(':').list() else return false
  is_number(first, 16) and (second == "*" or is_number(second, 16))
}

fn is_rule_word(word: Str, is_action: Bool, is_external: Bool) -> Bool {
  [name, value] = word.split('=').list() else return false
  items = value.split(',').list()
  match (is_action, name) {
    (false, "block") => items.all(is_block_item)
    (false, "community") | (true, "remove-communities") => items.all(is_community_item)
    (false, "via") => items.all(item => is_number(item))
    (false, "from") => items.all(item => item == "local" or is_number(item))
    (true, "next-hop") => address(value) is not none
    (true, "med") => is_number(value)
    (true, "local-pref") => not is_external and is_number(value)
    (true, "prepend") => is_external and items.all(item => is_number(item))
    (true, "add-communities") => items.all(item => are_numbers(item, 2, 16))
    else => false
  }
}

fn is_rule(words: [Str], is_external: Bool) -> Bool {
  var is_action = false
  for word in words[1..] {
    if word == "then" and words[0] == "accept" {
      is_action = true
    } else if not is_rule_word(word, is_action, is_external) {
      return false
    }
  }

  names = Set.of(words.map(word => word.cut('=').0))
  words[0] is "accept" | "reject" and names.size == words.size and words.last() != "then"
}

// The lines that have rules, or else the first bad line.
type PolicyVerdict = blank | rules(List<Int>) | bad_line(Int)

fn plain_policy_verdict(text: Str) -> PolicyVerdict {
  var is_external: Bool? = none, lines = List<Int>()
  for index, line in text.lines() {
    words = line.cut('#').0.words().list()
    if hides_damage(line) { return :bad_line(index + 1) }
    match (is_external, words) {
      (_, []) => {}
      (none, ["internal"]) => is_external = false
      (none, ["external", ours]) if is_number(ours) and number(ours) != 0 => is_external = true
      (some(kind), _) if is_rule(words, kind) => lines.push(index + 1)
      else => return :bad_line(index + 1)
    }
  }

  if is_external is none { :blank } else { :rules(lines) }
}

fn policy_verdict(text: Str) -> PolicyVerdict {
  found = policy_text.parse(text) catch bad { return :bad_line(bad.number) }
  if found is some(policy) { :rules(policy.rules.map(rule => rule.line)) } else { :blank }
}

fn compare_policy(bytes: [u8]) {
  text = bytes.utf8() else panic("the damage keeps it UTF-8")
  expect (text, policy_verdict(text)) == (text, plain_policy_verdict(text))
}

fn sound_policy(is_external: Bool) -> List<u8> {
  """
    # A policy
    {if is_external { "external 10" } else { "internal" }}
    reject block=10.0.0.0/8:8-32,192.0.2.0/24,0.0.0.0/0:19-20 from=local,4294967295  # Ours

    accept community=65535:*,0:65535 via=1,2 then next-hop=192.0.2.1 med=4294967295
    accept then add-communities=1:2,3:4 remove-communities=1:*,5:6
    accept from=3 then {if is_external { "prepend=1,1" } else { "local-pref=0" }}
    reject
    """.into_bytes()
}

test "every cut, lost character and stray one in a policy is judged as the README says" {
  whole = sound_policy(each(true, false))
  expect policy_verdict(whole.utf8_lossy()) == :rules([3, 5, 6, 7, 8])
  for at in 0..whole.size {
    compare_policy(whole[..at])
    compare_policy(whole[..at] + whole[at + 1..])
    for stray in "{strays}*".bytes {
      compare_policy(concat([whole[..at], [stray], whole[at..]]))
      compare_policy(concat([whole[..at], [stray], whole[at + 1..]]))
    }
  }
}

test "drawn damage to a policy is judged as the README says" (seed: Int, is_external: Bool) {
  var rng = random.new(seed)
  for separator in "\n ,:=.-".bytes {
    var text = sound_policy(is_external)
    for _ in 0..3 {
      text = damaged(text, separator, edit rng)
      compare_policy(text)
    }
  }
}
