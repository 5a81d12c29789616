// Rule 6, for plans and made-up sessions: whatever the damage, the program refuses just the line
// that a plain reading of README.md refuses.
import random { Rng }
import unicode
import ./route_text
import ./sessions { Session }

// ## The plain reading, which shares nothing with the program

fn number(text: Str, radix: Int = 10) -> Int? {
  var value = 0
  for byte in text.bytes {
    value = min(value * radix + try byte.to_digit(radix), 1 << 40)
  }

  if text.is_empty() { none } else { value }
}

fn is_number(text: Str, bits: Int = 32) -> Bool { number(text) is some(n) and n < 1 << bits }

fn are_numbers(text: Str, count: Int, bits: Int) -> Bool {
  parts = text.split(':').list()
  parts.size == count and parts.all(part => is_number(part, bits))
}

fn is_hex(text: Str) -> Bool { text.size % 2 == 0 and number("0{text}", 16) is not none }

fn address(text: Str) -> Int? {
  var value = 0
  for part in text.split('.') {
    if not is_number(part, 8) or part != "{try number(part)}" or text.count(".") != 3 {
      return none
    }

    value = value * 256 + try number(part)
  }

  value
}

fn block(text: Str) -> (Int, Int)? {
  [first, second] = text.split('/').list() else return none
  (start, length) = (try address(first), try number(second))
  if length <= 32 and start % 2.pow(32 - length) == 0 { (start, length) } else { none }
}

fn is_path(text: Str) -> Bool {
  var closer = ""
  for part in text.split(',') {
    var item = part
    for (open, close) in [("\{", "}"), ("[", "]"), ("(", ")")] {
      if closer == "" and item.starts_with(open) {
        item = item.trim_prefix(open)
        closer = close
      }
    }

    if item.strip_suffix(closer) is some(inner) {
      item = inner
      closer = ""
    }

    if not is_number(item) or closer == ")" { return text == "" }
  }

  closer == ""
}

fn are_others(text: Str) -> Bool {
  var seen = Map<Int, (Int?, Text)>()
  for item in text.split(',') {
    [code_text, flags_text, value] = item.split(':').list() else return false
    code = number(code_text) else return false
    flags = number(flags_text, 16)
    if code is 1..=8 | 14..=18 | 32 or code > 255 { return false }
    if flags is not some(0x80 | 0xc0 | 0xe0) or not is_hex(value) { return false }
    content = (flags, value.lower_ascii())
    if seen.get_or_insert(code, content) != content { return false }
  }

  true
}

fn is_attribute(word: Str) -> Bool {
  (name, some(value)) = word.cut('=') else return word == "atomic-aggregate"
  items = value.split(',').list()
  match name {
    "next-hop" => address(value) is not none
    "path" => is_path(value)
    "origin" => value is "igp" | "egp" | "incomplete"
    "med" | "local-pref" => is_number(value)
    "aggregator" => value.cut(':') is (by, some(at)) and is_number(by) and address(at) is not none
    "communities" => items.all(item => are_numbers(item, 2, 16))
    "large-communities" => items.all(item => are_numbers(item, 3, 32))
    "extended-communities" => items.all(item => item.size == 16 and is_hex(item))
    "others" => are_others(value)
    else => false
  }
}

// Returns the blocks of `BLOCK... ATTRIBUTE...`.
fn announced(words: [Str]) -> List<(Int, Int)>? {
  blocks = words.filter_map(block)
  attributes = words[blocks.size..]
  names = Set.of(attributes.map(word => word.cut('=').0))
  has_names = names.size == attributes.size and names.has("next-hop") and names.has("path")
  if blocks.size > 0 and has_names and attributes.all(is_attribute) { blocks } else { none }
}

fn hides_damage(line: Str) -> Bool {
  line.cut('#').1 is some(comment) and comment.trim_end().char_list().any(c => {
    c != '\t' and unicode.category(c) is :control | :line_separator | :paragraph_separator
  })
}

// The blocks that are left, or else the first bad line.
type Verdict = holds(Set<(Int, Int)>) | refused(Int)

fn plan_verdict(text: Str) -> Verdict {
  var held = Set<(Int, Int)>()
  for index, line in text.lines() {
    words = line.cut('#').0.words().list()
    if hides_damage(line) { return :refused(index + 1) }
    if words.is_empty() { continue }
    for each in announced(words) else return :refused(index + 1) {
      if held.has(each) { return :refused(index + 1) }
      held.add(each)
    }
  }

  :holds(held)
}

fn session_verdict(text: Str) -> Verdict {
  var held = Set<(Int, Int)>(), opens = 0
  for index, line in text.lines() {
    words = line.cut('#').0.words().list()
    if hides_damage(line) { return :refused(index + 1) }
    verb = words.first() else continue
    rest = words[1..]
    match verb {
      "open" if opens < 2 and rest.all(word => word is "four-byte-as" | "extended-messages") =>
        opens += 1
      "announce" if opens == 2 and announced(rest) is some(blocks) => held.extend(blocks)
      "withdraw"
        if opens == 2
          and rest.size > 0
          and rest.filter_map(block).size == rest.size => for each in rest.filter_map(block) {
            held.swap_remove(each)
          }
      "notification" if rest.is_empty() => {
        held.clear()
        opens = 0
      }
      else => return :refused(index + 1)
    }
  }

  :holds(held)
}

// ## The comparison

fn verdict(text: Str, is_plan: Bool) -> Verdict {
  var session = Session()
  table = {
    if not is_plan { route_text.play(edit session, text) }
    if is_plan { route_text.parse_table(text) } else { copy session.table }
  } catch bad {
    return :refused(bad.number)
  }

  :holds(Set.of(table.keys().map(each => (Int(each.address), Int(each.length)))))
}

fn compare(bytes: [u8], is_plan: Bool) {
  text = bytes.utf8() else panic("the damage keeps it UTF-8")
  expected = if is_plan { plan_verdict(text) } else { session_verdict(text) }
  expect (text, verdict(text, is_plan)) == (text, expected)
}

const everything = `next-hop=192.0.2.1 path=(1),[2,3],4294967295,{4,5} origin=egp med=0`
  + " local-pref=4294967295 atomic-aggregate aggregator=6:192.0.2.255 communities=0:1,65535:65535"
  + " extended-communities=0002fbf400000001 large-communities=7:8:9 others=9:80:0a,19:e0:"

const plan = """
  # A plan
  10.0.0.0/8 0.0.0.0/0 {everything}
  11.0.0.0/8 192.0.2.1/32 path= next-hop=1.1.1.1  # Two more
  """

const made_up = """
  notification  # A session
  open four-byte-as extended-messages
  open
  announce 10.0.0.0/8 0.0.0.0/0 {everything}
  withdraw 10.0.0.0/8 192.0.2.1/32
  """

const strays = "01369afxE+-.,:/=#()[]\{} \t\r\n\u{0}"

test "every cut, lost character and stray one is judged as the README says" {
  is_plan = each(true, false)
  whole = if is_plan { plan.bytes } else { made_up.bytes }
  expect verdict(whole.utf8_lossy(), is_plan) is :holds(held) and not held.is_empty()
  for at in 0..whole.size {
    compare(whole[..at], is_plan)
    compare(whole[..at] + whole[at + 1..], is_plan)
    for stray in strays.bytes {
      compare(concat([whole[..at], [stray], whole[at..]]), is_plan)
      compare(concat([whole[..at], [stray], whole[at + 1..]]), is_plan)
    }
  }
}

test "every character in a comment is judged as the notes say" {
  is_plan = each(true, false)
  hidden = if is_plan { "9.0.0.0/8 next-hop=1.1.1.1 path=1" } else { "notification" }
  for code in 0..=0x10_ffff {
    character = Char.of(u32(code)) else continue
    compare("# A comment{character}{hidden}", is_plan)
  }
}

// Drops, repeats or moves one of the pieces between separators.
fn damaged(text: [u8], separator: u8, edit rng: Rng) -> List<u8> {
  var pieces = text.split(separator).map(piece => copy piece)
  at = rng.below(pieces.size)
  piece = copy pieces[at]
  if rng.below(2) == 0 { pieces.remove(at) }
  if rng.below(3) != 0 { pieces.insert(rng.below(pieces.size + 1), piece) }
  pieces.join([separator])
}

test "drawn damage is judged as the README says" (seed: Int, is_plan: Bool) {
  var rng = random.new(seed)
  for separator in "\n ,:=.".bytes {
    var text = copy if is_plan { plan.bytes } else { made_up.bytes }
    for _ in 0..3 {
      text = damaged(text, separator, edit rng)
      compare(text, is_plan)
    }
  }
}
