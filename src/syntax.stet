// What plans, made-up sessions and policies share: lines, comments, settings and lists.

// What's wrong with a line of text, in words for its author.
pub data Mistake { reason: Text }

pub data BadLine { number: Int, reason: Text }

BadLine is Shown {
  fn text(self) -> Text { "line {@number}: {@reason}" }
}

// Passes on the number and the words of each line that has any.
pub fn each_line(text: Str, handle: fn(Int, [Str]) fails Mistake) {
  for index, line in text.lines() {
    (said, comment) = line.cut('#')
    if comment is some(skipped) and may_hide_lines(skipped.trim_end()) {
      fail BadLine { number: index + 1, reason: "its comment has a control character" }
    }

    words = said.words().list()
    if words.is_empty() { continue }
    handle(index + 1, words) catch mistake {
      fail BadLine { number: index + 1, reason: mistake.reason }
    }
  }
}

// A comment would hide lines that end some other way than with LF, or that were overwritten with
// zeros, and the routes on them would be withdrawn.
fn may_hide_lines(comment: Str) -> Bool {
  comment.split('\t').any(part => part.has_controls())
    or comment.contains("\u{2028}")
    or comment.contains("\u{2029}")
}

// A word such as `med=10`. One with no `=` has no value, which isn't the same as an empty one.
pub data NamedValue { word: Str, name: Str, value: Str? }

// Passes on each word in turn. A name that's given twice is refused before its value is read.
pub fn each_setting(words: [Str], handle: fn(NamedValue) fails Mistake) {
  for at, word in words {
    (name, value) = word.cut('=')
    if has_setting(words[..at], name) { fail Mistake { reason: "`{name}` is given twice" } }
    handle(NamedValue { word, name, value })
  }
}

// Each line of a plan calls this several times, so it doesn't search a word for its `=`.
pub fn has_setting(words: [Str], name: Str) -> Bool {
  words.any(word => word.get(name.size) is none | some('=') and word.starts_with(name))
}

// Reads one or more items with commas between them.
pub fn parse_list<T: Owned>(text: Str, parse_item: fn(Str) -> T?) -> List<T>? {
  var items = List<T>()
  for item in text.split(',') { items.push(try parse_item(item)) }
  items
}

pub fn parse_u32(text: Str) -> u32? { u32.of(try text.parse_digits(10)) }
