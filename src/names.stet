// The names of tables and columns.

// A table's name, such as public.orders, in parts that have no quotes.
pub data TableName { parts: List<Text> } where parts.size > 0

pub fn TableName.text(self) -> Text { @parts.join(".") }

pub fn TableName.has_schema(self) -> Bool { @parts.size > 1 }

// What it has in common with every name that it may be, and so can be filed under.
pub fn TableName.bare(self) -> Text { @parts[@parts.size - 1].lower_ascii() }

// Whether the two agree as far as the shorter goes, as orders and Shop.Orders do.
pub fn TableName.may_be(self, other: TableName) -> Bool {
  for back in 1..=min(@parts.size, other.parts.size) {
    part = @parts[@parts.size - back]
    if not part.equals_no_case_ascii(other.parts[other.parts.size - back]) { return false }
  }

  true
}

// A table's or a column's name is kept as a text, though a dump needn't be UTF-8. A byte that isn't
// is written like \xe7. So is a backslash before an x, so that no two names have the same text.
pub fn decode_name(bytes: [u8]) -> Text {
  if bytes.utf8() is some(plain) and not plain.has('\\') { return plain }
  var name = "", at = 0
  while at < bytes.size {
    looks_escaped = bytes[at..].starts_with_no_case_ascii(`\x`)
    if not looks_escaped and bytes.decode_char(at) is some((char, size)) {
      name.push_char(char)
      at += size
    } else {
      name.add("\\x{Int(bytes[at]).hex(2)}")
      at += 1
    }
  }

  name
}

const escaped_backslash = `\x5c`

// Returns the text that `decode_name` was given, or none if that wasn't UTF-8.
pub fn original_text(name: Str) -> Text? {
  if name.count(`\x`) > name.count(escaped_backslash) { return none }
  name.replace(escaped_backslash, `\`)
}
