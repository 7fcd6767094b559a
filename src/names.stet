// The names of tables and columns, and the rule for which table a name means. Case never matters
// to that rule, and any name may leave out its schema. So there are two questions to ask:
// - `may_be` says whether two names could be one table's. That's enough to refuse a dump, or to ask
//   for a link.
// - `covers` says whether a name is sure to apply to a table that the dump names. It takes that to
//   follow one of the user's lines, or to excuse a key by it.

// A table's name, such as public.orders, in parts that have no quotes.
pub data TableName { parts: List<Text> } where parts.size > 0

pub fn TableName.text(self) -> Text { @parts.join(".") }

pub fn TableName.has_schema(self) -> Bool { @parts.size > 1 }

// What it has in common with every name that it may be, and so can be filed under.
pub fn TableName.bare(self) -> Text { @parts[@parts.size - 1].lower_ascii() }

// Whether the two agree as far as the shorter goes, as orders and Shop.Orders do.
pub fn TableName.may_be(self, other: TableName) -> Bool {
  for back in 1..=min(@parts.size, other.parts.size) {
    part = @parts[@parts.size - back]
    if not part.equals_no_case_ascii(other.parts[other.parts.size - back]) { return false }
  }

  true
}

// Whether it's `other`, perhaps with its schema left out. So orders covers shop.orders, but
// shop.orders doesn't cover orders, which may be in any schema.
pub fn TableName.covers(self, other: TableName) -> Bool {
  @parts.size <= other.parts.size and @may_be(other)
}

// Returns the one of these names that covers them all. If none does, they're of several tables.
pub fn common_name(names: [TableName]) -> read TableName? {
  shortest = try names.min_by(name => name.parts.size)
  if names.all(name => shortest.covers(name)) { shortest } else { none }
}

// A table's or a column's name is kept as a text, though a dump needn't be UTF-8. A byte that isn't
// is written like \xe7. So is a backslash before an x, so that no two names have the same text.
pub fn decode_name(bytes: [u8]) -> Text {
  if bytes.utf8() is some(plain) and not plain.has('\\') { return plain }
  var name = "", at = 0
  while at < bytes.size {
    looks_escaped = bytes[at..].starts_with_no_case_ascii(`\x`)
    if not looks_escaped and bytes.decode_char(at) is some((char, size)) {
      name.push_char(char)
      at += size
    } else {
      name.add("\\x{Int(bytes[at]).hex(2)}")
      at += 1
    }
  }

  name
}

const escaped_backslash = `\x5c`

// Returns the text that `decode_name` was given, or none if that wasn't UTF-8.
pub fn original_text(name: Str) -> Text? {
  if name.count(`\x`) > name.count(escaped_backslash) { return none }
  name.replace(escaped_backslash, `\`)
}
