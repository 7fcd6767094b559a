// A table's or a column's name is kept as a text, though a dump needn't be UTF-8. A byte that isn't
// is written like \xe7. So is a backslash before an x, so that no two names have the same text.

pub fn decode_name(bytes: [u8]) -> Text {
  if bytes.utf8() is some(plain) and not plain.has('\\') { return plain }
  var name = "", at = 0
  while at < bytes.size {
    looks_escaped = bytes[at..].starts_with_no_case_ascii(`\x`)
    if not looks_escaped and bytes.decode_char(at) is some((char, size)) {
      name.push_char(char)
      at += size
    } else {
      name.add("\\x{Int(bytes[at]).hex(2)}")
      at += 1
    }
  }

  name
}

const escaped_backslash = `\x5c`

// Returns the text that `decode_name` was given, or none if that wasn't UTF-8.
pub fn original_text(name: Str) -> Text? {
  if name.count(`\x`) > name.count(escaped_backslash) { return none }
  name.replace(escaped_backslash, `\`)
}
