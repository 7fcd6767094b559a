// Works out the text that a string stands for. Each function returns none if it can't.
import sql
import ./cursor { Cursor }

// Reads a string, or what SQLite's dumps have for a text with control characters. That's a
// unistr('…'), or else a replace('…', '\n', char(10)), which may be inside another.
pub fn read(edit cursor: Cursor) -> List<u8>? {
  if cursor.eat_keyword("unistr") {
    if not cursor.eat_symbol('(') { return none }
    text = try decode_unistr(try read_quoted(edit cursor))
    return if cursor.eat_symbol(')') { text } else { none }
  }

  var depth = 0
  while depth < 2 and cursor.eat_keyword("replace") {
    if not cursor.eat_symbol('(') { return none }
    depth += 1
  }

  var text = try read_quoted(edit cursor)
  for _ in 0..depth { text = try read_replacement(text, edit cursor) }
  text
}

// Reads the rest of a replace, after its first argument.
fn read_replacement(text: [u8], edit cursor: Cursor) -> List<u8>? {
  if not cursor.eat_symbol(',') { return none }
  marker = try read_quoted(edit cursor)
  if not (cursor.eat_symbol(',') and cursor.eat_keyword("char") and cursor.eat_symbol('(')) {
    return none
  }

  char = try utf8_of(cursor.token(), 10)
  cursor.advance()
  if cursor.eat_symbol(')') and cursor.eat_symbol(')') { text.replace(marker, char) } else { none }
}

fn read_quoted(edit cursor: Cursor) -> List<u8>? {
  token = cursor.token()
  if not (cursor.kind == :string or (cursor.dialect == :mysql and token.starts_with("\""))) {
    return none
  }

  cursor.advance()
  if not token.starts_with("$") { return unquote(token, cursor.dialect) }
  tag = token[..(try token[1..].find('$')) + 2]
  copy try (try token.strip_prefix(tag)).strip_suffix(tag)
}

fn unquote(token: [u8], dialect: sql.Dialect) -> List<u8>? {
  has_e = token.starts_with_no_case_ascii("e")
  quoted = if has_e { token[1..] } else { token }
  [quote, .., close] = quoted else return none
  if close != quote { return none }
  inside = quoted[1..quoted.size - 1]
  var text = List<u8>(), at = 0
  while inside.get(at) is some(byte) {
    if byte == '\\' and (has_e or dialect == :mysql) {
      rest = inside[at + 1..]
      escape = try if has_e { postgres_escape(rest) } else { mysql_escape(rest) }
      text.extend(escape.text)
      at += 1 + escape.size
    } else {
      text.push(byte)
      at += if byte == quote { 2 } else { 1 }
    }
  }

  text
}

fn decode_unistr(inside: [u8]) -> List<u8>? {
  var text = List<u8>(), rest = inside
  while rest.cut('\\') is (plain, some(after)) {
    escape = if after.starts_with("\\") { letter_escape('\\') } else { try unicode_escape(after) }
    text.extend(plain + escape.text)
    rest = after[escape.size..]
  }

  text + rest
}

// What the `size` bytes after a backslash stand for.
data Escape { text: List<u8>, size: Size }

fn mysql_escape(rest: [u8]) -> Escape? {
  match try rest.first() {
    '0' => Escape { text: [0], size: 1 }
    'Z' => Escape { text: [0x1a], size: 1 }
    '%' | '_' => Escape { text: ['\\', rest[0]], size: 1 }
    else => letter_escape(rest[0])
  }
}

const octal_digits = ascii_set("01234567")
const hex_digits = ascii_set("0123456789abcdefABCDEF")

fn postgres_escape(rest: [u8]) -> Escape? {
  match try rest.first() {
    'f' => Escape { text: [0x0c], size: 1 }
    'u' | 'U' => unicode_escape(rest)
    'x' => {
      size = rest.first_items(3).skip(1, hex_digits)
      Escape { text: [try u8.of(try rest[1..size].parse_digits(16))], size }
    }
    '0'..='7' => {
      size = rest.first_items(3).skip(0, octal_digits)
      Escape { text: [try u8.of(try rest[..size].parse_digits(8))], size }
    }
    else => letter_escape(rest[0])
  }
}

fn letter_escape(letter: u8) -> Escape {
  byte: u8 = match letter {
    'b' => 0x08
    'n' => '\n'
    'r' => '\r'
    't' => '\t'
    else => letter
  }

  Escape { text: [byte], size: 1 }
}

fn unicode_escape(rest: [u8]) -> Escape? {
  size = match try rest.first() {
    'u' => 5
    'U' => 9
    else => return none
  }

  Escape { text: try utf8_of(try rest.slice(1, size), 16), size }
}

fn utf8_of(digits: [u8], radix: Int) -> List<u8>? {
  char = try Char.of(try u32.of(try digits.parse_digits(radix)))
  "{char}".into_bytes()
}
