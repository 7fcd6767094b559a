// Reads a literal as a key, so that a reference finds its row even if the two are spelled
// differently, as 7 and '7' are. Different values must never give the same key, since that would
// let a reference point at a missing row.
import sql
import ./cursor { Cursor }

pub type Value =
  | integer(Int)
  | text(List<u8>)
  | spelled(List<u8>)  // A constant that isn't decoded, and only matches the same spelling.

// Only the database knows this value. It may be DEFAULT, a function's result or a subquery.
pub data NotConstant {}

const digits = ascii_set("0123456789")

// SQLite's dumps use these for a text that has control characters.
const text_functions: [Str] = ["replace", "unistr"]

// Returns none for NULL.
pub fn read(literal: [u8], dialect: sql.Dialect) -> Value? {
  if literal.to_int() is some(n) { return :integer(n) }
  if plain_decimal(literal) is some(decimal) { return of_text(decimal) }
  var cursor = Cursor(literal, dialect)
  if cursor.eat_keyword("null") {
    expect_end(edit cursor)
    return none
  }

  if cursor.eat_any(text_functions) {
    if not cursor.eat_symbol('(') { fail NotConstant {} }
    return :spelled(literal)
  }

  // A word before a string says what it is, as in X'0a', N'a', _binary 'a' or DATE '2020-01-01'.
  is_bits = cursor.eat_any(["x", "b"])
  is_boolean = cursor.eat_any(["true", "false"])
  has_prefix = cursor.kind == :word
  if has_prefix { cursor.advance() }
  is_signed = cursor.eat_symbol('-')
  token = cursor.token()
  is_string = cursor.kind == :string or (dialect == :mysql and token.starts_with("\""))
  if is_string and not is_signed {
    cursor.advance()
    expect_end(edit cursor)
    if is_bits { return :spelled(literal.lower_ascii()) }
    return if unquote(token, dialect) is some(text) { of_text(text) } else { :spelled(token) }
  }

  if cursor.kind == :number {
    cursor.advance()
  } else if has_prefix or not is_boolean {
    fail NotConstant {}
  }

  expect_end(edit cursor)
  :spelled(literal.lower_ascii())
}

// A literal may have a cast after it, as in 'a'::uuid.
fn expect_end(edit cursor: Cursor) {
  if cursor.eat_symbol(':') and cursor.eat_symbol(':') { _ = cursor.eat_table_name() }
  if not cursor.is_at_end() { fail NotConstant {} }
}

// '7' is the same key as 7, but '007' is another.
fn of_text(take text: List<u8>) -> Value {
  if text.to_int() is some(n) and "{n}".bytes == text { :integer(n) } else { :text(text) }
}

// Returns a number such as +01.50 without the characters that make no difference.
fn plain_decimal(literal: [u8]) -> List<u8>? {
  is_negative = literal.starts_with("-")
  unsigned = if is_negative { literal[1..] } else { literal.strip_prefix("+") else literal }
  (whole, after_point) = unsigned.cut('.')
  fraction = after_point else []
  if whole.is_empty() and fraction.is_empty() { return none }
  if whole.skip(0, digits) < whole.size or fraction.skip(0, digits) < fraction.size { return none }
  var plain = copy whole.trim_start_chars("0")
  if plain.is_empty() { plain.push('0') }
  decimals = fraction.trim_end_chars("0")
  if not decimals.is_empty() { plain.extend(concat([".", decimals])) }
  if is_negative and plain != "0".bytes { plain.insert(0, '-') }
  plain
}

// Returns none for dollar quotes, and for the escapes that differ between databases.
fn unquote(token: [u8], dialect: sql.Dialect) -> List<u8>? {
  has_e = token.starts_with_no_case_ascii("e")
  has_escapes = has_e or dialect == :mysql
  quoted = if has_e { token[1..] } else { token }
  [quote, .., close] = quoted else return none
  if quote is not '\'' | '"' or close != quote { return none }
  inside = quoted[1..quoted.size - 1]
  var text = List<u8>(), at = 0
  while inside.get(at) is some(byte) {
    is_escape = has_escapes and byte == '\\'
    text.push(if is_escape { try escaped(try inside.get(at + 1)) } else { byte })
    at += if is_escape or byte == quote { 2 } else { 1 }
  }

  text
}

fn escaped(letter: u8) -> u8? {
  match letter {
    '\\' | '\'' | '"' => letter
    'n' => '\n'
    'r' => '\r'
    't' => '\t'
    else => none
  }
}
