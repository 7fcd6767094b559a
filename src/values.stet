// Reads a literal as a key, so that a reference finds its row even if the two are spelled
// differently, as 7 and '7' are. Different values must never give the same key, since that would
// let a reference point at a missing row. Nor may one value give two, since that would lose rows.
import sql
import ./cursor { Cursor }
import ./strings

pub type Value =
  | integer(Int)
  | text(List<u8>)
  | spelled(List<u8>)  // Such as x'0a' or b'01', whose meaning depends on the column's type.

// This value can't be worked out. It may be DEFAULT, a function's result or a subquery.
pub data NotConstant {}

const digits = ascii_set("0123456789")

// SQLite writes an infinity as 1e999.
const max_exponent = 999

// Returns none for NULL.
pub fn read(literal: [u8], dialect: sql.Dialect) -> Value? {
  if literal.to_int() is some(n) { return :integer(n) }
  number = literal.cut_bytes("::").0
  if plain_decimal(number.trim()) is some(decimal) {
    // A cast could round it.
    if number.size < literal.size and decimal.has('.') { fail NotConstant {} }
    expect_end(Cursor(literal[number.size..], dialect))
    return of_text(decimal)
  }

  var cursor = Cursor(literal, dialect), value: Value? = none
  if not cursor.eat_keyword("null") { value = read_other(edit cursor) else fail NotConstant {} }
  expect_end(cursor)
  value
}

// Returns what a key or a reference is compared by. Only texts have a case.
pub fn compared(take value: Value, ignores_case: Bool) -> Value {
  if ignores_case and value is :text(text) { :text(text.lower_ascii()) } else { value }
}

// Two values match just if they're the same, or are texts in a nocase column that only differ in
// the case of A to Z.
pub proof fn only_case_is_ignored(a: Value, b: Value, ignores_case: Bool) {
  claim (compared(a, ignores_case) == compared(b, ignores_case))
    == (a == b or (ignores_case and a is :text(x) and b is :text(y) and x.equals_no_case_ascii(y)))
}

fn read_other(edit cursor: Cursor) -> Value? {
  for truth, word in ["false", "true"] {
    if not cursor.eat_keyword(word) { continue }
    return if cursor.dialect == :postgres { :text(word.bytes) } else { :integer(truth) }
  }

  // A word before a string says what it is, as in N'a', _binary 'a' or DATE '2020-01-01'.
  is_known = ["x", "b", "replace", "unistr"].any(word => cursor.is_keyword(word))
  if cursor.kind == :word and not is_known { cursor.advance() }
  if cursor.kind == :number { return read_radix_number(edit cursor) }
  for radix in ["x", "b"] {
    if cursor.eat_keyword(radix) { return spelled(radix, try strings.read(edit cursor)) }
  }

  of_text(try strings.read(edit cursor))
}

// Reads 0x0a or 0b01. In MySQL those are x'0a' and b'01', and elsewhere they're integers.
fn read_radix_number(edit cursor: Cursor) -> Value? {
  token = cursor.token()
  cursor.advance()
  is_mysql = cursor.dialect == :mysql
  if token.strip_prefix("0b") is some(bits) {
    return if is_mysql { spelled("b", bits) } else { :integer(try bits.parse_digits(2)) }
  }

  hex = try token.strip_prefix("0x")
  if not is_mysql { return :integer(try hex.parse_digits(16)) }
  spelled("x", concat(["0".repeat(hex.size % 2), hex]))
}

fn spelled(radix: Str, inside: [u8]) -> Value {
  :spelled(concat([radix, "'", inside.lower_ascii(), "'"]))
}

// A literal may have a cast after it, as in 'a'::uuid.
fn expect_end(take cursor: Cursor) {
  if cursor.eat_symbol(':') and cursor.eat_symbol(':') { _ = cursor.eat_table_name() }
  if not cursor.is_at_end() { fail NotConstant {} }
}

// '7' is the same key as 7, but '007' is another.
fn of_text(take text: List<u8>) -> Value {
  if text.to_int() is some(n) and "{n}".bytes == text { :integer(n) } else { :text(text) }
}

pub fn is_number(text: [u8]) -> Bool {
  text.to_int() is not none or plain_decimal(text) is not none
}

// Returns a number such as +01.50 or 15e-1 with no exponent, and without the characters that make
// no difference.
fn plain_decimal(literal: [u8]) -> List<u8>? {
  is_negative = literal.starts_with("-")
  unsigned = if is_negative { literal[1..] } else { literal.strip_prefix("+") else literal }
  (mantissa, after_e) = unsigned.cut(if unsigned.has('E') { 'E' } else { 'e' })
  (whole, after_point) = mantissa.cut('.')
  fraction = after_point else []
  if whole.is_empty() and fraction.is_empty() { return none }
  if whole.skip(0, digits) < whole.size or fraction.skip(0, digits) < fraction.size { return none }
  exponent = if after_e is some(power) { try power.to_int() } else { 0 }
  if not -max_exponent <= exponent <= max_exponent { return none }

  // With these zeros on each side, the point stays among the digits as it moves.
  zeros = "0".repeat(exponent.abs())
  padded = concat([zeros, whole, fraction, zeros])
  point = zeros.size + whole.size + exponent
  var plain = copy padded[..point].trim_start_chars("0")
  if plain.is_empty() { plain.push('0') }
  decimals = padded[point..].trim_end_chars("0")
  if not decimals.is_empty() { plain.extend(concat([".", decimals])) }
  if is_negative and plain != "0".bytes { plain.insert(0, '-') }
  plain
}
