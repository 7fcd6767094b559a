// Finds SQL that a database would run, though it doesn't show at the start of a statement.
import sql
import ./cursor { Cursor, after_code_mark, code_comment_size }

// A backslash outside quotes isn't SQL. Either the quotes were read by another dialect's rules, or
// it's a client's command, which may end the statement and let another begin.
pub fn has_stray_backslash(take cursor: Cursor) -> Bool {
  if not cursor.source.has('\\') { return false }
  while not cursor.is_at_end() {
    cursor.advance()  // A command for psql starts with one.
    if cursor.symbol() == '\\' { return true }
  }

  false
}

// MySQL runs what's in a comment such as /*!40000 … */, unless it's older than that version.
// Returns the statement without those comments' marks, or none if it has no such comment.
pub fn with_comments_opened(text: [u8], dialect: sql.Dialect) -> List<u8>? {
  if dialect != :mysql or not (text.contains("/*!") or text.contains("/*M!")) { return none }
  var opened = List<u8>(), rest = text, has_code = false
  while not rest.is_empty() {
    size = code_comment_size(rest) else sql.first_token(rest, dialect).1 else rest.size
    code = code_in(rest[..size])
    has_code = has_code or code is not none
    if code is some(inside) {
      opened.extend(concat([" ", with_comments_opened(inside, dialect) else inside, " "]))
    } else {
      opened.extend(rest[..size])
    }

    rest = rest[size..]
  }

  if has_code { opened } else { none }
}

const digits = ascii_set("0123456789")

fn code_in(token: [u8]) -> [u8]? {
  inside = try after_code_mark(token)?.strip_suffix("*/")

  // mariadb-dump begins with a command for its client, under a version that no server has.
  if inside.starts_with("999999") { return none }
  inside.trim_start_chars(digits)
}
