// MySQL runs the code in a comment such as /*!50003 … */, unless it's older than that version. This
// finds such comments, and takes their marks off.
import sql

// Returns the size of the one that `text` starts with, whose code may have a */ in a string or in a
// comment of its own.
pub fn code_comment_size(text: [u8]) -> Size? {
  claim if result is some(size) { size <= text.size }

  var rest = try after_code_mark(text)
  while not rest.is_empty() {
    if rest.starts_with("*/") { return text.size - rest.size + 2 }
    rest = rest[(try sql.first_token(rest, :mysql).1)..]
  }

  none
}

fn after_code_mark(text: [u8]) -> [u8]? { text.strip_prefix("/*!") else text.strip_prefix("/*M!") }

// Returns the statement without those comments' marks, or none if it has no such comment.
pub fn with_comments_opened(text: [u8], dialect: sql.Dialect) -> List<u8>? {
  if dialect != :mysql or not (text.contains("/*!") or text.contains("/*M!")) { return none }
  var opened = List<u8>(), rest = text, has_code = false
  while not rest.is_empty() {
    size = code_comment_size(rest) else sql.first_token(rest, dialect).1 else rest.size
    code = code_in(rest[..size])
    has_code = has_code or code is not none
    if code is some(inside) {
      opened.extend(concat([" ", with_comments_opened(inside, dialect) else inside, " "]))
    } else {
      opened.extend(rest[..size])
    }

    rest = rest[size..]
  }

  if has_code { opened } else { none }
}

const digits = ascii_set("0123456789")

fn code_in(token: [u8]) -> [u8]? {
  inside = try after_code_mark(token)?.strip_suffix("*/")

  // mariadb-dump begins with a command for its client, under a version that no server has.
  if inside.starts_with("999999") { return none }
  inside.trim_start_chars(digits)
}
