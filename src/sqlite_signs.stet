// Spots SQLite's own syntax in a statement that's being read by another dialect's rules.
import sql
import ./alterations
import ./cursor { Cursor }
import ./definitions
import ./inserts

// Whether it's a PRAGMA, or is a CREATE TABLE, an ALTER TABLE or an INSERT that has a table or a
// column in square brackets.
pub fn is_for_sqlite(take cursor: Cursor) -> Bool {
  if cursor.dialect == :sqlite { return false }
  if cursor.is_keyword("pragma") { return true }
  if not may_have_bracketed_name(cursor.source, cursor.dialect) { return false }
  table = if cursor.eat_keyword("create") {
    definitions.read_name(edit cursor)
  } else if cursor.eat_keyword("alter") {
    alterations.read_name(edit cursor)
  } else {
    inserts.read_target(edit cursor) catch _ { none }
  }

  // Those stop at a name that they can't read.
  if table is none { cursor.symbol() == '[' } else { has_bracketed_name(cursor) }
}

const marks = ascii_set("['\"`-/#$")  // A bracket, and what can start a string or a comment.

// A quick look, which spares most rows that have brackets another pass over all their tokens.
fn may_have_bracketed_name(text: [u8], dialect: sql.Dialect) -> Bool {
  if not text.has('[') { return false }
  var rest = text
  while rest.find_in(marks) is some(at) {
    is_unclear = match rest[at] {
      '[' => not rest[..at].ends_with_no_case_ascii("array")
      '\'' => rest[..at].ends_with_no_case_ascii("e")  // Such a string has escapes.
      '$' => true
      else => false
    }

    if is_unclear { return true }
    size = sql.first_token(rest[at..], dialect).1 else return false
    rest = rest[at + size..]
  }

  false
}

// An array's brackets follow a type, a value or the word ARRAY, or are inside another array's.
fn has_bracketed_name(take cursor: Cursor) -> Bool {
  var depth = 0
  while not cursor.is_at_end() {
    before = copy cursor
    cursor.advance()
    match before.symbol() {
      some('[') => depth += 1
      some(']') => depth -= 1
      some(')') => {}
      some('.') if cursor.kind == :word => cursor.advance()  // There a keyword is only a name.
      else => if depth == 0 and cursor.symbol() == '[' and leads_to_name(before, cursor) {
        return true
      }
    }
  }

  false
}

const reserved_words: [Str] = [
  "and", "as", "case", "column", "distinct", "else", "from", "is", "join", "like", "not", "on",
  "or", "references", "returning", "select", "then", "to", "when", "where",
]

// In Postgres, a column or a type can also have one of these names, as in after[1].
const other_keywords: [Str] = [
  "add", "after", "alter", "between", "by", "change", "drop", "exists", "glob", "modify", "rename",
  "set",
]

fn leads_to_name(take before: Cursor, bracket: Cursor) -> Bool {
  before.kind == :symbol
    or before.eat_any(reserved_words)
    or (bracket.previous_end < bracket.start and before.eat_any(other_keywords))
}
