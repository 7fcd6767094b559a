// Reads a CREATE TABLE's name and its columns, and tells a column's definition from a constraint's.
import ./cursor { Cursor }
import ./names { TableName }

// `columns` is none if the statement doesn't spell them all out.
pub data Definition { table: TableName, has_if_not_exists: Bool, columns: List<Text>? }

const modifiers: [Str] = ["or", "replace", "global", "local", "unlogged", "temporary", "temp"]
const constraints: [Str] = ["constraint", "primary", "foreign", "unique", "check", "not"]

// Elsewhere these can be the names of columns.
const mysql_indexes: [Str] = ["key", "index", "fulltext", "spatial"]

// Returns none if the statement isn't a CREATE TABLE.
pub fn read(take cursor: Cursor) -> Definition? {
  if not cursor.eat_keyword("create") { return none }
  (table, has_if_not_exists) = try read_head(edit cursor)
  Definition { table, has_if_not_exists, columns: read_columns(edit cursor) }
}

// Reads from after CREATE to the end of the table's name. Returns none if it isn't a table.
pub fn read_name(edit cursor: Cursor) -> TableName? { (try read_head(edit cursor)).0 }

// The same, and also returns whether it has IF NOT EXISTS.
fn read_head(edit cursor: Cursor) -> (TableName, Bool)? {
  while cursor.eat_any(modifiers) {}
  if not cursor.eat_keyword("table") { return none }
  has_if_not_exists = cursor.is_keyword("if")
  while cursor.eat_any(["if", "not", "exists"]) {}
  (try cursor.eat_table_name(), has_if_not_exists)
}

fn read_columns(edit cursor: Cursor) -> List<Text>? {
  if not cursor.eat_symbol('(') { return none }
  var columns = List<Text>()
  loop {
    if cursor.is_keyword("like") { return none }
    if is_column(cursor) {
      name = try cursor.eat_name()
      if not (cursor.dialect == :sqlite and is_generated(cursor)) { columns.push(name) }
    }

    cursor.skip_item()
    if not cursor.eat_symbol(',') { break }
  }

  if cursor.eat_symbol(')') and not cursor.is_keyword("inherits") { columns } else { none }
}

// Whether this item of a table's definition is a column, and not a constraint or an index.
pub fn is_column(take cursor: Cursor) -> Bool {
  // A column can have either of these two names.
  if cursor.eat_keyword("period") { return not cursor.is_keyword("for") }
  if cursor.eat_keyword("exclude") {
    return not (cursor.is_keyword("using") or cursor.symbol() == '(')
  }

  not (cursor.eat_any(constraints) or (cursor.dialect == :mysql and cursor.eat_any(mysql_indexes)))
}

// SQLite's rows have no value for a generated column, whose definition has AS (…).
fn is_generated(take cursor: Cursor) -> Bool {
  end = cursor.item_end()
  while cursor.start < end {
    if cursor.is_keyword("as") {
      cursor.advance()
      if cursor.symbol() == '(' { return true }
    } else {
      cursor.advance()
    }
  }

  false
}
