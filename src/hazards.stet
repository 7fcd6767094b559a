// Spots statements that could leave a reference pointing at a missing row if they were copied,
// mostly because they add, change or remove rows without an INSERT.
import ./cursor { Cursor, TableName }
import ./definitions
import ./tables { Tables }

pub type Hazard = bulk_load | changes_rows(TableName) | mysql_quoting

pub fn Hazard.message(self) -> Text {
  match self {
    :bulk_load => "rows have to be in INSERT statements, as from pg_dump --inserts"
    :changes_rows(name) => "this statement may change rows of {name.text()}, and isn't an INSERT"
    :mysql_quoting => "this looks like a MySQL dump, which needs --dialect mysql"
  }
}

// mysqldump begins with comments such as /*!40101 SET NAMES utf8 */. Read by another dialect's
// rules, its strings would end in the wrong places.
pub fn has_mysql_comment(lead: [u8]) -> Bool { lead.contains("/*!4") }

pub fn find(take cursor: Cursor, tables: Tables) -> Hazard? {
  cursor.eat_symbol('\\')  // psql has a \copy of its own.
  if cursor.eat_any(["copy", "load"]) { return :bulk_load }
  if cursor.eat_keyword("create") { return find_in_create(cursor, tables) }

  // Many dumps empty a table before they fill it.
  if removes_rows(cursor) {
    return :changes_rows(try names_in(cursor).first_where(name => tables.has_rows(name)))
  }

  if not may_change_rows(edit cursor) { return none }
  :changes_rows(try names_in(cursor).first_where(name => tables.is_described(name)))
}

fn removes_rows(take cursor: Cursor) -> Bool {
  cursor.eat_any(["delete", "truncate"])
    or (cursor.eat_keyword("drop") and cursor.eat_keyword("table"))
}

// If so, it leaves the cursor before the names of the tables that are at risk.
fn may_change_rows(edit cursor: Cursor) -> Bool {
  if cursor.eat_keyword("alter") { return is_renaming(cursor) }
  if cursor.eat_keyword("select") {
    while not (cursor.is_at_end() or cursor.is_keyword("into")) { cursor.advance() }
    return cursor.eat_keyword("into")
  }

  cursor.eat_any(["update", "merge", "with", "explain", "prepare", "rename"])
}

// Whether an ALTER renames a table or a column, which would put other rows or values under a link.
fn is_renaming(take cursor: Cursor) -> Bool {
  if not cursor.eat_keyword("table") { return false }
  while cursor.eat_any(["if", "exists", "only"]) {}
  _ = cursor.eat_table_name()
  cursor.eat_keyword("rename") and not cursor.eat_any(["constraint", "index"])
}

fn find_in_create(take cursor: Cursor, tables: Tables) -> Hazard? {
  replaces = cursor.is_keyword("or")
  name = try definitions.read_name(edit cursor)
  is_at_risk =
    (replaces and tables.has_rows(name)) or (tables.is_described(name) and has_query(cursor))
  if is_at_risk { :changes_rows(name) } else { none }
}

// Whether the rest of a CREATE TABLE fills it. In parentheses, AS only defines a column.
fn has_query(take cursor: Cursor) -> Bool {
  var depth = 0
  while not cursor.is_at_end() {
    if cursor.is_keyword("select") or (depth == 0 and cursor.is_keyword("as")) { return true }
    if cursor.symbol() == '(' { depth += 1 }
    if cursor.symbol() == ')' { depth -= 1 }
    cursor.advance()
  }

  false
}

// Returns everything in the rest of the statement that could be a table's name.
fn names_in(take cursor: Cursor) -> List<TableName> {
  var names = List<TableName>()
  while not cursor.is_at_end() {
    if cursor.kind != :string and cursor.eat_table_name() is some(name) {
      names.push(name)
    } else {
      cursor.advance()
    }
  }

  names
}
