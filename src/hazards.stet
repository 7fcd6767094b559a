// Spots statements that could leave a reference pointing at a missing row if they were copied,
// mostly because they add, change or remove rows without an INSERT.
import ./cursor { Cursor, TableName }
import ./tables { Tables }

pub type Hazard = bulk_load | changes_rows(TableName) | mysql_quoting

pub fn Hazard.message(self) -> Text {
  match self {
    :bulk_load => "rows have to be in INSERT statements, as from pg_dump --inserts"
    :changes_rows(name) => "this statement may change rows of {name.text()}, and isn't an INSERT"
    :mysql_quoting => "this looks like a MySQL dump, which needs --dialect mysql"
  }
}

// mysqldump begins with comments such as /*!40101 SET NAMES utf8 */. Read by another dialect's
// rules, its strings would end in the wrong places.
pub fn has_mysql_comment(lead: [u8]) -> Bool { lead.contains("/*!4") }

pub fn find(take cursor: Cursor, tables: Tables) -> Hazard? {
  cursor.eat_symbol('\\')  // psql has a \copy of its own.
  if cursor.eat_any(["copy", "load"]) { return :bulk_load }
  only_removes = cursor.eat_any(["delete", "truncate"])
    or (cursor.eat_keyword("drop") and cursor.eat_keyword("table"))

  if not (only_removes or cursor.eat_any(["update", "merge", "with"])) { return none }
  for name in names_in(cursor) {
    // Many dumps empty a table before they fill it.
    is_at_risk = if only_removes { tables.has_rows(name) } else { tables.is_described(name) }
    if is_at_risk { return :changes_rows(name) }
  }

  none
}

// Returns everything in the rest of the statement that could be a table's name.
fn names_in(take cursor: Cursor) -> List<TableName> {
  var names = List<TableName>()
  while not cursor.is_at_end() {
    if cursor.kind != :string and cursor.eat_table_name() is some(name) {
      names.push(name)
    } else {
      cursor.advance()
    }
  }

  names
}
