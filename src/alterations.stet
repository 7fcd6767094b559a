// Reads what an ALTER TABLE does, as far as that matters to the table's rows.
import ./cursor { Cursor }
import ./definitions
import ./names { TableName }
import ./subtables { Subtable }

pub data Alteration { table: TableName, actions: List<Action> }

pub type Action =
  | joins(Subtable)
  | moves_columns
  | drops_column
  | loses_values   // Rows that it has already may go, or be converted.
  | replaces_rows  // Other rows or values come under a name, as when it's renamed.
  | harmless

// Returns none if the statement isn't an ALTER TABLE.
pub fn read(take cursor: Cursor) -> Alteration? {
  if not cursor.eat_keyword("alter") { return none }
  table = try read_name(edit cursor)
  var actions = List<Action>()
  loop {
    actions.push(read_action(cursor, table))
    cursor.skip_item()
    if not cursor.eat_symbol(',') { return Alteration { table, actions } }
  }
}

// Reads from after ALTER to the end of the table's name. Returns none if it isn't a table.
pub fn read_name(edit cursor: Cursor) -> TableName? {
  while cursor.eat_any(["online", "ignore"]) {}
  if not cursor.eat_keyword("table") { return none }
  while cursor.eat_any(["if", "exists", "only"]) {}
  cursor.eat_symbol('(')  // Postgres allows ONLY (orders).
  table = cursor.eat_table_name()
  cursor.eat_symbol(')')
  table
}

fn read_action(take cursor: Cursor, table: TableName) -> Action {
  verb = cursor.token().lower_ascii().utf8_lossy()
  cursor.advance()
  match verb {
    "add" if definitions.is_column(cursor) => :moves_columns
    "drop" if definitions.is_column(cursor) => :drops_column
    "change" if changes_name(cursor) => :replaces_rows
    "change" | "modify" if has_any(cursor, ["first", "after"]) => :moves_columns
    "alter" if has_any(cursor, ["using"]) => :loses_values
    "truncate" | "detach" | "discard" => :loses_values
    "rename" if not renames_index(cursor) => :replaces_rows
    "set" if cursor.is_keyword("schema") => :replaces_rows
    "exchange" | "import" => :replaces_rows
    "attach" => {
      cursor.eat_keyword("partition")
      child = cursor.eat_table_name() else return :harmless
      :joins(Subtable { table: child, parent: table, kind: :partition })
    }
    "inherit" => {
      parent = cursor.eat_table_name() else return :harmless
      :joins(Subtable { table, parent, kind: :heir })
    }
    else => :harmless
  }
}

// Outside MySQL, a column can be called key or index.
fn renames_index(take cursor: Cursor) -> Bool {
  cursor.eat_any(["constraint", "index", "key"]) and not cursor.is_keyword("to")
}

// MySQL's CHANGE is followed by a column's old name and its new one.
fn changes_name(take cursor: Cursor) -> Bool {
  while cursor.eat_any(["column", "if", "exists"]) {}
  cursor.eat_name() != cursor.eat_name()
}

// Whether the rest of the action has one of the keywords.
fn has_any(take cursor: Cursor, keywords: [Str]) -> Bool {
  end = cursor.item_end()
  while cursor.start < end {
    if cursor.eat_any(keywords) { return true }
    cursor.advance()
  }

  false
}
