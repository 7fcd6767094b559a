// Reads the foreign keys, primary keys and NOT NULLs that a CREATE TABLE or an ALTER TABLE
// declares.
import ./alterations
import ./cursor { Cursor }
import ./definitions
import ./names { TableName }
import ./not_null { NotNull }

pub data ForeignKey {
  table: TableName,
  columns: List<Text>,
  target: TableName,
  target_columns: List<Text>?,
  is_all_or_none: Bool,  // Whether its columns can only be NULL together, as under MATCH FULL.
  cascades: Bool,        // Whether it's ON DELETE CASCADE.
}

// A key that can't be read may be one that needs a link.
pub data UnreadableKey {}

pub fn ForeignKey.text(self) -> Text {
  columns = @columns.map(column => "{@table.text()}.{column}")
  listed = @target_columns.map(names => " ({names.join(", ")})") else ""
  rule = if @is_all_or_none { " MATCH FULL" } else { "" }
  "{columns.join(", ")} refers to {@target.text()}{listed}{rule}"
}

// One thing that a statement declares.
pub type Constraint =
  | foreign_key(ForeignKey)
  | primary_key(table: TableName, columns: List<Text>)
  | not_null(table: TableName, column: Text)
  | like(table: TableName, model: TableName)
  | misread_name(TableName)  // U&"orders" passes for a table called u.
  | unreadable_key

data PrimaryKey { table: TableName, columns: List<Text> }

// All that the dump has declared so far.
pub type Constraints {
  references: Set<ForeignKey> = Set(),
  primary_keys: Set<PrimaryKey> = Set(),
  pub readonly not_null: NotNull = NotNull(),  // That includes the columns of primary keys.
  pub readonly misread_tables: Set<TableName> = Set(),
}

pub fn Constraints.new() -> Constraints { Constraints {} }

pub fn Constraints.add(edit self, take constraint: Constraint) {
  match take constraint {
    :foreign_key(key) => @add_foreign_key(key)
    :primary_key(table, columns) => {
      for column in columns { @not_null.add(table, column) }
      @primary_keys.put(PrimaryKey { table, columns })
    }
    :not_null(table, column) => @not_null.add(table, column)
    :like(table, model) => @not_null.add_like(table, model)
    :misread_name(table) => @misread_tables.add(table)
    :unreadable_key => fail UnreadableKey {}
  }
}

pub fn Constraints.add_foreign_key(edit self, take key: ForeignKey) { @references.put(key) }

// A key that lists no columns of its target gets those of the primary key, if that's known. If
// there's more than one that it may mean, it's returned once for each.
pub fn Constraints.foreign_keys(self) -> List<ForeignKey> {
  var keys = Set<ForeignKey>()
  for key in @references {
    implied = @primary_keys.filter(primary => {
      key.target_columns is none and primary.table.may_be(key.target)
    })

    if implied.is_empty() { keys.add(key) }
    for primary in implied {
      keys.put(ForeignKey { ..key, target_columns: primary.columns })
    }
  }

  keys.into_list()
}

// Returns what the statement declares, in its own order.
pub fn read(take cursor: Cursor) -> List<Constraint> {
  var found = List<Constraint>()
  if cursor.eat_keyword("alter") {
    read_alter(cursor, edit found)
  } else if cursor.eat_keyword("create") {
    if cursor.eat_keyword("schema") {
      read_schema(cursor, edit found)
    } else {
      read_create(cursor, edit found)
    }
  }

  found
}

// A CREATE SCHEMA can have tables inside it.
fn read_schema(take cursor: Cursor, edit found: List<Constraint>) {
  while not cursor.is_at_end() {
    if cursor.eat_keyword("create") { read_create(cursor, edit found) } else { cursor.advance() }
  }
}

fn read_create(take cursor: Cursor, edit found: List<Constraint>) {
  table = definitions.read_name(edit cursor) else return
  if cursor.symbol() == '&' { found.push(:misread_name(table)) }
  read_like(table, cursor, edit found)
  while not (cursor.is_at_end() or cursor.is_keyword("as") or cursor.symbol() == '(') {
    cursor.advance()
  }

  if cursor.eat_symbol('(') { read_items(table, cursor, edit found) }
}

fn read_alter(take cursor: Cursor, edit found: List<Constraint>) {
  table = alterations.read_name(edit cursor) else return
  if cursor.symbol() == '&' { found.push(:misread_name(table)) }
  while not cursor.is_at_end() {
    changes = cursor.is_keyword("change")
    if cursor.eat_any(["add", "change", "modify"]) {
      cursor.eat_keyword("column")
      if cursor.eat_keyword("if") {
        while cursor.eat_any(["not", "exists"]) {}
      }

      if changes { _ = cursor.eat_name() }  // That's the column's old name.
      if cursor.eat_symbol('(') {
        read_items(table, cursor, edit found)
      } else {
        read_item(table, cursor, edit found)
      }

      cursor.skip_item()
    } else if cursor.eat_keyword("alter") {
      if not_null.read_change(cursor) is some(column) { found.push(:not_null(table, column)) }
      cursor.skip_item()
    } else {
      cursor.advance()
    }
  }
}

fn read_items(table: TableName, take cursor: Cursor, edit found: List<Constraint>) {
  loop {
    read_item(table, cursor, edit found)
    cursor.skip_item()
    if not cursor.eat_symbol(',') { return }
  }
}

// Reads a column or a table's constraint. SQLite needs no comma before another constraint.
fn read_item(table: TableName, take cursor: Cursor, edit found: List<Constraint>) {
  read_like(table, cursor, edit found)
  end = cursor.item_end()
  if not_null.read_item(cursor, end) is some(column) { found.push(:not_null(table, column)) }
  is_column = definitions.is_column(cursor)
  var first = copy cursor
  var columns = first.eat_name().map(name => List.filled(1, name))
  while cursor.start < end {
    if cursor.eat_keyword("foreign") {
      columns = read_key_columns(edit cursor)
    } else if cursor.eat_keyword("primary") {
      if not is_column { columns = read_key_columns(edit cursor) }
      if columns is some(names) { found.push(:primary_key(table, names)) }
    } else if cursor.eat_keyword("references") {
      key = read_reference(table, columns, edit cursor) else return found.push(:unreadable_key)
      found.push(:foreign_key(key))
    } else if cursor.eat_table_name() is none {  // After a dot, a keyword is only a name.
      cursor.advance()
    }
  }
}

fn read_like(table: TableName, take cursor: Cursor, edit found: List<Constraint>) {
  if cursor.eat_keyword("like") and cursor.eat_table_name() is some(model) {
    found.push(:like(table, model))
  }
}

const action_words: [Str] = [
  "update", "insert", "cascade", "restrict", "no", "action", "set", "null", "default",
]

fn read_reference(table: TableName, columns: List<Text>?, edit cursor: Cursor) -> ForeignKey? {
  target = try cursor.eat_plain_table_name()
  target_columns = if cursor.symbol() == '(' { try read_key_columns(edit cursor) } else { none }
  names = try columns
  var is_full = false, cascades = false
  loop {
    if cursor.eat_keyword("match") {
      // MySQL and SQLite ignore it.
      is_full = cursor.dialect == :postgres and cursor.is_keyword("full")
      cursor.eat_any(["full", "partial", "simple"])
    } else if cursor.eat_keyword("on") {
      if cursor.eat_keyword("delete") and cursor.is_keyword("cascade") { cascades = true }
      while cursor.eat_any(action_words) {}
    } else {
      break
    }
  }

  ForeignKey {
    table,
    columns: names,
    target,
    target_columns,
    is_all_or_none: is_full and names.size > 1,
    cascades,
  }
}

// Reads the next list of columns. MySQL can have an index's name before it, and a length after a
// column. Postgres can have PERIOD before one.
fn read_key_columns(edit cursor: Cursor) -> List<Text>? {
  while not cursor.eat_symbol('(') { _ = try cursor.eat_name() }
  var columns = List<Text>()
  loop {
    name = try cursor.eat_name()
    may_mark_period = cursor.dialect == :postgres and name == "period"
    columns.push(if may_mark_period { cursor.eat_name() else name } else { name })
    cursor.skip_item()
    if cursor.eat_symbol(')') { return columns }
    if not cursor.eat_symbol(',') { return none }
  }
}
