// Knows which columns the dump declares NOT NULL, since those can't be blanked.
import ./cursor { Cursor }
import ./definitions
import ./links { Column }
import ./name_map { NameMap }
import ./names { TableName }
import ./subtables { Subtables }

pub type NotNull { columns: NameMap<Set<Text>> = NameMap() }

pub fn NotNull.new() -> NotNull { NotNull {} }

pub fn NotNull.add(edit self, table: TableName, name: Str) {
  @columns.get_or_insert(table, Set()).add(name)
}

// A table that's LIKE another starts with the same rules.
pub fn NotNull.add_like(edit self, table: TableName, model: TableName) {
  for name in @names_in(model) { @add(table, name) }
}

// Whether a NULL there could be refused, by the table or by another that its rows belong to.
pub fn NotNull.has(self, column: Column, subtables: Subtables) -> Bool {
  subtables.with_rule_makers(column.table).any(table => {
    @names_in(table).any(name => name.equals_no_case_ascii(column.name))
  })
}

fn NotNull.names_in(self, table: TableName) -> List<Text> {
  @columns.matching(table).flat_map(entry => entry.value.keys())
}

const serial_types: [Str] = ["serial", "smallserial", "bigserial", "serial2", "serial4", "serial8"]

// Returns the column that this item of a table's definition makes NOT NULL. That's its own, unless
// it's a constraint such as Postgres's NOT NULL id. `end` is where the item ends.
pub fn read_item(take cursor: Cursor, end: Size) -> Text? {
  column = if definitions.is_column(cursor) { cursor.eat_name() } else { none }
  if column is not none and cursor.dialect != :sqlite and cursor.eat_any(serial_types) {
    return column
  }

  while cursor.start < end {
    if cursor.eat_symbol('(') or cursor.eat_symbol(',') {
      cursor.skip_item()  // It may be in a CHECK.
    } else if cursor.eat_keyword("is") {
      cursor.eat_keyword("not")
    } else if cursor.eat_keyword("not") {
      if cursor.eat_keyword("null") { return column else cursor.eat_name() }
    } else if cursor.eat_keyword("as") {
      if cursor.is_keyword("identity") { return column }
    } else if cursor.eat_keyword("unique") {
      cursor.eat_keyword("key")
    } else if cursor.dialect == :mysql and cursor.is_keyword("key") {
      return column  // That's short for PRIMARY KEY.
    } else {
      cursor.advance()
    }
  }

  none
}

// The same, for what follows the ALTER of an action such as ALTER COLUMN id SET NOT NULL.
pub fn read_change(take cursor: Cursor) -> Text? {
  cursor.eat_keyword("column")
  column = cursor.eat_name()
  if ["set", "not", "null"].all(keyword => cursor.eat_keyword(keyword)) { column } else { none }
}
