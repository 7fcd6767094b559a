// Reads what an ALTER TABLE does, as far as that matters to the table's rows.
import ./cursor { Cursor, TableName }
import ./definitions
import ./partitions { Partition }

pub data Alteration { table: TableName, actions: List<Action> }
pub type Action = joins(Partition) | moves_columns | harmless

// Returns none if the statement isn't an ALTER TABLE.
pub fn read(take cursor: Cursor) -> Alteration? {
  if not (cursor.eat_keyword("alter") and cursor.eat_keyword("table")) { return none }
  while cursor.eat_any(["if", "exists", "only"]) {}
  table = try cursor.eat_table_name()
  var actions = List<Action>()
  loop {
    actions.push(read_action(cursor, table))
    cursor.skip_item()
    if not cursor.eat_symbol(',') { return Alteration { table, actions } }
  }
}

fn read_action(take cursor: Cursor, table: TableName) -> Action {
  if cursor.eat_any(["add", "drop"]) {
    return if definitions.is_column(cursor) { :moves_columns } else { :harmless }
  }

  if cursor.eat_any(["modify", "change"]) {
    return if has_any(cursor, ["first", "after"]) { :moves_columns } else { :harmless }
  }

  if cursor.eat_keyword("attach") and cursor.eat_keyword("partition") {
    child = cursor.eat_table_name() else return :harmless
    return :joins(Partition { table: child, parent: table, kind: :partition })
  }

  if cursor.eat_keyword("inherit") {
    parent = cursor.eat_table_name() else return :harmless
    return :joins(Partition { table, parent, kind: :heir })
  }

  :harmless
}

// Whether the rest of the action has one of the keywords.
fn has_any(take cursor: Cursor, keywords: [Str]) -> Bool {
  var action_end = copy cursor
  action_end.skip_item()
  while cursor.start < action_end.start {
    if cursor.eat_any(keywords) { return true }
    cursor.advance()
  }

  false
}
