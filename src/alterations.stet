// Reads what an ALTER TABLE does, as far as that matters to the table's rows.
import ./cursor { Cursor, TableName }

pub data Alteration { table: TableName, actions: List<Action> }
pub type Action = attaches(partition: TableName) | harmless

// Returns none if the statement isn't an ALTER TABLE.
pub fn read(take cursor: Cursor) -> Alteration? {
  if not (cursor.eat_keyword("alter") and cursor.eat_keyword("table")) { return none }
  while cursor.eat_any(["if", "exists", "only"]) {}
  table = try cursor.eat_table_name()
  var actions = List<Action>()
  loop {
    actions.push(read_action(cursor))
    cursor.skip_item()
    if not cursor.eat_symbol(',') { return Alteration { table, actions } }
  }
}

fn read_action(take cursor: Cursor) -> Action {
  if cursor.eat_keyword("attach") and cursor.eat_keyword("partition") {
    if cursor.eat_table_name() is some(partition) { return :attaches(partition) }
  }

  :harmless
}
