// Spots statements after which the same name may mean another table.
import ./cursor { Cursor }
import ./hidden

// Whether it's a USE or a \connect, or sets the search path.
pub fn is_move(cursor: Cursor) -> Bool {
  if starts_move(cursor) { return true }
  opened = hidden.with_comments_opened(cursor.source, cursor.dialect) else return false
  starts_move(Cursor(opened, cursor.dialect))
}

fn starts_move(take cursor: Cursor) -> Bool {
  if cursor.eat_symbol('\\') { return cursor.eat_any(["c", "connect"]) }
  if cursor.eat_keyword("set") {
    cursor.eat_any(["session", "local"])
    return cursor.eat_any(["search_path", "schema"])
  }

  if cursor.eat_keyword("reset") { return cursor.eat_any(["search_path", "all"]) }
  if cursor.eat_keyword("select") { return cursor.source.contains("'search_path'") }
  cursor.is_keyword("use")
}
