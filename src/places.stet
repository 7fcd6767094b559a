// Spots statements after which the same name may mean another table.
import ./cursor { Cursor }

// Whether it's a USE or a \connect, or sets the search path.
pub fn is_move(take cursor: Cursor) -> Bool {
  if cursor.eat_symbol('\\') { return cursor.eat_any(["c", "connect"]) }
  if cursor.eat_keyword("set") {
    cursor.eat_any(["session", "local"])
    return cursor.eat_any(["search_path", "schema"])
  }

  if cursor.eat_keyword("reset") { return cursor.eat_any(["search_path", "all"]) }
  if cursor.eat_keyword("select") { return cursor.source.contains("'search_path'") }
  cursor.is_keyword("use")
}
