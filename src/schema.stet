// Reads all that a statement declares, if it isn't an INSERT. It chooses which readers to run, and
// whether each is given the statement's plain text or its opened one (see code.stet).
import ./alterations
import ./code { Code }
import ./column_order { ColumnChange }
import ./constraints { Constraint }
import ./cursor { Cursor }
import ./definitions { Creation }
import ./places
import ./subtables { Subtable }

pub data Declarations {
  creation: Creation?,
  column_change: ColumnChange?,
  subtables: List<Subtable>,
  constraints: List<Constraint>,
  new_place: List<u8>?,  // The statement's text, if it chooses a database or a schema.
}

pub fn read(code: Code) -> Declarations {
  (plain, opened) = (code.plain, code.opened())

  // The opened text has the plain one's constraints and perhaps more, and it's safer to heed one
  // that the server skips than to miss one. A table's creation is read along with its keys.
  fullest = opened else plain

  // A move counts if either text has one, since it's only a reason to trust a name less.
  is_move = places.is_move(plain) or (opened is some(cursor) and places.is_move(cursor))
  Declarations {
    creation: definitions.read_creation(fullest),
    column_change: column_change(code),
    subtables: subtables_in(plain),  // Only Postgres declares them, and it runs no comments.
    constraints: constraints.read(fullest),
    new_place: if is_move { plain.source } else { none },
  }
}

// Returns none if the statement leaves the order of every table's columns alone.
//
// The plain text comes first, since a column that's only in a comment may not be there. Rows that
// do have it are then too wide, and are refused. The opened text is for a statement that says
// nothing of columns without its comments, such as one that's all inside one.
fn column_change(code: Code) -> ColumnChange? {
  column_change_in(code.plain) else column_change_in(try code.opened())
}

fn column_change_in(cursor: Cursor) -> ColumnChange? {
  alteration = alterations.read(cursor) else {
    definition = try definitions.read(cursor)
    return ColumnChange { table: definition.table, columns: definition.columns }
  }

  if not alteration.actions.any(action => action is :moves_columns | :drops_column) { return none }
  ColumnChange { table: alteration.table, columns: none }
}

fn subtables_in(cursor: Cursor) -> List<Subtable> {
  alteration = alterations.read(cursor) else return subtables.read(cursor)
  alteration.actions.filter_map(action => if action is :joins(subtable) { subtable } else { none })
}
