// Reads all that a statement declares, if it isn't an INSERT. It chooses which readers to run, and
// whether each is given the statement's plain text or its opened one (see code.stet).
import ./alterations { Alteration }
import ./code { Code }
import ./column_order { ColumnChange }
import ./constraints { Constraint }
import ./cursor { Cursor }
import ./definitions { Definition }
import ./names { TableName }
import ./places
import ./subtables { Subtable }

pub data Declarations {
  creation: Creation? = none,
  column_change: ColumnChange? = none,
  subtables: List<Subtable> = [],
  constraints: List<Constraint> = [],
  new_place: List<u8>? = none,  // The statement's text, if it chooses a database or a schema.
}

pub data Creation { table: TableName, has_if_not_exists: Bool }

pub fn read(code: Code) -> Declarations {
  plain = all_but_constraints(code.plain)
  cursor = code.opened()
    else return Declarations { ..plain, constraints: constraints.read(code.plain) }
  opened = all_but_constraints(cursor)
  is_move = plain.new_place is not none or opened.new_place is not none
  Declarations {
    // It's safer to heed a constraint that the server skips than to miss one. The table that
    // they're on is read from the same text.
    constraints: constraints.read(cursor),
    creation: opened.creation,

    // A column that's only in a comment may not be there, so the plain text comes first. Rows that
    // do have it are then too wide, and are refused. But the whole statement may be in a comment.
    column_change: plain.column_change else opened.column_change,

    // Only Postgres declares these, and it runs no comments.
    subtables: plain.subtables,

    // Either text will do, since a move is only a reason to trust a name less.
    new_place: if is_move { code.plain.source } else { none },
  }
}

fn all_but_constraints(cursor: Cursor) -> Declarations {
  if alterations.read(cursor) is some(alteration) { return of_alter(alteration) }
  if definitions.read(cursor) is some(definition) { return of_create(definition, cursor) }
  Declarations { new_place: if places.is_move(cursor) { cursor.source } else { none } }
}

fn of_create(take definition: Definition, statement: Cursor) -> Declarations {
  Definition { table, has_if_not_exists, columns } = take definition
  Declarations {
    creation: Creation { table: copy table, has_if_not_exists },
    column_change: ColumnChange { table, columns },
    subtables: subtables.read(statement),
  }
}

fn of_alter(take alteration: Alteration) -> Declarations {
  var found = Declarations {}
  for action in take alteration.actions {
    match take action {
      :moves_columns | :drops_column => found.column_change = ColumnChange {
        table: alteration.table,
        columns: none,
      }
      :joins(subtable) => found.subtables.push(subtable)
      :loses_values | :replaces_rows | :harmless => {}
    }
  }

  found
}
