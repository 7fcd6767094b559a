// Reads what a CREATE TABLE or an ALTER TABLE does to columns and partitions.
import ./alterations
import ./column_order { ColumnChange }
import ./cursor { Cursor }
import ./definitions
import ./hidden
import ./subtables { Subtable }

// Returns none if the statement leaves the order of every table's columns alone.
pub fn column_change(cursor: Cursor) -> ColumnChange? {
  if column_change_in(cursor) is some(change) { return change }
  opened = try hidden.with_comments_opened(cursor.source, cursor.dialect)
  column_change_in(Cursor(opened, cursor.dialect))
}

fn column_change_in(cursor: Cursor) -> ColumnChange? {
  alteration = alterations.read(cursor) else {
    definition = try definitions.read(cursor)
    return ColumnChange { table: definition.table, columns: definition.columns }
  }

  if not alteration.actions.any(action => action is :moves_columns | :drops_column) { return none }
  ColumnChange { table: alteration.table, columns: none }
}

pub fn new_subtables(cursor: Cursor) -> List<Subtable> {
  alteration = alterations.read(cursor) else return subtables.read(cursor)
  alteration.actions.filter_map(action => if action is :joins(subtable) { subtable } else { none })
}
