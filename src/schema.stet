// Reads what a CREATE TABLE or an ALTER TABLE does to columns and partitions.
import ./alterations
import ./cursor { Cursor }
import ./definitions { Definition }
import ./hidden
import ./partitions { Partition }

// Returns none if the statement leaves the order of every table's columns alone.
pub fn new_definition(cursor: Cursor) -> Definition? {
  if definition_in(cursor) is some(definition) { return definition }
  opened = try hidden.with_comments_opened(cursor.source, cursor.dialect)
  definition_in(Cursor(opened, cursor.dialect))
}

fn definition_in(cursor: Cursor) -> Definition? {
  alteration = alterations.read(cursor) else return definitions.read(cursor)
  if not alteration.actions.any(action => action is :moves_columns | :drops_column) { return none }
  Definition { table: alteration.table, columns: none }
}

pub fn new_partitions(cursor: Cursor) -> List<Partition> {
  alteration = alterations.read(cursor) else return partitions.read(cursor)
  alteration.actions.filter_map(action => if action is :joins(partition) {
    partition
  } else {
    none
  })
}
