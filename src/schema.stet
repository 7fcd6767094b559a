// Reads what a CREATE TABLE or an ALTER TABLE does to columns and partitions.
import ./alterations
import ./cursor { Cursor }
import ./definitions { Definition }
import ./partitions { Partition }

// Returns none if the statement leaves the order of every table's columns alone.
pub fn new_definition(cursor: Cursor) -> Definition? {
  alteration = alterations.read(cursor) else return definitions.read(cursor)
  if not alteration.actions.any(action => action is :moves_columns | :drops_column) { return none }
  Definition { table: alteration.table, columns: none }
}

pub fn new_partitions(cursor: Cursor) -> List<Partition> {
  alteration = alterations.read(cursor) else return partitions.read(cursor)
  alteration.actions.filter_map(action => if action is :joins(partition) {
    partition
  } else {
    none
  })
}
