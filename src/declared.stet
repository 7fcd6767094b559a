// Checks the links against the foreign keys that the dump declares.
import ./constraints { Constraints, ForeignKey }
import ./links { Column, Description }
import ./names { TableName }
import ./subtables { Subtables }

// Returns the keys that slimming may have broken and that aren't excused, in the dump's order.
// `in_dump` has the dump's name for each described table.
pub fn unlinked_keys(
  constraints: Constraints,
  subtables: Subtables,
  description: Description,
  start: TableName,
  in_dump: Map<TableName, TableName>,
) -> List<ForeignKey> {
  // Only these lose rows or values, and with them the tables that they share rows with.
  slimmed = Set.of(description.slimmed_tables(start)).map(own => (own, in_dump[own]))
  sharers = slimmed.flat_map(((_, table)) => subtables.above_and_below(table))
  keys_in_use(constraints.foreign_keys(), subtables, description).filter(key => {
    if description.unchecked.any(column => has_column(key, column)) { return false }
    could_blank_part(key, description)
      or sharers.any(table => table.may_be(key.target))
      or slimmed.any(((own, table)) => {
        table.may_be(key.target) and not is_linked(key, own, description)
      })
  })
}

// Returns the foreign keys but for those of emptied tables, which have no rows to break them.
pub fn keys_in_use(
  keys: [ForeignKey],
  subtables: Subtables,
  description: Description,
) -> List<ForeignKey> {
  emptied = description.emptied.keys().flat_map(table => subtables.with_own_partitions(table))
  keys.filter(key => not emptied.any(table => table.covers(key.table)))
}

fn could_blank_part(key: ForeignKey, description: Description) -> Bool {
  key.is_all_or_none and description.links.any(link => {
    link.is_optional and link.from.table.may_be(key.table) and has_name(key.columns, link.from.name)
  })
}

fn is_linked(key: ForeignKey, target: TableName, description: Description) -> Bool {
  // Each of several columns could match a different row.
  if key.columns.size > 1 { return false }
  description.links.any(link => {
    has_column(key, link.from)
      and link.to.table == target
      and (key.target_columns is none or has_name(key.target_columns else [], link.to.name))
  })
}

pub fn has_column(key: ForeignKey, column: Column) -> Bool {
  column.table.covers(key.table) and has_name(key.columns, column.name)
}

fn has_name(names: [Text], name: Str) -> Bool {
  names.any(other => other.equals_no_case_ascii(name))
}
