// Checks the links against the foreign keys that the dump declares.
import ./constraints { Constraints, ForeignKey }
import ./cursor { TableName }
import ./links { Column, Description }

// Returns the keys that slimming may have broken and that aren't excused, in the dump's order.
pub fn unlinked_keys(
  constraints: Constraints,
  description: Description,
  start: TableName,
) -> List<ForeignKey> {
  // No other table loses rows or values.
  slimmed = Set.of([start] + description.links.map(link => link.from.table))
  constraints.foreign_keys().filter(key => {
    slimmed.any(table => table.may_be(key.target) and not is_linked(key, table, description))
      and not description.unchecked.any(column => has_column(key, column))
  })
}

fn is_linked(key: ForeignKey, target: TableName, description: Description) -> Bool {
  // Each of several columns could match a different row.
  if key.columns.size > 1 { return false }
  description.links.any(link => {
    has_column(key, link.from)
      and link.to.table == target
      and (key.target_columns is none or has_name(key.target_columns else [], link.to.name))
  })
}

// The links may leave out a table's schema, but the dump's `orders` needn't be their shop.orders.
fn has_column(key: ForeignKey, column: Column) -> Bool {
  column.table.may_be(key.table)
    and column.table.parts.size <= key.table.parts.size
    and has_name(key.columns, column.name)
}

fn has_name(names: [Text], name: Str) -> Bool {
  names.any(other => other.equals_no_case_ascii(name))
}
