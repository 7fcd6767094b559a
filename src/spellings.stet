// Chooses how links from the dump spell each table. The links and --start can have only one name
// for a table, though the dump and the user may each have several, with and without its schema.
import ./cursor { TableName }
import ./links { Description }

// Each has its names under their `bare` name.
pub type Spellings {
  in_dump: Map<Text, List<TableName>>,
  described: Map<Text, List<TableName>>,  // Those of --start, the user's links and `empty` lines.
  mentioned: Map<Text, List<TableName>>,  // Those of the user's nocase lines and lists of columns.
}

pub fn Spellings.new(
  in_dump: [TableName],
  description: Description,
  start: TableName,
) -> Spellings {
  nocase = description.nocase.keys().map(column => column.table)
  Spellings {
    in_dump: filed(in_dump),
    described: filed(description.described_tables(start)),
    mentioned: filed(nocase + description.column_orders.keys()),
  }
}

fn filed(names: [TableName]) -> Map<Text, List<TableName>> {
  Set.of(names).keys().group_by(name => name.bare())
}

// Whether a name of the user's may mean the table that's spelled as `chosen`.
pub fn Spellings.may_mean(self, own: TableName, chosen: TableName) -> Bool {
  own.may_be(chosen) and fits_all(own, matches(@in_dump, chosen))
}

// Returns the user's name for the table if there is one, and otherwise the dump's shortest. Returns
// none if `name` could mean several tables.
pub fn Spellings.choose(self, name: TableName) -> TableName? {
  found = matches(@in_dump, name)
  shortest = found.min_by(other => other.parts.size) else name
  if not fits_all(shortest, found) { return none }
  mentioned = matches(@mentioned, name).filter(own => own.parts.size <= shortest.parts.size)
  (matches(@described, name) + mentioned).first_where(own => fits_all(own, found))
    else TableName { parts: shortest.parts.map(part => part.lower_ascii()) }
}

fn matches(names: Map<Text, List<TableName>>, name: TableName) -> List<TableName> {
  (names.get(name.bare()) else return []).filter(other => other.may_be(name))
}

fn fits_all(name: TableName, others: [TableName]) -> Bool {
  others.all(other => name.may_be(other))
}
