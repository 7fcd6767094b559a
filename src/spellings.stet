// Chooses how links from the dump spell each table. The links and --start can have only one name
// for a table, though the dump and the user may each have several, with and without its schema.
import ./links { Description }
import ./names { TableName }

// Each Map has its names under their `bare` name.
pub type Spellings {
  present: Set<TableName>,                // The tables that the dump defines or fills.
  schemaless: Set<Text>,                  // The `bare` names of those that have no schema.
  in_dump: Map<Text, List<TableName>>,    // The present ones, and the names that keys are on.
  described: Map<Text, List<TableName>>,  // Those of --start, the user's links and `empty` lines.
  mentioned: Map<Text, List<TableName>>,  // Those of the user's nocase lines and lists of columns.
}

pub fn Spellings.new(
  present: [TableName],
  description: Description,
  start: TableName,
  with_keys: [TableName] = [],
) -> Spellings {
  nocase = description.nocase.keys().map(column => column.table)
  Spellings {
    present: Set.of(present),
    schemaless: Set.of(present.filter(name => not name.has_schema()).map(name => name.bare())),
    in_dump: filed(present + with_keys),
    described: filed(description.described_tables(start)),
    mentioned: filed(nocase + description.column_orders.keys()),
  }
}

fn filed(names: [TableName]) -> Map<Text, List<TableName>> {
  Set.of(names).keys().group_by(name => name.bare())
}

// Whether a name of the user's may mean the table that's spelled as `chosen`.
pub fn Spellings.may_mean(self, own: TableName, chosen: TableName) -> Bool {
  own.may_be(chosen) and fits_all(own, matches(@in_dump, chosen))
}

// Whether nobody can tell which table it is, as with auth.users in a dump that has users.
pub fn Spellings.is_in_doubt(self, name: TableName) -> Bool {
  name.has_schema() and @schemaless.has(name.bare())
}

// Returns the user's name for the table if there is one, and otherwise the dump's shortest. Returns
// none if `name` could mean several tables.
pub fn Spellings.choose(self, name: TableName) -> TableName? {
  found = matches(@in_dump, name)

  // A name without a schema means a table that the dump has, and not one that it only mentions.
  if name.has_schema() and not found.any(table => @present.has(table)) {
    return matches(@described, name).first_where(own => own.has_schema()) else in_lower_case(name)
  }

  shortest = if found.is_empty() { name } else { try names.common_name(found) }
  mentioned = matches(@mentioned, name).filter(own => own.covers(shortest))
  (matches(@described, name) + mentioned).first_where(own => fits_all(own, found))
    else in_lower_case(shortest)
}

fn in_lower_case(name: TableName) -> TableName {
  TableName { parts: name.parts.map(part => part.lower_ascii()) }
}

fn matches(names: Map<Text, List<TableName>>, name: TableName) -> List<TableName> {
  (names.get(name.bare()) else return []).filter(other => other.may_be(name))
}

fn fits_all(name: TableName, others: [TableName]) -> Bool {
  others.all(other => name.may_be(other))
}
