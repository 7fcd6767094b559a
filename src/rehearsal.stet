// The second reading of a dump file. It puts the rows of each parent table through the filter, in
// an order that suits the links, to learn which keys will be kept. What it writes is thrown away.
part of slim

// Returns the keys that can be promised. `read` passes on the chunks of one stretch of the dump.
pub fn rehearse<E>(
  description: Description,
  settings: Settings,
  survey: Survey,
  has_links_from_dump: Bool,
  read: fn(Stretch, fn([u8]) fails Refusal) fails E,
) -> Set<Key> {
  var filter = Filter { tables: Tables(description, settings.start), settings }
  var filled = Map<TableName, TableName>()  // From the links' name for a table to the dump's.
  for name, table in survey.tables {
    refusals.at_line(table.line, () => {
      if filter.tables.find(name) is some(id) and table.rows is not none {
        filled[filter.tables.name(id)] = name
      }
    })
  }

  // The user's own circle can be slimmed without --as-dumped if one of its tables is empty, and
  // then it has to be here too.
  in_force =
    description.links_in_use().filter(link => has_links_from_dump or filled.has(link.from.table))
  for parent in order.parents_in_order(in_force) {
    if description.emptied.has(parent) { continue }
    name = filled.get(parent) else continue
    rehearse_table(edit filter, name, survey.tables[name], read)
  }

  (take filter.sieve).into_keys()
}

fn rehearse_table<E>(
  edit filter: Filter,
  name: TableName,
  table: Sighting,
  read: fn(Stretch, fn([u8]) fails Refusal) fails E,
) {
  refusals.at_line(table.line, () => filter.tables.resume(name, table.order))
  rows = table.rows else panic("only a table that has rows is rehearsed")
  var statements = Statements.of(rows, filter.settings.dialect)
  read(rows, chunk => {
    statements.add(chunk, statement => filter.rehearse(statement, name))
    _ = filter.output.take_bytes()
  })

  _ = statements.finish(statement => filter.rehearse(statement, name))
  filter.end_table()
  _ = filter.output.take_bytes()
}

// Other tables' rows are passed over, and hazards are left for the last reading to find. Of what a
// statement declares, only the order of columns is read, as it may be among many tables' rows.
fn Filter.rehearse(edit self, statement: Statement, table: TableName) {
  refusals.at_line(statement.line, () => {
    var cursor = Cursor(statement.text, @settings.dialect)
    name = inserts.read_target(edit cursor) else {
      code = Code(statement.text, @settings.dialect)
      if schema.column_change(code) is some(change) { @tables.change_columns(change) }
      return
    }

    if name == table and @tables.find(name) is some(id) { @sift(id, statement, cursor) }
  })
}
