// The second reading of a dump file. It sifts the rows of each parent table, in an order that suits
// the links, to learn which keys will be kept. The rows themselves are thrown away.
import ./cursor { Cursor }
import ./inserts
import ./links { Description }
import ./names { TableName }
import ./order
import ./refusals { Refusal }
import ./rows { Key }
import ./sifter { Settings, Sifter }
import ./statements { Statement, Statements, Stretch }
import ./survey { Sighting, Survey }
import ./tables { Tables }

type Rehearsal { tables: Tables, sifter: Sifter }

// Returns the keys that can be promised. `read` passes on the chunks of one stretch of the dump.
pub fn rehearse<E>(
  description: Description,
  settings: Settings,
  survey: Survey,
  read: fn(Stretch, fn([u8]) fails Refusal) fails E,
) -> Set<Key> {
  var rehearsal = Rehearsal {
    tables: Tables(description, settings.start),
    sifter: Sifter(settings),
  }

  filled = rehearsal.find_filled(survey)

  // The user's own circle can be slimmed without --as-dumped if one of its tables is empty, and
  // then it has to be here too.
  var in_force = description.links_in_use()
  if description.links_from_dump.is_empty() { in_force.retain(link => filled.has(link.from.table)) }
  for parent in order.parents_in_order(in_force) {
    if description.emptied.has(parent) { continue }
    name = filled.get(parent) else continue
    rehearsal.read_table(name, survey.tables[name], read)
  }

  (take rehearsal.sifter.sieve).into_keys()
}

// Returns the dump's name for each described table that has rows, by the links' name for it.
fn Rehearsal.find_filled(edit self, survey: Survey) -> Map<TableName, TableName> {
  var filled = Map<TableName, TableName>()
  for name, table in survey.tables {
    refusals.at_line(table.line, () => {
      if @tables.find(name) is some(id) and table.rows is not none {
        filled[@tables.name(id)] = name
      }
    })
  }

  filled
}

fn Rehearsal.read_table<E>(
  edit self,
  name: TableName,
  table: Sighting,
  read: fn(Stretch, fn([u8]) fails Refusal) fails E,
) {
  refusals.at_line(table.line, () => @tables.resume(name, table.order))
  rows = table.rows else panic("only a table that has rows is rehearsed")
  var statements = Statements.of(rows, @sifter.settings.dialect)
  read(rows, chunk => statements.add(chunk, statement => @handle(statement, name, table)))
  _ = statements.finish(statement => @handle(statement, name, table))
  @sifter.sieve.end_table()
  _ = @sifter.sieve.take_ready()
}

// All but this table's INSERTs are passed over. The survey has read what the other statements
// declare, and hazards are left for the last reading to find.
fn Rehearsal.handle(edit self, statement: Statement, name: TableName, table: Sighting) {
  refusals.at_line(statement.line, () => {
    var cursor = Cursor(statement.text, @sifter.settings.dialect)
    if inserts.read_target(edit cursor) != name { return }
    if table.later_orders.last_where(later => later.offset < statement.offset) is some(later) {
      @tables.resume(name, later.order)
    }

    // An emptied table is never rehearsed, but `sift` needs that to be proved.
    if @tables.find(name) is some(id) and not @tables.is_emptied(id) {
      @sifter.sift(statement, cursor, @tables, id)
      _ = @sifter.sieve.take_ready()
    }
  })
}
