// The whole filter, from the dump's bytes to the output's. It uses no files.
import ./catalog { Catalog }
import ./constraints { ForeignKey }
import ./cursor { Cursor }
import ./declared
import ./inserts
import ./kept { is_complete }
import ./links { Description, Link }
import ./names { TableName }
import ./output { Output, Piece, open_after, rows_among, text_of }
import ./refusals { Changed }
import ./rows { Key }
import ./sifter { Settings, Sifter }
import ./statements { Statement, Statements }
import ./tables { TableId, TableOrder, Tables }

// After this much of other statements, the rows that are waiting are taken to be their table's
// last. Otherwise all the rest of the dump could be held, such as pg_dump's large objects.
const max_held_bytes = 1 << 20

pub type Slimmer { description: Description, statements: Statements, filter: Filter }

type Filter {
  catalog: Catalog,
  sifter: Sifter,
  output: Output = Output(),
  current: TableId? = none,  // The described table whose rows are being read.
  // Statements that came while rows were waiting. If those were the last of their table, they
  // have to go before such a statement, which may be a COMMIT or add a constraint.
  held: List<u8> = [],
}
  // A row is written only if the sieve has let it through, and then just once.
  claim rows_among(@output.pieces) == @sifter.sieve.gate.kept.taken
  claim every method { @output.taken == old @output.taken }

// All the bytes that `add` and `finish` have returned.
spec fn Slimmer.returned(self) -> [u8] { @filter.output.taken }

// With the keys that `rehearse` has promised, tables may come in any order.
pub fn Slimmer.new(
  description: Description,
  take settings: Settings,
  take promised: Set<Key>? = none,
) -> Slimmer {
  claim result.returned().is_empty()

  table_order: TableOrder = if promised is none { :parents_first } else { :any_order }
  Slimmer {
    description,
    statements: Statements(settings.dialect),
    filter: Filter {
      catalog: Catalog(settings.dialect, Tables(description, settings.start, table_order)),
      sifter: Sifter(settings, promised else Set()),
    },
  }
}

// Takes the next chunk of the dump, and returns the output that's ready.
pub fn Slimmer.add(edit self, chunk: [u8]) -> List<u8> {
  claim if succeeds { @returned() == (old self).returned() + result }

  @statements.add(chunk, statement => @filter.handle(statement))
  @filter.output.take_bytes()
}

// Returns the rest of the output.
pub fn Slimmer.finish(edit self) -> List<u8> {
  claim if succeeds { @returned() == (old self).returned() + result }

  // The whole output is the kept rows, in finished statements, and the text that's copied.
  claim if succeeds {
    pieces = @filter.output.pieces
    @returned() == text_of(pieces)
      and open_after(pieces) is none
      and rows_among(pieces) == @filter.sifter.sieve.gate.kept.output()
      and not @filter.sifter.sieve.has_waiting_rows()
  }

  // No row that was written refers to one that wasn't.
  claim if succeeds { is_complete(rows_among(@filter.output.pieces)) }

  rest = @statements.finish(statement => @filter.handle(statement))
  @filter.end_table()
  if not @filter.sifter.sieve.gate.kept.keys.are_promises_kept() { fail Changed {} }
  @filter.output.add_text(rest)
  @filter.output.take_bytes()
}

// Returns the described tables that the dump hasn't had. Each is empty or else misspelled, and then
// the real table has been copied whole, with all its references.
pub fn Slimmer.missing_tables(self) -> List<TableName> { @filter.catalog.tables.missing() }

// Returns the foreign keys that the dump has declared, and that need a link but have none.
pub fn Slimmer.unlinked_keys(self) -> List<ForeignKey> {
  start = @filter.sifter.settings.start.table
  catalog = @filter.catalog
  in_dump = catalog.tables.names_in_dump()
  declared.unlinked_keys(catalog.constraints, catalog.subtables, @description, start, in_dump)
}

// Returns the optional links from columns that the dump has declared NOT NULL.
pub fn Slimmer.unblankable_links(self) -> List<Link> {
  catalog = @filter.catalog
  @description.links_in_use().filter(
    link => link.is_optional and catalog.constraints.not_null.has(link.from, catalog.subtables)
  )
}

fn Filter.handle(edit self, statement: Statement) {
  refusals.at_line(statement.line, () => @route(statement))
}

fn Filter.route(edit self, statement: Statement) {
  match @catalog.note(statement) {
    :insert(table, cursor) => {
      if table != @current { @begin_table(table) }
      if table is some(id) { @sift(id, statement, cursor) } else { @copy_whole(statement) }
    }
    :move => {
      @end_table()
      @copy_whole(statement)
    }
    :other => @copy_whole(statement)
  }
}

// `table` is none for one that's copied whole.
fn Filter.begin_table(edit self, table: TableId?) {
  @end_table()
  if table is some(id) { @catalog.begin_rows(id) }
  @current = table
}

fn Filter.copy_whole(edit self, statement: Statement) {
  for part in [statement.lead, statement.text, statement.ending] {
    if @sifter.sieve.has_waiting_rows() { @held.extend(part) } else { @output.add_text(part) }
  }

  if @held.size > max_held_bytes { @end_table() }
}

fn Filter.end_table(edit self) {
  @sifter.sieve.end_table()
  @current = none
  @write_ready_rows()
  @write_held()
}

fn Filter.write_ready_rows(edit self) {
  for row in @sifter.sieve.take_ready() { @output.add_row(row) }
  @output.end_statement()
}

fn Filter.write_held(edit self) {
  @output.add_text(@held)
  @held.clear()
}

// `cursor` is just past the table's name.
fn Filter.sift(edit self, table: TableId, statement: Statement, take cursor: Cursor) {
  // An emptied table's INSERT adds only the comments before it to the output, after the statements
  // that were held. No row or key of it is kept, and none waits.
  claim if (old @catalog.tables).is_emptied(table) {
    comments: List<Piece> = if statement.lead.trim().is_empty() {
      []
    } else {
      [:copied(statement.lead)]
    }

    @output.pieces == old @output.pieces + [:copied(old @held)] + comments
      and @held.is_empty()
      and identical(@sifter.sieve, old @sifter.sieve)
  }

  @write_held()
  if statement.has_comments() { @output.add_text(statement.lead) }
  if @catalog.tables.is_emptied(table) { return inserts.skip_rows(cursor) }
  @sifter.sift(statement, cursor, @catalog.tables, table)
  @write_ready_rows()
}
