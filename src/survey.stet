// The first reading of a dump file. It notes what the dump declares and where each table's rows
// are, without reading them, so it needs no links.
import sql
import ./code { Code }
import ./column_order { ColumnChange, ColumnOrder }
import ./constraints { Constraints }
import ./cursor { Cursor }
import ./hazards
import ./inserts
import ./names { TableName }
import ./namesakes { Namesakes }
import ./refusals
import ./schema { Declarations }
import ./statements { Statement, Statements, Stretch }
import ./subtables { Subtables }

pub data Survey {
  tables: Map<TableName, Sighting> = Map(),  // Those that are defined or filled, by each spelling.
  constraints: Constraints = Constraints(),  // Without the foreign keys of empty namesakes.
  subtables: Subtables = Subtables(),
}

pub data Sighting {
  line: Int,                     // Where the table is first named.
  order: ColumnOrder = :unsaid,  // That of its columns when its rows begin.
  rows: Stretch? = none,         // From its first INSERT to its last, with whatever is between.
  later_orders: List<LaterOrder> = [],
}

// An order of columns that takes over after a table's rows have begun, from this offset in the
// dump.
pub data LaterOrder { offset: Size, order: ColumnOrder }

fn Sighting.change_columns(edit self, change: ColumnChange, offset: Size) {
  latest = @later_orders.last()?.order else @order
  order = latest.after(change)
  if order == latest { return }
  if @rows is none { @order = order } else { @later_orders.push(LaterOrder { offset, order }) }
}

pub type Surveyor { dialect: sql.Dialect, statements: Statements, notes: Notes = Notes {} }

// The foreign keys stay in `namesakes` until the end, when it's known which tables were filled.
type Notes { survey: Survey = Survey {}, namesakes: Namesakes = Namesakes() }

pub fn Surveyor.new(dialect: sql.Dialect) -> Surveyor {
  Surveyor { dialect, statements: Statements(dialect) }
}

// Takes the next chunk of the dump.
pub fn Surveyor.add(edit self, chunk: [u8]) {
  @statements.add(chunk, statement => @notes.handle(statement, @dialect))
}

pub fn Surveyor.finish(take self) -> Survey {
  _ = @statements.finish(statement => @notes.handle(statement, @dialect))
  var survey = take @notes.survey
  for key in @notes.namesakes.keys_of_filled() { survey.constraints.add_foreign_key(key) }
  survey
}

fn Notes.handle(edit self, statement: Statement, dialect: sql.Dialect) {
  refusals.at_line(statement.line, () => {
    // After these hazards, the rest could be misread and refused for the wrong reason.
    var cursor = Cursor(statement.text, dialect)
    if hazards.find_misquoting(statement.lead, cursor) is some(hazard) { fail hazard }
    if inserts.read_target(edit cursor) is some(name) { return @add_insert(name, statement) }
    if hazards.find_certain(cursor) is some(hazard) { fail hazard }
    @declare(schema.read(Code(statement.text, dialect)), statement)
  })
}

fn Notes.add_insert(edit self, name: TableName, statement: Statement) {
  edit table = @survey.tables.get_or_insert(name, Sighting { line: statement.line })
  if edit table.rows is some(rows) {
    rows.extend_to(statement)
  } else {
    table.rows = Stretch(statement)
    @namesakes.note_first_insert(name)
  }
}

fn Notes.declare(edit self, take found: Declarations, statement: Statement) {
  if found.column_change is some(change) {
    edit table = @survey.tables.get_or_insert(change.table, Sighting { line: statement.line })
    table.change_columns(change, statement.offset)
  }

  @namesakes.note(found)
  for subtable in take found.subtables { @survey.subtables.add(subtable) }
  for constraint in take found.constraints {
    if constraint is not :foreign_key(_) { @survey.constraints.add(constraint) }
  }
}
