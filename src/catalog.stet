// What the dump has said so far about its tables, as the filter reads it. It refuses a statement
// that could make slimming unsafe, and otherwise says what kind it is.
import sql
import ./code { Code }
import ./constraints { Constraints }
import ./cursor { Cursor }
import ./hazards
import ./inserts
import ./names { TableName }
import ./schema { Declarations }
import ./shared_rows { FilledTables }
import ./statements { Statement }
import ./subtables { Subtables }
import ./tables { TableId, Tables }

pub type Catalog {
  dialect: sql.Dialect,
  pub readonly tables: Tables,
  pub readonly subtables: Subtables = Subtables(),
  pub readonly constraints: Constraints = Constraints(),
  filled: FilledTables = FilledTables(),
  place: List<u8> = [],  // The last statement that chose a database or a schema.
  last_insert: Target? = none,
}

data Target { name: TableName, table: TableId? }

pub type StatementKind =
  // `table` is none if it isn't described, and `cursor` is just past its name.
  | insert(table: TableId?, cursor: Cursor)
  | move  // To another database or schema.
  | other

pub fn Catalog.new(dialect: sql.Dialect, take tables: Tables) -> Catalog {
  Catalog { dialect, tables }
}

pub fn Catalog.note(edit self, statement: Statement) -> StatementKind {
  from statement

  code = Code(statement.text, @dialect)
  if hazards.find_hidden(statement.lead, code, @tables, @subtables) is some(hazard) { fail hazard }
  var cursor = code.plain
  if inserts.read_target(edit cursor) is some(name) { return :insert(@note_insert(name), cursor) }
  if hazards.find(cursor, @tables, @subtables) is some(hazard) { fail hazard }
  @declare(schema.read(code))
}

// Notes that a run of this table's INSERTs begins.
pub fn Catalog.begin_rows(edit self, table: TableId) { @tables.begin_rows(table) }

fn Catalog.note_insert(edit self, take name: TableName) -> TableId? {
  // Most INSERTs are into the same table as the one before, which spares them two lookups.
  if @last_insert is some(last) and last.name == name { return last.table }
  @filled.add(name, @subtables, @tables)
  table = @tables.find(name)
  @last_insert = Target { name, table }
  table
}

fn Catalog.declare(edit self, take found: Declarations) -> StatementKind {
  if found.column_change is some(change) { @tables.change_columns(change) }
  for subtable in take found.subtables {
    @filled.check_subtable(subtable, @subtables, @tables)
    @subtables.add(subtable)
  }

  for constraint in take found.constraints { @constraints.add(constraint) }
  place = found.new_place else return :other
  if place == @place { return :other }
  @place = place
  @tables.leave_behind()
  :move
}
