// If the links name a table and the INSERTs name its subtable, or the other way around, rows of a
// described table could be copied whole. This refuses such a dump.
import ./names { TableName }
import ./subtables { Direction, Kind, Subtable, Subtables }
import ./tables { Tables }

pub data SharedRows { filled: TableName, described: TableName, kind: Kind }

pub fn SharedRows.message(self) -> Text {
  match @kind {
    :partition =>
      "{@filled.text()} shares its rows with {@described.text()}, so the links and the INSERTs "
        + "have to name the same one (try pg_dump --load-via-partition-root)"
    :heir => "{@filled.text()} inherits from {@described.text()}, so it has to be in the links too"
  }
}

// The tables that INSERTs have named.
pub type FilledTables { names: Set<TableName> = Set() }

pub fn FilledTables.new() -> FilledTables { FilledTables {} }

// For an INSERT into this table.
pub fn FilledTables.add(edit self, name: TableName, known: Subtables, tables: Tables) {
  if @names.has(name) { return }
  @names.add(name)
  for kind in Kind.all {
    for direction in Direction.all {
      check(name, known.line_from(name, direction, kind)[1..], direction, kind, tables)
    }
  }
}

// For a subtable that isn't among the known ones yet. Either it or its parent may have rows
// already.
pub fn FilledTables.check_subtable(self, subtable: Subtable, known: Subtables, tables: Tables) {
  kind = subtable.kind
  above = known.line_from(subtable.parent, :up, kind)
  below = known.line_from(subtable.table, :down, kind)
  for filled in @names {
    if below.any(name => name.may_be(filled)) { check(filled, above, :up, kind, tables) }
    if above.any(name => name.may_be(filled)) { check(filled, below, :down, kind, tables) }
  }
}

fn check(filled: TableName, line: [TableName], direction: Direction, kind: Kind, tables: Tables) {
  // A table's own rows aren't its heirs', and a described heir's are sifted by its own links.
  if kind == :heir and (direction == :down or tables.is_described(filled)) { return }
  described = line.first_where(name => tables.is_described(name)) else return
  fail SharedRows { filled, described, kind }
}
