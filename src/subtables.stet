// A subtable's rows are also its parent's. It's either a partition or an heir, which is a table
// that INHERITS.
import ./cursor { Cursor }
import ./definitions
import ./names { TableName }

// A partitioned table has no rows of its own, but one that has heirs may.
pub type Kind = partition | heir

pub data Subtable { table: TableName, parent: TableName, kind: Kind }

// Returns nothing unless the statement is a CREATE TABLE with PARTITION OF or INHERITS.
pub fn read(take cursor: Cursor) -> List<Subtable> {
  if not cursor.eat_keyword("create") { return [] }
  table = definitions.read_name(edit cursor) else return []
  if cursor.eat_keyword("partition") and cursor.eat_keyword("of") {
    parent = cursor.eat_table_name() else return []
    return [Subtable { table, parent, kind: :partition }]
  }

  while cursor.eat_symbol('(') or cursor.eat_symbol(',') { cursor.skip_item() }
  if not (cursor.eat_symbol(')') and cursor.eat_keyword("inherits")) { return [] }
  var found = List<Subtable>()
  while cursor.eat_symbol('(') or cursor.eat_symbol(',') {
    parent = cursor.eat_table_name() else break
    found.push(Subtable { table: copy table, parent, kind: :heir })
  }

  found
}

pub type Subtables { all: List<Subtable> = [] }

pub fn Subtables.new() -> Subtables { Subtables {} }

pub fn Subtables.add(edit self, take subtable: Subtable) { @all.push(subtable) }

// Returns the names, with those of the tables that they share rows with.
pub fn Subtables.with_sharers(self, names: [TableName]) -> List<TableName> {
  var found = Set<TableName>()
  for name in Set.of(names) {
    for kind in Kind.all {
      for direction in Direction.all { found.extend(@line_from(name, direction, kind)) }
    }
  }

  found.keys()
}

// Returns the tables that it's a partition of and its own partitions, at any depth.
pub fn Subtables.above_and_below(self, name: TableName) -> List<TableName> {
  Direction.all.flat_map(direction => copy @line_from(name, direction, :partition)[1..])
}

// Returns the table and its partitions, at any depth.
pub fn Subtables.with_own_partitions(self, name: TableName) -> List<TableName> {
  @line_from(name, :down, :partition)
}

// Returns the table, and those whose NOT NULLs its rows have to meet too.
pub fn Subtables.with_rule_makers(self, name: TableName) -> List<TableName> {
  @line_from(name, :up, :heir) + @above_and_below(name)
}

pub type Direction = up | down

// Returns `first`, and then the tables that it's a part of, or else those that are parts of it.
pub fn Subtables.line_from(
  self,
  first: TableName,
  direction: Direction,
  kind: Kind,
) -> List<TableName> {
  var line = Set<TableName>(), to_visit: List<TableName> = [first]
  while to_visit.pop() is some(name) {
    if not line.add(name) { continue }
    for subtable in @all {
      if subtable.kind != kind { continue }
      match direction {
        :up => if subtable.table.may_be(name) { to_visit.push(subtable.parent) }
        :down => if subtable.parent.may_be(name) { to_visit.push(subtable.table) }
      }
    }
  }

  line.keys()
}
