// A partition's rows are also its parent's. So if the links name one of the two and the INSERTs
// name the other, rows of a described table would be copied whole.
import ./cursor { Cursor, TableName }
import ./definitions
import ./tables { Tables }

pub data Partition { table: TableName, parent: TableName }

pub data SharedRows { filled: TableName, described: TableName }

pub fn SharedRows.message(self) -> Text {
  "{@filled.text()} shares its rows with {@described.text()}, so the links and the INSERTs have "
    + "to name the same one (try pg_dump --load-via-partition-root)"
}

// Returns none if the statement isn't a CREATE TABLE … PARTITION OF.
pub fn read(take cursor: Cursor) -> Partition? {
  if not cursor.eat_keyword("create") { return none }
  table = try definitions.read_name(edit cursor)
  if not (cursor.eat_keyword("partition") and cursor.eat_keyword("of")) { return none }
  Partition { table, parent: try cursor.eat_table_name() }
}

pub type Partitions {
  all: List<Partition> = [],
  filled: Set<TableName> = Set(),  // The tables that INSERTs have named.
}

pub fn Partitions.new() -> Partitions { Partitions {} }

// Either table may have rows already.
pub fn Partitions.add(edit self, take partition: Partition, tables: Tables) {
  above = @line_from(partition.parent, :up)
  below = @line_from(partition.table, :down)
  for (one_side, other_side) in [(above[..], below[..]), (below[..], above[..])] {
    for filled in @filled {
      if one_side.any(name => name.may_be(filled)) { check(filled, other_side, tables) }
    }
  }

  @all.push(partition)
}

pub fn Partitions.note_insert(edit self, name: TableName, tables: Tables) {
  if @filled.has(name) { return }
  @filled.add(name)
  for direction in Direction.all { check(name, @line_from(name, direction)[1..], tables) }
}

fn check(filled: TableName, sharers: [TableName], tables: Tables) {
  described = sharers.first_where(name => tables.is_described(name)) else return
  fail SharedRows { filled, described }
}

type Direction = up | down

// Returns `first`, and then the tables that it's a part of, or else those that are parts of it.
fn Partitions.line_from(self, first: TableName, direction: Direction) -> List<TableName> {
  var line = Set<TableName>(), to_visit: List<TableName> = [first]
  while to_visit.pop() is some(name) {
    if not line.add(name) { continue }
    for partition in @all {
      match direction {
        :up => if partition.table.may_be(name) { to_visit.push(partition.parent) }
        :down => if partition.parent.may_be(name) { to_visit.push(partition.table) }
      }
    }
  }

  line.keys()
}
