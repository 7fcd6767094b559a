// Compares the filter's whole output with a slow model of the spec, on generated dumps.
import random
import sql
import ./in_memory { filtered_as_dumped, settings_of }
import ./links
import ./sample { Percent }
import ./slim { Slimmer }
import ./values

// With so few ids, rows often refer to each other, form cycles and share a key.
type Id = Int where 0 <= it <= 5

table Table {
  customers
  orders
  items
}

// Each table has the same columns: two keys, these references, and a note.
table Field | is_optional: Bool | is_to_own_table: Bool {
  owner     | false             | false
  payer     | true              | false
  parent    | false             | true
  twin      | true              | true
}

type KeyColumn = id | code
type KeyType = whole | decimal | text | blob
type Note = plain | quotes | escapes | lines | nested

// Where a statement's order of columns comes from, if it doesn't list them.
type Declared = in_create_table | in_links

data Schema {
  dialect: sql.Dialect,
  id_type: KeyType,
  code_type: KeyType,
  targets: [KeyColumn; 4],  // The column that each field refers to.
  nocase: u8,               // A bit for each key column of each table.
  declared: Declared,
  column_order: u8,
}

data Record {
  table: Table,
  id: Id,
  code: Id?,
  owner: Id?,
  payer: Id?,
  parent: Id?,
  twin: Id?,
  note: Note,
  is_respelled: Bool,  // Whether its references are written in another way, such as '1' for 1.
  starts_statement: Bool,
  column_order: u8?,  // For the statement that it starts, if that lists its columns.
}

fn parent_table(table: Table, field: Field) -> Table? {
  if field.is_to_own_table { return table }
  match table {
    :customers => none
    :orders => :customers
    :items => if field == :owner { :orders } else { :customers }
  }
}

fn Record.key(self, column: KeyColumn) -> Id? {
  if column == :id { @id } else { @code }
}

fn Record.value(self, field: Field) -> Id? {
  match field {
    :owner => @owner
    :payer => @payer
    :parent => @parent
    :twin => @twin
  }
}

fn Schema.key_type(self, column: KeyColumn) -> KeyType {
  if column == :id { @id_type } else { @code_type }
}

fn Schema.is_nocase(self, table: Table, column: KeyColumn) -> Bool {
  ((@nocase >> (2 * Int(table) + Int(column))) & 1) == 1
}

// Writing the dump

fn Schema.literal(self, column: KeyColumn, id: Id?, is_respelled: Bool) -> Text {
  n = id else return "null"
  spellings: [Text; 2] = match @key_type(column) {
    :whole => ["{n - 2}", "'{n - 2}'"]
    :decimal => ["1.{n}", "+01.{n}0"]
    :blob => ["X'0A0{n}'", "x'0a0{n}'"]
    :text => {
      letters = ["a", "A", "a ", "7", "07", ""][n]
      [
        "'{letters}'',)'",
        match @dialect {
          :postgres => "E'{letters}\\',)'::text"
          :mysql => "\"{letters}\\',)\""
          :sqlite => "'{letters}'',)'"
        },
      ]
    }
  }

  spellings[Int(is_respelled)]
}

table note_literal(note: Note, dialect: sql.Dialect) -> Str {
  :plain   | _         => "'a'"
  :quotes  | _         => "'it''s, (1); -- NULL'"
  :escapes | :postgres => "E'\\'\\\\'"
  :escapes | :mysql    => "'\\'\\\\'"
  :escapes | :sqlite   => "'\\'"
  :lines   | _         => "'é\r\n'"
  :nested  | :postgres => "ARRAY[1, 2]"
  :nested  | _         => "coalesce(1, 2)"
}

table quoted(name: Str, dialect: sql.Dialect) -> Text {
  _ | :postgres => "public.\"{name}\""
  _ | :mysql    => "`{name}`"
  _ | :sqlite   => "[{name}]"
}

// Puts the columns' names, or a row's values, in one of their orders.
fn in_order(take cells: List<Text>, order: u8) -> Text {
  var rng = random.new(order)
  rng.shuffle(edit cells)
  cells.join(" , ")
}

fn column_list(order: u8) -> Text {
  "({in_order(["id", "code", "owner", "payer", "parent", "twin", "note"], order)})"
}

fn Schema.description(self, emptied: [Table]) -> Text {
  var description = emptied.map(table => "{table.name} empty\n").join("")
  for table in Table.all {
    if @declared == :in_links {
      description.add("{table.name} {column_list(@column_order)}\n")
    }

    for field in Field.all {
      parent = parent_table(table, field) else continue
      column = @targets[Int(field)]
      if @is_nocase(parent, column) { description.add("{parent.name}.{column.name} nocase\n") }
      description.add("{table.name}.{field.name} -> {parent.name}.{column.name}")
      description.add(if field.is_optional { " optional\n" } else { "\n" })
    }
  }

  description
}

// A dump's rows are known by their numbers, which are their positions in `records`.
data Dump { schema: Schema, records: List<Record>, emptied: List<Table> }

fn Dump.numbers(self) -> List<Int> { List.filled_by(@records.size, number => number) }

fn Dump.starts_statement(self, number: Int) -> Bool {
  record = @records[number]
  number == 0 or @records[number - 1].table != record.table or record.starts_statement
}

fn Dump.listed_order(self, number: Int) -> u8? {
  if @starts_statement(number) { @records[number].column_order } else { @listed_order(number - 1) }
}

fn Dump.opening(self) -> Text {
  if @schema.declared == :in_links { return "BEGIN;\n" }
  columns = column_list(@schema.column_order)
  Table.all.map(table => "CREATE TABLE {quoted(table.name, @schema.dialect)} {columns};\n").join("")
}

fn Dump.head(self, number: Int) -> Text {
  columns = @listed_order(number).map(order => column_list(order)) else ""
  "INSERT INTO {quoted(@records[number].table.name, @schema.dialect)} {columns} VALUES "
}

// A comment has the row's number, which lets the test find it in the output.
fn Dump.row(self, number: Int, blanked: [Field]) -> Text {
  record = @records[number]
  keys = KeyColumn.all.map(column => @schema.literal(column, record.key(column), false))
  references = Field.all.map(field => {
    if blanked.has(field) { return "NULL" }
    @schema.literal(@schema.targets[Int(field)], record.value(field), record.is_respelled)
  })

  cells = keys + references + [note_literal(record.note, @schema.dialect)]
  "(/*{number}*/{in_order(cells, @listed_order(number) else @schema.column_order)})"
}

fn Dump.text(self) -> Text {
  var text = @opening()
  for number in @numbers() {
    text.add(if @starts_statement(number) { @head(number) } else { "," })
    text.add(@row(number, []))
    if number + 1 == @records.size or @starts_statement(number + 1) { text.add(";\n") }
  }

  text + "COMMIT;\n"
}

// The model

fn Dump.dangles(self, number: Int, field: Field, present: [Int]) -> Bool {
  id = @records[number].value(field) else return false
  table = parent_table(@records[number].table, field) else return false
  column = @schema.targets[Int(field)]

  // As texts, the keys 0 and 1 differ only in case.
  has_twin = id <= 1 and @schema.key_type(column) == :text and @schema.is_nocase(table, column)
  not present.any(other => {
    key = @records[other].key(column) else return false
    @records[other].table == table and (key == id or (has_twin and key <= 1))
  })
}

fn Dump.is_sampled(self, number: Int, percent: Percent, seed: u64) -> Bool {
  record = @records[number]
  key = values.read(@schema.literal(:id, record.id, false), @schema.dialect) else panic("it's set")
  record.table != :customers or sample.is_sampled(key, percent, seed)
}

// Starts with every row but the emptied tables' and the customers outside the sample, and drops
// rows until all that are left have their required parents.
fn Dump.kept(self, percent: Percent, seed: u64) -> List<Int> {
  var numbers = @numbers().filter(number => @is_sampled(number, percent, seed))
  numbers.retain(number => not @emptied.has(@records[number].table))
  for _ in @records {
    present = copy numbers
    numbers.retain(number => {
      Field.all.all(field => field.is_optional or not @dangles(number, field, present))
    })
  }

  numbers
}

fn Dump.blanked(self, number: Int, kept: [Int]) -> List<Field> {
  Field.all.filter(field => @dangles(number, field, kept))
}

// Splits the kept rows into batches, which come out one after another. There's a batch for each row
// that's read, with all that can then be written, and another for the end of each table. After
// those come the rows that are in or under a cycle, one at a time.
fn Dump.batches(self, kept: [Int]) -> List<Batch> {
  var batches = List<Batch>(), written = List<Int>()
  for table in Table.all {
    rows = kept.filter(number => @records[number].table == table)
    for at in 0..=rows.size {
      done = written.size
      for _ in rows {
        for number in rows.first_items(at + 1) {
          if written.has(number) { continue }
          if not @waits(number, written, kept, at == rows.size) { written.push(number) }
        }
      }

      batches.push(Batch { numbers: written[done..], is_in_cycle: false })
    }

    for number in rows.filter(number => not written.has(number)) {
      written.push(number)
      batches.push(Batch { numbers: [number], is_in_cycle: true })
    }
  }

  batches
}

data Batch { numbers: List<Int>, is_in_cycle: Bool }

// Until its table ends, a row also waits for a parent there that will turn out to be dropped.
fn Dump.waits(self, number: Int, written: [Int], kept: [Int], has_ended: Bool) -> Bool {
  Field.all.any(field => {
    is_given_up = (has_ended or not field.is_to_own_table) and @dangles(number, field, kept)
    @dangles(number, field, written + [number]) and not is_given_up
  })
}

// The comparison

// Returns the number of each row of the output, and its text after its statement's head.
fn rows_of(output: Str, opening: Str) -> List<(Int, Text)> {
  inserts = output.strip_prefix(opening)?.strip_suffix("COMMIT;\n") else panic("{output}")
  var rows = List<(Int, Text)>(), rest = inserts
  while rest.cut_text(";\n") is (statement, some(after)) {
    (head, some(all)) = statement.cut_text("(/*") else panic("{statement}")
    for row in all.split_text(",(/*") {
      rows.push((row.cut('*').0.to_int() else panic("{row}"), "{head}(/*{row}"))
    }

    rest = after
  }

  expect rest == ""
  rows
}

fn expect_model(
  schema: Schema,
  records: [Record],
  percent: Percent,
  seed: u64,
  chunk_size: Size,
  emptied: [Table] = [],
) {
  dump = Dump { schema, records: records.sorted_by(record => Int(record.table)), emptied }
  settings = settings_of(schema.dialect, percent: percent, seed: seed)
  description = links.parse(schema.description(emptied))
  var slimmer = Slimmer(description, settings), output = List<u8>()
  for chunk in dump.text().bytes.chunks(chunk_size) { output.extend(slimmer.add(chunk)) }
  output.extend(slimmer.finish())

  rows = rows_of(output.utf8_lossy(), dump.opening())
  kept = dump.kept(percent, seed)
  expect rows.sorted() == kept.map(number => {
    (number, dump.head(number) + dump.row(number, dump.blanked(number, kept)))
  })

  // Within a batch, any order will do that has each row after its parents.
  order = rows.map(row => row.0)
  var done = 0
  for batch in dump.batches(kept) {
    end = done + batch.numbers.size
    expect order[done..end].sorted() == batch.numbers.sorted()
    expect batch.is_in_cycle
      or every at in done..end { not dump.waits(order[at], order[..at], kept, true) }

    done = end
  }

  // Read as a file, it gives the same bytes, and with its tables moved it gives the same tables.
  expect filtered_as_dumped(dump.text(), description, settings, chunk_size).0 == output.utf8_lossy()
  moved = dump.with_tables_moved(dump.text(), seed)
  expect filtered_as_dumped(moved, description, settings, chunk_size).0
    == dump.with_tables_moved(output.utf8_lossy(), seed)
}

// Puts the INSERTs of the dump or of its output in another order of tables.
fn Dump.with_tables_moved(self, text: Str, seed: u64) -> Text {
  var tables = Table.all.map(table => table.name), rng = random.new(seed)
  rng.shuffle(edit tables)
  inserts = text.trim_prefix(@opening()).split_text(";\n").list()
  moved = tables.flat_map(table => inserts.filter(insert => insert.contains(table)))
  @opening() + moved.map(insert => "{insert};\n").join("") + "COMMIT;\n"
}

test "the output has the model's rows, in its order" (
  schema: Schema,
  records: List<Record>,
  percent: Percent,
  seed: u64,
  chunk: u8,
) {
  expect_model(schema, records, percent, seed, Int(chunk) + 1)
}

// Generated lists are short and lose most of their rows, so these have more, and more NULLs.
test "the output has the model's rows in a busy dump" {
  seed = each(0..300)
  var rng = random.new(u64(seed)), targets = [KeyColumn.id; 4]
  for edit target in targets { target = KeyColumn.all[rng.below(2)] }
  schema = Schema {
    dialect: sql.Dialect.all[rng.below(3)],
    id_type: KeyType.all[rng.below(4)],
    code_type: KeyType.all[rng.below(4)],
    targets,
    nocase: each(0, u8(seed % 63 + 1)),
    declared: Declared.all[rng.below(2)],
    column_order: u8(rng.below(256)),
  }

  records = List.filled_by(20, _ => Record {
    table: Table.all[rng.below(3)],
    id: rng.below(6),
    code: Id.of(rng.below(7)),
    owner: Id.of(rng.below(9)),
    payer: Id.of(rng.below(9)),
    parent: Id.of(rng.below(9)),
    twin: Id.of(rng.below(9)),
    note: Note.all[rng.below(5)],
    is_respelled: rng.below(2) == 0,
    starts_statement: rng.below(2) == 0,
    column_order: u8.of(rng.below(400)),
  })

  emptied: List<Table> = [Table.orders, :items].filter(_ => rng.below(2) == 0)
  expect_model(schema, records, 80, u64(seed), 100)
  if not emptied.is_empty() { expect_model(schema, records, 80, u64(seed), 100, emptied) }
}
