// Compares the filter's whole output with a slow model of the spec, on generated dumps.
import random
import ./links
import ./sample { Percent }
import ./slim { Settings, Slimmer }

// With so few ids, rows often refer to each other, form cycles and share a key.
type Id = Int where 0 <= it <= 5

table Table {
  customers
  orders
  items
}

// Each table has the same columns, of which these refer to rows.
table Field | is_optional: Bool | is_to_own_table: Bool {
  owner     | false             | false
  payer     | true              | false
  parent    | false             | true
  twin      | true              | true
}

table Note | literal: Str {
  plain    | "'a'"
  quotes   | "'it''s, (1); -- NULL'"
  escapes  | "E'\\'\\\\'"
  lines    | "'é\r\n'"
  array    | "ARRAY[1, 2]"
}

data Record {
  table: Table,
  id: Id,
  owner: Id?,
  payer: Id?,
  parent: Id?,
  twin: Id?,
  note: Note,
  is_quoted: Bool,  // Whether its references are written as '1'.
  starts_statement: Bool,
}

const description = """
  customers.parent -> customers.id
  customers.twin -> customers.id optional
  orders.owner -> customers.id
  orders.payer -> customers.id optional
  orders.parent -> orders.id
  orders.twin -> orders.id optional
  items.owner -> orders.id
  items.payer -> customers.id optional
  items.parent -> items.id
  items.twin -> items.id optional
  """

fn parent_table(table: Table, field: Field) -> Table? {
  if field.is_to_own_table { return table }
  match table {
    :customers => none
    :orders => :customers
    :items => if field == :owner { :orders } else { :customers }
  }
}

fn Record.value(self, field: Field) -> Id? {
  match field {
    :owner => @owner
    :payer => @payer
    :parent => @parent
    :twin => @twin
  }
}

fn Record.dangles(self, field: Field, present: [Record]) -> Bool {
  id = @value(field) else return false
  table = parent_table(@table, field) else return false
  not present.any(other => other.table == table and other.id == id)
}

// The first value is the row's number, which lets the test find it in the output.
fn Record.text(self, number: Int, blanked: [Field]) -> Text {
  references = Field.all.map(field => match @value(field) {
    _ if blanked.has(field) => "NULL"
    some(id) => if @is_quoted { "'{id}'" } else { "{id}" }
    none => "null"
  })

  "(#{number}#, {@id},{references.join(" , ")}, {@note.literal})"
}

fn head(table: Table) -> Text {
  "INSERT INTO {table.name} (number, id, owner, payer, parent, twin, note) VALUES "
}

fn dump_of(records: [Record]) -> Text {
  var dump = "BEGIN"
  for number, record in records {
    goes_on =
      number > 0 and records[number - 1].table == record.table and not record.starts_statement
    dump.add(if goes_on { "," } else { ";\n{head(record.table)}" })
    dump.add(record.text(number, []))
  }

  dump + ";\nCOMMIT;\n"
}

// Starts with every row but the customers outside the sample, and drops rows until all that are
// left have their required parents.
fn model(records: [Record], percent: Percent, seed: u64) -> List<Text> {
  var numbers = List.filled_by(records.size, number => number).filter(number => {
    record = records[number]
    record.table != :customers or sample.is_sampled(:integer(record.id), percent, seed)
  })

  for _ in records {
    present = numbers.map(number => records[number])
    numbers.retain(number => {
      Field.all.all(field => field.is_optional or not records[number].dangles(field, present))
    })
  }

  kept = numbers.map(number => records[number])
  numbers.map(number => {
    record = records[number]
    head(record.table) + record.text(number, Field.all.filter(field => record.dangles(field, kept)))
  })
}

// Returns each row of the output with its statement's head.
fn rows_of(output: Str) -> List<Text> {
  inserts = output.strip_prefix("BEGIN;\n")?.strip_suffix("COMMIT;\n") else panic("{output}")
  var rows = List<Text>()
  for statement in inserts.split_text(";\n") {
    if statement.is_empty() { continue }
    (start, some(rest)) = statement.cut_text("(#") else panic("{statement}")
    for row in rest.split_text(",(#") { rows.push("{start}(#{row}") }
  }

  rows
}

fn expect_model(unsorted: [Record], percent: Percent, seed: u64, chunk_size: Size) {
  records = unsorted.sorted_by(record => Int(record.table))
  start = links.parse_column("customers.id") else panic("it's a column")
  var slimmer =
    Slimmer(links.parse(description), Settings { start, percent, seed, dialect: :postgres })
  var output = List<u8>()
  for chunk in dump_of(records).bytes.chunks(chunk_size) { output.extend(slimmer.add(chunk)) }
  output.extend(slimmer.finish())
  expect rows_of(output.utf8_lossy()).sorted() == model(records, percent, seed).sorted()
}

test "the output has the model's rows" (
  records: List<Record>,
  percent: Percent,
  seed: u64,
  chunk: u8,
) {
  expect_model(records, percent, seed, Int(chunk) + 1)
}

// Generated lists are short and lose most of their rows, so these have more, and more NULLs.
test "the output has the model's rows in a busy dump" {
  seed = each(0..200)
  var rng = random.new(u64(seed))
  records = List.filled_by(20, _ => Record {
    table: Table.all[rng.below(3)],
    id: rng.below(6),
    owner: Id.of(rng.below(9)),
    payer: Id.of(rng.below(9)),
    parent: Id.of(rng.below(9)),
    twin: Id.of(rng.below(9)),
    note: Note.all[rng.below(5)],
    is_quoted: rng.below(2) == 0,
    starts_statement: rng.below(2) == 0,
  })

  expect_model(records, 80, u64(seed), 100)
}
