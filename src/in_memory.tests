// The helpers for tests that call the modules themselves, with no main and no files.
import sql
import ./as_dumped
import ./links { Description, Link }
import ./names { TableName }
import ./refusals { Refusal }
import ./sample { Percent }
import ./sifter { Settings }
import ./slim { Slimmer }

// Takes a name apart at its dots, and leaves its case alone.
pub fn name(text: Str) -> TableName { TableName { parts: text.split('.').map(part => copy part) } }

// By default, customers 1 and 4 are in the sample, and 2 and 3 aren't.
pub fn settings_of(
  dialect: sql.Dialect = :postgres,
  start: Str = "customers.id",
  percent: Percent = 50,
  seed: u64 = 0,
) -> Settings {
  Settings { start: links.parse_column(start) else panic("it's a column"), percent, seed, dialect }
}

pub const shop = """
  orders.customer_id -> customers.id
  orders.gift_for -> customers.id optional
  items.order_id -> orders.id
  customers (id, name)
  orders (id, customer_id, gift_for)
  items (order_id, what)
  """

pub fn new_slimmer(description: Str = shop, dialect: sql.Dialect = :postgres) -> Slimmer {
  Slimmer(links.parse(description), settings_of(dialect))
}

// Gives it the whole dump, and returns the whole output.
pub fn output_of(edit slimmer: Slimmer, dump: Str) -> Text {
  (slimmer.add(dump) + slimmer.finish()).utf8_lossy()
}

pub fn filtered(dump: Str, description: Str = shop, dialect: sql.Dialect = :postgres) -> Text {
  var slimmer = new_slimmer(description, dialect)
  output_of(edit slimmer, dump)
}

// Returns the line and the reason, or else the output if the dump isn't refused.
pub fn refusal(dump: Str, description: Str = shop) -> Text {
  filtered(dump, description) catch Refusal(refused) { "{refused.line}: {refused.reason}" }
}

// Slims it by the steps of --as-dumped. Returns the output, and the links that came from the dump.
pub fn filtered_as_dumped(
  dump: Str,
  own: Description,
  settings: Settings,
  chunk_size: Size,
) -> (Text, List<Link>) {
  var added = List<Link>()
  var slimmer = as_dumped.prepare(
    own,
    settings,
    (part, handle) => {
      bytes = if part is :rows(rows) { dump.bytes[rows.start..rows.end] } else { dump.bytes }
      for chunk in bytes.chunks(chunk_size) { handle(chunk) }
    },
    link => added.push(link),
  )

  (output_of(edit slimmer, dump), added)
}
