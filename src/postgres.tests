// Has a real Postgres write a dump and its links, slims it, and loads it back with its foreign
// keys.
import fake_net
import sql
import server/db
import server/test_db
import ./in_memory { filtered_as_dumped, output_of, settings_of }
import ./links
import ./sifter { Settings }
import ./slim { Slimmer }

const shop_script: Str = embed "postgres/shop.sql"
const dump_script: Str = embed "postgres/dump.sql"
const check_script: Str = embed "postgres/check.sql"

// Postgres itself finds the statements in a script.
const runner: sql.Sql =
  "create function run(script text) returns void language plpgsql as 'begin execute script; end'"

with fake_net.Network = test_db.network(),
  Net = fake_net.FakeNet {},
  test_db.TestDb = test_db.new([], existing: [runner])

table Style | rows_per_insert: Int | lists_columns: Bool | has_constraints_first: Bool {
  row_each  | 1                    | false               | false
  batches   | 7                    | true                | true
  one_each  | 1000                 | false               | true
}

fn run(script: Str) { _ = db.execute("select run({script})") }

fn text(query: sql.Statement<sql.AnyColumns>) -> Text {
  db.raw_rows(query)[0].as_text(0) else panic("it isn't null")
}

fn dump_of_shop(style: Style) -> Text {
  rows = text("select dump_rows({style.rows_per_insert}, {style.lists_columns})")
  constraints = text("select dump_constraints()")
  text("select dump_tables()")
    + if style.has_constraints_first { constraints + rows } else { rows + constraints }
}

fn shop_settings() -> Settings { settings_of(start: "shop.customers.id", percent: 60) }

// Returns the output, and the columns whose foreign keys have no link.
fn stream(dump: Str, description: Str) -> (Text, List<Text>) {
  var slimmer = Slimmer(links.parse(description), shop_settings())
  output = output_of(edit slimmer, dump)
  (output, slimmer.unlinked_keys().map(key => "{key.table.text()}.{key.columns.join(", ")}"))
}

// Replaces the schema `shop` with the dump's, and keeps the old one as `whole`.
fn load(dump: Str) {
  run("alter schema shop rename to whole")
  run(dump)
}

fn error_of_loading(dump: Str) -> Text? {
  load(dump) catch e { return "{e}" }
  none
}

test "a dump from Postgres loads back with its foreign keys, and has the right rows" {
  set_time_limit(120s)
  style = each(Style.all)
  test_db.connect(connection => with db.Pool = db.new_pool(), db.Db = connection {
    run(shop_script + dump_script)
    (slimmed, unlinked) = stream(dump_of_shop(style), text("select dump_links()"))
    expect unlinked == []
    load(slimmed)
    run(check_script)
    expect db.all<Text>("select difference from differences") == []
    expect text(`select count(*) from shop."Customers"`) == "72"
    expect text(`select count(*) from shop."order notes"`) == "52"
  })
}

test "a link that's left out is named, and Postgres refuses that dump" {
  set_time_limit(120s)
  left_out = each(0..7)
  test_db.connect(connection => with db.Pool = db.new_pool(), db.Db = connection {
    run(shop_script + dump_script)
    var lines = text("select dump_links()").lines().map(line => copy line)
    link = lines.remove(left_out)
    (slimmed, unlinked) = stream(dump_of_shop(:row_each), lines.join("\n"))
    expect unlinked == [link.cut_text(" -> ").0.replace("\"", "")]
    expect error_of_loading(slimmed) == "a link to another record doesn't allow this change"
  })
}

// Turns around the order of the tables' rows, so that children come first.
fn children_first(rows: Str) -> Text {
  mark = "\n--\n-- Data for "
  rows.split_text(mark).list()[1..].reversed().map(table => mark + table).join("")
}

test "a dump with its children first gets Postgres's own links, and loads with the right rows" {
  set_time_limit(120s)
  test_db.connect(connection => with db.Pool = db.new_pool(), db.Db = connection {
    run(shop_script + dump_script)
    dump = text("select dump_tables()")
      + children_first(text("select dump_rows(7, false)"))
      + text("select dump_constraints()")

    (slimmed, added) = filtered_as_dumped(dump, links.parse(""), shop_settings(), dump.size)
    expect Set.of(added) == Set.of(links.parse(text("select dump_links()")).links)
    load(slimmed)
    run(check_script)
    expect db.all<Text>("select difference from differences") == []
    expect text(`select count(*) from shop."order notes"`) == "52"
  })
}
