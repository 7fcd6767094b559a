import sql

fn target(text: Str, dialect: sql.Dialect = :postgres) -> List<Text>? {
  var cursor = Cursor(text, dialect)
  (try read_target(edit cursor)).parts
}

fn parse(text: Str, dialect: sql.Dialect = :postgres) -> Insert {
  var cursor = Cursor(text, dialect)
  _ = read_target(edit cursor)
  read_rows(cursor)
}

// Shows each row as its values, with a bar between them.
fn rows(text: Str, dialect: sql.Dialect = :postgres) -> List<Text> {
  parse(text, dialect).rows.map(row => {
    row.values.map(span => row.text[span.start..span.end].utf8_lossy()).join("|")
  })
}

test "a table's name loses its quotes" {
  expect target(`INSERT INTO Public."Odd ""One""" VALUES (1)`) == ["public", `Odd "One"`]
  expect target("insert ignore into `a``b` values (1)", :mysql) == ["a`b"]
  expect target("INSERT OR REPLACE INTO [a b] VALUES(1)", :sqlite) == ["a b"]
  expect target("REPLACE /* c */ a VALUES(1)", :mysql) == ["a"]
  expect target("SELECT 1") is none
  expect target("INSERT INTO (1)") fails :no_table
}

test "columns are listed or not" {
  expect parse(`INSERT INTO t (ID, "Name") OVERRIDING SYSTEM VALUE VALUES (1, 2)`).columns
    == ["id", "Name"]

  expect parse("INSERT INTO t VALUES (1, 2)").columns is none
}

test "a comma in quotes, brackets or a comment doesn't end a value" {
  expect rows(
    "INSERT INTO t VALUES ( 'a,''b)' , f(1, 2), ARRAY[1, 2] /* , */ ), (-1,$$,$$,E'\\',')"
  ) == ["'a,''b)'|f(1, 2)|ARRAY[1, 2]", "-1|$$,$$|E'\\','"]

  expect rows(`INSERT INTO t VALUES ('a\',',"b\",")`, :mysql) == [`'a\','|"b\","`]
}

test "the parts add up to the statement" {
  text = "INSERT INTO t VALUES\n\t(1), -- one\n\t(2) ON CONFLICT (id) DO NOTHING"
  insert = parse(text)
  expect insert.head == "INSERT INTO t VALUES\n\t".bytes
  expect insert.head + insert.rows.flat_map(row => row.separator + row.text) + insert.tail
    == text.bytes
}

test "an INSERT that isn't simple is refused" {
  expect parse("INSERT INTO t SELECT 1") fails :no_values
  expect parse("INSERT INTO t (a b) VALUES (1)") fails :bad_columns
  expect parse("INSERT INTO t VALUES {each("()", "(1,)", "(1", "(1),", "1")}") fails :bad_row
  expect parse("INSERT INTO t VALUES (1) (2)") fails :bad_tail
  expect parse("INSERT INTO t VALUES (1) ON CONFLICT (a) DO UPDATE SET a = 2") fails :bad_tail
}
