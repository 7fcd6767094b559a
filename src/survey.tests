import ./refusals { Refusal }

fn survey_of(dump: Str, dialect: sql.Dialect = :postgres, chunk_size: Size = 1000) -> Survey {
  var surveyor = Surveyor(dialect)
  for chunk in dump.bytes.chunks(chunk_size) { surveyor.add(chunk) }
  surveyor.finish()
}

test "a table's rows stretch from its first INSERT to its last" {
  dump = """
    CREATE TABLE a (x int, y int);
    CREATE TABLE empty (z int);
    -- Rows
    INSERT INTO a VALUES (1, 2);
    INSERT INTO b VALUES (';');
    ALTER TABLE a ADD z int;
    INSERT INTO a (z) VALUES (3) ;
    COMMIT;
    """

  found = survey_of(dump, chunk_size: each(1, 7, 1000)).tables.map((name, table) => {
    rows = table.rows.map(rows => copy dump[rows.start..rows.end])
    (name.text(), table.line, table.order.columns()?.join(" "), rows)
  })

  expect found == [
    ("a", 1, "x y", dump.lines()[3..7].join("\n") + "\n"),
    ("empty", 2, "z", none),
    ("b", 5, none, "INSERT INTO b VALUES (';');\n"),
  ]
}

test "an order of columns that changes among a table's rows is noted once, with its place" {
  row = "INSERT INTO a (x) VALUES (1);\n"
  (create, alter) = ("CREATE TABLE a (x int);\n", "ALTER TABLE a ADD y int;\n")
  table = survey_of(row + create + create + alter + create + row).tables.values()[0]
  expect table.order == :unsaid
  expect table.later_orders == [
    LaterOrder { offset: row.size, order: :known(["x"]) },
    LaterOrder { offset: row.size + 2 * create.size, order: :unknown },
  ]
}

test "a dump that would be misread is refused for its real fault" {
  expect survey_of("\nCOPY a FROM stdin;\nO'Hara\n\\.\n") fails Refusal {
    line: 2,
    reason: "rows have to be in INSERT statements, as from pg_dump --inserts",
  }

  expect survey_of(
    "/*!40101 SET NAMES utf8 */;\nUSE a;\nINSERT INTO a VALUES ('\\'');"
  ) fails Refusal { line: 2, reason: "this looks like a MySQL dump, which needs --dialect mysql" }

  expect survey_of("COMMIT;\nINSERT INTO a VALUES (1)") fails Refusal {
    line: 2,
    reason: "the dump ends in this statement",
  }
}
