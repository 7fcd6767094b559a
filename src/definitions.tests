import sql

fn columns(text: Str, dialect: sql.Dialect = :postgres) -> List<Text>? {
  (read(Cursor(text, dialect)) else panic("it's a CREATE TABLE")).columns
}

test "constraints and indexes aren't columns" {
  expect columns(
    `CREATE TABLE t (a numeric(9, 2), key text DEFAULT ',', "check" int, UNIQUE (a, key))`
  ) == ["a", "key", "check"]

  expect columns(
    "CREATE TABLE `t` (`a` int, PRIMARY KEY (`a`), KEY `k` (`a`)) ENGINE=InnoDB",
    :mysql,
  ) == ["a"]
}

test "only SQLite leaves generated columns out of its rows" {
  text = """
    CREATE TABLE IF NOT EXISTS t (
      a CHECK (CAST(a AS text) != ''), b int GENERATED ALWAYS AS (a + 1) STORED, c
    )
    """

  expect columns(text) == ["a", "b", "c"]
  expect columns(text, :sqlite) == ["a", "c"]
}

test "columns that come from elsewhere aren't known" {
  expect columns("CREATE TABLE t {each("AS SELECT 1", "(LIKE u)", "(a int) INHERITS (u)", "(a")}")
    is none
}

test "other statements define no table" {
  expect read(Cursor(each("CREATE INDEX i ON t (a)", "DROP TABLE t"), :postgres)) is none
}
