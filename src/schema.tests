import sql
import ./in_memory

fn declared_by(text: Str, dialect: sql.Dialect = :mysql) -> Declarations {
  read(Code(text, dialect))
}

test "the order of the columns comes from the plain text, if that gives one" {
  (text, columns) = each(
    ("CREATE TABLE t (a int /*!50000 , b int */)", "a"),
    ("/*!50000 CREATE TABLE t (a int, b int) */", "a b"),
  )

  expect declared_by(text).column_change?.columns?.join(" ") == columns
}

test "a table's creation and its constraints come from the opened text" {
  found = declared_by("CREATE TABLE /*!32312 IF NOT EXISTS*/ t (a int /*!50000 NOT NULL */)")
  table = in_memory.name("t")
  expect found.creation == Creation { table, has_if_not_exists: true }
  expect found.constraints == [:not_null(table, "a")]
}

test "a move counts in either text, and only MySQL has two" {
  text = each("/*!40000 USE a */", "/*!99999 SELECT */ USE a")
  expect declared_by(text).new_place == copy text.bytes
  expect declared_by("/*!40000 USE a */", :postgres).new_place is none
}
