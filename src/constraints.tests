import sql

test "a key cascades just if its own ON DELETE says so" {
  (clauses, cascades) = each(
    ("ON DELETE CASCADE", true),
    ("match simple on update set null on delete cascade deferrable", true),
    ("ON UPDATE NO ACTION ON DELETE CASCADE ON INSERT RESTRICT", true),
    ("ON UPDATE SET DEFAULT ON DELETE CASCADE", true),
    ("", false),
    ("ON UPDATE CASCADE", false),
    ("ON DELETE SET NULL ON UPDATE CASCADE", false),
    ("COMMENT 'ON DELETE CASCADE'", false),
  )

  var constraints = Constraints()
  statement = "CREATE TABLE a (b int REFERENCES c {clauses} REFERENCES d ON DELETE CASCADE)"
  for found in read(Cursor(statement, each(sql.Dialect.all))) { constraints.add(found) }
  expect constraints.foreign_keys().map(key => key.cascades) == [cascades, true]
}
