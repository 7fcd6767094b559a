fn is_same(a: Str, b: Str, dialect: sql.Dialect = :postgres) -> Bool {
  read(a, dialect) == read(b, dialect)
}

test "one value has one key, however it's spelled" {
  expect read(each("7", "+7", "007", "7.00", "'7'", "'7'::bigint", "N'7'"), :postgres)
    == :integer(7)
  expect is_same("-01.50", "-1.5") and is_same("-0.0", "0") and is_same(".5", "0.5")
  expect is_same("18446744073709551615", "'18446744073709551615'")
  expect is_same("'it''s'", `E'it\'s'`) and is_same("'a\nb'", `E'a\nb'`)
  expect is_same("'it''s'", each(`'it\'s'`, `"it's"`, `_binary 'it\'s'`), :mysql)
  expect is_same("X'0A'", "x'0a'") and is_same("0x0A", "0x0a", :mysql) and is_same("TRUE", "true")
}

test "different values have different keys" {
  literals = [
    "7",
    "-7",
    "70",
    "0.7",
    "7e1",
    "-7e1",
    "'007'",
    "'7.0'",
    "'+7'",
    "' 7'",
    "'a'",
    "'A'",
    "''",
    "'NULL'",
    "NULL",
    "X'61'",
    "'61'",
    "B'61'",
    "true",
    "false",
    `'a\n'`,
    `E'a\n'`,
    "'an'",
    `E'\x61'`,
    "'x61'",
    "$$b$$",
    "'$$b$$'",
    `replace('c\n','\n',char(10))`,
  ]

  for i, a in literals {
    for b in literals[..i] { expect not is_same(a, b) }
  }
}

test "NULL is no key" {
  expect read(each("NULL", "null", "NULL::integer"), :postgres) is none
}

test "a value that the database works out is refused" {
  literal = each("DEFAULT", "nextval('s')", "(SELECT 1)", "1 + 1", "'a' || 'b'", "@id", "-", "")
  expect read(literal, :postgres) fails NotConstant {}
}

test "quoted texts have the same key only if they're the same" (a: Text, b: Text) {
  expect is_same("'{a.replace("'", "''")}'", "'{b.replace("'", "''")}'") == (a == b)
}
