fn is_same(a: Str, b: Str, dialect: sql.Dialect = :postgres) -> Bool {
  read(a, dialect) == read(b, dialect)
}

test "one value has one key, however it's spelled" {
  expect read(each("7", "+7", "007", "7.00", "'7'", "'7'::bigint", "N'7'"), :postgres)
    == :integer(7)
  expect is_same("-01.50", "-1.5") and is_same("-0.0", "0") and is_same(".5", "0.5")
  expect is_same("18446744073709551615", "'18446744073709551615'")
  expect is_same("'it''s'", `E'it\'s'`) and is_same("'a\nb'", `E'a\nb'`)
  expect is_same("'it''s'", each(`'it\'s'`, `"it's"`, `_binary 'it\'s'`), :mysql)
  expect is_same("X'0A'", "x'0a'") and is_same("0x0A", "0x0a", :mysql) and is_same("TRUE", "true")
}

test "different values have different keys" {
  literals = [
    "7",
    "-7",
    "70",
    "0.7",
    "7e2",
    "-7e2",
    "'007'",
    "'7.0'",
    "'+7'",
    "' 7'",
    "'a'",
    "'A'",
    "''",
    "'NULL'",
    "NULL",
    "X'61'",
    "'61'",
    "B'61'",
    "true",
    "false",
    `'a\n'`,
    `E'a\n'`,
    "'an'",
    `E'\x63'`,
    "'x63'",
    "$$b$$",
    "'$$b$$'",
    `replace('c\n','\n',char(10))`,
  ]

  for i, a in literals {
    for b in literals[..i] { expect not is_same(a, b) }
  }
}

test "NULL is no key" {
  expect read(each("NULL", "null", "NULL::integer"), :postgres) is none
}

test "a value that the database works out is refused" {
  literal = each("DEFAULT", "nextval('s')", "(SELECT 1)", "1 + 1", "'a' || 'b'", "@id", "-", "")
  expect read(literal, :postgres) fails NotConstant {}
}

test "quoted texts have the same key only if they're the same" (a: Text, b: Text) {
  expect is_same("'{a.replace("'", "''")}'", "'{b.replace("'", "''")}'") == (a == b)
}

fn doubled(text: Str) -> Text { "'{text.replace("'", "''")}'" }

fn with_backslashes(text: Str) -> Text {
  text.replace("\\", "\\\\").replace("'", "\\'").replace("\"", "\\\"").replace("\n", "\\n")
}

fn each_byte(text: Str, escape: fn(Int) -> Text) -> Text {
  text.bytes.map(byte => escape(Int(byte))).join("")
}

fn each_char(text: Str) -> Text {
  text.char_list()
    .map(char => if Int(char) > 0xffff { "\\U{Int(char).hex(8)}" } else { "\\u{Int(char).hex(4)}" })
    .join("")
}

fn quotings(text: Str) -> List<(sql.Dialect, Text)> {
  for_mysql = with_backslashes(text).replace("\u{0}", "\\0").replace("\u{1a}", "\\Z")
  mark = "m".repeat(text.size)  // It's too long to be in the text with anything around it.
  one_line = doubled(text.replace("\n", "<{mark}n>").replace("\r", "<{mark}r>"))
  [
    (:postgres, doubled(text)),
    (:postgres, "${mark}${text}${mark}$"),
    (
      :postgres,
      "E'{with_backslashes(text).replace("\u{8}", "\\b").replace("\u{c}", "\\f")}'::text",
    ),
    (:postgres, "E'{each_byte(text, byte => "\\x{byte.hex(2)}")}'"),
    (:postgres, "e'{each_byte(text, byte => "\\{byte.to_radix(8, 1)}")}'"),
    (:postgres, "E'{each_char(text)}'"),
    (:mysql, "_binary '{for_mysql}'"),
    (:mysql, "\"{for_mysql}\""),
    (:sqlite, doubled(text)),
    (:sqlite, "replace(replace({one_line},'<{mark}r>',char(13)),'<{mark}n>',char(10))"),
    (:sqlite, "unistr('{each_char(text)}')"),
    (:sqlite, "unistr({doubled(text.replace("\\", "\\\\"))})"),
  ]
}

test "a text's key is that text, however it's quoted" (drawn: Text) {
  text = each("k{drawn}", "k\u{0}\u{8}\u{c}\u{1a}\r\n\t'\"\\%_é\u{1f600}")
  (dialect, literal) = each(quotings(text))
  expect read(literal, dialect) == :text(text.bytes)
}

test "a number's key is that number, however it's spelled" (n: i32) {
  dialect = each(sql.Dialect.all)
  whole = each("{n}e3", "{n}.0E+3", "{n}00000e-2", "{n}000::bigint", "{n}.000e03")
  expect read(whole, dialect) == :integer(Int(n) * 1000)
  expect read(each("{n}.05", "{n}05e-2", "{n}.0500e0"), dialect) == :text("{n}.05".bytes)
}

test "bytes, bits and truth have one key in all the spellings that a dialect has for them" {
  expect is_same("X'0A'", each("0x0a", "0xA", "_binary 0x0A", "_binary x'0a'"), :mysql)
  expect is_same("b'01'", "0b01", :mysql) and is_same("0x0A", "10", :sqlite)
  dialect = each(sql.Dialect.mysql, sql.Dialect.sqlite)
  expect is_same("TRUE", "1", dialect) and is_same("false", "0", dialect)
  expect is_same(`'\%\_\q'`, `'\\%\\_q'`, :mysql)
}

test "a literal whose value isn't worked out is refused, and not taken for a missing row's key" {
  literal = each(
    "replace(uuid(), '-', '')",
    "replace('a', 'a', (SELECT 'b'))",
    "replace('a', 'b', char(10)) || 'c'",
    `unistr('\q')`,
    `E'\ud800'`,
    "1.5::int",
    "1e9999999999999999999",
    "NOT 1",
  )

  expect read(literal, :postgres) fails NotConstant {}
}
