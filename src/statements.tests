// Describes each statement as "line:lead|text|ending", and then what's left.
fn cut(dump: Str, dialect: sql.Dialect = :postgres, chunk_size: Size = 1000) -> List<Text> {
  var statements = Statements.new(dialect), parts = List<Text>()
  for chunk in dump.bytes.chunks(chunk_size) {
    statements.add(chunk, statement => parts.push(describe(statement)))
  }

  rest = statements.finish(statement => parts.push(describe(statement)))
  parts + [rest.utf8_lossy()]
}

fn describe(statement: Statement) -> Text {
  parts = [statement.lead, statement.text, statement.ending].map(part => part.utf8_lossy())
  "{statement.line}:{parts.join("|")}"
}

test "a statement has its lead, its ending and its line" {
  expect cut("-- a;\nSET x = ';\n'; b ; \r\n\nc;\n-- end\n")
    == ["2:-- a;\n|SET x = ';\n'|; ", "3:|b| ; \r\n", "5:\n|c|;\n", "-- end\n"]
  expect cut("") == [""]
  expect cut("a;") == ["1:|a|;", ""]
}

test "a backslash escapes a quote only in MySQL" {
  expect cut(`a '\'; b '\';`) == [`1:|a '\'|; `, `1:|b '\'|;`, ""]
  expect cut(`a '\'; b ';`, :mysql) == [`1:|a '\'; b '|;`, ""]
}

test "a dump that ends inside a statement is refused" {
  reason = "the dump ends in this statement"
  expect cut("a;\nINSERT INTO t VALUES (1)") fails Refusal { line: 2, reason }
  expect cut("a 'b;\nc;\n") fails Refusal { line: 1, reason }
}

table Sample | dialect: sql.Dialect | dump: Str {
  postgres   | :postgres            | "\u{feff}-- a\n\\restrict k\n\nf $x$ a; $x$ ;;\nb E'\\';' /* ; */; \r\n\\q"
  mysql      | :mysql               | "/*!1 a */;\n# b;\nDELIMITER ;;\nc; d;;\nDELIMITER ;\ne '\\';';\n-- f"
  sqlite     | :sqlite              | "CREATE TRIGGER a AFTER INSERT ON b BEGIN c; END;\nd [;];  e;\n"
}

test "the chunks' size makes no difference" {
  sample = each(Sample.all)
  expect cut(sample.dump, sample.dialect, each(1..40)) == cut(sample.dump, sample.dialect)
}

test "a statement can be much longer than a chunk" {
  long = "a '{"x".repeat(300_000)}'"
  expect cut("{long};\nb;\n", chunk_size: 4096) == ["1:|{long}|;\n", "2:|b|;\n", ""]
}

test "any stretch of statements can be cut apart again by itself" {
  sample = each(Sample.all)
  var statements = Statements(sample.dialect), stretches = List<Stretch>(), all = List<Text>()
  first = each(0..cut(sample.dump, sample.dialect).size - 1)
  for chunk in "{sample.dump}\n".bytes.chunks(each(1, 5, 1000)) {
    statements.add(chunk, statement => {
      all.push(describe(Statement { ..statement, lead: [] }))
      if all.size <= first { return }
      var stretch = stretches.last() else Stretch(statement)
      stretch.extend_to(statement)
      stretches.push(stretch)
    })
  }

  for extra, stretch in stretches {
    var again = Statements.of(stretch, sample.dialect), found = List<Text>()
    bytes = "{sample.dump}\n".into_bytes()[stretch.start..stretch.end]
    again.add(bytes, statement => found.push(describe(Statement { ..statement, lead: [] })))
    _ = again.finish(statement => found.push(describe(Statement { ..statement, lead: [] })))
    expect found == all[first..=first + extra]
  }
}
