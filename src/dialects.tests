// A SQLite dump that's read by another dialect's rules is refused, where that shows.
import server/scenarios
import ./running { modes, slim }

fn expect_refused(options: Str, dump: Str) {
  outcome = slim(dump, "", options)
  expect (outcome.exit_code, outcome.stdout) == (1, "")
  expect outcome.stderr.ends_with(": this looks like a SQLite dump, which needs --dialect sqlite\n")
}

test "SQLite's own dump is refused without its --dialect" with scenarios {
  customers = """
    CREATE TABLE customers(id integer primary key);
    INSERT INTO customers VALUES(1);
    INSERT INTO customers VALUES(2);

    """

  reviews = """
    CREATE TABLE [reviews] ([id] integer primary key, [customer_id] integer not null references [customers]([id]));
    INSERT INTO reviews VALUES(10,1);
    INSERT INTO reviews VALUES(11,2);

    """

  whole = "PRAGMA foreign_keys=OFF;\nBEGIN TRANSACTION;\n{customers}{reviews}COMMIT;\n"
  expect_refused(each(modes), each(whole, reviews + customers))
  expect slim(whole, "", "--as-dumped --dialect sqlite").stdout
    == whole
      .replace("INSERT INTO customers VALUES(2);\n", "")
      .replace("INSERT INTO reviews VALUES(11,2);\n", "")
}

// Each word that starts with % is the name of a table or a column.
const named_statements: [Str] = [
  "CREATE TABLE %t (%a int, %b text NOT NULL, %c)",
  "CREATE TEMP TABLE IF NOT EXISTS main.%t (%a int REFERENCES %u (%b))",
  "CREATE TABLE t (a int, PRIMARY KEY (%a, %b), FOREIGN KEY (%a) REFERENCES %u, UNIQUE (%b))",
  "CREATE TABLE t (a int CHECK (%a > 0 AND %b <> %c OR NOT %d), b int AS (1 + %a))",
  "CREATE TABLE t (a int CHECK (1 BETWEEN %a AND %b), b int CHECK (CASE %a WHEN %b THEN %c END))",
  "CREATE TABLE t (tags text[] DEFAULT ARRAY['a', 'b'], %a int)",
  "CREATE TABLE t AS SELECT %a, 1 AS %b FROM %u JOIN %v ON %c WHERE %d ORDER BY %e",
  "ALTER TABLE %t ADD %a int REFERENCES %u",
  "ALTER TABLE t ADD COLUMN %a int",
  "ALTER TABLE t DROP %a",
  "ALTER TABLE t RENAME %a TO %b",
  "ALTER TABLE ONLY %t ALTER %a SET NOT NULL, DROP COLUMN IF EXISTS %b",
  "ALTER TABLE t MODIFY %a int AFTER %b",
  "INSERT INTO %t (%a, %b) VALUES (1, 2)",
  "INSERT OR REPLACE INTO main.%t VALUES (1)",
  "REPLACE INTO %t VALUES (1)",
  "INSERT %t VALUES (1)",
  "INSERT INTO t VALUES ((SELECT %a FROM %u))",
  "INSERT INTO t VALUES (1) ON CONFLICT (%a) DO UPDATE SET %b = excluded.%c",
]

test "a name in brackets is refused wherever it stands, except in SQLite" with scenarios {
  pieces = each(named_statements).split('%').list()
  (chosen, name) = (each(1..pieces.size), each("a", "2 b's"))
  var dump = copy pieces[0]
  for at in 1..pieces.size {
    dump.add(if at == chosen { "[{name}]{pieces[at][1..]}" } else { copy pieces[at] })
  }

  dump.add(";\nCREATE TABLE customers (id int);\n")
  expect_refused(each("--as-dumped", "--dialect mysql"), dump)
  expect slim(dump, "", "--dialect sqlite").stdout == dump
}

test "a PRAGMA is refused wherever it comes, and a bracket needs no space" with scenarios {
  statement = each(
    "/* a */ pragma main.user_version = 1",
    "CREATE TABLE IF NOT EXISTS[t](a int)",
    "CREATE TABLE t(a int references[u])",
  )

  row = "INSERT INTO customers (id) VALUES (1);\n"
  dump = each("{row}{statement};\n", "{statement};{row}")
  expect_refused("--dialect {each("postgres", "mysql")} {each(modes)}", dump)
}

test "no string or comment hides the name after it" with scenarios {
  value = each(`'['`, `E'\''`, "$a$'$a$", `"'"`, "1 /* ' */", "1 -- '\n", "ARRAY['a']")
  expect_refused("", "INSERT INTO t VALUES ({value}, (SELECT [a]), '');\n")
}

const lookalikes: [Str] = [
  "CREATE TABLE t (a text[], b int [3][], c numeric(9, 2)[], d \"T\"[], e int ARRAY[3], f set[])",
  "CREATE TABLE t (a timestamp with time zone[], b public.table[], c double precision [])",
  "CREATE TABLE t (a text[] DEFAULT ARRAY['a'] CHECK (a[i] = ANY (ARRAY [b, (a)[1:2][j]])))",
  "CREATE TABLE t (a int CHECK (add[1] > after[i] AND t.to[i] > 0 AND a = ANY (ARRAY[]::int[])))",
  "CREATE TABLE pragma (pragma text DEFAULT '[a]', \"[b]\" int /* [c] */) -- [d]\n",
  "ALTER TABLE t ADD a text[], ALTER b TYPE int[] USING b[1:2]::int[]",
  "INSERT INTO t (a[1], b) VALUES (ARRAY[[1, 2], [3, 4]], ARRAY[ARRAY[a], [b]]), ('[x]', '\{}'::int[])",
  "CREATE INDEX i ON t ((a[1]))",
  "COMMENT ON TABLE t IS 'PRAGMA a; CREATE TABLE [t] (a)'",
]

test "arrays, and what else only looks like SQLite, are copied" with scenarios {
  dump = "CREATE TABLE customers (id int);\n{each(lookalikes)};\n"
  outcome = slim(dump, "", "--dialect {each("postgres", "mysql")} {each(modes)}")
  expect (outcome.exit_code, outcome.stdout) == (0, dump)
}
