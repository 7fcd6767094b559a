// Customers 1 and 4 are in the sample, and 2 and 3 aren't.
import ./in_memory { filtered, new_slimmer, refusal, settings_of, shop }

test "sampled customers keep their orders, and those keep their items" {
  expect filtered("""
    INSERT INTO customers VALUES (1, 'Ann'), (2, 'Bo'), (3, 'Cy'), (4, 'Di');
    INSERT INTO orders VALUES (10, 2, 1), (11, '1', 2), (12, 4, 1), (13, NULL, 99);
    INSERT INTO items (what, order_id) VALUES ('pen', 10);
    INSERT INTO items (what, order_id) VALUES ('ink', 11);
    """)
    == """
      INSERT INTO customers VALUES (1, 'Ann'), (4, 'Di');
      INSERT INTO orders VALUES (11, '1', NULL), (12, 4, 1), (13, NULL, NULL);
      INSERT INTO items (what, order_id) VALUES ('ink', 11);
      """
}

test "rows whose key is NULL are sampled one by one, and not all alike" {
  rows = List.filled_by(1000, n => "INSERT INTO customers VALUES (NULL, 'name {n}');\n")
  expect 450 <= filtered(rows.join("")).lines().size <= 550
}

test "comments, other statements and other tables are copied" {
  expect filtered("""
    BEGIN;
    -- Customers
    INSERT INTO customers VALUES (2, 'Bo');

    INSERT INTO customers VALUES (3, 'Cy');
    INSERT INTO customers VALUES
      (3, 'Cy'),
      ( 01 , E'A\\'n;n' ) ON CONFLICT DO NOTHING ;
    INSERT INTO log SELECT 2;
    -- End
    """)
    == """
      BEGIN;
      -- Customers
      INSERT INTO customers VALUES
        ( 01 , E'A\\'n;n' ) ON CONFLICT DO NOTHING ;
      INSERT INTO log SELECT 2;
      -- End
      """
}

test "bytes that aren't UTF-8 are copied" (byte: u8) {
  if byte is '\'' | '\\' { return }  // These would need an escape.
  dump = concat(["INSERT INTO `customers` VALUES (1,'", [byte], "\\'');\r\n"])
  var filter = new_slimmer(dialect: :mysql)
  expect filter.add(dump) + filter.finish() == dump
}

test "rows come out before the dump ends" {
  var filter = new_slimmer()
  row = "INSERT INTO customers VALUES (1, 'Ann');\n"
  expect filter.add("{row}INSERT INTO") == row.bytes
}

test "a dump that can't be slimmed safely is refused" {
  expect refusal("\nINSERT INTO customers VALUES (1, 'Ann')")
    == "2: the dump ends in this statement"
  expect refusal("INSERT INTO customers VALUES (2);") == "1: a row has 1 value for 2 columns"
  expect refusal("INSERT INTO orders VALUES (1, DEFAULT, 1);")
    == "1: a key or a reference isn't a constant"

  expect refusal("INSERT INTO orders SELECT 1;") == "1: this isn't a simple INSERT: expected VALUES"
  expect refusal("INSERT INTO orders (id, gift_for) VALUES (1, 1);")
    == "1: this INSERT has no value for orders.customer_id"

  expect refusal("INSERT INTO orders VALUES (1, 1, 1);\nINSERT INTO customers VALUES (1, 'Ann');")
    == "2: rows of customers follow rows of orders, but parents have to come first "
      + "(try --as-dumped)"
}

const referrals = "customers.referrer -> customers.id optional\ncustomers (id, referrer)"

test "a row that waited comes after its parent, with its own statement's head" {
  expect filtered("INSERT INTO customers VALUES (1, 4), (2, 1), (4, NULL);", referrals)
    == "INSERT INTO customers VALUES (4, NULL),(1, 4);"

  expect filtered(
    """
      INSERT INTO customers (referrer, id) VALUES (4, 1);
      COMMIT;
      INSERT INTO customers VALUES (4, NULL);

      """,
    referrals,
  ) == """
    COMMIT;
    INSERT INTO customers VALUES (4, NULL);
    INSERT INTO customers (referrer, id) VALUES (4, 1);

    """
}

test "rows that wait to the end of their table go before what follows it" {
  after = each("", "-- End", "COMMIT;\n", "COMMIT;\n-- Log\nINSERT INTO log VALUES (1);\n")
  expect filtered("INSERT INTO customers VALUES (1, 2), (2, 1);\n{after}", referrals)
    == "INSERT INTO customers VALUES (1, NULL);\n{after}"
}

test "rows in a cycle come last, after those that waited for a kept or a dropped row" {
  dump = """
    BEGIN;
    INSERT INTO customers VALUES (1, 4);
    INSERT INTO customers VALUES (2, NULL);
    INSERT INTO customers VALUES (4, 1);
    INSERT INTO customers VALUES (6, 2);
    INSERT INTO customers VALUES (7, '9');
    INSERT INTO customers VALUES (9, NULL);
    COMMIT;

    """

  expect filtered(dump, referrals) == """
    BEGIN;
    INSERT INTO customers VALUES (9, NULL);
    INSERT INTO customers VALUES (7, '9');
    INSERT INTO customers VALUES (6, NULL);
    INSERT INTO customers VALUES (1, 4);
    INSERT INTO customers VALUES (4, 1);
    COMMIT;

    """
}

test "the rows of a table that refers to itself have to be together" {
  dump = """
    INSERT INTO customers VALUES (1, 4);
    INSERT INTO log VALUES (1);
    INSERT INTO customers VALUES (4, 1);
    """

  expect refusal(dump, referrals)
    == "3: customers refers to itself, so its rows have to be together"
}

test "a waiting row holds up at most a mebibyte of other statements, and then its table ends" {
  waiting = "INSERT INTO customers VALUES (1, 4);\n"
  parent = "INSERT INTO customers VALUES (4, NULL);\n"
  most = "SELECT '{"x".repeat((1 << 20) - 11)}';\n"
  expect filtered(waiting + most + parent, referrals) == most + parent + waiting

  too_much = " {most}"
  var filter = new_slimmer(referrals)
  expect filter.add(waiting + too_much)
    == "INSERT INTO customers VALUES (1, NULL);\n{too_much}".bytes
  expect refusal(waiting + too_much + parent, referrals)
    == "3: customers refers to itself, so its rows have to be together"
}

test "the order of the columns comes from CREATE TABLE, even if the description has it" {
  create = "CREATE TABLE IF NOT EXISTS \"Customers\" (rank, id);\n"
  dump = "{create}INSERT INTO Customers VALUES(1,2),(2,1);"
  expect filtered(dump, "", :sqlite) == "{create}INSERT INTO Customers VALUES(2,1);"
  expect filtered(dump, "customers (id, rank)", :sqlite)
    == "{create}INSERT INTO Customers VALUES(2,1);"
  expect refusal("INSERT INTO customers VALUES (1);", "")
    == "1: the order of the columns of customers isn't known, so list them in the links file"
}

test "statements that could change the sampled rows are refused" {
  statement = each(
    "UPDATE public.customers SET id = 2",
    "WITH one AS (SELECT 2) INSERT INTO public.customers SELECT * FROM one",
    "DELETE FROM public.customers",
    "TRUNCATE log, public.customers",
    "DROP TABLE IF EXISTS public.customers",
    "CREATE OR REPLACE TABLE public.customers (id int, name text)",
  )

  expect refusal("INSERT INTO public.customers VALUES (1, 'Ann');\n{statement};")
    == "2: this statement may change rows of public.customers, and isn't an INSERT"
}

test "statements that could bring in rows that weren't sifted are refused" {
  statement = each(
    "CREATE TABLE orders (id, customer_id, gift_for) AS VALUES (1, 2, 2)",
    "CREATE TABLE orders (id int) SELECT * FROM staged",
    "SELECT * INTO orders FROM staged",
    "EXPLAIN ANALYZE INSERT INTO orders VALUES (1, 2, 2)",
    "PREPARE add_order AS INSERT INTO orders VALUES (1, 2, 2)",
    "ALTER TABLE IF EXISTS staged RENAME TO orders",
    "ALTER TABLE orders RENAME COLUMN buyer TO customer_id",
    "RENAME TABLE staged TO orders",
  )

  expect refusal("INSERT INTO customers VALUES (2, 'Bo');\n{statement};")
    == "2: this statement may change rows of orders, and isn't an INSERT"
}

test "statements that only look like those are copied" {
  dump = """
    CREATE OR REPLACE TABLE orders (id int GENERATED ALWAYS AS IDENTITY, "select" int);
    CREATE TABLE totals AS SELECT count(*) FROM orders;
    CREATE VIEW recent AS SELECT * FROM orders;
    SELECT setval('ids', max(id)) FROM orders;
    ALTER TABLE orders ALTER COLUMN rename SET DEFAULT 1;
    ALTER TABLE orders RENAME CONSTRAINT a TO b;
    ALTER TABLE staged RENAME TO log;
    """

  expect filtered(dump) == dump
}

test "a table can be emptied before its rows, and others can be changed" {
  dump = """
    DROP TABLE IF EXISTS customers;
    DELETE FROM customers;
    INSERT INTO customers VALUES (1, 'Ann');
    DROP INDEX by_name ON customers;
    UPDATE sqlite_sequence SET seq = 4 WHERE name = 'customers';
    """

  expect filtered(dump) == dump
}

test "COPY, and a MySQL dump in another dialect, are refused" {
  expect refusal(
    each("COPY customers FROM stdin;\n1\tAnn\n\\.\n", "\\copy customers from 'c.csv'\n")
  ) == "1: rows have to be in INSERT statements, as from pg_dump --inserts"

  dump = "/*!40101 SET NAMES utf8 */;\nINSERT INTO `customers` VALUES (1,'Ann');"
  expect refusal(dump) == "2: this looks like a MySQL dump, which needs --dialect mysql"
  expect filtered(dump, dialect: :mysql) == dump
}

test "a run fails if a promised row never comes" {
  promised = Set.of([Key { column: 0, value: :integer(1) }])
  var filter = Slimmer(links.parse(shop), settings_of(), promised)
  order = "INSERT INTO orders VALUES (10, 1, NULL);\n"
  expect filter.add("{order}INSERT INTO customers VALUES (4, 'Di');") == order.bytes
  expect filter.finish() fails Changed {}
}
