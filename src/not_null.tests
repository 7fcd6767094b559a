// An optional link from a NOT NULL column is named. These tests run the real main.
import sql
import server/scenarios { CommandResult }
import ./running { slim_stdin }

const rows = """
  INSERT INTO customers (id) VALUES (1), (2);
  INSERT INTO orders (id, buyer) VALUES (10, 1), (11, 2);

  """

fn expect_named(is_named: Bool, only: sql.Dialect?, statements: Str) {
  dump = each("{statements};\n{rows}", "{rows}{statements};\n")
  error = "slim-dump: orders.buyer can't be NULL, so its link can't be optional\n"
  expect slim_stdin(dump, "orders.buyer -> customers.id optional", only else each(sql.Dialect.all))
    == CommandResult {
      exit_code: if is_named { 1 } else { 0 },
      stdout: dump.replace("(1), (2);", "(1);").replace("(11, 2)", "(11, NULL)"),
      stderr: if is_named { error } else { "" },
    }
}

// Each keeps NULL out of orders.buyer. Those with no dialect suit all three.
const declarations: [(sql.Dialect?, Str)] = [
  (none, "CREATE TABLE orders (id int PRIMARY KEY, buyer int NOT NULL REFERENCES customers)"),
  (none, "create table orders (\"Buyer\" numeric(9, 0) default (1) unique not /* a */ null)"),
  (none, "CREATE TABLE orders (buyer int CHECK (buyer IN (1, 2)) CONSTRAINT a NOT NULL)"),
  (none, "CREATE TABLE orders (buyer int REFERENCES customers ON DELETE SET NULL NOT NULL)"),
  (none, "CREATE TABLE orders (buyer int PRIMARY KEY)"),
  (none, "CREATE TABLE orders (id int, buyer int, CONSTRAINT a PRIMARY KEY (id, buyer))"),
  (none, "ALTER TABLE orders ADD COLUMN buyer int DEFAULT 1 NOT NULL"),
  (:postgres, "ALTER TABLE ONLY public.orders ADD CONSTRAINT a PRIMARY KEY (buyer, id)"),
  (:postgres, "ALTER TABLE orders ALTER id DROP DEFAULT, ALTER COLUMN buyer SET NOT NULL"),
  (:postgres, "ALTER TABLE orders ALTER buyer SET NOT NULL, ALTER buyer DROP NOT NULL"),
  (:postgres, "ALTER TABLE orders ADD IF NOT EXISTS buyer int[] NOT NULL"),
  (:postgres, "ALTER TABLE orders ADD NOT NULL buyer"),
  (:postgres, "ALTER TABLE orders ADD CONSTRAINT a NOT NULL buyer NOT VALID"),
  (:postgres, "CREATE TABLE orders (id int, buyer int, NOT NULL buyer)"),
  (:postgres, "CREATE TABLE orders (buyer bigserial)"),
  (:postgres, "CREATE TABLE orders (buyer int GENERATED BY DEFAULT AS IDENTITY)"),
  (:postgres, "CREATE TABLE a (buyer int NOT NULL); CREATE TABLE orders (id int, LIKE a)"),
  (:postgres, "CREATE TABLE a (buyer int NOT NULL); CREATE TABLE orders () INHERITS (a)"),
  (:postgres, "CREATE TABLE a (buyer int NOT NULL); CREATE TABLE orders PARTITION OF a DEFAULT"),
  (:postgres, "CREATE TABLE a PARTITION OF orders (buyer WITH OPTIONS NOT NULL) DEFAULT"),
  (:mysql, "CREATE TABLE `orders` (`buyer` int unsigned /*!50000 NOT NULL */)"),
  (:mysql, "CREATE TABLE orders (buyer int KEY)"),
  (:mysql, "CREATE TABLE a (buyer int NOT NULL); CREATE TABLE orders LIKE a"),
  (:mysql, "ALTER TABLE orders ADD KEY (id), MODIFY buyer int NOT NULL"),
  (:mysql, "ALTER TABLE orders CHANGE COLUMN buyer buyer int NOT NULL"),
  (:sqlite, "CREATE TABLE Orders ([buyer] NOT NULL ON CONFLICT FAIL)"),
]

test "an optional link from a NOT NULL column is named, after the whole dump" with scenarios {
  (dialect, statements) = each(declarations)
  expect_named(true, dialect, statements)
}

const lookalikes: [(sql.Dialect?, Str)] = [
  (none, "CREATE TABLE orders (id int NOT NULL, buyer int NULL, note text NOT NULL)"),
  (none, "CREATE TABLE orders (buyer int DEFAULT NULL /* NOT NULL */, PRIMARY KEY (id))"),
  (none, "CREATE TABLE orders (buyer int CHECK (id IN (1, 2) OR buyer IS NOT NULL))"),
  (none, "CREATE TABLE orders (buyer int, CONSTRAINT a CHECK (buyer IS NOT NULL OR id > 0))"),
  (none, "CREATE TABLE orders (buyer int REFERENCES customers ON DELETE SET NULL NOT DEFERRABLE)"),
  (
    none,
    "CREATE TABLE drafts (buyer int NOT NULL); CREATE TABLE orders.notes (buyer int NOT NULL)",
  ),
  (:postgres, "CREATE TABLE orders (buyer int DEFAULT CASE WHEN a() IS NOT NULL THEN 1 END)"),
  (:postgres, "ALTER TABLE orders ALTER buyer DROP NOT NULL, ALTER id SET NOT NULL"),
  (:postgres, "ALTER TABLE orders ADD CONSTRAINT buyer NOT NULL id"),
  (:postgres, "CREATE TABLE heir (buyer int NOT NULL) INHERITS (orders)"),
  (:mysql, "CREATE TABLE orders (buyer int UNIQUE KEY COMMENT 'was NOT NULL', KEY buyer (buyer))"),
  (:sqlite, "CREATE TABLE orders (buyer serial CHECK (coalesce(id, buyer) NOT NULL))"),
]

test "what only looks like NOT NULL leaves the link alone" with scenarios {
  (dialect, statements) = each(lookalikes)
  expect_named(false, dialect, statements)
}

test "each optional link is named, even if it blanks nothing or is unchecked" with scenarios {
  links = """
    orders.a -> customers.id optional
    orders.b -> customers.id
    orders.c -> customers.id optional
    orders.c unchecked
    """

  dump = """
    CREATE TABLE customers (id int);
    CREATE TABLE orders (a int NOT NULL, b int NOT NULL, c int NOT NULL);
    """

  stderr = """
    slim-dump: orders.a can't be NULL, so its link can't be optional
    slim-dump: orders.c can't be NULL, so its link can't be optional

    """

  expect slim_stdin(dump, links) == CommandResult { exit_code: 1, stdout: dump, stderr }
}

test "a column is only NOT NULL in its own schema" with scenarios {
  dump = """
    CREATE TABLE customers (id int);
    CREATE TABLE archive.orders (buyer int NOT NULL);
    CREATE TABLE shop.orders (buyer int);
    """

  expect slim_stdin(dump, "shop.orders.buyer -> customers.id optional")
    == CommandResult { stdout: dump }
}
