// However a dump is written, it's either slimmed rightly or refused. These tests go through the
// ways of writing one. Customer 1 is in the sample, and customer 2 isn't.
import sql
import ./in_memory { filtered, refusal }
import ./refusals { Refusal }

// Returns none if the dump is refused.
fn attempt(dump: Str, description: Str, dialect: sql.Dialect = :postgres) -> Text? {
  filtered(dump, description, dialect) catch Refusal(_) { return none }
}

const customer = "INSERT INTO customers (id) VALUES (1);\n"

// Takes out the orders of customer 2.
fn slimmed(dump: Str) -> Text { dump.replace(", (2)", "") }

// One table's names, from the shortest to the longest.
const spellings: [Str] = ["orders", "shop.orders", "live.shop.orders"]

test "no spelling of a described table's name gets its rows past the sieve" {
  in_links = each(spellings)
  in_dump = each(spellings)
  description = "{in_links}.customer_id -> customers.id"
  dump = "{customer}INSERT INTO {in_dump} (customer_id) VALUES (1), (2);"
  is_certain = in_dump.size >= in_links.size
  expect attempt(dump, description) == if is_certain { slimmed(dump) } else { none }

  order = "INSERT INTO {in_links} (customer_id) VALUES (1);"
  change = each("UPDATE {in_dump} SET customer_id = 2;", "DELETE FROM {in_dump};")
  expect attempt("{customer}{order}{change}", description) is none
}

test "a table that the links give a schema isn't copied whole where the dump leaves that out" {
  dump = """
    CREATE TABLE shop.orders (customer_id int);
    INSERT INTO customers (id) VALUES (2);
    INSERT INTO orders VALUES (2);
    """

  expect refusal(dump, "shop.orders.customer_id -> customers.id")
    == "3: orders may or may not be shop.orders, since the dump leaves out its schema"
}

test "a table in another schema is copied whole" {
  name = each("archive.orders", "live.archive.orders", "test.shop.orders", "orders.notes")
  dump = "{customer}INSERT INTO {name} (customer_id) VALUES (1), (2); UPDATE {name} SET a = 1;"
  expect attempt(dump, "live.shop.orders.customer_id -> customers.id") == dump
}

// Each is a partition of the one before.
const family: [Str] = ["orders", "orders_2026", "orders_2026_05"]

type Partitioning = created | attached | attached_after_rows

test "a described table's rows don't get past the sieve in a partition or its parent" {
  in_links = each(family)
  in_dump = each(family)
  partitioning = each(Partitioning.all)
  var partitions = ""
  for level in each([1, 2], [2, 1]) {
    (parent, child) = ("shop.{family[level - 1]}", "{each("shop.", "")}{family[level]}")
    partitions.add(match partitioning {
      :created => "CREATE TABLE IF NOT EXISTS {child} PARTITION OF {parent} DEFAULT;"
      else => "ALTER TABLE ONLY {parent} ATTACH PARTITION {child} DEFAULT;"
    })
  }

  rows = "{customer}INSERT INTO shop.{in_dump} (customer_id) VALUES (1), (2);"
  dump = if partitioning == :attached_after_rows { rows + partitions } else { partitions + rows }

  // One that's created without its schema and filled with it could be two tables.
  is_certain = in_links == in_dump and not partitions.contains("EXISTS {in_links} ")
  expect attempt(dump, "{in_links}.customer_id -> customers.id")
    == if is_certain { slimmed(dump) } else { none }
}

test "the partitions that pg_dump fills aren't copied whole" {
  dump = """
    CREATE TABLE public.orders (id int, customer_id int, gift_for int) PARTITION BY RANGE (id);
    CREATE TABLE public.orders_1 (id int, customer_id int, gift_for int);
    ALTER TABLE ONLY public.orders ATTACH PARTITION public.orders_1 FOR VALUES FROM (0) TO (99);
    INSERT INTO public.customers VALUES (2, 'Bo');
    INSERT INTO public.orders_1 VALUES (10, 2, NULL);
    """

  expect refusal(dump)
    == "5: public.orders_1 shares its rows with public.orders, so the links and the INSERTs have "
      + "to name the same one (try pg_dump --load-via-partition-root)"
}

test "a partition that shares no rows with a described table is copied whole" {
  dump = """
    ALTER TABLE shop.orders ATTACH PARTITION shop.orders_1 FOR VALUES IN (1);
    ALTER TABLE shop.orders ATTACH PARTITION shop.orders_2 FOR VALUES IN (2);
    ALTER TABLE archive.orders ATTACH PARTITION archive.orders_1 DEFAULT;
    INSERT INTO {each("shop.orders_2", "archive.orders", "archive.orders_1")} VALUES (2);
    """

  expect attempt(dump, "shop.orders_1.customer_id -> customers.id") == dump
}

// Unlike a partitioned table, one that has heirs also has rows of its own.
test "an heir's rows are sifted by its own links, or else refused if it has a described ancestor" {
  in_links = each(0..3)
  in_dump = each(0..3)
  partitioning = each(Partitioning.all)
  var heirs = ""
  for level in each([1, 2], [2, 1]) {
    (parent, child) = (family[level - 1], family[level])
    heirs.add(match partitioning {
      :created => "CREATE TABLE {child} ({each("", "note text")}) INHERITS (dated, {parent});"
      else => "ALTER TABLE ONLY {child} NO INHERIT dated, INHERIT {parent};"
    })
  }

  rows = "{customer}INSERT INTO {family[in_dump]} (customer_id) VALUES (1), (2);"
  dump = if partitioning == :attached_after_rows { rows + heirs } else { heirs + rows }
  link = "{family[in_links]}.customer_id -> customers.id\n"
  if in_dump > in_links {
    expect attempt(dump, link) is none
    expect attempt(dump, "{link}{family[in_dump]}.customer_id -> customers.id") == slimmed(dump)
  } else {
    expect attempt(dump, link) == if in_dump == in_links { slimmed(dump) } else { dump }
  }
}

test "a table that inherits from a described one isn't copied whole" {
  dump = """
    CREATE TABLE public.orders (id int, customer_id int, gift_for int);
    CREATE TABLE public.old_orders (CONSTRAINT old CHECK ((id < 99))) INHERITS (public.orders);
    INSERT INTO public.customers VALUES (2, 'Bo');
    INSERT INTO public.old_orders VALUES (10, 2, NULL);
    """

  expect refusal(dump)
    == "4: public.old_orders inherits from public.orders, so it has to be in the links too"
}

// Each leaves orders with the columns (customer_id, id). It's plain if the CREATE TABLE has those.
table Shape | dialect: sql.Dialect | is_plain: Bool | columns: Str                                        | alteration: Str {
  owned     | :postgres            | true           | "customer_id int, id int"                           | "OWNER TO first"
  keyed     | :postgres            | true           | "customer_id int, id int"                           | "ADD PRIMARY KEY (id)"
  unkeyed   | :postgres            | true           | "customer_id int, id int"                           | "DROP CONSTRAINT a"
  excluding | :postgres            | true           | "EXCLUDE (id WITH =), customer_id int, exclude int" | "ADD EXCLUDE USING gist (id WITH =)"
  dated     | :mysql               | true           | "customer_id int, period int, PERIOD FOR p (a, b)"  | "ADD KEY (id), MODIFY id bigint"
  added     | :sqlite              | false          | "customer_id"                                       | "ADD id"
  dropped   | :sqlite              | false          | "a, customer_id, id"                                | "DROP COLUMN a"
  put_back  | :postgres            | false          | "id int, customer_id int"                           | "DROP id, ADD COLUMN id int"
  put_first | :mysql               | false          | "id int, customer_id int"                           | "MODIFY customer_id int FIRST"
  put_after | :mysql               | false          | "id int, customer_id int"                           | "FORCE, CHANGE id id int AFTER customer_id"
}

test "a reference is read from the column that the database will put it in" {
  shape = each(Shape.all)
  opening =
    "{customer}CREATE TABLE orders ({shape.columns}); ALTER TABLE orders {shape.alteration};"
  dump = "{opening}INSERT INTO orders VALUES (1, 2), (2, 1);"
  right = "{opening}INSERT INTO orders VALUES (1, 2);"
  link = "orders.customer_id -> customers.id\n"
  expect attempt(dump, "{link}orders (customer_id, id)", shape.dialect) == right
  expect attempt(dump, link, shape.dialect) == if shape.is_plain { right } else { none }
  if shape.is_plain {
    expect attempt(dump, "{link}orders (id, customer_id)", shape.dialect) == right
  }
}

test "an old order of columns in the links doesn't override the dump's" {
  opening = """
    CREATE TABLE orders (customer_id int, id int, gift_for int);
    INSERT INTO customers VALUES (1, 'Ann');
    """

  expect filtered("{opening}INSERT INTO orders VALUES (2, 1, NULL), (1, 2, NULL);")
    == "{opening}INSERT INTO orders VALUES (1, 2, NULL);"
}

// Each has rows, and orders_1 is a partition of orders.
const filled_shop = """
  CREATE TABLE orders_1 PARTITION OF orders DEFAULT;
  INSERT INTO customers (id) VALUES (1);
  INSERT INTO orders (customer_id) VALUES (1);

  """

const order_link = "orders.customer_id -> customers.id"

// Ways to add, change or remove rows of the table THIS, or to put others under its name.
const changes: [(sql.Dialect, Str)] = [
  (:postgres, "UPDATE THIS SET a = 2"),
  (:postgres, "TRUNCATE THIS"),
  (:postgres, "DROP TABLE THIS"),
  (:postgres, "DO $$ BEGIN INSERT INTO THIS VALUES (2); END $$"),
  (:postgres, "DO LANGUAGE plpgsql $a$ BEGIN EXECUTE 'DELETE FROM \"THIS\"'; END $a$"),
  (:postgres, "CALL refill('THIS')"),
  (:postgres, "ALTER TABLE THIS ALTER a TYPE int USING a + 1"),
  (:postgres, "ALTER TABLE THIS DROP a, ADD a int DEFAULT 2"),
  (:postgres, "ALTER TABLE THIS DETACH PARTITION p"),
  (:postgres, "ALTER TABLE THIS SET SCHEMA archive"),
  (:mysql, "DROP TABLES THIS"),
  (:mysql, "DROP TEMPORARY TABLE THIS"),
  (:mysql, "PREPARE p FROM 'INSERT INTO THIS VALUES (2)'"),
  (:mysql, "EXECUTE IMMEDIATE \"INSERT INTO THIS VALUES (2)\""),
  (:mysql, "SET STATEMENT foreign_key_checks = 0 FOR INSERT INTO THIS VALUES (2)"),
  (:mysql, "IF 1 THEN INSERT INTO THIS VALUES (2); END IF"),
  (:mysql, "ANALYZE UPDATE THIS SET a = 2"),
  (:mysql, "ANALYZE FORMAT = JSON DELETE FROM THIS"),
  (:mysql, "BEGIN NOT ATOMIC INSERT INTO THIS VALUES (2); END"),
  (:mysql, "ALTER TABLE THIS CHANGE COLUMN a b int"),
  (:mysql, "ALTER IGNORE TABLE staged FORCE, RENAME TO THIS"),
  (:mysql, "ALTER TABLE staged EXCHANGE PARTITION p WITH TABLE THIS"),
  (:mysql, "ALTER TABLE THIS TRUNCATE PARTITION p"),
  (:mysql, "ALTER TABLE THIS DROP PARTITION p"),
  (:mysql, "ALTER TABLE THIS IMPORT TABLESPACE"),
  (:sqlite, "UPDATE 'THIS' SET a = 2"),
]

test "a statement that changes rows is refused just if they may be a described table's" {
  (dialect, change) = each(changes)
  name = each("customers", "Orders", "orders_1", "log", "old_orders")
  dump = "{filled_shop}{change.replace("THIS", name)};"
  expect attempt(dump, order_link, dialect)
    == if name is "log" | "old_orders" { dump } else { none }
}

test "a DO block can't bring in rows that weren't sifted" {
  dump = """
    INSERT INTO customers VALUES (2, 'Bo');
    DO $$ BEGIN INSERT INTO orders VALUES (10, 2, NULL); END $$;
    """

  expect refusal(dump) == "2: this statement may change rows of orders, and isn't an INSERT"
}

test "a statement that nobody foresaw is refused if it names a described table" (number: u16) {
  statement = each("V{number} orders", "V{number} (a) FROM shop.orders", "V{number} 'orders'")
  expect attempt("{filled_shop}{statement};", order_link, each(sql.Dialect.all)) is none
}

test "a dump that runs another file, or SQL that it builds, is refused" {
  (dialect, command) = each(
    (sql.Dialect.postgres, "\\i more.sql"),
    (sql.Dialect.postgres, "\\include_relative more.sql"),
    (sql.Dialect.postgres, "\\gexec"),
    (sql.Dialect.mysql, "source more.sql;"),
    (sql.Dialect.sqlite, ".read more.sql"),
  )

  expect attempt("{filled_shop}{command}\nCOMMIT;", order_link, dialect) is none
}

// What pg_dump, mysqldump, phpMyAdmin and sqlite3 write after a table's rows, and the like.
const harmless: [(sql.Dialect, Str)] = [
  (:postgres, "COMMENT ON TABLE orders IS 'orders'"),
  (:postgres, "GRANT UPDATE ON TABLE orders TO a; REVOKE ALL ON orders FROM b"),
  (:postgres, "SECURITY LABEL ON TABLE orders IS 'a'"),
  (:postgres, "SELECT pg_catalog.setval(pg_get_serial_sequence('orders', 'id'), 1)"),
  (:postgres, "ALTER SEQUENCE ids OWNED BY orders.id"),
  (:postgres, "ALTER PUBLICATION p ADD TABLE ONLY orders"),
  (:postgres, "ALTER TABLE orders ADD FOREIGN KEY (a) REFERENCES customers ON DELETE CASCADE"),
  (:postgres, "ALTER TABLE orders ENABLE TRIGGER ALL, REPLICA IDENTITY USING INDEX i"),
  (:postgres, "ALTER TABLE orders ADD note text, DROP CONSTRAINT a, ALTER id DROP DEFAULT"),
  (:postgres, "CREATE INDEX i ON orders USING btree (id); CLUSTER orders; VACUUM orders"),
  (:postgres, "CREATE RULE r AS ON DELETE TO orders DO INSTEAD NOTHING"),
  (:postgres, "DO $$ BEGIN CREATE TYPE orders_state AS ENUM ('a'); END $$"),
  (:postgres, "\\set ON_ERROR_STOP on\n\\echo orders\n\\connect orders\n\\unrestrict a\nCOMMIT"),
  (:mysql, "LOCK TABLES `orders` WRITE; UNLOCK TABLES; USE orders"),
  (:mysql, "ALTER TABLE orders MODIFY id int AUTO_INCREMENT, CHANGE a a int, RENAME KEY i TO j"),
  (:mysql, "ANALYZE TABLE orders UPDATE HISTOGRAM ON id; OPTIMIZE TABLE orders"),
  (:mysql, "SET @last = (SELECT max(id) FROM orders)"),
  (:sqlite, "PRAGMA foreign_key_check(orders); ANALYZE orders; REINDEX orders"),
  (:sqlite, "DELETE FROM sqlite_sequence WHERE name = 'orders'"),
]

test "a statement that names a described table and leaves its rows alone is copied" {
  (dialect, statement) = each(harmless)
  dump = "{filled_shop}{statement};"
  expect attempt(dump, order_link, dialect) == dump
}

// The database runs the SQL at THIS, though it doesn't seem to start a statement.
const hiding_places: [(sql.Dialect, Str)] = [
  (:postgres, "INSERT INTO log VALUES ('a\\' :)');\nTHIS;\nINSERT INTO log VALUES ('b\\'');"),
  (:postgres, "\\echo a \\\\ THIS;"),
  (:sqlite, "INSERT INTO log VALUES ('a\\'');\nTHIS;\nINSERT INTO log VALUES ('b\\'');"),
  (:sqlite, ".bail on\nTHIS;"),
  (:mysql, "SET a = 1\\g\nTHIS;"),
  (:mysql, "INSERT INTO log VALUES (1)\\G\nTHIS;"),
  (:mysql, "USE shop\nTHIS;"),
  (:mysql, "/*!40000 THIS */;"),
  (:mysql, "/*M!100100 THIS*/;"),
  (:mysql, "/*! THIS */;"),
]

test "a change to a described table is refused wherever it hides" {
  (dialect, place) = each(hiding_places)
  change = each("INSERT INTO orders (customer_id) VALUES (2)", "DELETE FROM customers")
  dump = "{filled_shop}{place.replace("THIS", change)}\nCOMMIT;"
  expect attempt(dump, order_link, dialect) is none
}

test "a MySQL dump without its opening comments doesn't get past the default dialect" {
  dump = """
    INSERT INTO customers VALUES (2,'Bo');
    INSERT INTO log VALUES ('it\\'s here :)');
    INSERT INTO orders VALUES (10,2,NULL);
    INSERT INTO log VALUES ('it\\'s gone');
    COMMIT;
    """

  expect refusal(dump) == "2: a backslash is outside quotes, so --dialect may be wrong"
}

test "a described table's INSERT is refused if MySQL runs a comment in any part of it" {
  words = "INSERT INTO orders (customer_id) VALUES (1) , (2)".words().list()
  start = each(0..words.size)
  end = each(start + 1..=words.size)
  (before, inside, after) = (words[..start], words[start..end], words[end..])
  insert = "{before.join(" ")} /*!40000 {inside.join(" ")} */ {after.join(" ")};"
  expect attempt(filled_shop + insert, order_link, :mysql) is none
}

test "the comments that mysqldump and mariadb-dump write are copied" {
  dump = """
    /*{each("M!", "!")}999999\\- enable the sandbox mode */
    INSERT INTO customers (id, note) VALUES (1, '/*!40000 , (2) */\\'');
    /*!40000 ALTER TABLE `orders` DISABLE KEYS */;
    INSERT /*+ SET_VAR(a = 1) */ INTO orders (customer_id) VALUES (1), (2);
    /*!40000 ALTER TABLE `orders` ENABLE KEYS */;
    /*!50001 DROP TABLE IF EXISTS `recent`*/;
    /*!50001 CREATE ALGORITHM=UNDEFINED */ /*!50001 VIEW `recent` AS select * from `orders` */;
    """

  expect attempt(dump, order_link, :mysql) == dump.replace("(1), (2)", "(1)")
}

// Each makes later names mean tables in THIS.
const moves: [(sql.Dialect, Str)] = [
  (:postgres, "\\connect THIS\n"),
  (:postgres, "\\c THIS\nSET search_path = public;"),
  (:postgres, "SET search_path = THIS, pg_catalog;"),
  (:postgres, "SET SESSION SCHEMA 'THIS';"),
  (:postgres, "SELECT pg_catalog.set_config('search_path', 'THIS', false);"),
  (:mysql, "USE `THIS`;"),
]

test "a described table's rows are refused just if they're in two databases or schemas" {
  (dialect, move) = each(moves)
  (first, second) = (move.replace("THIS", "live"), move.replace("THIS", "test"))
  orders = "INSERT INTO orders (customer_id) VALUES (1), (2);"
  expect attempt(first + customer + second + customer, order_link, dialect) is none
  expect attempt(customer + orders + second + orders, order_link, dialect) is none

  // A table may refer to one in another schema.
  dump = first + customer + second + orders + first
  expect attempt(dump, order_link, dialect) == slimmed(dump)
}

test "one database's keys don't stand in for another's" {
  dump = """
    \\connect live
    INSERT INTO customers VALUES (1, 'Ann');
    \\connect test
    INSERT INTO customers VALUES (2, 'Ann');
    INSERT INTO orders (customer) VALUES ('Ann');
    """

  expect refusal(dump, "orders.customer -> customers.name\ncustomers (id, name)")
    == "4: customers also had rows before a change of database or schema, so it may be two tables"
}

test "a row that waits is written before a change of database or schema" {
  (dialect, move) = each(moves)
  dump = "INSERT INTO customers (id, referrer) VALUES (1, 2);{move}"
  expect attempt(dump, "customers.referrer -> customers.id optional", dialect)
    == dump.replace("2)", "NULL)")
}

test "a table's rows can have the same USE or search path among them again" {
  (dialect, move) = each(moves[2..])
  dump = move + customer + move + customer
  expect attempt(dump, order_link, dialect) == dump
}

// What dump tools write around the rows.
const boilerplate: [Str] = [
  "BEGIN",
  "BEGIN TRANSACTION",
  "BEGIN IMMEDIATE",
  "BEGIN WORK",
  "START TRANSACTION",
  "COMMIT",
  "END TRANSACTION",
  "SAVEPOINT part",
  "RELEASE part",
  "ROLLBACK",
  "UNLOCK TABLES",
  "RESET SESSION AUTHORIZATION",
  "REFRESH MATERIALIZED VIEW totals",
  "SET NAMES utf8",
]

test "a table can be called by any word in a dump's boilerplate" {
  statement = each(boilerplate)
  name = each(statement.words().list())
  dump = "{customer}{statement};"
  expect attempt(dump, "{name}.customer_id -> customers.id", each(sql.Dialect.all)) == dump
}

test "BEGIN TRANSACTION doesn't name a table called transaction" {
  dump = "BEGIN TRANSACTION;\nINSERT INTO \"transaction\" (payer) VALUES (NULL);\nCOMMIT;\n"
  expect filtered(dump, "transaction.payer -> customers.id", :sqlite) == dump
}

test "a name with Unicode escapes hides neither a described table's rows nor a key to it" {
  name = each(`U&"orders"`, `u&"\006frders"`, `shop.U&"!006frders" UESCAPE '!'`)
  statement = each(
    "INSERT INTO {name} (customer_id) VALUES (2);",
    "CREATE TABLE items (order_id int REFERENCES {name});",
  )

  expect attempt(customer + statement, order_link) is none
}

test "U&\"orders\" isn't taken for a table called u" {
  expect refusal(`INSERT INTO U&"orders" VALUES (10, 2, NULL);`)
    == "1: this isn't a simple INSERT: expected a table's name"
}

test "a row isn't lost because its reference is quoted in another way than the key" {
  dump = """
    INSERT INTO customers VALUES (1, 'Ann');
    INSERT INTO orders (customer) VALUES ($$Ann$$);
    """

  expect filtered(dump, "orders.customer -> customers.name\ncustomers (id, name)") == dump
}

test "in SQLite, a kept 7 doesn't stand in for a dropped '7'" {
  dump = """
    INSERT INTO customers VALUES(1,'Ann'),(2,'Bo');
    INSERT INTO orders VALUES(7,1,NULL),('7',2,NULL);
    INSERT INTO items VALUES('7','pen');
    """

  expect filtered(dump, dialect: :sqlite) fails Refusal {
    line: 2,
    reason: "a key column has numbers with and without quotes, which SQLite may keep apart",
  }
}

// Each literal has a name, which it shares with those that differ only in the case of A to Z.
const lookalikes: [(Str, Str)] = [
  ("'az'", "az"),
  ("'AZ'", "az"),
  ("N'aZ'", "az"),
  (`E'\x41z'`, "az"),
  ("$$Az$$", "az"),
  ("'az '", "space"),
  ("'@['", "before"),
  ("'`\{'", "after"),
  ("'é'", "small"),
  ("'É'", "capital"),
  ("X'415A'", "upper bytes"),
  ("X'617A'", "lower bytes"),
]

test "nocase joins just the texts that differ in the case of A to Z" {
  (key, reference) = (each(lookalikes), each(lookalikes))
  description = "orders.email -> customers.email optional\ncustomers.email nocase"
  opening =
    "INSERT INTO customers (id, email) VALUES (1, {key.0});INSERT INTO orders (email) VALUES"
  expect attempt("{opening} ({reference.0});", description)
    == "{opening} ({if key.1 == reference.1 { reference.0 } else { "NULL" }});"
}

test "a reference to a nocase column finds its row in any case, also in its own table" {
  description = """
    customers.email nocase
    customers.referrer -> customers.email optional
    orders.email -> customers.email
    """

  dump = """
    INSERT INTO customers (id, email, referrer) VALUES (1, 'ann@x.org', 'DI@x.org'), (2, 'bo@x.org', NULL), (4, 'Di@x.org', 'BO@x.org');
    INSERT INTO orders (id, email) VALUES (10, 'ANN@x.org');
    INSERT INTO orders (id, email) VALUES (11, 'Bo@x.org');
    INSERT INTO orders (id, email) VALUES (12, 'di@X.ORG');

    """

  expect filtered(dump, description, :mysql) == """
    INSERT INTO customers (id, email, referrer) VALUES (4, 'Di@x.org', NULL),(1, 'ann@x.org', 'DI@x.org');
    INSERT INTO orders (id, email) VALUES (10, 'ANN@x.org');
    INSERT INTO orders (id, email) VALUES (12, 'di@X.ORG');

    """
}

test "a column's own reference isn't nocase just because the column is" {
  description = "orders.email -> customers.email\nitems.email -> orders.email\norders.email nocase"
  dump = """
    INSERT INTO customers (id, email) VALUES (1, 'Ann');
    INSERT INTO orders (email) VALUES ('Ann'), ('ANN');
    INSERT INTO items (email) VALUES ('ann');
    """

  expect attempt(dump, description) == dump.replace(", ('ANN')", "")
}
