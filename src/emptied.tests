// Tables that are marked `empty`. These tests run the real main. Of the keys 1 to 4, 1 and 4 are in
// the sample.
import server/scenarios { CommandResult }
import ./running { modes, named, slim, without }

const customer = "INSERT INTO customers (id) VALUES (1);\n"

test "an emptied table loses its INSERTs, and keeps its other statements" with scenarios {
  dump = """
    BEGIN TRANSACTION;
    CREATE TABLE customers(id integer primary key, name text);
    INSERT INTO customers VALUES(1,'Ann');
    INSERT INTO customers VALUES(2,'Bo');
    CREATE TABLE audit_log(id integer primary key, what text);
    INSERT INTO audit_log VALUES(1,'logged in; it''s (fine)');
    INSERT INTO audit_log VALUES(2,replace('a\\nb','\\n',char(10)));
    CREATE TABLE audit_log_kinds(name text);
    INSERT INTO audit_log_kinds VALUES('login');
    CREATE TABLE orders(id integer primary key, customer_id int references customers);
    INSERT INTO orders VALUES(10,1);
    INSERT INTO orders VALUES(11,2);
    CREATE INDEX by_what ON audit_log(what);
    COMMIT;

    """

  links = "orders.customer_id -> customers.id\naudit_log empty\n"
  expect slim(dump, links, "--dialect sqlite {each(modes)}")
    == CommandResult { stdout: without(dump, ["'Bo'", "INTO audit_log VALUES", "(11,2)"]) }
}

test "comments stay and blank lines go, as for any INSERT that loses its rows" with scenarios {
  dump = "{customer}-- Log\nINSERT INTO log (id) VALUES (2);\n\n"
    + "INSERT INTO log (id) VALUES\n  (2),\n  (3) ON CONFLICT DO NOTHING; -- End\n"

  expect slim(dump, each("log empty", "log.id -> customers.id"), each(modes))
    == CommandResult { stdout: "{customer}-- Log\n-- End\n" }
}

test "an emptied table's values aren't read or counted" with scenarios {
  schema = "{customer}CREATE TABLE log (id int, what text);\n"
  row = each("VALUES (1)", "VALUES (DEFAULT, now())", "(what) VALUES ('in')")
  links = "log empty\nnotes.log_id -> log.id"
  expect slim("{schema}INSERT INTO log {row};\n", links, "--allow-missing {each(modes)}")
    == CommandResult { stdout: schema }
}

const three_inserts = """
  INSERT INTO customers (id) VALUES (1);
  INSERT INTO customers (id) VALUES (2);
  INSERT INTO audit_log VALUES (1, 'in');

  """

test "an emptied table has to be in the dump, unless it may be missing" with scenarios {
  mode = each(modes)
  expect slim(three_inserts, "audit_lgo empty\n", mode) == CommandResult {
    exit_code: 1,
    stdout: without(three_inserts, ["(2)"]),
    stderr: "slim-dump: not in the dump: audit_lgo (if empty, pass --allow-missing)\n",
  }

  expect slim(three_inserts, "audit_log empty\nsessions empty\n", "--allow-missing {mode}")
    == CommandResult { stdout: customer }
}

test "the starting table can't be emptied, by any of its names" with scenarios {
  name = each("customers", "shop.customers")
  expect slim(three_inserts, "audit_log empty\n{name} empty\n", each(modes)) == CommandResult {
    exit_code: 2,
    stderr: "slim-dump: links: line 2: the starting table, {name}, can't be emptied\n",
  }
}

const log_with_children = """
  CREATE TABLE public.customers (id int PRIMARY KEY);
  CREATE TABLE public.log (id int PRIMARY KEY);
  CREATE TABLE public.details (id int PRIMARY KEY, log_id int NOT NULL REFERENCES public.log);
  CREATE TABLE public.notes (log_id int REFERENCES public.log, detail int REFERENCES public.details);
  INSERT INTO public.log VALUES (7);
  INSERT INTO public.details VALUES (8, 7);
  INSERT INTO public.notes VALUES (7, 8);

  """

test "a row that refers to an emptied table is dropped or blanked" with scenarios {
  links = """
    public.details.log_id -> log.id
    public.notes.log_id -> log.id optional
    public.notes.detail -> public.details.id optional

    """

  stdout = without(log_with_children, ["(7)", "(8, 7)"]).replace("(7, 8)", "(NULL, NULL)")
  expect slim(log_with_children, "log empty\n{links}", each(modes)) == CommandResult { stdout }
  expect slim(log_with_children, "log empty", "--as-dumped")
    == CommandResult { stdout, stderr: links }
}

test "a foreign key to an emptied table needs a link" with scenarios {
  stderr =
    ["details", "notes"].map(table => named("public.{table}.log_id refers to public.log (id)"))

  expect slim(log_with_children, "log empty") == CommandResult {
    exit_code: 1,
    stdout: without(log_with_children, ["(7)"]),
    stderr: stderr.join(""),
  }
}

test "an emptied table has a described table's refusals" with scenarios {
  row = "INSERT INTO log VALUES (1);"
  changes = "this statement may change rows of log, and isn't an INSERT"
  (rest, reason) = each(
    ("INSERT INTO log SELECT 1;", "this isn't a simple INSERT: expected VALUES"),
    (
      "INSERT INTO log VALUES (1), 2;",
      "this isn't a simple INSERT: expected a row of values in parentheses",
    ),
    (
      "INSERT INTO log VALUES (1) RETURNING id;",
      "this isn't a simple INSERT: only ON CONFLICT DO NOTHING may follow the rows",
    ),
    ("WITH a AS (SELECT 1) {row}", changes),
    ("CREATE TABLE log AS SELECT 1;", changes),
    ("ALTER TABLE old RENAME TO log;", changes),
    ("{row}DELETE FROM log;", changes),
    ("COPY log FROM stdin;", "rows have to be in INSERT statements, as from pg_dump --inserts"),
    ("{row}INSERT INTO a.log VALUES (1);", "log could be log or a.log"),
    (
      "{row}SET search_path = a;{row}",
      "log also had rows before a change of database or schema, so it may be two tables",
    ),
    (
      "CREATE TABLE may PARTITION OF log DEFAULT; INSERT INTO may VALUES (1);",
      "may shares its rows with log, so the links and the INSERTs have to name the same one "
        + "(try pg_dump --load-via-partition-root)",
    ),
    (
      "CREATE TABLE may () INHERITS (log); INSERT INTO may VALUES (1);",
      "may inherits from log, so it has to be in the links too",
    ),
  )

  outcome = slim(customer + rest, "log empty", each(modes))
  expect (outcome.exit_code, outcome.stderr) == (1, "slim-dump: line 2: {reason}\n")
}

test "no spelling of an emptied table's name gets its rows into the output" with scenarios {
  in_links = each("LOG", "\"Log\"", "shop.log", "\"shop\".\"log\"")
  in_dump = each("log", "\"LOG\"", "Shop.Log", "live.shop.log")
  outcome = slim("{customer}INSERT INTO {in_dump} VALUES (1);\n", "{in_links} empty", each(modes))
  if in_links.has('.') and not in_dump.has('.') {
    expect outcome.exit_code == 1 and outcome.stderr.contains("the dump leaves out its schema")
  } else {
    expect outcome == CommandResult { stdout: customer }
  }
}

test "an empty line and a link have to spell their table alike" with scenarios {
  links = "log empty\nshop.log.id -> customers.id"
  outcome = slim("{customer}INSERT INTO shop.log (id) VALUES (1);\n", links, each(modes))
  expect (outcome.exit_code, outcome.stderr)
    == (1, "slim-dump: line 2: shop.log and log both name this table\n")
}

test "an emptied table's foreign keys need no links, and get none from the dump" with scenarios {
  dump = """
    CREATE TABLE addresses (id int PRIMARY KEY, customer_id int NOT NULL REFERENCES customers (id), n int);
    CREATE TABLE audit_log (id int PRIMARY KEY, customer_id int REFERENCES customers (id), address_id int, n int);
    CREATE TABLE customers (id int PRIMARY KEY);
    INSERT INTO addresses VALUES (10, 1, 1);
    INSERT INTO addresses VALUES (11, 2, 1);
    INSERT INTO audit_log VALUES (1, 1, 10, 1);
    INSERT INTO audit_log VALUES (2, NULL, NULL, NULL);
    INSERT INTO customers VALUES (1);
    INSERT INTO customers VALUES (2);
    ALTER TABLE audit_log ADD FOREIGN KEY (address_id, n) REFERENCES addresses (id, n);

    """

  expect slim(dump, "audit_log empty\n", "--as-dumped") == CommandResult {
    stdout: without(dump, ["(11, 2, 1)", "INTO audit_log", "VALUES (2)"]),
    stderr: "addresses.customer_id -> customers.id\n",
  }
}

test "a log like mysqldump's comes before the customers that it refers to" with scenarios {
  dump = """
    DROP TABLE IF EXISTS `audit_log`;
    CREATE TABLE `audit_log` (`id` int NOT NULL, `customer_id` int NOT NULL, `what` text, PRIMARY KEY (`id`), CONSTRAINT `who` FOREIGN KEY (`customer_id`) REFERENCES `customers` (`id`));
    LOCK TABLES `audit_log` WRITE;
    /*!40000 ALTER TABLE `audit_log` DISABLE KEYS */;
    INSERT INTO `audit_log` VALUES (1,1,'it\\'s in'),(2,2,'out');
    /*!40000 ALTER TABLE `audit_log` ENABLE KEYS */;
    UNLOCK TABLES;
    CREATE TABLE `customers` (`id` int NOT NULL, PRIMARY KEY (`id`));
    INSERT INTO `customers` VALUES (1),(2),(4);

    """

  expect slim(dump, "audit_log empty\n", "--dialect mysql {each(modes)}")
    == CommandResult { stdout: without(dump, ["INTO `audit_log`"]).replace("(2),", "") }
}

test "the keys of an emptied table's partitions need no links either" with scenarios {
  schema = """
    {customer}CREATE TABLE log (who int) PARTITION BY HASH (who);
    CREATE TABLE may PARTITION OF log DEFAULT;
    ALTER TABLE may ADD FOREIGN KEY (who) REFERENCES customers (id);

    """

  expect slim("{schema}INSERT INTO log VALUES (2);\n", "log empty", each(modes))
    == CommandResult { stdout: schema }
}

test "a key that may be on a table with rows isn't excused" with scenarios {
  (links, table, rest) = each(
    ("shop.log empty", "log", "CREATE TABLE shop.log (who int);"),
    ("may empty", "log", "CREATE TABLE may PARTITION OF log DEFAULT;"),
    ("log empty", "may", "CREATE TABLE log (who int); CREATE TABLE may () INHERITS (log);"),
  )

  dump = "{customer}{rest}ALTER TABLE {table} ADD FOREIGN KEY (who) REFERENCES customers (id);"
  expect slim(dump, links) == CommandResult {
    exit_code: 1,
    stdout: dump,
    stderr: named("{table}.who refers to customers (id)"),
  }
}

test "links from an emptied table may stay, and its lines may be repeated" with scenarios {
  links = """
    Audit_Log empty
    audit_log.customer_id -> customers.id
    public."web sessions" empty
    audit_log empty

    """

  dump = """
    SET client_encoding = 'UTF8';
    INSERT INTO public.audit_log VALUES (1, 1, 'in');
    INSERT INTO public.audit_log VALUES (2, 2, 'out');
    INSERT INTO public.customers (id, name) VALUES (1, 'Ann');
    INSERT INTO public.customers (id, name) VALUES (2, 'Bo');
    INSERT INTO public."web sessions" VALUES ('abc', now());
    SELECT pg_catalog.setval('public.audit_log_id_seq', 2, true);

    """

  expect slim(dump, links, each(modes))
    == CommandResult { stdout: without(dump, ["INTO public.audit_log", "'Bo'", "web sessions"]) }
}

test "a link from an emptied table asks nothing of its rows or its columns" with scenarios {
  link = each("log.previous -> log.id", "log.who -> customers.id optional")
  schema = "CREATE TABLE log (id int, previous int, who int NOT NULL);\n"
  row = "INSERT INTO log VALUES (1, 2, 1);\n"
  expect slim(schema + row + customer + row, "{link}\nlog empty", each(modes))
    == CommandResult { stdout: schema + customer }
}

test "the table that such a link ends at is still a described one" with scenarios {
  links = "log empty\nlog.who -> users.name\nusers.name nocase"
  expect slim("{customer}INSERT INTO log VALUES ('a');\n", links, each(modes)) == CommandResult {
    exit_code: 1,
    stdout: customer,
    stderr: "slim-dump: not in the dump: users (if empty, pass --allow-missing)\n",
  }
}

const log_circle = "log empty\nlog.who -> customers.id\ncustomers.last_entry -> log.id"
const log_row = "INSERT INTO log (id, who) VALUES (7, 1);\n"
const circled_rows = "INSERT INTO customers (id, last_entry) VALUES (1, 7), (4, NULL);\n"

test "required links make no circle through an emptied table" with scenarios {
  stdout = circled_rows.replace("(1, 7), ", "")
  expect slim(log_row + circled_rows, log_circle, each(modes)) == CommandResult { stdout }

  orders = "CREATE TABLE orders (who int NOT NULL REFERENCES customers (id));\n"
  expect slim(orders + circled_rows + log_row, log_circle, "--as-dumped")
    == CommandResult { stdout: orders + stdout, stderr: "orders.who -> customers.id\n" }
}

test "in a stream, an emptied table comes before those that refer to it" with scenarios {
  outcome = slim(circled_rows + log_row, log_circle)
  expect outcome.exit_code == 1
  expect outcome.stderr.contains("line 2: rows of log follow rows of customers")
}
