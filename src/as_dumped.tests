// These tests run the real main with --as-dumped. Of the keys 1 to 4, 1 and 4 are in the sample.
import server/scenarios { CommandResult }
import ./running { failure, modes, run, slim, slim_as_dumped, without }

const order_link = "orders.customer_id -> customers.id\n"

test "tables come in any order, even among each other, and can refer to each other" with scenarios {
  links = """
    {order_link}items.order_id -> orders.id
    customers.last_order -> orders.id optional
    """

  var left: List<(Str, Str)> = [
    (
      "customers (id, last_order) VALUES (1, 11), (2, 11)",
      "customers (id, last_order) VALUES (1, NULL)",
    ),
    ("customers (last_order, id) VALUES (10, 4)", "customers (last_order, id) VALUES (10, 4)"),
    ("orders (id, customer_id) VALUES (10, 4), (11, 2)", "orders (id, customer_id) VALUES (10, 4)"),
    ("items (order_id) VALUES (11), (10)", "items (order_id) VALUES (10)"),
  ]

  var dump = "", stdout = ""
  while not left.is_empty() {
    (whole, slimmed) = left.remove(each(0..left.size))
    dump.add("INSERT INTO {whole};\n")
    stdout.add("INSERT INTO {slimmed};\n")
  }

  expect slim_as_dumped(dump, links) == CommandResult { stdout }
}

test "a parent's rows are read by the columns and the delimiter that they have" with scenarios {
  dump = """
    INSERT INTO orders (customer_id) VALUES (1), (2), (3), (4);
    CREATE TABLE customers (id int, rank int);
    DELIMITER //
    INSERT INTO customers VALUES (1, 2), (2, 1)//
    DELIMITER ;
    ALTER TABLE customers MODIFY rank int FIRST;
    INSERT INTO customers VALUES (3, 4), (4, 3);
    """

  stdout = dump.replace(", (2), (3)", "").replace(", (2, 1)", "").replace(", (4, 3)", "")
  expect slim_as_dumped(dump, "{order_link}customers (rank, id)", :mysql)
    == CommandResult { stdout }
}

test "a circle of required links is refused before any output, with its tables" with scenarios {
  links = """
    {order_link}items.order_id -> orders.id
    customers.favorite -> items.id
    notes.item -> items.id
    """

  dump = """
    INSERT INTO notes (item) VALUES (20);
    INSERT INTO customers (id, favorite) VALUES (1, 20);
    INSERT INTO orders (id, customer_id) VALUES (10, 1);
    INSERT INTO items (id, order_id) VALUES (20, 10);
    """

  expect slim_as_dumped(dump, links)
    == failure(1, "a circle of required links needs an optional one: customers, items, orders")
}

test "a circle with an empty table slims as it does without the option" with scenarios {
  links = "{order_link}customers.first_order -> orders.id"
  dump = """
    CREATE TABLE orders (id int, customer_id int);
    INSERT INTO customers (id, first_order) VALUES (1, NULL), (2, NULL), (4, 10);
    """

  expect slim(dump, links, each(modes))
    == CommandResult { stdout: dump.replace(", (2, NULL), (4, 10)", "") }
}

test "the other refusals stay, with their lines" with scenarios {
  links = "{order_link}customers.referrer -> customers.id optional\ncustomers (id, referrer)"
  row = "INSERT INTO customers VALUES (1, NULL);"
  (rest, reason) = each(
    (
      "INSERT INTO log VALUES (1);{row}",
      "customers refers to itself, so its rows have to be together",
    ),
    ("INSERT INTO a.customers VALUES (4, 1);", "customers could be customers or a.customers"),
    ("INSERT INTO customers VALUES (4);", "a row has 1 value for 2 columns"),
    ("INSERT INTO customers VALUES (4, DEFAULT);", "a key or a reference isn't a constant"),
    ("DELETE FROM orders;", "this statement may change rows of orders, and isn't an INSERT"),
    (
      "COPY log FROM stdin;\n'\n",
      "rows have to be in INSERT statements, as from pg_dump --inserts",
    ),
    ("INSERT INTO log", "the dump ends in this statement"),
    (
      "SET search_path = a;{row}",
      "customers also had rows before a change of database or schema, so it may be two tables",
    ),
  )

  outcome = slim_as_dumped("INSERT INTO orders (customer_id) VALUES (1);\n{row}\n{rest}", links)
  expect (outcome.exit_code, outcome.stderr) == (1, "slim-dump: line 3: {reason}\n")
}

test "the dump has to be a regular file" with scenarios {
  dump = "INSERT INTO customers (id) VALUES (1);"
  expect run("--as-dumped -l links -s customers.id -p 50 {each("", "-", ".")}", input: dump)
    == failure(2, "with --as-dumped, DUMP has to be a regular file")
}

test "rows that require the empty table of a circle are dropped" with scenarios {
  dump = """
    CREATE TABLE orders (id int, customer_id int);
    INSERT INTO customers (id, first_order) VALUES (1, 10);
    INSERT INTO customers (id, first_order) VALUES (2, NULL);
    INSERT INTO customers (id, first_order) VALUES (4, NULL);

    """

  expect slim_as_dumped(dump, "{order_link}customers.first_order -> orders.id\n")
    == CommandResult { stdout: without(dump, ["(1, 10)", "(2, NULL)"]) }
}

test "rows in a partition of a linked table are refused" with scenarios {
  dump = """
    CREATE TABLE public.customers (id integer NOT NULL);
    CREATE TABLE public.orders (id integer, customer_id integer) PARTITION BY RANGE (id);
    CREATE TABLE public.orders_1 (id integer, customer_id integer);
    ALTER TABLE ONLY public.orders ATTACH PARTITION public.orders_1 FOR VALUES FROM (0) TO (100);
    INSERT INTO public.customers VALUES (2);
    INSERT INTO public.orders_1 VALUES (10, 2);

    """

  expect slim_as_dumped(dump, order_link) == failure(
    1,
    "line 6: public.orders_1 shares its rows with public.orders, so the links and the INSERTs have "
      + "to name the same one (try pg_dump --load-via-partition-root)",
  )
}
