// A dump may create several tables of one name, and fill just one of them.
import server/scenarios { CommandResult }
import ./running { modes, named, slim }

const order_link = "orders.customer_id -> customers.id\n"

fn unknown_order(line: Int) -> CommandResult {
  CommandResult {
    exit_code: 1,
    stderr: "slim-dump: line {line}: the order of the columns of orders isn't known, so list them "
      + "in the links file\n",
  }
}

test "a second table of the same name doesn't give the order of the first's columns"
    with scenarios {
  second = each(
    "SET search_path = staging, pg_catalog;\nCREATE TABLE orders (customer_id integer, id integer);",
    "\nCREATE TABLE IF NOT EXISTS orders (customer_id integer, id integer);",
  )

  dump = """
    SET search_path = shop, pg_catalog;
    CREATE TABLE customers (id integer PRIMARY KEY, tags text[] DEFAULT ARRAY['a']);
    CREATE TABLE orders (id integer, customer_id integer REFERENCES customers(id));
    {second}
    SET search_path = shop, pg_catalog;
    INSERT INTO customers VALUES (1, ARRAY['[x]']);
    INSERT INTO customers VALUES (2, NULL);
    INSERT INTO orders VALUES (1, 2);
    INSERT INTO orders VALUES (2, 1);

    """

  mode = each(modes)
  expect slim(dump, order_link, mode) == unknown_order(9)
  expect slim(dump, "{order_link}orders (id, customer_id)\n", mode) == CommandResult {
    stdout: dump
      .replace("INSERT INTO customers VALUES (2, NULL);\n", "")
      .replace("INSERT INTO orders VALUES (1, 2);\n", ""),
  }
}

// `order` is what a CREATE TABLE says of the columns, which is "?" if the step leaves them unknown.
table Step | order: Str | statement: Str {
  create   | "id first" | "CREATE TABLE orders (id int, customer_id int)"
  recased  | "id first" | "CREATE TABLE IF NOT EXISTS orders (`ID` bigint, Customer_Id int, KEY (id))"
  swapped  | "id last"  | "CREATE TABLE orders (customer_id int, id int)"
  wider    | "3 wide"   | "CREATE TABLE IF NOT EXISTS orders (id int, customer_id int, note text)"
  like     | "?"        | "CREATE TABLE IF NOT EXISTS orders (LIKE drafts)"
  alter    | "?"        | "ALTER TABLE orders MODIFY customer_id int FIRST"
  drop     | ""         | "DROP TABLE IF EXISTS orders"
  move     | ""         | "USE archive; USE shop"
}

// With items in the links, --as-dumped reads the orders ahead of the rest too.
const item_links = "{order_link}items.order_id -> orders.id\n"

const items = "INSERT INTO items (order_id) VALUES (1), (2);\n"

test "the dump gives the order of the columns just if all that it has said agrees" with scenarios {
  steps = [each(Step.create, Step.swapped), each(Step.all), each(Step.all)]
  statements = steps.map(step => "{step.statement};\n")
  dump = "INSERT INTO customers (id) VALUES (1);\n{statements.join("")}"
    + "INSERT INTO orders VALUES (1, 2), (2, 1);\n{items}"

  if_id_first = dump.replace("(1, 2), ", "").replace("(1), (2)", "(2)")
  if_id_last = dump.replace(", (2, 1)", "").replace("(1), (2)", "(2)")
  options = "--dialect mysql {each(modes)}"
  if steps.all(step => step.order == "" or step.order == steps[0].order) {
    stdout = if steps[0] == :create { if_id_first } else { if_id_last }
    expect slim(dump, item_links, options) == CommandResult { stdout }
  } else {
    expect slim(dump, item_links, options) == unknown_order(5)
    expect slim(dump, "{item_links}orders (id, customer_id)", options)
      == CommandResult { stdout: if_id_first }
  }
}

test "a CREATE TABLE among a table's rows counts from there on" with scenarios {
  dump = """
    INSERT INTO customers (id) VALUES (1);
    CREATE TABLE orders (id int, customer_id int);
    INSERT INTO orders VALUES (2, 1), (3, 2);
    CREATE TABLE IF NOT EXISTS orders (customer_id int, id int);
    {each("", "CREATE TABLE IF NOT EXISTS orders (id int, customer_id int);")}
    INSERT INTO orders (id, customer_id) VALUES (1, 1);
    {items}
    """

  mode = each(modes)
  expect slim(dump, item_links, mode) == CommandResult { stdout: dump.replace(", (3, 2)", "") }
  expect slim(dump.replace("(id, customer_id)", ""), item_links, mode) == unknown_order(6)
}

// Each makes the table that's filled and an empty one, whose keys go at FILLED and EMPTY.
const twins: [Str] = [
  "CREATE TABLE orders (c int FILLED); CREATE TABLE /*!32312 IF NOT EXISTS*/ orders (c int EMPTY);",
  "CREATE TABLE orders (c int FILLED); CREATE TABLE IF NOT EXISTS orders (c int EMPTY);",
  "CREATE TABLE orders (c int EMPTY); DROP TABLE orders; CREATE TABLE orders (c int FILLED);",
  "USE a; CREATE TABLE orders (c int EMPTY); USE b; CREATE TABLE IF NOT EXISTS orders (c int FILLED);",
  "USE a; CREATE TABLE orders (c int FILLED); USE b; CREATE TABLE orders (c int EMPTY); USE a;",
  "USE a; CREATE TABLE orders (c int); USE b; CREATE TABLE orders (c int); "
    + "ALTER TABLE orders MODIFY c int EMPTY; USE a; ALTER TABLE orders MODIFY c int FILLED;",
]

test "a key gets a link from the dump just if it's declared on the table that's filled"
    with scenarios {
  key = "REFERENCES customers (id)"
  (on_filled, on_empty) = each((key, ""), (key, key), ("", key))
  schema = each(twins).replace("FILLED", on_filled).replace("EMPTY", on_empty)
  dump = "{schema}\nINSERT INTO customers (id) VALUES (1);\nINSERT INTO orders VALUES (1), (2);\n"
  expect slim(dump, "", "--as-dumped --dialect mysql")
    == if on_filled == key {
      CommandResult {
        stdout: dump.replace("(2)", "(NULL)"),
        stderr: "orders.c -> customers.id optional\n",
      }
    } else {
      CommandResult {
        exit_code: 1,
        stdout: dump,
        stderr: named("orders.c refers to customers (id)"),
      }
    }
}

test "a key on an empty table in another database is named, and drops nothing" with scenarios {
  dump = """
    USE archive;
    CREATE TABLE orders (id int, customer_id int REFERENCES customers (id));
    USE shop;
    CREATE TABLE customers (id int PRIMARY KEY);
    CREATE TABLE orders (id int, customer_id int);
    INSERT INTO customers VALUES (1),(2);
    INSERT INTO orders VALUES (10,1),(11,2);

    """

  expect slim(dump, "", "--as-dumped --dialect mysql") == CommandResult {
    exit_code: 1,
    stdout: dump.replace(",(2)", ""),
    stderr: named("orders.customer_id refers to customers (id)"),
  }
}
