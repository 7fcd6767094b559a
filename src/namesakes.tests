// A dump may create several tables of one name, and fill just one of them.
import server/scenarios { CommandResult }
import ./running { modes, slim }

const order_link = "orders.customer_id -> customers.id\n"

fn unknown_order(line: Int) -> CommandResult {
  CommandResult {
    exit_code: 1,
    stderr: "slim-dump: line {line}: the order of the columns of orders isn't known, so list them "
      + "in the links file\n",
  }
}

test "a second table of the same name doesn't give the order of the first's columns"
    with scenarios {
  second = each(
    "SET search_path = staging, pg_catalog;\nCREATE TABLE orders (customer_id integer, id integer);",
    "\nCREATE TABLE IF NOT EXISTS orders (customer_id integer, id integer);",
  )

  dump = """
    SET search_path = shop, pg_catalog;
    CREATE TABLE customers (id integer PRIMARY KEY, tags text[] DEFAULT ARRAY['a']);
    CREATE TABLE orders (id integer, customer_id integer REFERENCES customers(id));
    {second}
    SET search_path = shop, pg_catalog;
    INSERT INTO customers VALUES (1, ARRAY['[x]']);
    INSERT INTO customers VALUES (2, NULL);
    INSERT INTO orders VALUES (1, 2);
    INSERT INTO orders VALUES (2, 1);

    """

  mode = each(modes)
  expect slim(mode, order_link, dump) == unknown_order(9)
  expect slim(mode, "{order_link}orders (id, customer_id)\n", dump) == CommandResult {
    stdout: dump
      .replace("INSERT INTO customers VALUES (2, NULL);\n", "")
      .replace("INSERT INTO orders VALUES (1, 2);\n", ""),
  }
}
