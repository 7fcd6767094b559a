// These tests run the real main on a simulated machine.
import server/scenarios { CommandResult, run_command, start_command }
import ./running { failure, slim_stdin, with_files }

const dump = """
  INSERT INTO customers (id) VALUES (1), (2), (3), (4);
  INSERT INTO orders (id, customer_id) VALUES (10, 1), (11, 2);

  """

const half = """
  INSERT INTO customers (id) VALUES (1), (4);
  INSERT INTO orders (id, customer_id) VALUES (10, 1);

  """

const shop = "--links links --start customers.id"
const order_link = "orders.customer_id -> customers.id"

test "the dump comes from a file or from standard input" with scenarios {
  with_files(dump, order_link, () => {
    expect run_command("{shop} -p 50 dump") == CommandResult { stdout: half }
    expect run_command("{shop} -p 50", input: dump) == CommandResult { stdout: half }
    expect run_command("{shop} -p 100 -", input: dump) == CommandResult { stdout: dump }
    expect run_command("{shop} -p 0 dump") == CommandResult {}
    expect run_command("{shop} -p 50 --seed 1 dump").stdout.contains("(1), (2), (3);")
  })
}

// A dump of these customers, with an order for each.
fn shop_of(ids: [Int]) -> Text {
  "INSERT INTO customers (id) VALUES {ids.map(id => "({id})").join(", ")};\n"
    + ids.map(id => "INSERT INTO orders (id, customer_id) VALUES ({100 + id}, {id});\n").join("")
}

test "a seed and a fraction of a percent choose the same rows in every run" with scenarios {
  all = shop_of(List.filled_by(12, at => at + 1))
  expect running.run("{shop} --percent 37.5 --seed 7", links: order_link, input: all)
    == CommandResult { stdout: shop_of([1, 5, 8, 11]) }
}

test "a bad dump exits with 1, and a bad option or file with 2" with scenarios {
  with_files(dump, order_link, () => {
    expect run_command("{shop} -p 50", input: "INSERT")
      == failure(1, "line 1: the dump ends in this statement")

    expect run_command("{shop} -p 50 x") == failure(2, "\"x\": no such file or folder")
    expect run_command("{shop} -p 100.1")
      == failure(2, "--percent: has to be from 0 to 100 (see --help)")

    expect run_command("-l links -s customers -p 1")
      == failure(2, "--start: has to be like customers.id (see --help)")

    expect run_command("-s customers.id -p 1 dump") == failure(2, "--links is needed (see --help)")
    scenarios.write_file("bad", "\norders")
    expect run_command("-l bad -s customers.id -p 1") == failure(
      2,
      "bad: line 2: expected `table.column -> table.column`, or `table (column, ...)`, "
        + "or a column and `unchecked` or `nocase`, or a table and `empty`",
    )
  })
}

test "a described table has to be in the dump, since its name may be misspelled" with scenarios {
  with_files(dump, order_link, () => {
    expect run_command("{shop} -p 50", input: "")
      == failure(1, "not in the dump: customers, orders (if empty, pass --allow-missing)")

    expect run_command("{shop} -p 50 --allow-missing", input: "") == CommandResult {}
    schema = "CREATE TABLE customers (id int); CREATE TABLE orders (customer_id int);"
    expect run_command("{shop} -p 50", input: schema) == CommandResult { stdout: schema }
  })
}

test "a reader that goes away ends the tool with 141" with scenarios {
  with_files(dump, order_link, () => {
    process = start_command("{shop} -p 50 dump")
    process.close_output()
    expect process.wait_for_exit(1m) == 141
  })
}

test "nocase changes neither the sample nor other columns" with scenarios {
  links = """
    orders.name -> customers.name
    orders.coupon -> coupons.code optional
    customers.name nocase
    """

  input = """
    INSERT INTO coupons (code) VALUES ('save');
    INSERT INTO customers (name) VALUES ('Cy');
    INSERT INTO customers (name) VALUES ('di');
    INSERT INTO orders (name, coupon) VALUES ('cy', 'SAVE');
    INSERT INTO orders (name, coupon) VALUES ('DI', 'save');

    """

  stdout = """
    INSERT INTO coupons (code) VALUES ('save');
    INSERT INTO customers (name) VALUES ('Cy');
    INSERT INTO orders (name, coupon) VALUES ('cy', NULL);

    """

  expect slim_stdin(input, links, start: "customers.name") == CommandResult { stdout }
}

test "a nocase column that no link ends at exits with 2" with scenarios {
  links = "orders.customer_id -> customers.id\ncustomers.email nocase\n"
  expect slim_stdin(dump, links) == failure(2, "links: line 2: no link ends at this nocase column")
}

// The rest run dumps that are laid out as pg_dump's and mysqldump's are. At 50%, customer 1 is in
// the sample, and customer 2 isn't.
const description = """
  customers.referrer -> customers.id optional
  orders.customer -> customers.id
  orders.replaces -> orders.code
  """

const postgres = """
  --
  -- PostgreSQL database dump
  --

  \\restrict abc

  SET standard_conforming_strings = on;
  CREATE FUNCTION public.touch() RETURNS trigger LANGUAGE plpgsql AS $$
  BEGIN
    UPDATE public.orders SET customer = 2; INSERT INTO public.customers VALUES (2);
  END $$;

  CREATE TABLE public.customers (
      id integer NOT NULL,
      "Name" character varying(20) DEFAULT ''::character varying,
      referrer integer,
      CONSTRAINT positive CHECK ((id > 0))
  );

  INSERT INTO public.customers OVERRIDING SYSTEM VALUE VALUES (1, 'C:\\', 2);
  INSERT INTO public.customers OVERRIDING SYSTEM VALUE VALUES (2, 'Bo', 1);

  --
  -- Data for Name: orders
  --

  INSERT INTO public.orders (code, customer, replaces) VALUES
  \t('a''1', 1, 'a''1'),
  \t('b', 2, NULL),
  \t('c', 1, 'b');

  ALTER TABLE ONLY public.orders ADD FOREIGN KEY (customer) REFERENCES public.customers(id);

  \\unrestrict abc

  """

const mysql = """
  -- MySQL dump 10.13
  /*!40101 SET NAMES utf8mb4 */;
  DROP TABLE IF EXISTS `customers`;
  CREATE TABLE `customers` (
    `id` int NOT NULL,
    `name` blob COMMENT 'it\\'s, a name',
    `referrer` int DEFAULT NULL,
    PRIMARY KEY (`id`),
    KEY `referrer` (`referrer`)
  ) ENGINE=InnoDB;
  LOCK TABLES `customers` WRITE;
  INSERT INTO `customers` VALUES (1,_binary 'a\\'),(',2),(2,0x0A,1);
  UNLOCK TABLES;
  DELIMITER ;;
  /*!50003 CREATE*/ /*!50003 TRIGGER t AFTER INSERT ON customers FOR EACH ROW BEGIN
    DELETE FROM customers; END */;;
  DELIMITER ;
  INSERT INTO `orders` (`code`, `customer`, `replaces`) VALUES ('b',2,NULL),('a\\'1',1,'a''1');
  -- Dump completed

  """

test "a dump like pg_dump's" with scenarios {
  expected = postgres
    .replace("'C:\\', 2)", "'C:\\', NULL)")
    .replace("INSERT INTO public.customers OVERRIDING SYSTEM VALUE VALUES (2, 'Bo', 1);\n", "")
    .replace(",\n\t('b', 2, NULL),\n\t('c', 1, 'b')", "")

  expect slim_stdin(postgres, description) == CommandResult { stdout: expected }
}

test "a dump like mysqldump's" with scenarios {
  expected = mysql.replace("2),(2,0x0A,1)", "NULL)").replace("('b',2,NULL),", "")
  expect slim_stdin(mysql, description, :mysql) == CommandResult { stdout: expected }
}
