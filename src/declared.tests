// The foreign keys that a dump declares are checked against the links. These tests run the real
// main. Of the keys 1 to 4, 1 and 4 are in the sample.
import sql
import server/scenarios { CommandResult }
import ./running { failure, named, slim_stdin }

data Case {
  links: Text,
  dump: Text,
  dialect: sql.Dialect = :postgres,
  start: Text = "customers.id",
  dropped: List<Text> = [],  // What slimming takes out of the dump.
}

// Expects the whole slimmed dump, and an error for each of the keys, or else exit code 0.
fn Case.expect_unlinked(self, keys: [Text]) {
  var stdout = copy @dump
  for text in @dropped { stdout = stdout.replace(text, "") }
  stderr = keys.map(key => named(key)).join("")
  expect slim_stdin(@dump, @links, @dialect, @start)
    == CommandResult { exit_code: min(keys.size, 1), stdout, stderr }
}

const order_link = "orders.customer_id -> customers.id\n"

fn with_reviews(links: Str) -> Case {
  Case {
    links,
    dump: """
      CREATE TABLE customers(id integer primary key);
      INSERT INTO customers VALUES(1);
      INSERT INTO customers VALUES(2);
      CREATE TABLE orders(id integer primary key, customer_id int not null references customers);
      INSERT INTO orders VALUES(10,1);
      INSERT INTO orders VALUES(11,2);
      CREATE TABLE reviews(id integer primary key, customer_id int references customers(id));
      INSERT INTO reviews VALUES(20,2);

      """,
    dialect: :sqlite,
    dropped: ["INSERT INTO customers VALUES(2);\n", "INSERT INTO orders VALUES(11,2);\n"],
  }
}

test "a foreign key that has no link is named, after the whole dump" with scenarios {
  with_reviews(order_link).expect_unlinked(["reviews.customer_id refers to customers (id)"])
}

test "an unchecked key needs no link, and a link from its column still applies" with scenarios {
  lines = "reviews.customer_id unchecked\norders.customer_id unchecked\n"
  with_reviews(each(lines + order_link, order_link + lines)).expect_unlinked([])
}

test "every key is named, even after the rows or with a link to another column" with scenarios {
  case = Case {
    links: order_link,
    dump: """
      CREATE TABLE public.customers (id integer, number integer);
      CREATE TABLE public.orders (id integer, customer_id integer);
      CREATE TABLE public.payments (id integer, order_id integer);
      INSERT INTO public.customers VALUES (1, 2);
      INSERT INTO public.customers VALUES (2, 1);
      INSERT INTO public.orders VALUES (10, 1);
      INSERT INTO public.orders VALUES (11, 2);
      INSERT INTO public.payments VALUES (30, 11);
      ALTER TABLE ONLY public.payments
          ADD CONSTRAINT payments_fkey FOREIGN KEY (order_id) REFERENCES public.orders(id);
      ALTER TABLE ONLY public.orders
          ADD CONSTRAINT orders_fkey FOREIGN KEY (customer_id) REFERENCES public.customers(number);

      """,
    dropped: [
      "INSERT INTO public.customers VALUES (2, 1);\n",
      "INSERT INTO public.orders VALUES (11, 2);\n",
    ],
  }

  case.expect_unlinked([
    "public.payments.order_id refers to public.orders (id)",
    "public.orders.customer_id refers to public.customers (number)",
  ])
}

test "a key to a table that loses nothing needs no link" with scenarios {
  case = Case {
    links: "{order_link}orders.product_id -> products.id\n",
    dump: """
      CREATE TABLE `customers` (`id` int);
      INSERT INTO `customers` VALUES (1);
      INSERT INTO `customers` VALUES (2);
      CREATE TABLE `products` (`id` int);
      INSERT INTO `products` VALUES (7);
      CREATE TABLE `orders` (`id` int, `customer_id` int, `product_id` int,
        CONSTRAINT `a` FOREIGN KEY (`customer_id`) REFERENCES `customers` (`id`) ON DELETE CASCADE);
      INSERT INTO `orders` VALUES (10,1,7),(11,2,7);
      CREATE TABLE `stock` (`product_id` int, `note` text COMMENT 'references customers (id)',
        CONSTRAINT `b` FOREIGN KEY (`product_id`) REFERENCES `products` (`id`));
      INSERT INTO `stock` VALUES (7,'shelf');

      """,
    dialect: :mysql,
    dropped: ["INSERT INTO `customers` VALUES (2);\n", ",(11,2,7)"],
  }

  case.expect_unlinked([])
}

// Each declares one foreign key, from reviews.author to THAT. Those with no dialect suit all three.
const declarations: [(sql.Dialect?, Str)] = [
  (none, "CREATE TABLE reviews (id int, author numeric(9, 0) NOT NULL REFERENCES THAT, a int)"),
  (none, "create temporary table if not exists reviews (author int constraint c references THAT)"),
  (none, "CREATE TABLE reviews (author int CHECK (author IN (1, 2)) REFERENCES /* a */ THAT)"),
  (none, "CREATE TABLE reviews (a int, FOREIGN KEY (author) REFERENCES THAT ON DELETE SET NULL)"),
  (none, "CREATE TABLE reviews (a int, CONSTRAINT \"b\" FOREIGN KEY(author)\nREFERENCES THAT)"),
  (none, "ALTER TABLE reviews ADD author int REFERENCES THAT"),
  (none, "ALTER TABLE reviews ADD COLUMN author int DEFAULT NULL REFERENCES THAT"),
  (:postgres, "CREATE GLOBAL TEMP TABLE reviews (\"author\" int[] REFERENCES THAT MATCH FULL)"),
  (:postgres, "CREATE TABLE reviews (LIKE drafts, FOREIGN KEY (author) REFERENCES THAT)"),
  (:postgres, "CREATE TABLE reviews OF review (author WITH OPTIONS REFERENCES THAT)"),
  (:postgres, "CREATE TABLE reviews PARTITION OF texts (author REFERENCES THAT) FOR VALUES IN (1)"),
  (
    :postgres,
    "CREATE SCHEMA s CREATE TABLE a () CREATE TABLE reviews (author int REFERENCES THAT)",
  ),
  (:postgres, "ALTER TABLE IF EXISTS ONLY reviews ADD FOREIGN KEY (author) REFERENCES THAT"),
  (:postgres, "ALTER TABLE ONLY (reviews) ADD FOREIGN KEY (author) REFERENCES THAT NOT VALID"),
  (:postgres, "ALTER TABLE reviews * ADD IF NOT EXISTS author int REFERENCES THAT, ADD a int"),
  (
    :postgres,
    "ALTER TABLE reviews OWNER TO a, ADD CONSTRAINT b FOREIGN KEY (author) REFERENCES THAT",
  ),
  (:mysql, "CREATE TABLE `reviews` (KEY `a` (`b`), FOREIGN KEY `c` (`author`) REFERENCES THAT)"),
  (:mysql, "CREATE OR REPLACE TABLE reviews (CONSTRAINT FOREIGN KEY (author) REFERENCES THAT)"),
  (:mysql, "CREATE TABLE reviews (author int /*!90000 REFERENCES THAT */) ENGINE=InnoDB"),
  (:mysql, "/*!40000 ALTER TABLE reviews ADD FOREIGN KEY (author) REFERENCES THAT */"),
  (
    :mysql,
    "ALTER IGNORE TABLE reviews NOWAIT ADD FOREIGN KEY IF NOT EXISTS (author) REFERENCES THAT",
  ),
  (:mysql, "ALTER TABLE reviews ADD COLUMN (a int, author int REFERENCES THAT), ADD KEY (a)"),
  (:mysql, "ALTER TABLE reviews MODIFY COLUMN author int REFERENCES THAT"),
  (:mysql, "ALTER TABLE reviews CHANGE author author int REFERENCES THAT"),
  (:sqlite, "CREATE TABLE 'reviews' ([author] REFERENCES THAT DEFERRABLE) WITHOUT ROWID"),
  (:sqlite, "CREATE TABLE reviews (a, author, UNIQUE (a) FOREIGN KEY (author) REFERENCES THAT)"),
  (:sqlite, "CREATE TABLE reviews (a, author REFERENCES countries REFERENCES THAT)"),
]

const shop_links = "{order_link}orders.coupon -> coupons.id optional\n"

const shop_rows = """
  INSERT INTO coupons (id) VALUES (1);
  INSERT INTO customers (id, code) VALUES (1, 1), (2, 2);
  INSERT INTO orders (id, customer_id, coupon) VALUES (1, 1, 1), (2, 2, 1);

  """

fn shop(links: Str, dump: Str, dialect: sql.Dialect = :postgres) -> Case {
  Case { links: shop_links + links, dump, dialect, dropped: [", (2, 2)", ", (2, 2, 1)"] }
}

test "a foreign key is found however and wherever it's declared" with scenarios {
  (only, declaration) = each(declarations)
  dialect = only else each(sql.Dialect.all)
  statement = "{declaration.replace("THAT", "customers (id)")};\n"
  dump = each(statement + shop_rows, shop_rows + statement)
  shop("", dump, dialect).expect_unlinked(["reviews.author refers to customers (id)"])
  shop("reviews.author -> customers.id", "{dump}CREATE TABLE reviews (author int);", dialect)
    .expect_unlinked([])
}

test "a key needs a link just if its table is sampled or has links of its own" with scenarios {
  target = each("customers", "orders", "coupons", "countries", "reviews", "customers.notes")
  dump = "CREATE TABLE reviews (author int REFERENCES {target});\n{shop_rows}"
  keys: List<Text> = if target is "customers" | "orders" {
    ["reviews.author refers to {target}"]
  } else {
    []
  }

  shop("", dump).expect_unlinked(keys)
}

test "a link covers a key just if it has the key's column and its target" with scenarios {
  from = each("reviews.author", "reviews.editor", "drafts.author")
  to = each("customers.id", "customers.code", "orders.id")
  target = each("customers", "customers (id)")
  dump = """
    CREATE TABLE {from.cut('.').0} (author int, editor int);
    ALTER TABLE reviews ADD FOREIGN KEY (author) REFERENCES {target};
    {shop_rows}
    """

  is_covered = from == "reviews.author"
    and (to == "customers.id" or (to == "customers.code" and target == "customers"))

  keys: List<Text> = if is_covered { [] } else { ["reviews.author refers to {target}"] }
  shop("{from} -> {to} {each("", "optional")}", dump).expect_unlinked(keys)
}

test "names match in any case, and a link with a schema covers only that schema" with scenarios {
  in_links = each("reviews", "shop.reviews")
  in_dump = each("Reviews", "Shop.Reviews", "archive.reviews")
  dump = """
    CREATE TABLE shop.reviews (author int);
    ALTER TABLE {in_dump} ADD FOREIGN KEY (`Author`) REFERENCES shop.`CUSTOMERS` (`ID`);
    {shop_rows}
    """

  is_covered = in_links == "reviews" or in_dump == "Shop.Reviews"
  keys: List<Text> = if is_covered {
    []
  } else {
    ["{in_dump}.Author refers to shop.CUSTOMERS (ID)"]
  }

  shop("{in_links}.author -> customers.id", dump, :mysql).expect_unlinked(keys)
}

test "a key that leaves out its target's schema needs a link to each it may mean" with scenarios {
  dump = """
    CREATE TABLE a.notes (id int, owner int);
    CREATE TABLE b.notes (id int, owner int);
    CREATE TABLE reviews (note int REFERENCES notes);
    {shop_rows}
    """

  link = "reviews.note -> a.notes.id\n"
  (in_a, in_b) = ("a.notes.owner -> customers.id\n", "b.notes.owner -> customers.id\n")
  shop(link + in_a, dump).expect_unlinked([])
  shop(link + in_a + in_b, dump).expect_unlinked(["reviews.note refers to notes"])
}

test "unchecked excuses each key that has its column, and does nothing else" with scenarios {
  dump = """
    CREATE TABLE shop.reviews (author int REFERENCES customers (id) REFERENCES orders (id));
    INSERT INTO shop.reviews SELECT 2;
    {shop_rows}
    """

  shop("{each("reviews.author", "Shop.\"Reviews\".AUTHOR")} unchecked", dump).expect_unlinked([])
  other =
    each("reviews.id", "drafts.author", "a.reviews.author", "a.shop.reviews.author", "orders.id")
  shop("{other} unchecked", dump).expect_unlinked([
    "shop.reviews.author refers to customers (id)",
    "shop.reviews.author refers to orders (id)",
  ])
}

test "what only looks like a foreign key needs no link" with scenarios {
  statement = each(
    "CREATE TABLE a (\"references\" customers, b text DEFAULT 'REFERENCES customers')",
    "CREATE TABLE a (b int -- REFERENCES customers\n, c int /* REFERENCES customers */)",
    "CREATE TABLE a (b types.references CHECK (a.references > 0))",
    "CREATE TABLE a (LIKE customers INCLUDING ALL)",
    "GRANT REFERENCES (id), REFERENCES ON customers TO a",
    "ALTER DEFAULT PRIVILEGES GRANT REFERENCES ON TABLES TO customers",
    "CREATE SCHEMA s CREATE TABLE a (b int) GRANT SELECT, REFERENCES (id) ON customers TO c",
    "COMMENT ON TABLE a IS 'CREATE TABLE a (b int REFERENCES customers)'",
    "INSERT INTO a VALUES ('CREATE TABLE a (b int REFERENCES customers)')",
  )

  shop("", "{shop_rows}{statement};").expect_unlinked([])
}

test "a foreign key that can't be read is refused" with scenarios {
  key = each("a int REFERENCES :target", "FOREIGN KEY (:column) REFERENCES customers")
  expect slim_stdin("CREATE TABLE reviews ({key});", "")
    == failure(1, "line 1: a foreign key can't be read, so the links can't be checked against it")
}

test "a statement's wrong name is reported before its key that can't be read" with scenarios {
  expect slim_stdin(
    "CREATE TABLE orders (a int REFERENCES :target);",
    "shop.orders.a -> customers.id",
  )
    == failure(
      1,
      "line 1: orders may or may not be shop.orders, since the dump leaves out its schema",
    )
}

test "a missing table doesn't hide a key that has no link" with scenarios {
  dump = "CREATE TABLE reviews (author int REFERENCES customers);"
  expect slim_stdin(dump, "").stderr == """
    slim-dump: reviews.author refers to customers, but no link covers that foreign key
    slim-dump: not in the dump: customers (if empty, pass --allow-missing)

    """
}

test "a key of several columns is named, even if each column has a link" with scenarios {
  case = Case {
    links: "returns.order_id -> lines.order_id\nreturns.n -> lines.n\n",
    dump: """
      CREATE TABLE lines (id int, order_id int, n int, UNIQUE (order_id, n));
      CREATE TABLE returns (order_id int, n int, FOREIGN KEY (order_id, n) REFERENCES lines (order_id, n));
      INSERT INTO lines VALUES (1, 10, 1);
      INSERT INTO lines VALUES (2, 10, 2);
      INSERT INTO lines VALUES (4, 11, 2);
      INSERT INTO returns VALUES (10, 2);

      """,
    start: "lines.id",
    dropped: ["INSERT INTO lines VALUES (2, 10, 2);\n"],
  }

  case.expect_unlinked(["returns.order_id, returns.n refers to lines (order_id, n)"])
}

test "no links cover a key of several columns, and one unchecked column excuses it" with scenarios {
  target = each("customers (id, code)", "customers", "coupons (id, code)")
  key = "FOREIGN KEY (a, b) REFERENCES {target}"
  added = "CREATE TABLE reviews (a int, b int); ALTER TABLE reviews ADD {key};"
  dump = each("CREATE TABLE reviews (a int, b int, {key});{shop_rows}", shop_rows + added)
  links = each("", "reviews.a -> customers.id\n") + each("", "reviews.b -> customers.code\n")
  unchecked = each("a", "b", "c")
  is_named = target.starts_with("customers") and unchecked == "c"
  keys: List<Text> = if is_named { ["reviews.a, reviews.b refers to {target}"] } else { [] }
  shop("{links}reviews.{unchecked} unchecked", dump).expect_unlinked(keys)
}

test "a key that also has a period or a dialect's extras is named by its columns" with scenarios {
  (dialect, key) = each(
    (sql.Dialect.postgres, "(a, PERIOD b) REFERENCES customers (id, PERIOD code)"),
    (sql.Dialect.postgres, "(a, b) REFERENCES customers (id, code) ON DELETE SET NULL (b)"),
    (sql.Dialect.mysql, "pair (a, b) REFERENCES customers (id, code(9))"),
  )

  shop("", "{shop_rows}ALTER TABLE reviews ADD FOREIGN KEY {key};", dialect)
    .expect_unlinked(["reviews.a, reviews.b refers to customers (id, code)"])
}

test "a key to a primary key isn't covered by a link to another column" with scenarios {
  dump = """
    CREATE TABLE customers (id int PRIMARY KEY, code int UNIQUE);
    CREATE TABLE reviews (author int REFERENCES customers);
    {shop_rows}
    """

  shop("reviews.author -> customers.code", dump)
    .expect_unlinked(["reviews.author refers to customers (id)"])
}

// Each makes id the primary key of customers.
const primary_keys: [(sql.Dialect?, Str)] = [
  (none, "CREATE TABLE customers (code int UNIQUE, id int NOT NULL CONSTRAINT a PRIMARY KEY)"),
  (none, "CREATE TABLE customers (code int, id int, PRIMARY KEY (\"id\"), UNIQUE (code))"),
  (none, "CREATE TABLE customers (code int, id int, CONSTRAINT a PRIMARY KEY (id))"),
  (:postgres, "CREATE TABLE customers (id int PRIMARY KEY WITH (fillfactor = 70), code int)"),
  (:postgres, "ALTER TABLE ONLY public.customers ADD CONSTRAINT a PRIMARY KEY (id) INCLUDE (code)"),
  (:mysql, "ALTER TABLE customers DROP PRIMARY KEY, ADD PRIMARY KEY USING BTREE (`id`(9) DESC)"),
  (:mysql, "ALTER TABLE customers MODIFY id int PRIMARY KEY"),
  (:sqlite, "CREATE TABLE Customers (code, id, UNIQUE (code) PRIMARY KEY (id AUTOINCREMENT))"),
]

test "a key that lists no column refers to the primary key, wherever that is" with scenarios {
  (only, primary_key) = each(primary_keys)
  dialect = only else each(sql.Dialect.all)
  reviews = """
    CREATE TABLE reviews (
      code int PRIMARY KEY, author int REFERENCES customers, editor int REFERENCES customers (code)
    );
    """

  dump = each("{primary_key};{reviews}{shop_rows}", "{reviews}{shop_rows}{primary_key};")
  editor = "reviews.editor -> customers.code\n"
  shop("{editor}reviews.author -> customers.id", dump, dialect).expect_unlinked([])
  shop("{editor}reviews.author -> customers.code", dump, dialect)
    .expect_unlinked(["reviews.author refers to customers (id)"])
}

test "a primary key can be called period" with scenarios {
  dump = """
    CREATE TABLE rates (period int, owner int, PRIMARY KEY (period DESC));
    CREATE TABLE reviews (rate int REFERENCES rates);
    {shop_rows}
    """

  links = "rates.owner -> customers.id\nreviews.rate -> rates.period"
  shop(links, dump, each(sql.Dialect.mysql, sql.Dialect.sqlite)).expect_unlinked([])
}

test "a key to a partitioned table is named if a partition is slimmed" with scenarios {
  dump = """
    CREATE TABLE orders PARTITION OF sales DEFAULT;
    CREATE TABLE payments (sale int REFERENCES sales (id));
    {shop_rows}
    INSERT INTO payments VALUES (2);
    """

  shop("", dump).expect_unlinked(["payments.sale refers to sales (id)"])
}

// Unlike a partition's, an heir's rows aren't among those that a key to its parent refers to.
test "a key is named just if its table shares rows with one that's slimmed" with scenarios {
  is_partition = each(true, false)
  joins = [("ledger", "sales"), ("sales", "orders"), ("sales", "refunds"), ("orders", "orders_1")]
    .map(((parent, child)) => {
      if not is_partition { return "ALTER TABLE {child} INHERIT {parent};" }
      "ALTER TABLE {parent} ATTACH PARTITION {child} DEFAULT;"
    })
    .join("")

  target = each("ledger", "sales", "refunds", "orders_1")
  payments = "CREATE TABLE payments (sale int REFERENCES {target} (id));"
  dump = each(joins + payments + shop_rows, payments + shop_rows + joins)
  is_named = is_partition and target != "refunds"
  keys: List<Text> = if is_named { ["payments.sale refers to {target} (id)"] } else { [] }
  shop(each("", "payments.sale -> orders.id"), dump).expect_unlinked(keys)
  shop("payments.sale unchecked", dump).expect_unlinked([])
}

test "a MATCH FULL key is named if a link could blank half of it" with scenarios {
  dump = """
    CREATE TABLE reviews (a int, b int, FOREIGN KEY (a, b) REFERENCES prices (c, d) MATCH FULL);
    {shop_rows}
    """

  shop("reviews.a -> customers.id optional", dump)
    .expect_unlinked(["reviews.a, reviews.b refers to prices (c, d) MATCH FULL"])
}

test "blanking only breaks a key of several columns under Postgres's MATCH FULL" with scenarios {
  (columns, rule) = (each("a", "a, b", "b, a", "b, c"), each("", "MATCH SIMPLE", "MATCH FULL"))
  (dialect, kind) = (each(sql.Dialect.all), each("required", "optional"))
  dump = """
    CREATE TABLE reviews (a int, FOREIGN KEY ({columns}) REFERENCES prices {rule} ON DELETE CASCADE);
    {shop_rows}
    """

  is_named = columns is "a, b" | "b, a"
    and rule == "MATCH FULL"
    and dialect == :postgres
    and kind == "optional"

  key = "reviews.{columns.replace(", ", ", reviews.")} refers to prices MATCH FULL"
  keys: List<Text> = if is_named { [key] } else { [] }
  link = "reviews.a -> customers.id {kind}\n"
  shop(link, dump, dialect).expect_unlinked(keys)
  if is_named { shop("{link}reviews.b unchecked", dump).expect_unlinked([]) }
}

test "a key that's declared twice is named once, whatever it does on a delete" with scenarios {
  key = "ALTER TABLE reviews ADD FOREIGN KEY (author) REFERENCES customers"
  shop("", "{shop_rows}{key};{key} {each("", "ON DELETE CASCADE")};")
    .expect_unlinked(["reviews.author refers to customers"])
}
