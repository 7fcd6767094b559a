// Links come from the dump's foreign keys. These tests run the real main. Of the keys 1 to 6, 1, 4
// and 6 are in the sample.
import server/scenarios { CommandResult }
import ./running { named, slim_as_dumped, without }

// Gives each text one line ending, which those from `named` already have.
fn lines(texts: [Text]) -> Text { texts.map(text => "{text.trim_suffix("\n")}\n").join("") }

test "a dump like pg_dump's needs no links file, and its links can be used as one" with scenarios {
  dump = """
    CREATE TABLE public.addresses (id integer NOT NULL, customer_id integer NOT NULL);
    CREATE TABLE public.customers (id integer NOT NULL, name text, default_address_id integer);
    CREATE TABLE public.order_items (order_id integer, line integer, product_id integer NOT NULL);
    CREATE TABLE public.orders (id integer NOT NULL, customer_id integer NOT NULL, address_id integer);
    CREATE TABLE public.products (id integer NOT NULL);
    INSERT INTO public.addresses VALUES (21, 1);
    INSERT INTO public.addresses VALUES (22, 2);
    INSERT INTO public.customers VALUES (1, 'O''Hara', 21);
    INSERT INTO public.customers VALUES (2, 'Bo', 22);
    INSERT INTO public.customers VALUES (4, 'Di', 22);
    INSERT INTO public.order_items VALUES (10, 1, 7);
    INSERT INTO public.order_items VALUES (11, 1, 8);
    INSERT INTO public.order_items VALUES (12, 1, 7);
    INSERT INTO public.orders VALUES (10, 1, 21);
    INSERT INTO public.orders VALUES (11, 2, 21);
    INSERT INTO public.orders VALUES (12, 4, 22);
    INSERT INTO public.products VALUES (7);
    INSERT INTO public.products VALUES (8);
    ALTER TABLE ONLY public.addresses ADD CONSTRAINT addresses_pkey PRIMARY KEY (id);
    ALTER TABLE ONLY public.customers ADD CONSTRAINT customers_pkey PRIMARY KEY (id);
    ALTER TABLE ONLY public.order_items ADD CONSTRAINT order_items_pkey PRIMARY KEY (order_id, line);
    ALTER TABLE ONLY public.orders ADD CONSTRAINT orders_pkey PRIMARY KEY (id);
    ALTER TABLE ONLY public.products ADD CONSTRAINT products_pkey PRIMARY KEY (id);
    ALTER TABLE ONLY public.addresses ADD CONSTRAINT a FOREIGN KEY (customer_id) REFERENCES public.customers(id);
    ALTER TABLE ONLY public.customers ADD CONSTRAINT b FOREIGN KEY (default_address_id) REFERENCES public.addresses(id);
    ALTER TABLE ONLY public.order_items ADD CONSTRAINT c FOREIGN KEY (order_id) REFERENCES public.orders(id);
    ALTER TABLE ONLY public.order_items ADD CONSTRAINT d FOREIGN KEY (product_id) REFERENCES public.products(id);
    ALTER TABLE ONLY public.orders ADD CONSTRAINT e FOREIGN KEY (address_id) REFERENCES public.addresses(id);
    ALTER TABLE ONLY public.orders ADD CONSTRAINT f FOREIGN KEY (customer_id) REFERENCES public.customers(id);

    """

  stdout = without(dump, ["(22, 2)", "'Bo'", "(11, "]).replace(" 22)", " NULL)")
  stderr = lines([
    "public.addresses.customer_id -> customers.id",
    "customers.default_address_id -> public.addresses.id optional",
    "public.order_items.order_id -> public.orders.id",
    "public.orders.address_id -> public.addresses.id optional",
    "public.orders.customer_id -> customers.id",
  ])

  expect slim_as_dumped(dump) == CommandResult { stdout, stderr }
  expect slim_as_dumped(dump, stderr) == CommandResult { stdout }
}

test "a key that cascades is required, and one to a table that loses nothing has no link"
    with scenarios {
  dump = """
    CREATE TABLE `carts` (`id` int NOT NULL, `customer_id` int DEFAULT NULL,
      CONSTRAINT `a` FOREIGN KEY (`customer_id`) REFERENCES `customers` (`id`) ON DELETE CASCADE);
    INSERT INTO `carts` VALUES (30,1),(31,2),(32,NULL);
    CREATE TABLE `customers` (`id` int NOT NULL, PRIMARY KEY (`id`));
    INSERT INTO `customers` VALUES (1),(2),(4);
    CREATE TABLE `products` (`id` int NOT NULL, PRIMARY KEY (`id`));
    INSERT INTO `products` VALUES (7);
    CREATE TABLE `reviews` (`customer_id` int DEFAULT NULL COMMENT 'was NOT NULL', `product_id` int NOT NULL,
      CONSTRAINT `b` FOREIGN KEY (`customer_id`) REFERENCES `customers` (`id`) ON UPDATE CASCADE,
      CONSTRAINT `c` FOREIGN KEY (`product_id`) REFERENCES `products` (`id`));
    INSERT INTO `reviews` VALUES (2,7),(4,99);

    """

  expect slim_as_dumped(dump, dialect: :mysql) == CommandResult {
    stdout: dump.replace("(31,2),", "").replace("(2),", "").replace("(2,7)", "(NULL,7)"),
    stderr: lines([
      "carts.customer_id -> customers.id",
      "reviews.customer_id -> customers.id optional",
    ]),
  }
}

test "a column that another link ends at is required, and rows still wait" with scenarios {
  dump = """
    CREATE TABLE avatars(owner int references profiles(customer_id), url text);
    INSERT INTO avatars VALUES(1,'a.png');
    INSERT INTO avatars VALUES(2,'b.png');
    CREATE TABLE profiles(customer_id int unique references customers);
    INSERT INTO profiles VALUES(1);
    INSERT INTO profiles VALUES(2);
    CREATE TABLE customers(id integer primary key, referrer int references customers);
    INSERT INTO customers VALUES(1,4);
    INSERT INTO customers VALUES(2,NULL);
    INSERT INTO customers VALUES(4,NULL);
    INSERT INTO customers VALUES(6,2);

    """

  (first, fourth) =
    ("INSERT INTO customers VALUES(1,4);\n", "INSERT INTO customers VALUES(4,NULL);\n")
  expect slim_as_dumped(dump, dialect: :sqlite) == CommandResult {
    stdout: without(dump, ["VALUES(2)", "(2,NULL)"])
      .replace("(2,'b", "(NULL,'b")
      .replace("(6,2)", "(6,NULL)")
      .replace(first + fourth, fourth + first),
    stderr: lines([
      "avatars.owner -> profiles.customer_id optional",
      "profiles.customer_id -> customers.id",
      "customers.referrer -> customers.id optional",
    ]),
  }
}

test "the links file comes first, and its nocase serves a link from the dump" with scenarios {
  dump = """
    CREATE TABLE public.alerts (email text NOT NULL);
    CREATE TABLE public.customers (id integer PRIMARY KEY, email text UNIQUE);
    CREATE TABLE public.events (customer_id integer);
    CREATE TABLE public.reviews (customer_id integer);
    INSERT INTO public.alerts VALUES ('ANN@x.org');
    INSERT INTO public.alerts VALUES ('bo@x.org');
    INSERT INTO public.customers VALUES (1, 'ann@x.org');
    INSERT INTO public.customers VALUES (2, 'bo@x.org');
    INSERT INTO public.events VALUES (2);
    INSERT INTO public.reviews VALUES (1);
    INSERT INTO public.reviews VALUES (2);
    ALTER TABLE public.alerts ADD FOREIGN KEY (email) REFERENCES public.customers (email);
    ALTER TABLE public.events ADD FOREIGN KEY (customer_id) REFERENCES public.customers (id);
    ALTER TABLE public.reviews ADD FOREIGN KEY (customer_id) REFERENCES public.customers (id);

    """

  own = "reviews.customer_id -> customers.id\nevents.customer_id unchecked\n"
  expect slim_as_dumped(dump, "{own}{each("", "public.")}customers.email nocase") == CommandResult {
    stdout: without(dump, ["'bo@", "reviews VALUES (2)"]),
    stderr: "public.alerts.email -> customers.email\n",
  }

  expect slim_as_dumped(dump, "{own}{each("customers.name", "a.customers.email")} nocase")
    == CommandResult {
      exit_code: 2,
      stderr: "slim-dump: links: line 3: no link ends at this nocase column\n",
    }
}

test "a key of several columns gets no link, and is named after the whole dump" with scenarios {
  dump = """
    CREATE TABLE returns (order_id int NOT NULL, n int NOT NULL, FOREIGN KEY (order_id, n) REFERENCES lines (order_id, n));
    CREATE TABLE lines (order_id int, n int, PRIMARY KEY (order_id, n));
    INSERT INTO returns VALUES (11, 1);
    INSERT INTO lines VALUES (10, 1);
    INSERT INTO lines VALUES (11, 1);
    INSERT INTO orders (id, customer_id) VALUES (10, 1);
    INSERT INTO orders (id, customer_id) VALUES (11, 2);
    INSERT INTO lines VALUES (12, 1);
    INSERT INTO customers (id) VALUES (1), (2), (4);
    INSERT INTO orders (id, customer_id) VALUES (12, 4);

    """

  expect slim_as_dumped(dump, "orders.customer_id -> customers.id\nlines.order_id -> orders.id")
    == CommandResult {
      exit_code: 1,
      stdout: without(dump, ["lines VALUES (11", "(11, 2)"]).replace("(2), ", ""),
      stderr: named("returns.order_id, returns.n refers to lines (order_id, n)"),
    }
}

test "a circle of required links from the dump is refused, with or without rows" with scenarios {
  dump = """
    CREATE TABLE addresses (id int PRIMARY KEY, customer_id int NOT NULL);
    CREATE TABLE customers (id int PRIMARY KEY, address_id int);
    INSERT INTO addresses VALUES (21, 1);
    INSERT INTO customers VALUES (1, 21);
    ALTER TABLE customers ALTER COLUMN address_id SET NOT NULL;
    ALTER TABLE addresses ADD FOREIGN KEY (customer_id) REFERENCES customers;
    ALTER TABLE customers ADD FOREIGN KEY (address_id) REFERENCES addresses;

    """

  expect slim_as_dumped(each(dump, without(dump, ["INSERT"]))) == CommandResult {
    exit_code: 1,
    stderr: lines([
      "addresses.customer_id -> customers.id",
      "customers.address_id -> addresses.id",
      "slim-dump: a circle of required links needs an optional one: addresses, customers",
    ]),
  }
}

const customers = "CREATE TABLE customers (id int PRIMARY KEY, code int UNIQUE);\n"

// For a dump with no rows, which is copied whole.
fn expect_messages(schema: Str, links: Str, messages: [Text]) {
  has_errors = messages.any(message => message.starts_with("slim-dump: "))
  expect slim_as_dumped(customers + schema, links) == CommandResult {
    exit_code: if has_errors { 1 } else { 0 },
    stdout: customers + schema,
    stderr: lines(messages),
  }
}

test "a key whose target column the dump doesn't give has no link" with scenarios {
  schema = """
    CREATE TABLE orders (id int, n int, buyer int REFERENCES customers);
    CREATE TABLE items (order_id int REFERENCES orders);
    """

  link = "orders.buyer -> customers.id optional"
  expect_messages(schema, "", [link, named("items.order_id refers to orders")])
  expect_messages(schema, "items.order_id -> orders.id", [link])
  expect_messages("{schema}ALTER TABLE orders ADD PRIMARY KEY (id, n);", "", [
    link,
    named("items.order_id refers to orders (id, n)"),
  ])
}

test "two keys that need different links from one column get none, nor bring in others"
    with scenarios {
  (second, text) =
    each(("customers (code)", "customers (code)"), ("notes", "notes"), ("orders", "orders (id)"))
  schema = """
    CREATE TABLE notes (author int NOT NULL REFERENCES customers);
    CREATE TABLE orders (id int PRIMARY KEY, buyer int REFERENCES customers REFERENCES {second});
    CREATE TABLE items (order_id int REFERENCES orders);
    """

  var messages: List<Text> = [
    "notes.author -> customers.id",
    named("orders.buyer refers to customers (id)"),
  ]

  // Without a link, orders loses nothing, so a key to it needs none.
  if second != "orders" { messages.push(named("orders.buyer refers to {text}")) }
  expect_messages(schema, "", messages)
}

test "two keys from one column share a link if they agree, or if only one needs it" with scenarios {
  (second, kind) = each(
    ("Customers (ID)", " optional"),
    ("customers ON DELETE CASCADE", ""),
    ("people (id) ON DELETE CASCADE", " optional"),
  )

  schema = "CREATE TABLE orders (buyer int REFERENCES customers REFERENCES {second});"
  expect_messages(schema, "", ["orders.buyer -> customers.id{kind}"])
}

test "two keys from one column share a link if just one has the dump's schema" with scenarios {
  dump = """
    CREATE TABLE public.customers (id int PRIMARY KEY);
    CREATE TABLE orders (buyer int REFERENCES customers REFERENCES public.Customers (ID));
    """

  expect slim_as_dumped(dump)
    == CommandResult { stdout: dump, stderr: "orders.buyer -> customers.id optional\n" }
}

test "the user's link isn't replaced or put at risk by one from the dump" with scenarios {
  schema = """
    CREATE TABLE profiles (owner int UNIQUE REFERENCES customers);
    CREATE TABLE avatars (owner int REFERENCES profiles (owner));
    """

  expect_messages(schema, "profiles.owner -> customers.code", [
    "avatars.owner -> profiles.owner optional",
    named("profiles.owner refers to customers (id)"),
  ])

  expect_messages(schema, "profiles.owner -> customers.id optional", [
    named("avatars.owner refers to profiles (owner)"),
  ])

  expect_messages(schema, "avatars.owner -> profiles.owner optional", [
    "profiles.owner -> customers.id",
  ])

  expect_messages(schema, "profiles.owner unchecked", [])
}

test "the user's optional link from a NOT NULL column is named here too" with scenarios {
  schema = "CREATE TABLE orders (buyer int NOT NULL REFERENCES customers);"
  expect_messages(schema, "orders.buyer -> customers.id optional", [
    "slim-dump: orders.buyer can't be NULL, so its link can't be optional",
  ])
}

test "a key gets no link if it isn't clear which tables it joins" with scenarios {
  schema = """
    CREATE TABLE a.notes (id int, author int NOT NULL REFERENCES customers);
    CREATE TABLE b.notes (id int);
    CREATE TABLE b.likes (note int REFERENCES notes (id));
    CREATE TABLE U&"reviews" (author int REFERENCES customers);
    """

  expect_messages(schema, "", [
    "a.notes.author -> customers.id",
    named("b.likes.note refers to notes (id)"),
    named("u.author refers to customers (id)"),
  ])
}

test "a key to a slimmed table's partitioned parent gets no link" with scenarios {
  schema = """
    CREATE TABLE sales (id int, buyer int NOT NULL) PARTITION BY RANGE (id);
    CREATE TABLE orders PARTITION OF sales (buyer REFERENCES customers) DEFAULT;
    CREATE TABLE payments (sale int REFERENCES sales (id));
    """

  expect_messages(schema, "", [
    "orders.buyer -> customers.id",
    named("payments.sale refers to sales (id)"),
  ])
}

test "lines that leave out a schema serve tables that only the dump links" with scenarios {
  dump = """
    INSERT INTO shop."Gift Cards" VALUES ('ab', 1), ('cd', 2);
    INSERT INTO shop.customers (id) VALUES (1), (2);
    INSERT INTO shop.uses (card) VALUES ('AB'), ('CD');
    ALTER TABLE shop."Gift Cards" ADD FOREIGN KEY ("Owner") REFERENCES customers (id) ON DELETE CASCADE;
    ALTER TABLE uses ADD FOREIGN KEY (card) REFERENCES shop."Gift Cards" (code);
    """

  own = "\"gift cards\" (code, owner)\n\"gift cards\".code nocase\n"
  stdout = dump.replace(", ('cd', 2)", "").replace(", (2)", "").replace("'CD'", "NULL")
  stderr = lines([`"gift cards".owner -> customers.id`, `uses.card -> "gift cards".code optional`])
  expect slim_as_dumped(dump, own) == CommandResult { stdout, stderr }
  expect slim_as_dumped(dump, own + stderr) == CommandResult { stdout }
}
