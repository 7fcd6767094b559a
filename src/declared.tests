// The foreign keys that a dump declares are checked against the links. These tests run the real
// main. Of the keys 1 to 4, 1 and 4 are in the sample.
import sql
import server/scenarios { CommandResult, run_command }
import ./main

data Case {
  links: Text,
  dump: Text,
  dialect: sql.Dialect = :postgres,
  start: Text = "customers.id",
  dropped: List<Text> = [],  // What slimming takes out of the dump.
}

// Expects the whole slimmed dump, and an error for each of the keys, or else exit code 0.
fn Case.expect_unlinked(self, keys: [Text]) {
  var stdout = copy @dump
  for text in @dropped { stdout = stdout.replace(text, "") }
  errors = keys.map(key => "slim-dump: {key}, but no link covers that foreign key\n")
  scenarios.run(main.main, autostart: false, files: [("links", @links.bytes)], () => {
    expect run_command("-l links -s {@start} -p 50 --dialect {@dialect.name}", input: @dump)
      == CommandResult { exit_code: u8(min(keys.size, 1)), stdout, stderr: errors.join("") }
  })
}

const order_link = "orders.customer_id -> customers.id\n"

fn with_reviews(links: Str) -> Case {
  Case {
    links,
    dump: """
      CREATE TABLE customers(id integer primary key);
      INSERT INTO customers VALUES(1);
      INSERT INTO customers VALUES(2);
      CREATE TABLE orders(id integer primary key, customer_id int not null references customers);
      INSERT INTO orders VALUES(10,1);
      INSERT INTO orders VALUES(11,2);
      CREATE TABLE reviews(id integer primary key, customer_id int references customers(id));
      INSERT INTO reviews VALUES(20,2);

      """,
    dialect: :sqlite,
    dropped: ["INSERT INTO customers VALUES(2);\n", "INSERT INTO orders VALUES(11,2);\n"],
  }
}

test "a foreign key that has no link is named, after the whole dump" with scenarios {
  with_reviews(order_link).expect_unlinked(["reviews.customer_id refers to customers (id)"])
}

test "every key is named, even after the rows or with a link to another column" with scenarios {
  case = Case {
    links: order_link,
    dump: """
      CREATE TABLE public.customers (id integer, number integer);
      CREATE TABLE public.orders (id integer, customer_id integer);
      CREATE TABLE public.payments (id integer, order_id integer);
      INSERT INTO public.customers VALUES (1, 2);
      INSERT INTO public.customers VALUES (2, 1);
      INSERT INTO public.orders VALUES (10, 1);
      INSERT INTO public.orders VALUES (11, 2);
      INSERT INTO public.payments VALUES (30, 11);
      ALTER TABLE ONLY public.payments
          ADD CONSTRAINT payments_fkey FOREIGN KEY (order_id) REFERENCES public.orders(id);
      ALTER TABLE ONLY public.orders
          ADD CONSTRAINT orders_fkey FOREIGN KEY (customer_id) REFERENCES public.customers(number);

      """,
    dropped: [
      "INSERT INTO public.customers VALUES (2, 1);\n",
      "INSERT INTO public.orders VALUES (11, 2);\n",
    ],
  }

  case.expect_unlinked([
    "public.payments.order_id refers to public.orders (id)",
    "public.orders.customer_id refers to public.customers (number)",
  ])
}

test "a key to a table that loses nothing needs no link" with scenarios {
  case = Case {
    links: "{order_link}orders.product_id -> products.id\n",
    dump: """
      CREATE TABLE `customers` (`id` int);
      INSERT INTO `customers` VALUES (1);
      INSERT INTO `customers` VALUES (2);
      CREATE TABLE `products` (`id` int);
      INSERT INTO `products` VALUES (7);
      CREATE TABLE `orders` (`id` int, `customer_id` int, `product_id` int,
        CONSTRAINT `a` FOREIGN KEY (`customer_id`) REFERENCES `customers` (`id`) ON DELETE CASCADE);
      INSERT INTO `orders` VALUES (10,1,7),(11,2,7);
      CREATE TABLE `stock` (`product_id` int, `note` text COMMENT 'references customers (id)',
        CONSTRAINT `b` FOREIGN KEY (`product_id`) REFERENCES `products` (`id`));
      INSERT INTO `stock` VALUES (7,'shelf');

      """,
    dialect: :mysql,
    dropped: ["INSERT INTO `customers` VALUES (2);\n", ",(11,2,7)"],
  }

  case.expect_unlinked([])
}
