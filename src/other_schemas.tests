// A foreign key may name a table in another schema, which the dump doesn't have.
import server/scenarios { CommandResult }
import ./running { failure, modes, named, slim, slim_stdin }

test "a key to another schema's table needs no link, and gets none" with scenarios {
  dump = """
    CREATE TABLE public.notes (id integer NOT NULL, author integer NOT NULL, editor integer);
    CREATE TABLE public.posts (id integer NOT NULL, user_id integer NOT NULL);
    CREATE TABLE public.users (id integer NOT NULL);
    INSERT INTO public.notes VALUES (10, 501, NULL);
    INSERT INTO public.notes VALUES (11, 1, 502);
    INSERT INTO public.posts VALUES (20, 1);
    INSERT INTO public.posts VALUES (21, 2);
    INSERT INTO public.users VALUES (1);
    INSERT INTO public.users VALUES (2);
    ALTER TABLE ONLY public.notes ADD CONSTRAINT a FOREIGN KEY (author) REFERENCES auth.users(id);
    ALTER TABLE ONLY public.notes ADD CONSTRAINT e FOREIGN KEY (editor) REFERENCES auth.users(id);
    ALTER TABLE ONLY public.posts ADD CONSTRAINT u FOREIGN KEY (user_id) REFERENCES public.users(id);

    """

  expect slim(dump, "", "--as-dumped", "users.id") == CommandResult {
    stdout: dump
      .replace("INSERT INTO public.posts VALUES (21, 2);\n", "")
      .replace("INSERT INTO public.users VALUES (2);\n", ""),
    stderr: "public.posts.user_id -> users.id\n",
  }
}

test "a key with a schema is named if the dump gives its table none" with scenarios {
  dump = """
    CREATE TABLE `notes` (`id` int NOT NULL, `author` int NOT NULL, CONSTRAINT `a` FOREIGN KEY (`author`) REFERENCES `auth`.`users` (`id`));
    INSERT INTO `notes` VALUES (10,501),(11,1);
    CREATE TABLE `users` (`id` int NOT NULL, PRIMARY KEY (`id`));
    INSERT INTO `users` VALUES (1);

    """

  expect slim(dump, "", "--dialect mysql {each(modes)}", "users.id") == CommandResult {
    exit_code: 1,
    stdout: dump,
    stderr: named("notes.author refers to auth.users (id)"),
  }
}

type Match = same | other | unknown

// Whether a key's name is that of the dump's only table called users.
table match_of(in_dump: Str, in_key: Str) -> Match {
  _              | "users" => :same
  "public.users" | "public.users" or "Public.Users" or "live.public.users" => :same
  "public.users" | _       => :other
  _              | _       => :unknown
}

const names_in_dump: [Str] = ["users", "public.users"]

const names_in_keys: [Str] = [
  "users", "public.users", "Public.Users", "live.public.users", "auth.users", "live.auth.users",
]

// The ways in which users can come to lose its row 2.
table Role | start: Str     | line: Str                      | key: Str {
  sampled  | "users.id"     | ""                             | ""
  linked   | "customers.id" | "users.boss -> customers.id\n" | ""
  emptied  | "customers.id" | "users empty\n"                | ""
  implied  | "customers.id" | ""                             | "REFERENCES customers (id)"
  listed   | "customers.id" | "users (id, boss)\n"           | "REFERENCES customers (id)"
}

test "a key drops or blanks just if it's known to refer to the slimmed table" with scenarios {
  (in_dump, in_key, role) = (each(names_in_dump), each(names_in_keys), each(Role.all))
  mode = if role.key.is_empty() { each(modes) } else { "--as-dumped" }
  (rule, orphan) = each(("NOT NULL", ""), ("", "INSERT INTO notes VALUES (NULL);\n"))
  note = "INSERT INTO notes VALUES (2);\n"
  dump = """
    CREATE TABLE customers (id int);
    CREATE TABLE {in_dump} (id int, boss int NOT NULL {role.key});
    CREATE TABLE notes (author int {rule} REFERENCES {in_key} (id));
    INSERT INTO customers VALUES (1), (2);
    INSERT INTO {in_dump} VALUES (1, 1), (2, 2);
    -- Notes
    {note}
    """

  found = match_of(in_dump, in_key)
  is_linked = found == :same and mode == "--as-dumped"
  is_named = found != :other and not is_linked
  outcome = slim(dump, role.line, mode, role.start)
  expect outcome.stdout.cut_text("-- Notes\n").1 == if is_linked { orphan } else { note }
  expect outcome.exit_code == Int(is_named)
  expect outcome.stderr.contains("notes.author ->") == is_linked
  if not is_named { return }

  expect outcome.stderr.ends_with(named("notes.author refers to {in_key.lower_ascii()} (id)"))
  target = if role == :implied { in_dump } else { "users" }
  (line, left) = each(("notes.author -> {target}.id", ""), ("notes.author unchecked", note))
  mended = slim(dump, role.line + line, mode, role.start)
  expect (mended.exit_code, mended.stdout.cut_text("-- Notes\n").1) == (0, left)
}

test "a key drops a table's rows just if it's known to be declared on that table" with scenarios {
  (in_dump, in_key) = (each(names_in_dump), each(names_in_keys))
  dump = """
    CREATE TABLE customers (id int);
    CREATE TABLE {in_dump} (id int, boss int NOT NULL);
    INSERT INTO customers VALUES (1), (2);
    INSERT INTO {in_dump} VALUES (1, 1), (2, 2);
    ALTER TABLE {in_key} ADD FOREIGN KEY (boss) REFERENCES customers (id) ON DELETE CASCADE;
    """

  found = match_of(in_dump, in_key)
  outcome = slim(dump, each("", "users (id, boss)"), "--as-dumped --allow-missing")
  expect outcome.stdout.contains("(2, 2)") == (found != :same)
  expect outcome.exit_code == Int(found == :unknown)
}

test "a name for a table that isn't in the dump says nothing of its schema" with scenarios {
  dump = """
    CREATE TABLE customers (id int);
    CREATE TABLE notes (author int NOT NULL REFERENCES auth.users (id));
    INSERT INTO notes VALUES (2);

    """

  expect slim(dump, "users empty", "--allow-missing {each(modes)}") == CommandResult {
    exit_code: 1,
    stdout: dump,
    stderr: named("notes.author refers to auth.users (id)"),
  }

  expect slim(dump, "auth.users empty", "--allow-missing --as-dumped") == CommandResult {
    stdout: dump.replace("INSERT INTO notes VALUES (2);\n", ""),
    stderr: "notes.author -> auth.users.id\n",
  }
}

test "a key that may be to another schema isn't covered by its column's other key" with scenarios {
  dump = """
    CREATE TABLE customers (id int PRIMARY KEY);
    CREATE TABLE orders (buyer int REFERENCES customers REFERENCES crm.customers (id));
    """

  outcome = slim(dump, "", "--as-dumped")
  expect outcome.exit_code == 1
  expect outcome.stderr.ends_with(named("orders.buyer refers to crm.customers (id)"))
}

const shop_link = "shop.orders.customer_id -> customers.id\n"

test "a link that has a schema is refused if the dump's table has none" with scenarios {
  dump = """
    INSERT INTO customers (id) VALUES (1), (2);
    INSERT INTO orders (id, customer_id) VALUES (10, 1), (11, 2);

    """

  expect slim_stdin(dump, shop_link) == failure(
    1,
    "line 2: orders may or may not be shop.orders, since the dump leaves out its schema",
  )
}

test "a link that has a schema leaves another schema's table alone" with scenarios {
  dump = """
    INSERT INTO shop.customers (id) VALUES (1), (2);
    INSERT INTO archive.orders (id, customer_id) VALUES (8, 1), (9, 2);
    INSERT INTO shop.orders (id, customer_id) VALUES (10, 1), (11, 2);

    """

  expect slim_stdin(dump, shop_link)
    == CommandResult { stdout: dump.replace(", (2)", "").replace(", (11, 2)", "") }
}
