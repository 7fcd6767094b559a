# Reviews

## 2027-01-07, at 48a55a0
I read all the code and ran the built program. Real dumps from pg_dump 15 (three styles) and from
SQLite's `.dump` were slimmed with `--as-dumped` and an `empty` line, and loaded back. They had
circles, partitions, generated columns, rules, triggers, and text that looks like SQL, and all
loaded. I also tried a dump cut short, doubled, behind a symbolic link, appended to by its own run,
slimmed twice, with CRLF and with a BOM; a full disk; and 10,000 partitions. There was no panic.
There's no MySQL here, so its inputs were written by hand in mysqldump's layout.

### Bugs, worst first
**1. A key to another schema's table loses rows, even at 100%, with exit code 0.** This is what
`pg_dump -n public` writes of a database that also has `auth.users`. Run it with
`--as-dumped --start users.id --percent 100`:

```sql
CREATE TABLE public.users (id integer NOT NULL);
CREATE TABLE public.notes (id integer NOT NULL, author integer NOT NULL, editor integer);
INSERT INTO public.notes VALUES (10, 501, NULL);
INSERT INTO public.notes VALUES (11, 1, 502);
INSERT INTO public.users VALUES (1);
ALTER TABLE ONLY public.notes ADD CONSTRAINT a FOREIGN KEY (author) REFERENCES auth.users(id);
ALTER TABLE ONLY public.notes ADD CONSTRAINT e FOREIGN KEY (editor) REFERENCES auth.users(id);
```

- Right: both notes unchanged, as with `--start public.users.id`, or else the keys named with exit
  code 1. `auth.users` isn't `public.users`, and loses nothing (rule 4 in NOTES.md).
- Seen: note 10 is dropped, and 502 is blanked. The links that it prints look right, as in
  `public.notes.author -> users.id`. In MySQL, ``REFERENCES `auth`.`users` `` beside the dump's own
  `users` loses rows in the same way.

**2. An empty table of the same name leaves a reference dangling, with exit code 0.** Older
versions of pg_dump name schemas by the search path. Run this with the link
`orders.customer_id -> customers.id` and `--start customers.id --percent 50`:

```sql
SET search_path = shop, pg_catalog;
CREATE TABLE customers (id integer PRIMARY KEY);
CREATE TABLE orders (id integer, customer_id integer REFERENCES customers(id));
SET search_path = staging, pg_catalog;
CREATE TABLE orders (customer_id integer, id integer);
SET search_path = shop, pg_catalog;
INSERT INTO customers VALUES (1),(2);
INSERT INTO orders VALUES (1, 2),(2, 1);
```

- Right: customer 1 and her order `(2, 1)`, or else a refusal (rules 1, 4, 7 and 8).
- Seen: customer 1 and the order `(1, 2)`, whose customer was dropped. With `--as-dumped` and no
  links, the orders are `(1, 2),(NULL, 1)`, so an id is blanked too. It also happens with no search
  paths, if the second is a `CREATE TABLE IF NOT EXISTS orders`, which the database ignores.

**3. Blanking gives a dump that won't load, with exit code 0.** Run this with
`--as-dumped --start customers.id --percent 50`:

```sql
CREATE TABLE customers (id int PRIMARY KEY);
CREATE TABLE orders (id int, customer_id int REFERENCES customers) PARTITION BY RANGE (customer_id);
CREATE TABLE o1 PARTITION OF orders FOR VALUES FROM (0) TO (100);
INSERT INTO customers VALUES (1),(2);
INSERT INTO orders VALUES (1, 1),(2, 2);
```

- Right: a dump that loads, or else exit code 1, as for a NOT NULL column. Rule 8 allows a wrong
  dump only within README.md's limits, and this is neither a CHECK nor a domain.
- Seen: order 2 becomes `(2, NULL)`. Postgres refuses such a row: "no partition of relation "orders"
  found for row". The load also fails once two rows are blanked under
  `UNIQUE NULLS NOT DISTINCT (customer_id)`, or under a unique index on `coalesce(customer_id, 0)`.

**4. A MySQL dump is refused if a trigger has a comment in it.** Run this with the line
`audit_log empty` and `--dialect mysql --start customers.id --percent 100`:

```sql
CREATE TABLE `audit_log` (`id` int);
INSERT INTO `customers` (`id`) VALUES (1),(2);
DELIMITER ;;
/*!50003 CREATE*/ /*!50003 TRIGGER `t` AFTER INSERT ON `customers` FOR EACH ROW BEGIN
  /* log it */
  INSERT INTO audit_log VALUES (NEW.id);
END */;;
DELIMITER ;
```

- Right: the dump unchanged, as it is without `/* log it */`. README.md says that triggers are
  copied.
- Seen: exit code 1, "line 4: this isn't a simple INSERT: only ON CONFLICT DO NOTHING may follow the
  rows". If an IF or an UPDATE that names a described table follows the comment, it's "this
  statement may change rows of …". No option gets past either.

**5. A dump with a schema for each tenant takes minutes.** Each schema has `customers` and 49
tables with two foreign keys to it, and each table has one row. As from pg_dump, primary and foreign
keys are added by ALTER TABLE. Run it with `--as-dumped --start s1.customers.id --percent 50`.
- Right: seconds, since it's at most 35 MB and just one schema is slimmed.
- Seen: 2 s for 250 schemas, 39 s for 1,000 and 162 s for 2,000. Streaming with the same links takes
  0.7 s, 12 s and 50 s.

### For the owner to decide
I saw each of these. They look deliberate, but could hurt a user.
- **An emptied table can still show all its rows** (the open question in NOTES.md). With
  `--as-dumped`, an heir that has its own foreign key gets its link from the dump, so the user needs
  no line about it and gets no refusal. With just `audit_log empty` and the heir `audit_log_2026`,
  the exit code was 0, and `SELECT count(*) FROM audit_log` then gave 10 of 10 rows.
- **A pg_dump that's cut short between statements, before its foreign keys,** has its dependent
  tables copied whole by `--as-dumped`, with exit code 0 and nothing on standard error. That's the
  limit on undeclared references, but should a run that finds no link at all say so?
- **Adding `audit_log empty` can turn a good run into exit code 2,** if only that table's key served
  a `nocase` line. It also gives exit code 1 as `public.audit_log empty` beside a link from
  `audit_log`. The ticket says that the line is all that the table needs.
- **README.md's limits act as it says,** all with exit code 0. A column with only
  `CHECK (c IS NOT NULL)` is blanked. At 100%, a row is lost for 'ab' against a `char(4)` key
  'ab  ', or if its parent's key is NULL for SQLite to number. A trigger that's created before the
  rows is copied, and so would fill an emptied table again during the load.
