# Reviews

## 2027-01-07, at 48a55a0
I read all the code and ran the built program. Real dumps from pg_dump 15 (three styles) and from
SQLite's `.dump` were slimmed with `--as-dumped` and an `empty` line, and loaded back. They had
circles, partitions, generated columns, rules, triggers, and text that looks like SQL, and all
loaded. I also tried a dump cut short, doubled, behind a symbolic link, appended to by its own run,
slimmed twice, with CRLF and with a BOM; a full disk; and 10,000 partitions. There was no panic.
There's no MySQL here, so its inputs were written by hand in mysqldump's layout.

### Bugs, worst first
**1. A key to another schema's table loses rows, even at 100%, with exit code 0.** This is what
`pg_dump -n public` writes of a database that also has `auth.users`. Run it with
`--as-dumped --start users.id --percent 100`:

```sql
CREATE TABLE public.users (id integer NOT NULL);
CREATE TABLE public.notes (id integer NOT NULL, author integer NOT NULL, editor integer);
INSERT INTO public.notes VALUES (10, 501, NULL);
INSERT INTO public.notes VALUES (11, 1, 502);
INSERT INTO public.users VALUES (1);
ALTER TABLE ONLY public.notes ADD CONSTRAINT a FOREIGN KEY (author) REFERENCES auth.users(id);
ALTER TABLE ONLY public.notes ADD CONSTRAINT e FOREIGN KEY (editor) REFERENCES auth.users(id);
```

- Right: both notes unchanged, as with `--start public.users.id`, or else the keys named with exit
  code 1. `auth.users` isn't `public.users`, and loses nothing (rule 4 in NOTES.md).
- Seen: note 10 is dropped, and 502 is blanked. The links that it prints look right, as in
  `public.notes.author -> users.id`. In MySQL, ``REFERENCES `auth`.`users` `` beside the dump's own
  `users` loses rows in the same way.

**2. An empty table of the same name leaves a reference dangling, with exit code 0.** Older
versions of pg_dump name schemas by the search path. Run this with the link
`orders.customer_id -> customers.id` and `--start customers.id --percent 50`:

```sql
SET search_path = shop, pg_catalog;
CREATE TABLE customers (id integer PRIMARY KEY);
CREATE TABLE orders (id integer, customer_id integer REFERENCES customers(id));
SET search_path = staging, pg_catalog;
CREATE TABLE orders (customer_id integer, id integer);
SET search_path = shop, pg_catalog;
INSERT INTO customers VALUES (1),(2);
INSERT INTO orders VALUES (1, 2),(2, 1);
```

- Right: customer 1 and her order `(2, 1)`, or else a refusal (rules 1, 4, 7 and 8).
- Seen: customer 1 and the order `(1, 2)`, whose customer was dropped. With `--as-dumped` and no
  links, the orders are `(1, 2),(NULL, 1)`, so an id is blanked too. It also happens with no search
  paths, if the second is a `CREATE TABLE IF NOT EXISTS orders`, which the database ignores.

**3. Blanking gives a dump that won't load, with exit code 0.** Run this with
`--as-dumped --start customers.id --percent 50`:

```sql
CREATE TABLE customers (id int PRIMARY KEY);
CREATE TABLE orders (id int, customer_id int REFERENCES customers) PARTITION BY RANGE (customer_id);
CREATE TABLE o1 PARTITION OF orders FOR VALUES FROM (0) TO (100);
INSERT INTO customers VALUES (1),(2);
INSERT INTO orders VALUES (1, 1),(2, 2);
```

- Right: a dump that loads, or else exit code 1, as for a NOT NULL column. Rule 8 allows a wrong
  dump only within README.md's limits, and this is neither a CHECK nor a domain.
- Seen: order 2 becomes `(2, NULL)`. Postgres refuses such a row: "no partition of relation "orders"
  found for row". The load also fails once two rows are blanked under
  `UNIQUE NULLS NOT DISTINCT (customer_id)`, or under a unique index on `coalesce(customer_id, 0)`.

**4. A MySQL dump is refused if a trigger has a comment in it.** Run this with the line
`audit_log empty` and `--dialect mysql --start customers.id --percent 100`:

```sql
CREATE TABLE `audit_log` (`id` int);
INSERT INTO `customers` (`id`) VALUES (1),(2);
DELIMITER ;;
/*!50003 CREATE*/ /*!50003 TRIGGER `t` AFTER INSERT ON `customers` FOR EACH ROW BEGIN
  /* log it */
  INSERT INTO audit_log VALUES (NEW.id);
END */;;
DELIMITER ;
```

- Right: the dump unchanged, as it is without `/* log it */`. README.md says that triggers are
  copied.
- Seen: exit code 1, "line 4: this isn't a simple INSERT: only ON CONFLICT DO NOTHING may follow the
  rows". If an IF or an UPDATE that names a described table follows the comment, it's "this
  statement may change rows of …". No option gets past either.

**5. A dump with a schema for each tenant takes minutes.** Each schema has `customers` and 49
tables with two foreign keys to it, and each table has one row. As from pg_dump, primary and foreign
keys are added by ALTER TABLE. Run it with `--as-dumped --start s1.customers.id --percent 50`.
- Right: seconds, since it's at most 35 MB and just one schema is slimmed.
- Seen: 2 s for 250 schemas, 39 s for 1,000 and 162 s for 2,000. Streaming with the same links takes
  0.7 s, 12 s and 50 s.

### For the owner to decide
I saw each of these. They look deliberate, but could hurt a user.
- **An emptied table can still show all its rows** (the open question in NOTES.md). With
  `--as-dumped`, an heir that has its own foreign key gets its link from the dump, so the user needs
  no line about it and gets no refusal. With just `audit_log empty` and the heir `audit_log_2026`,
  the exit code was 0, and `SELECT count(*) FROM audit_log` then gave 10 of 10 rows.
- **A pg_dump that's cut short between statements, before its foreign keys,** has its dependent
  tables copied whole by `--as-dumped`, with exit code 0 and nothing on standard error. That's the
  limit on undeclared references, but should a run that finds no link at all say so?
- **Adding `audit_log empty` can turn a good run into exit code 2,** if only that table's key served
  a `nocase` line. It also gives exit code 1 as `public.audit_log empty` beside a link from
  `audit_log`. The ticket says that the line is all that the table needs.
- **README.md's limits act as it says,** all with exit code 0. A column with only
  `CHECK (c IS NOT NULL)` is blanked. At 100%, a row is lost for 'ab' against a `char(4)` key
  'ab  ', or if its parent's key is NULL for SQLite to number. A trigger that's created before the
  rows is copied, and so would fill an emptied table again during the load.

## 2027-01-07, at 274dab6
A second review, of the same code. I looked at names that aren't UTF-8, rows that wait while other
statements pass, rows that replace others, and a forgotten `--dialect`. Results were loaded into
Postgres 15 and SQLite 3.40. Real pg_dumps slimmed correctly with keys of nine types, `--clean`,
BEGIN ATOMIC, and columns called `begin` and `end`. 40,000 mutated dumps, across the three dialects,
gave no panic and didn't break rule 10. A chain and a ring of a million waiting rows, one INSERT of
three million rows and a 190 MB value each took under 3 s. Nothing was loaded into MySQL.

### Bugs, worst first
**6. In a dump that isn't UTF-8, an unrelated table loses rows, even at 100%, with exit code 0.**
Load this into Postgres, and dump it with `pg_dump --inserts -E WIN1251`. That's also pg_dump's
default for a database in that encoding. Run it with
`--as-dumped --start customers.id --percent 100`:

```sql
CREATE TABLE customers (id int PRIMARY KEY);
CREATE TABLE заказы (код int PRIMARY KEY, клиент int NOT NULL REFERENCES customers);
CREATE TABLE товары (код int PRIMARY KEY, размер int);
INSERT INTO customers VALUES (1),(2);
INSERT INTO заказы VALUES (10, 1),(11, 2);
INSERT INTO товары VALUES (1, 2),(2, 42),(3, 44);
```

- Right: every row, as from the same database dumped in UTF-8, or else a refusal. `товары` has no
  foreign key, so it's copied whole (rules 4 and 8).
- Seen: its rows `(2, 42)` and `(3, 44)` are gone, and the small dump loads without an error. With
  other columns under those two names, I saw a primary key blanked with exit code 0 (rule 11), and a
  good dump refused. The link is printed with `�` for each letter, so it can't be checked.

**7. A row that waits is moved past statements that change what it does, with exit code 0.** Run
this with `--as-dumped --start customers.id --percent 50`:

```sql
CREATE TABLE customers (id integer PRIMARY KEY, referrer int REFERENCES customers);
CREATE TABLE orders (id integer PRIMARY KEY, c int REFERENCES customers);
INSERT INTO customers VALUES (2,NULL),(1,2);
BEGIN;
INSERT INTO customers VALUES (4,NULL);
ROLLBACK;
INSERT INTO orders VALUES (10,1);
```

- Right: customer 1 and her order, or else a refusal (rules 7 and 8). The whole dump loads with its
  keys intact.
- Seen: customer 1 is written just before the ROLLBACK, so the load loses her and order 10 dangles.
- It also happens with other statements in the place of BEGIN, and no ROLLBACK. After
  `ALTER TABLE customers ADD COLUMN name text`, SQLite refuses her row: "table customers has 3
  columns but 2 values were supplied". After `SET TIME ZONE 'Asia/Tokyo'`, Postgres loads her
  `timestamptz` of '2026-01-01 12:00' nine hours early, with no error.

**8. A row that a REPLACE has overwritten comes back, with exit code 0.** A dump with later changes
appended to it can have such rows. Run this with
`--as-dumped --dialect sqlite --start customers.id --percent 50`:

```sql
CREATE TABLE customers (id int PRIMARY KEY);
CREATE TABLE orders (id int PRIMARY KEY, customer_id int NOT NULL REFERENCES customers);
INSERT INTO customers VALUES (1),(2);
INSERT INTO orders VALUES (10, 1);
REPLACE INTO orders VALUES (10, 2);
```

- Right: no order, since order 10 is the dropped customer 2's (rule 2), or else a refusal, as for an
  UPDATE or an ON CONFLICT DO UPDATE (rule 8).
- Seen: order 10 is loaded as customer 1's.
- It can also break a key. `REPLACE INTO customers VALUES (1,'a@x'),(1,'b@x'),(2,'a@x')` keeps an
  order that refers to the email 'a@x', which no loaded customer then has (rule 7).
- And it can happen at 100%. If the second column refers to `customers`, then REPLACEs of
  `(1, 4, 'old')`, `(1, NULL, 'new')` and `(4, NULL, 'Di')` load as 'old', and not 'new'.

**9. Without `--dialect`, a SQLite dump's foreign key is broken, with exit code 0.** This is from
SQLite's `.dump`, less its PRAGMA, BEGIN and COMMIT. Run it with
`--as-dumped --start customers.id --percent 50`, as README.md's example does:

```sql
CREATE TABLE customers(id integer primary key);
INSERT INTO customers VALUES(1);
INSERT INTO customers VALUES(2);
CREATE TABLE [reviews] ([id] integer primary key, [customer_id] integer not null references [customers]([id]));
INSERT INTO reviews VALUES(10,1);
INSERT INTO reviews VALUES(11,2);
```

- Right: a refusal, as a MySQL dump gets without its `--dialect`, or else review 11 dropped. Rule 8
  and README.md's limits make no exception for a forgotten option.
- Seen: customer 2 is dropped and review 11 is kept, with nothing on standard error.

**More of bug 3.** Blanking `customer_id` also gives exit code 0 and a dump that won't load if its
table has `label text GENERATED ALWAYS AS ('c' || customer_id::text) STORED NOT NULL`.

### For the owner to decide
I saw each of these. They look deliberate, but could hurt a user.
- **`--allow-missing` also excuses a misspelled `--start`.** With `--start customer.id --percent 5`,
  the whole dump is copied, with exit code 0 and nothing on standard error.
- **SQLite's full-text index is copied whole.** With `fts5(n, content=customers, content_rowid=id)`,
  it keeps the dropped customers' words, and a search for one fails with "database disk image is
  malformed". That's the limit on undeclared references.
- **A CHECK such as `num_nonnulls(customer_id, company_id) = 1`** gives exit code 0 and a dump that
  won't load. That's within README.md's limits, but it's a usual way to give a row one of two owners.
- **Some real pg_dumps are refused if all their keys are linked.** One has both `orders` and `"Orders"`.
  Another has a partitioned table that refers to itself, and a table whose name sorts between its
  partitions, as `comments_audit` does between `comments_2026` and `comments_default`. A third has a
  foreign key on a generated column, and was made with `--column-inserts`.
- **A dump whose tables' rows are interleaved is slow with `--as-dumped`,** as README.md warns. A
  chain of 200 tables with 2,500 rows each (15 MB) took 35 s.
