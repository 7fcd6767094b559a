# slim-dump

slim-dump makes a small copy of a database for developers to work with. It reads a dump of INSERT
statements from Postgres, MySQL or SQLite, keeps a sample of one table, such as the customers, and
drops the rows that depend on the rest. No reference in the small dump points at a missing row, so
it loads with its foreign keys. [Limits](#limits) gives the exceptions.

## Slimming a dump file
These commands build the program, write a tiny dump and keep about half of its customers:

```sh
stet build -o tmp/slim-dump

cat > tmp/shop.sql <<'END'
CREATE TABLE customers (id int PRIMARY KEY, name text);
CREATE TABLE orders (id int PRIMARY KEY, buyer int NOT NULL REFERENCES customers);
CREATE TABLE reviews (author int REFERENCES customers, stars int);
INSERT INTO customers VALUES (1, 'Ann'), (2, 'Bo'), (4, 'Di');
INSERT INTO orders VALUES (10, 1), (11, 2);
INSERT INTO reviews VALUES (2, 5), (4, 3);
END

tmp/slim-dump --as-dumped --start customers.id --percent 50 tmp/shop.sql > tmp/small.sql
```

With `--as-dumped`, the program takes the dump as it is, and turns its foreign keys into *links*. A
link says which column refers to which. Each is printed on standard error:

```text
orders.buyer -> customers.id
reviews.author -> customers.id optional
```

Bo isn't in the sample. An order requires its buyer, so order 11 is dropped. A review's author is
optional, so that reference is *blanked*, which means that it becomes NULL. All the rest is copied
exactly, and tmp/small.sql has this:

```sql
CREATE TABLE customers (id int PRIMARY KEY, name text);
CREATE TABLE orders (id int PRIMARY KEY, buyer int NOT NULL REFERENCES customers);
CREATE TABLE reviews (author int REFERENCES customers, stars int);
INSERT INTO customers VALUES (1, 'Ann'), (4, 'Di');
INSERT INTO orders VALUES (10, 1);
INSERT INTO reviews VALUES (NULL, 5), (4, 3);
```

The program exits with 1 if the dump can't be slimmed safely, and with 2 for a bad option, links
file or path. It writes its output as it goes, so **don't use the output of a run that failed**.

## Getting a dump
The rows have to be in `INSERT … VALUES` statements, with one row or many in each. These commands
write such a dump of a database called shop. Pass slim-dump the matching `--dialect`, since each
database quotes in its own way.

| Database | Command | Dialect |
|-|-|-|
| Postgres | `pg_dump --inserts --load-via-partition-root shop > shop.sql` | `postgres` |
| MySQL or MariaDB | `mysqldump shop > shop.sql` | `mysql` |
| SQLite | `sqlite3 shop.db .dump > shop.sql` | `sqlite` |

Without `--inserts`, pg_dump writes COPY statements, which are refused. Its other option puts a
partitioned table's rows under that table's own name, since the links have to name a table as the
INSERTs do.

## Options
`slim-dump [options] [DUMP]` reads DUMP or standard input, and writes to standard output.

| Option | Meaning |
|-|-|
| `-s`, `--start TABLE.KEY` | This is the table to sample, and the column whose hash chooses its rows. |
| `-p`, `--percent N` | About this much of it is kept, such as 0.5. A larger sample includes a smaller one. |
| `--as-dumped` | The tables may come in any order, and links are taken from the dump. |
| `-l`, `--links FILE` | This file has your own links. It's needed without `--as-dumped`. |
| `--dialect NAME` | This is `postgres` (the default), `mysql` or `sqlite`. |
| `--seed N` | Another seed gives another sample. The same seed always chooses the same keys. |
| `--allow-missing` | A table in the links or in `--start` may have no CREATE TABLE or INSERT in the dump. |

## How `--as-dumped` works
DUMP has to be a regular file, and not standard input or a pipe. It's read once for what it
declares, then each parent table's rows are read for their keys, and then it's all read again to be
slimmed. If it changes meanwhile, the exit code is 1. Nothing is written to disk, and no more rows
are held than when [streaming](#streaming-a-dump). That takes two or three times as long, or more if
a parent table has other tables' rows among its own.

Tables may come in any order, which the output keeps, but one that refers to itself still needs its
rows together. They may refer to each other if each circle has an optional link. A circle of
required links is refused before any output, unless it goes through an emptied table.

Each foreign key that [needs a link](#the-dumps-own-foreign-keys) is given one, unless your links
file has a link from its column or marks it `unchecked`. The new links count too, so orders bring in
their items. A link is required if the dump declares its column NOT NULL or part of the primary key,
if the key is ON DELETE CASCADE, or if another link ends at its column. Otherwise it's optional. The
lines that are printed can be used in a links file.

Some keys can't be given a link, and the run then names them and exits with 1. That happens to a key
of several columns, to one whose target column the dump doesn't give, and to two that need different
links from one column. It also happens to a key that's declared only on an empty table with the same
name as a filled one.

## The links file
A links file gives the references that the dump doesn't declare, overrides the links that it would
give, and can empty whole tables. It has these kinds of line:

```text
# If the customer is dropped, so is the order.
orders.customer_id -> customers.id

# If the coupon is dropped, the column becomes NULL.
orders.coupon -> coupons.code optional

# The order of the columns, if neither the INSERTs nor a CREATE TABLE give it.
orders (id, customer_id, coupon)

# The dump's foreign keys that have this column need no link. A link from it still applies.
reviews.customer_id unchecked

# Links that end at this column match texts whatever the case of A to Z. One has to end there.
customers.email nocase
orders.email -> customers.email

# None of this table's rows is written. Its CREATE TABLE and other statements are.
audit_log empty
```

The lines can be in any order. `nocase` changes neither the sample nor how values are written.

Names ignore case, can be in double quotes, and can have a schema, as in `shop.orders.id`. One
without a schema, here or in `--start`, means the table that the dump has. A table that's neither in
a link nor `empty` is copied whole, as are comments and statements such as CREATE INDEX.

A table that INHERITS from the starting table, or from one that's in a link or `empty`, needs links
of its own or its own `empty`.

Once two CREATE TABLEs of one name disagree on the columns or their order, neither gives the order,
whatever came between them. It has to come from the INSERTs or the links file.

The links file is UTF-8, so it can't name a table or a column whose name in the dump isn't, and nor
can `--start`. `--as-dumped` still links those, and prints such a name with its bytes spelled out,
as in `e'\xea\xee\xe4'`. The links file doesn't accept that line.

### Emptied tables
The `empty` line is all that its table needs: no order of columns, and no links from it. Any such
links may stay, and it may come before the tables that it refers to. A row that refers to it is
dropped, or blanked if the link is optional. Like a table in a link, it has to be in the dump unless
you pass `--allow-missing`. Emptying the starting table gives exit code 2.

### The dump's own foreign keys
A foreign key in a CREATE TABLE or an ALTER TABLE needs a link if it refers to the starting table,
to an emptied table or to a table that a link starts from, unless its own table is emptied. The
link, required or optional, has to go from the key's column to the key's table, and to its column
there if the dump names one, in the key itself or as that table's PRIMARY KEY. If any key lacks its
link, the dump is still slimmed to its end. Then each such key is named, and the exit code is 1:

```text
slim-dump: reviews.customer_id refers to customers (id), but no link covers that foreign key
```

If the dump has `public.users`, a key to `auth.users` needs no link and gets none. If it has just
`users`, as in MySQL, nobody can tell whether the two are one table. Such a key is named, even with
`--as-dumped`, until you link it or mark it `unchecked`.

No links can cover a key of several columns. If one needs a link, it's named in the same way, unless
one of its columns is `unchecked`.

An optional link is also named if the dump declares its column NOT NULL or part of the primary key,
unless its table is emptied:

```text
slim-dump: orders.customer_id can't be NULL, so its link can't be optional
```

## Streaming a dump
Without `--as-dumped`, the dump is read just once, so it can come from a pipe. All the links then
have to be in a links file, and each table has to come before the others that refer to it.

```sh
cat > tmp/shop.links <<'END'
customers.referrer -> customers.id optional
orders.customer_id -> customers.id
END

tmp/slim-dump --links tmp/shop.links --start customers.id --percent 50 <<'END'
INSERT INTO customers (id, name, referrer) VALUES (1, 'O''Hara', 4), (2, 'Bo', 1), (4, 'Di', 2);
INSERT INTO orders (id, customer_id) VALUES (10, 1);
INSERT INTO orders (id, customer_id) VALUES (11, 2);
END
```

Bo isn't in the sample, so order 11 is dropped and Di's referrer is blanked. O'Hara refers
forward, and so waits for Di:

```sql
INSERT INTO customers (id, name, referrer) VALUES (4, 'Di', NULL),(1, 'O''Hara', 4);
INSERT INTO orders (id, customer_id) VALUES (10, 1);
```

The program holds the kept keys, what the dump declares of its tables, one statement, and any rows
that are waiting for a parent in their own table. A row whose parent there was dropped waits until
that table ends. Keeping 1% of an 860 MB dump of six million rows took about 8 s and 13 MB.

## Limits
An `unchecked` or a mistaken `nocase` can give a wrong dump with exit code 0, and so can the limits
in these four lists. NOTES.md has the finer rules on what's accepted and what's refused.

**Some references aren't seen.**
- A reference that's neither linked nor declared may point at a dropped row.
- If a dump is cut short before its foreign keys, `--as-dumped` copies its dependent tables whole.
- SQLite's full-text index keeps the words of dropped rows.
- If neither a foreign key nor a PRIMARY KEY lists the column that the key refers to, the link's
  column is taken on trust.
- Search paths aren't followed. A key to `users` is taken to mean the dump's table of that name,
  whatever its schema.

**Blanking can give a dump that won't load.** A required link avoids that.
- The column may be a partition key, be under UNIQUE NULLS NOT DISTINCT or a unique index on an
  expression, or feed a NOT NULL generated column.
- CHECK constraints and domains aren't seen, so a column that only they keep from being NULL may be
  blanked. Nor is a PRIMARY KEY USING INDEX, or a NOT NULL under a name that's written as `U&"…"`.

**What the database does during the load isn't followed.**
- Code that writes rows or adds keys isn't checked. Functions, triggers, rules and views are copied,
  as are SQL that's built in a variable and an INSERT into a view.
- A row that waits can be moved past a statement that changes what it does, such as BEGIN, ADD
  COLUMN or SET TIME ZONE.
- A row that a later REPLACE overwrote can come back.
- A NULL key is no key. If the database would number that row itself, the rows that refer to the
  number are dropped.
- Apart from `nocase`, no type or collation is followed. A row is dropped or blanked if it has 'É'
  for 'é', '007' for the integer 7, or 0x61 for 'a'.

**Some mistakes in options and names go unnoticed.**
- A wrong `--dialect` isn't always noticed. Outside `sqlite`, a dump is refused if it has a PRAGMA,
  or a table or a column in [brackets] in a CREATE TABLE, an ALTER TABLE or an INSERT. Outside
  `mysql`, so is one with mysqldump's opening comments. A dump with no such sign may be misread.
- `--allow-missing` excuses a misspelled `--start`, and then nothing is sampled.
- With `--as-dumped`, a table that INHERITS from an emptied one keeps rows if it has its own foreign
  key, and the dump isn't refused.
- A byte from A to Z counts as a letter even inside a character, as in Shift JIS. So two names that
  differ only in the case of such a byte may be taken for one.

Time grows with the square of the schema's size. A dump of 50,000 tables took about 30 s with
`--as-dumped`.

## What's proved, and what's only tested
The proofs cover what happens to a row once it has been read and sampled: whether it's kept, what's
blanked in it, and how it's written. Understanding the SQL and the links file is only tested.

The proofs don't show that your small dump loads. In them, a reference is a value in a linked
column, as the program read it. If a link, a table or an order of columns is mistaken, they all
still hold and the dump can be wrong. They're about runs that finish, and don't rule out a panic,
which exits with 101.

### Proved of deciding rows
These claims are in src/keys.stet, src/kept.stet, src/gate.stet, src/orphans.stet and
src/sieve.stet.
- Every reference in a kept row is blanked or points to a kept row, and a required one is never
  blanked. That includes rows that refer to each other in a cycle.
- A row whose parents have all been kept is kept at once, unchanged. As it arrives, a row is dropped
  or blanked only for a parent in another table that hasn't been kept.
- Waiting loses no row, repeats none and changes none.
- A row that waits to its table's end is kept, once, just if its required parents are. A reference
  is blanked then only if its row isn't kept. A cycle that needs no dropped row is kept.

With `--as-dumped`, an earlier reading of the file works out which parents will be kept, and these
rules count those as kept already. That each is then written is checked in every run, which fails if
one isn't. That the earlier reading misses none is only tested.

### Proved of reading and writing rows
These claims are in src/inserts.stet, src/tables.stet, src/reading.stet, src/values.stet,
src/rows.stet, src/output.stet and src/slim.stet.
- Cutting an INSERT into rows loses none of its text, and a row's values don't overlap.
- Given a row's table and its order of columns, its keys and references are just those that the
  links name, apart from NULLs. Only the starting table has a column to sample by, and it's the one
  that you asked for.
- Once they're read, a key and a reference match just if they're equal, or if the key's column is
  `nocase` and they're texts that differ only in the case of A to Z.
- A row is written as its own text, with NULL in place of each blanked reference.
- The code that skips an emptied table's INSERT writes only the comments before it. It keeps no row
  or key, and leaves none waiting. That all of that table's INSERTs reach this code is only tested.
- The output is each kept row, once, and text that's copied. No row is left waiting, and no kept row
  refers to one that isn't written. That no row of a slimmed table is among the copied text is only
  tested.

### Only tested
- **Reading the input.** Tests check that the links file is read rightly, that the SQL is cut into
  statements and values where a database would cut it, and that each literal is read as NULL or as
  the number or text that it stands for. They also cover names that aren't UTF-8, and the code in a
  comment that MySQL runs.
- **Understanding the schema.** Tests check that the dump's tables are matched with the links', and
  that the order of columns, the NOT NULLs and the foreign keys are read from the dump, with the
  tables that each key is on and refers to.
- **Checking and finding links.** Tests check which keys lack a link or need none by `unchecked` or
  `empty`, which optional links are named, and which links `--as-dumped` takes from the dump.
- **Choosing rows.** Tests check the sample, where a table's rows end, and that each sampled or
  dependent row is read by its own table's links and passed on once to be decided. They also check
  that neither `--as-dumped` nor the order of tables changes which rows are kept.
- **Refusing unsafe dumps.** Tests try a wrong `--dialect`, parent tables that don't come first, a
  circle of required links and a file that changes, among others.
- **Writing the output.** Tests check the order of rows that waited, that each row is under its own
  `INSERT INTO …`, and that the copied text is just the dump's comments, other statements and other
  tables. They also cover printing it, and the exit codes.
- **Memory and time.** The scripts test/memory.py, test/large.py and test/as_dumped.py measure them.

### How it's tested
`stet prove` checks the proofs, and `stet test --scripts` runs all the tests.

The tests compare whole outputs, and their order, with a slow model, in each dialect and with
several kinds of key and orders of columns. Each of the model's dumps is run again by the steps of
`--as-dumped`, in its own order and in another, and some are run with tables emptied.

Slimmed dumps are loaded into a real SQLite and a real Postgres, with their foreign keys. That
Postgres writes its dump by a query, and not by pg_dump. The samples of pg_dump's and mysqldump's
layout were written by hand, and nothing is loaded into MySQL.

SQLite also judges which lookalike keys are the same, in each type of column. For random schemas
with faulty links, it says which keys should be named and whether the rest hold. Random schemas with
circles are slimmed in several orders with no links of the user's, with and without emptied tables,
and loaded into SQLite.
