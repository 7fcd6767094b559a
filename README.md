# slim-dump

Cuts a streaming database dump down to a sample of customers and the rows that depend on them,
leaving no reference pointing at a missing row.

## Try it
Build it with `stet build -o tmp/slim-dump`, and then:

```sh
cat > tmp/shop.links <<'END'
customers.referrer -> customers.id optional
orders.customer_id -> customers.id
END

tmp/slim-dump --links tmp/shop.links --start customers.id --percent 50 <<'END'
INSERT INTO customers (id, name, referrer) VALUES (1, 'O''Hara', 4), (2, 'Bo', 1), (4, 'Di', 2);
INSERT INTO orders (id, customer_id) VALUES (10, 1);
INSERT INTO orders (id, customer_id) VALUES (11, 2);
END
```

Bo isn't in the sample, so order 11 is dropped and Di's referrer is blanked. O'Hara refers
forward, and so waits for Di:

```sql
INSERT INTO customers (id, name, referrer) VALUES (4, 'Di', NULL),(1, 'O''Hara', 4);
INSERT INTO orders (id, customer_id) VALUES (10, 1);
```

A dump file that declares its foreign keys needs no links file, and no order of tables:

```sh
tmp/slim-dump --as-dumped --start customers.id --percent 5 shop.sql
```

## Options
`slim-dump [options] [DUMP]` reads DUMP or standard input, and writes to standard output.

| Option | |
|-|-|
| `-l`, `--links FILE` | Which columns refer to which tables. It's needed without `--as-dumped`. |
| `-s`, `--start TABLE.KEY` | The table to sample, and the column whose hash chooses its rows. |
| `-p`, `--percent N` | About how much of it to keep, such as 0.5. A larger sample includes a smaller one. |
| `--seed N` | Gives another sample. The same seed always chooses the same keys. |
| `--dialect NAME` | `postgres` (the default), `mysql` or `sqlite`, whose quoting differs. |
| `--allow-missing` | Accepts a described table that has no CREATE TABLE or INSERT in the dump. |
| `--as-dumped` | Takes the tables in any order, and links from the dump. See below. |

It exits with 1 if the dump can't be slimmed safely, and with 2 for a bad option, links file or
path. Output is written as it goes, so **don't use the output of a run that failed**.

## The links file
```text
# If the customer is dropped, so is the order.
orders.customer_id -> customers.id

# If the coupon is dropped, the column becomes NULL.
orders.coupon -> coupons.code optional

# The order of the columns, if neither the INSERTs nor a CREATE TABLE give it.
orders (id, customer_id, coupon)

# The dump's foreign keys that have this column need no link. A link from it still applies.
reviews.customer_id unchecked

# Links that end at this column match texts whatever the case of A to Z. One has to end there.
customers.email nocase
orders.email -> customers.email

# None of this table's rows is written. Its CREATE TABLE and other statements are.
audit_log empty
```

The lines can be in any order. `nocase` changes neither the sample nor how values are written.

Names ignore case, can be in double quotes, and can have a schema, as in `shop.orders.id`. One
without a schema, here or in `--start`, means the table that the dump has. A table that's neither in
a link nor `empty` is copied whole, as are comments and statements such as CREATE INDEX.

The links have to name a partitioned table as the INSERTs do, so dump it with
`pg_dump --load-via-partition-root`. A table that INHERITS from a described one needs links of its
own, or its own `empty`.

The links file is UTF-8, so it can't name a table or a column whose name in the dump isn't, and nor
can `--start`. `--as-dumped` still links those, and prints such a name with its bytes spelled out,
as in `e'\xea\xee\xe4'`. The links file doesn't accept that line.

### Emptied tables
The `empty` line is all that its table needs: no order of columns, and no links from it. Any such
links may stay, and it may come before the tables that it refers to. A row that refers to it is
dropped, or blanked if the link is optional. Otherwise it's a described table, so it has to be in
the dump unless you pass `--allow-missing`. Emptying the starting table gives exit code 2.

### The dump's own foreign keys
A foreign key in a CREATE TABLE or an ALTER TABLE needs a link if it refers to the starting table,
to an emptied table or to a table that a link starts from, unless its own table is emptied. The
link, required or optional, has to go from the key's column to the key's table, and to its column
there if the dump names one, in the key itself or as that table's PRIMARY KEY. If any key lacks its
link, the dump is still slimmed to its end. Then each such key is named, and the exit code is 1:

```text
slim-dump: reviews.customer_id refers to customers (id), but no link covers that foreign key
```

If the dump has `public.users`, a key to `auth.users` needs no link and gets none. If it has just
`users`, as in MySQL, nobody can tell whether the two are one table. Such a key is named, even with
`--as-dumped`, until you link it or mark it `unchecked`.

No links can cover a key of several columns. If one needs a link, it's named in the same way, unless
one of its columns is `unchecked`.

So is each optional link from a column that the dump declares NOT NULL or part of the primary key,
unless its table is emptied:

```text
slim-dump: orders.customer_id can't be NULL, so its link can't be optional
```

## The dump
The dump has to be `INSERT … VALUES` statements, with one row or many. Without `--as-dumped`, parent
tables have to come first. NOTES.md has the finer rules.

Once two CREATE TABLEs of one name disagree on the columns or their order, neither gives the order,
whatever came between them. It has to come from the INSERTs or the links file.

It holds the kept keys, what the dump declares of its tables, one statement, and any rows that are
waiting for a parent in their own table. A row whose parent there was dropped waits until that table
ends. Keeping 1% of an 860 MB dump of six million rows took about 8 s and 13 MB.

## With `--as-dumped`
DUMP has to be a regular file, and not standard input or a pipe. It's read once for what it
declares, then each parent table's rows are read for their keys, and then it's all read again to be
slimmed. If it changes meanwhile, the exit code is 1. Nothing is written to disk, and no more rows
are held. That takes two or three times as long as streaming, or more if a parent table has other
tables' rows among its own.

Tables may come in any order, which the output keeps, but one that refers to itself still needs its
rows together. They may refer to each other if each circle has an optional link. A circle of
required links is refused before any output, unless it goes through an emptied table.

Each foreign key that needs a link is given one, unless the links file has a link from its column or
marks it `unchecked`. Those count as links too, so orders bring in their items. A link is required
if the dump declares its column NOT NULL or part of the primary key, if the key is ON DELETE
CASCADE, or if another link ends at its column. Otherwise it's optional. Each is written on standard
error as a line for the links file:

```text
orders.customer_id -> customers.id
reviews.customer_id -> customers.id optional
```

A key that can't be given a link is named as above. Such are a key of several columns, one whose
target column the dump doesn't give, and two that need different links from one column. So is a key
that's declared only on an empty table with the same name as a filled one.

## Limits
Besides an `unchecked` or a mistaken `nocase`, these can give a wrong dump with exit code 0:
- A wrong `--dialect` isn't always noticed. Outside `sqlite`, a dump is refused if it has a PRAGMA,
  or a table or a column in [brackets] in a CREATE TABLE, an ALTER TABLE or an INSERT. Outside
  `mysql`, so is one with mysqldump's opening comments. A dump with no such sign may be misread.
- A reference that's neither linked nor declared can't be seen, so it may point at a dropped row.
- Code that writes rows or adds keys during the load isn't checked. Functions, triggers, rules and
  views are copied, as are SQL that's built in a variable and an INSERT into a view.
- A NULL key is no key. If the database would number that row itself, the rows that refer to the
  number are dropped.
- Apart from `nocase`, no type or collation is followed. A row is dropped or blanked if it has 'É'
  for 'é', '007' for the integer 7, or 0x61 for 'a'.
- CHECK constraints and domains aren't seen, so a column that only they keep from being NULL may be
  blanked. Nor is a PRIMARY KEY USING INDEX, or a NOT NULL under a name that's written as `U&"…"`.
- Search paths aren't followed. A key to `users` is taken to mean the dump's table of that name,
  whatever its schema.
- A byte from A to Z counts as a letter even inside a character, as in Shift JIS. So two names that
  differ only in the case of such a byte may be taken for one.
- If neither a foreign key nor a PRIMARY KEY lists the column that the key refers to, the link's
  column is taken on trust.

## What's proved, and what's tested
The proofs don't show that your small dump loads. In them, a reference is a value in a linked
column, as the program read it. If a link, a table or an order of columns is mistaken, they all
still hold and the dump can be wrong. They're about runs that finish, and don't rule out a panic,
which exits with 101.

**Proved of deciding rows** (src/keys.stet, src/kept.stet, src/gate.stet, src/orphans.stet and
src/sieve.stet):
- Every reference in a kept row is blanked or points to a kept row, and a required one is never
  blanked. That includes rows that refer to each other in a cycle.
- A row whose parents have all been kept is kept at once, unchanged. As it arrives, a row is dropped
  or blanked only for a parent in another table that hasn't been kept.
- Waiting loses no row, repeats none and changes none.
- A row that waits to its table's end is kept, once, just if its required parents are. A reference
  is blanked then only if its row isn't kept. A cycle that needs no dropped row is kept.

With `--as-dumped`, an earlier reading of the file works out which parents will be kept, and these
rules count those as kept already. That each is then written is checked in every run, which fails if
one isn't. That the earlier reading misses none is only tested.

**Proved of reading and writing rows** (src/inserts.stet, src/tables.stet, src/reading.stet,
src/values.stet, src/rows.stet, src/output.stet and src/slim.stet):
- Cutting an INSERT into rows loses none of its text, and a row's values don't overlap.
- Given a row's table and its order of columns, its keys and references are just those that the
  links name, apart from NULLs. Only the starting table has a column to sample by, and it's the one
  that you asked for.
- Once they're read, a key and a reference match just if they're equal, or if the key's column is
  `nocase` and they're texts that differ only in the case of A to Z.
- A row is written as its own text, with NULL in place of each blanked reference.
- The code that skips an emptied table's INSERT writes only the comments before it. It keeps no row
  or key, and leaves none waiting. That all of that table's INSERTs reach this code is only tested.
- The output is each kept row, once, and text that's copied. No row is left waiting, and no kept row
  refers to one that isn't written. That no row of a slimmed table is among the copied text is only
  tested.

**Only tested:**
- Reading the links file, and cutting the SQL into statements and values where a database would.
- Matching the dump's tables with the links', and reading the order of columns from the dump.
- Keeping apart names that aren't UTF-8, and telling which table a foreign key is on or refers to.
- Noticing a wrong `--dialect`, and finding the code in a comment that MySQL runs.
- Telling whether a literal is NULL, and which number or text it stands for.
- Sampling, and that each sampled or dependent row is read by its own table's links and passed on
  once to be decided.
- Telling where a table's rows end.
- Reading the dump's foreign keys, and telling which lack a link, or need none by `unchecked` or
  `empty`.
- Reading which columns are NOT NULL, and naming the optional links from them.
- With `--as-dumped`: which links come from the dump, and that neither the order of tables nor the
  option changes which rows are kept.
- Refusing unsafe dumps, such as one whose parent tables don't come first, one with a circle of
  required links, or a file that changes.
- The order of rows that waited, and that each row is written under its own `INSERT INTO …`.
- That the copied text is just the dump's comments, other statements and other tables.
- Printing the output, and the exit codes.
- Memory and time, which test/memory.py, test/large.py and test/as_dumped.py measure.

The tests compare whole outputs, and their order, with a slow model, in each dialect and with
several kinds of key and orders of columns. Slimmed dumps are loaded into a real SQLite and a real
Postgres, with their foreign keys. That Postgres writes its dump by a query, and not by pg_dump. The
samples of pg_dump's and mysqldump's layout were written by hand, and nothing is loaded into MySQL.
SQLite also judges which lookalike keys are the same, in each type of column. And for drawn
schemas with faulty links, it says which keys should be named and whether the rest hold.
With `--as-dumped`, each of the model's dumps is run again in its own order and in another. Drawn
schemas with circles are slimmed in several orders with no links file, and loaded into SQLite. Both
the model's dumps and those schemas are also slimmed with some tables emptied.
