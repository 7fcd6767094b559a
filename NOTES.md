# Notes

## Rules that must always hold
1. Every linked reference in my small dump points to a row that is also in it.
2. A row is dropped when any of its required parents was dropped. A required reference is never
   blanked to save it.
3. Apart from blanked optional references, my values are copied exactly, with their quoting.
4. Nothing else is lost. A row is dropped only if it isn't in the sample, lacks a required parent or
   is in a table that I've marked `empty`, and a reference is blanked only if its row isn't in the
   output. Neither happens for the case of A to Z in a reference to a `nocase` column, or by a
   foreign key that's about another table or column. No row is written twice.
5. The dump streams through: of its rows, only kept keys and waiting rows are remembered. An emptied
   table takes no more memory than one statement does, however many rows it has.
6. A dump that can't be slimmed safely is refused. If a run exits with 0, I get a right dump, in
   which slimming has broken no foreign key that my dump declares. The only exceptions are my own
   `unchecked`, a mistaken `nocase` and the limits that README.md gives.
7. If a run exits with 0, no column that my dump declares NOT NULL has been blanked, and the output
   has no row of a table that I've marked `empty`.
8. With `--as-dumped`, the same rows are kept and the same references blanked, in whatever order the
   tables come. If my dump also slims without it, the two outputs are the same, byte for byte.

## Other rules
A described table is the starting one, an emptied one, or one at either end of a link, whether the
link is mine or comes from the dump.

### Rows and values
- A sampled row whose required parent wasn't sampled is dropped, so the sample can be smaller than
  was asked for. A row of the starting table whose key is NULL is sampled by its whole text.
- A NULL refers to nothing, so it never drops a row, even in a required reference. A reference that
  already pointed at a missing row is treated as one to a dropped row.
- Rows keep their order, except that one that waited comes after its parent, or at its table's end.
  Rows that refer to each other in a cycle are kept, unless one of them requires a dropped row.
- The rows of a table that refers to itself can't have another table's rows among them. Nor can
  they have over 1 MiB of other statements in a row while one waits, since those are held too.
- Quoting and a number's spelling don't matter in a key, so 7, 7.0 and '7' are one. But in SQLite, a
  column that others refer to can't have numbers both with and without quotes. `nocase` leaves
  bytes such as X'41' alone.
- An INSERT is refused if it leaves out a key or a reference, since its default isn't known, or if
  one isn't a literal or is a fraction with a cast.
- An emptied table's INSERTs have to be simple ones, but their values aren't read or counted.

### The order of columns
- Once an ALTER TABLE has added, dropped or moved a column, the order of the columns has to come
  from the INSERTs or the links file, even after another CREATE TABLE of that name.
- Two CREATE TABLEs of one name agree if their columns differ only in case or in type. One that
  doesn't spell them all out, as with LIKE, agrees with none. Rows that come before the second are
  read by the first.

### Which table a name means
- My `shop.orders` doesn't cover the dump's `orders`. A dump that defines or fills `orders` is then
  refused, and my link or `unchecked` doesn't cover a key that's declared on `orders`.
- A table that isn't in the dump has no schema unless I give it one. So under `--allow-missing`, a
  key to `auth.users` gets no link from the dump to my `users`, and is named.
- A key that names no schema means the dump's table. A key to `customers` needs a link to each
  slimmed table that it may mean, such as `shop.customers`.
- An `empty` or a `nocase` line has to name its table as my links do, with or without a schema. For
  a link from the dump, a `nocase` line can have either. An `empty` line counts as emptying the
  starting table if it may mean that one, as `shop.customers` may mean `customers`.
- A described table can't have rows both before and after a USE, a `\connect` or a new search path.
- Of several CREATE TABLEs of one name, a statement is about the last that came under the same USE,
  `\connect` or search path, spelled the same, unless an IF NOT EXISTS made that one do nothing.
- An INSERT into a table whose name is written as `U&"…"` is refused, and so is a key to one.
- A message shows a name's byte that isn't UTF-8 like `\xe7`, and a backslash before an x as `\x5c`.

### Links and foreign keys
- A column that others refer to can't be an optional reference itself, since blanking it would take
  their key away. Such a links file is refused.
- A foreign key needs its link, and a column counts as NOT NULL, even if the dump drops that later.
  A key that MySQL would ignore needs its link too, and one that can't be read is refused.
- A serial or an identity column counts as NOT NULL. So does one that's NOT NULL in a table that its
  own inherits from, is LIKE, is a partition of or has as a partition.
- A key to a partition of a slimmed table, or to the table that a slimmed one is a partition of, is
  named, and no link covers it. Nor does a link from one of the two cover a key on the other.
- A link to a table doesn't cover the rows of its heirs, just as a foreign key doesn't.
- In Postgres, a MATCH FULL key of several columns is named if one of them has an optional link,
  whatever it refers to, since blanking just that column would break it.
- The foreign keys of an emptied table's partitions need no links.
- An `unchecked` that excuses no key is no mistake.

### With `--as-dumped`
- A link from the dump spells a table as my lines or `--start` do, and otherwise as the dump does.
- Besides those that README.md lists, a key gets no link from the dump, and so is named, if it ends
  at a column that I've linked as optional, if its name for a table could mean several or is written
  as `U&"…"`, or if it's declared on `shop.orders` and the dump defines or fills `orders`.
- Two keys from one column to the same column share a link, which is required if either cascades.
  If one is to `users` and the other to `auth.users` in a dump that has `users`, both are named.
- My own circle of required links is let through if one of its tables has no rows in the dump, but
  only if no link comes from the dump.
- A dump file counts as changed if another file takes its name during the run.

### Statements that are refused
- COPY and LOAD are refused, and so are client commands that may run other SQL: MySQL's `source`,
  SQLite's dot commands, and psql's apart from a few such as `\connect`, `\restrict` and `\set`. Any
  other backslash outside quotes is refused too.
- A statement that names a described table, or one that shares its rows, is refused unless it's
  known to leave the rows alone, as GRANT, LOCK, CREATE INDEX and most ALTERs do. That refuses an
  UPDATE, a CREATE TABLE … AS, a renaming of the table or its columns, and a DO or CALL that has its
  name in a string, even one that only adds a constraint.
- A DELETE, TRUNCATE, DROP TABLE or CREATE OR REPLACE TABLE of such a table is only refused after
  the described table's rows. So is an ALTER TABLE that drops a column or a partition, or converts a
  column with USING.
- Those rules cover what's in a comment that MySQL runs, such as `/*!40000 … */`. So do the rules on
  columns, on keys and on USE. An INSERT into a described table can't have such a comment.
- Outside SQLite, square brackets count as a name after a comma, an operator, an opening parenthesis
  or a keyword such as REFERENCES, unless they're inside an array's. A keyword that can also be a
  name in Postgres, such as ADD, needs a space before the bracket.
