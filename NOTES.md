# Notes

## Open questions about the spec
- **What does a name without a schema mean if the dump has no such table,** as `--allow-missing`
  permits? The dump then gives it no schema, so a key to `auth.users` gets no link from the dump to
  my `users`, and is named. Writing `auth.users` myself settles it.
- **Should a key that names no schema be doubted too?** A key to `users` is taken to mean the dump's
  `public.users`. If a search path made it mean a table that isn't in the dump, rule 14 could be
  broken, so README.md gives that as a limit.

## Rules that must always hold
1. Every linked reference in my small dump points to a row that is also in it.
2. A row is dropped when any of its required parents was dropped. A required reference is never
   blanked to save it.
3. Apart from blanked optional references, my values are copied exactly, with their quoting.
4. Nothing else is lost: a row is dropped only if it isn't in the sample, lacks a required parent or
   is in a table that I've marked `empty`, and a reference is blanked only if its row isn't in the
   output. No row is written twice.
5. The dump streams through: of its rows, only kept keys and waiting rows are remembered.
6. No row is dropped, and no reference blanked, merely for the case of A to Z in a reference to a
   `nocase` column.
7. If a run exits with 0, slimming has broken no foreign key that my dump declares, except by my own
   `unchecked` or a mistaken `nocase`.
8. A dump that can't be slimmed safely is refused. I never get a wrong dump with exit code 0, except
   by those two lines or by the limits that README.md gives. Those limits apply to rule 7 too.
9. With `--as-dumped`, the same rows are kept and the same references blanked, in whatever order the
   tables come.
10. If my dump slims without `--as-dumped`, it gives the same output with it, byte for byte.
11. If a run exits with 0, no column that my dump declares NOT NULL has been blanked.
12. If a run exits with 0, the output has no row of a table that I've marked `empty`.
13. However many rows that table has, they take no more memory than one statement does.
14. A row is never dropped, or a value blanked, by a foreign key that's about another table or
    column.

## Other rules
- A row waits until its parent in its own table is kept, or until that table's rows end.
- A sampled row whose required parent wasn't sampled is dropped, so the sample can be smaller than
  was asked for.
- Without `--as-dumped`, tables that refer to each other are refused, as parents can't come first.
- With it, my own circle of required links is let through if one of its tables has no rows in the
  dump, but only if no link comes from the dump.
- A dump that has `orders` where the links say `shop.orders` is refused. Links that leave out the
  schema match it.
- A column that others refer to can't be an optional reference itself, since blanking it would take
  their key away. Such a description is refused.
- A foreign key needs its link even if the dump drops it later, or MySQL would ignore it. One that
  can't be read is refused.
- A link or an `unchecked` for `shop.orders` doesn't cover a key that the dump declares on `orders`.
  A key to `customers` needs a link to each slimmed table that it may mean, like `shop.customers`.
- A key to a partition of a slimmed table, or to the table that a slimmed one is a partition of, is
  named too, and no link covers it. Nor does a link from one of the two cover a key on the other.
- In Postgres, a MATCH FULL key of several columns is named if one of them has an optional link,
  whatever it refers to, since blanking just that column would break it.
- A column counts as NOT NULL even if the dump drops that later. So does a serial or an identity
  column, and one that's NOT NULL in a table that its own inherits from, is LIKE, is a partition of
  or has as a partition.
- A link from the dump spells a table as my lines or `--start` do, and otherwise as the dump does.
- A key also gets no link from the dump, and so is named, if it ends at a column that I've linked as
  optional, or if its name for a table could mean several, or is written as `U&"…"`.
- Nor does a key that's declared on `shop.orders` get one if the dump defines or fills `orders`.
- Of several CREATE TABLEs of one name, a statement is about the last that came under the same USE,
  `\connect` or search path, spelled the same, unless an IF NOT EXISTS made that one do nothing. A
  key that's only on another than the filled one gets no link from the dump, and is named.
- Two keys from one column to the same column share a link, which is required if either cascades.
  If one is to `users` and the other to `auth.users` in a dump that has `users`, both are named.
- A table that a link from the dump starts from is a described table, with all the same refusals.
- A dump file counts as changed if another file takes its name during the run.
- An `unchecked` that excuses no key is no mistake.
- An `empty` line has to name its table as my links do, with or without a schema. It counts as
  emptying the starting table if it may mean that one, as `shop.customers` may mean `customers`.
- A link from an emptied table needs no order of tables, makes no circle, and may be optional on a
  NOT NULL column. The table that it ends at is still a described one.
- The foreign keys of an emptied table's partitions need no links either.
- An emptied table's INSERTs have to be simple ones, but their values aren't read or counted.
- Without `--as-dumped`, an emptied table still has to come before the tables that refer to it.
- A NULL refers to nothing, so it never drops a row, even in a required reference.
- A reference that already pointed at a missing row is treated as one to a dropped row.
- Keys are compared exactly, apart from `nocase`, quoting and a number's spelling: 7, 7.0 and '7'
  are one key. `nocase` leaves bytes such as X'41' alone.
- A `nocase` line has to name its table as my link does, with or without a schema. For a link from
  the dump, either will do.
- In SQLite, a column that others refer to can't have numbers both with and without quotes.
- A key or a reference that isn't a literal is refused, and so is a fraction with a cast.
- A row of the starting table whose key is NULL is sampled by its whole text.
- An INSERT that leaves out a key or a reference is refused, since its default isn't known.
- Once an ALTER TABLE has added, dropped or moved a column, the order of the columns has to come
  from the INSERTs or the links file, even after another CREATE TABLE of that name.
- Two CREATE TABLEs of one name agree if their columns differ only in case or in type. One that
  doesn't spell them all out, as with LIKE, agrees with none. Rows that come before the second are
  read by the first.
- A link to or from a table doesn't cover the rows of its heirs, just as a foreign key doesn't.
  Nor does `empty` reach them.
- Rows keep their order, except that one that waited comes after its parent, or at its table's end.
  Rows that refer to each other in a cycle are kept, unless one of them requires a dropped row.
- The rows of a table that refers to itself can't have another table's rows among them. Nor can
  they have over 1 MiB of other statements in a row while one waits, since those are held too.
- A described table can't have rows both before and after a USE, a `\connect` or a new search path.
- COPY and LOAD are refused, and so are client commands that may run other SQL: MySQL's `source`,
  SQLite's dot commands, and psql's apart from a few such as `\connect`, `\restrict` and `\set`.
- A statement that names a described table, or one that shares its rows, is refused unless it's
  known to leave the rows alone, as GRANT, LOCK, CREATE INDEX and most ALTERs do. That refuses an
  UPDATE, a CREATE TABLE … AS, a renaming of the table or its columns, and a DO or CALL that has its
  name in a string, even one that only adds a constraint.
- A DELETE, TRUNCATE, DROP TABLE or CREATE OR REPLACE TABLE of such a table is only refused after
  the described table's rows. So is an ALTER TABLE that drops a column or a partition, or converts a
  column with USING.
- Those rules cover what's in a comment that MySQL runs, such as `/*!40000 … */`. So do the rules on
  columns and on USE. An INSERT into a described table can't have such a comment.
- A message shows a name's byte that isn't UTF-8 like `\xe7`, and a backslash before an x as `\x5c`.
- An INSERT into a table whose name is written as `U&"…"` is refused, and so is a key to one.
- Outside SQLite, square brackets count as a name after a comma, an operator, an opening parenthesis
  or a keyword such as REFERENCES, unless they're inside an array's. A keyword that can also be a
  name in Postgres, such as ADD, needs a space before the bracket.
- A backslash outside quotes is refused, unless it starts a command for psql.
