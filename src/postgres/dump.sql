-- Has Postgres write the schema `shop` as a dump, from its catalog. pg_dump can't be used, since a
-- test's database is on a simulated network.

-- They're in the order that they were created in, which has parents first.
CREATE VIEW shop_tables AS
SELECT oid::regclass AS id FROM pg_class
WHERE relnamespace = 'shop'::regnamespace AND relkind = 'r';

CREATE VIEW shop_columns AS
SELECT id, attnum, quote_ident(attname) AS name, format_type(atttypid, atttypmod) AS type,
  attnotnull AS is_required, typcategory IN ('N', 'B') AS is_bare
FROM shop_tables JOIN pg_attribute ON attrelid = id JOIN pg_type ON pg_type.oid = atttypid
WHERE attnum > 0;

CREATE FUNCTION dump_links() RETURNS text LANGUAGE sql RETURN (
  SELECT string_agg(
    format('%s.%s -> %s.%s%s', child.id, child.name, parent.id, parent.name,
      CASE WHEN NOT child.is_required THEN ' optional' END),
    E'\n' ORDER BY conname)
  FROM pg_constraint
  JOIN shop_columns child ON (child.id, child.attnum) = (conrelid, conkey[1])
  JOIN shop_columns parent ON (parent.id, parent.attnum) = (confrelid, confkey[1]));

CREATE FUNCTION dump_tables() RETURNS text LANGUAGE sql RETURN (
  SELECT E'CREATE SCHEMA shop;\n' || string_agg(
    format(E'CREATE TABLE %s (\n%s\n);\n', id, columns), '' ORDER BY id)
  FROM (
    SELECT id, string_agg(
      concat('    ', name, ' ', type, CASE WHEN is_required THEN ' NOT NULL' END),
      E',\n' ORDER BY attnum) AS columns
    FROM shop_columns GROUP BY id) AS tables);

CREATE FUNCTION dump_constraints() RETURNS text LANGUAGE sql RETURN (
  SELECT string_agg(
    format(E'ALTER TABLE ONLY %s ADD %s;\n', id, pg_get_constraintdef(oid)),
    '' ORDER BY contype = 'f', conname)
  FROM pg_constraint JOIN shop_tables ON id = conrelid);

CREATE FUNCTION dump_rows(rows_per_insert bigint, lists_columns boolean) RETURNS text
LANGUAGE plpgsql AS $$
DECLARE
  source record;
  inserts text;
  dump text = '';
BEGIN
  FOR source IN
    SELECT id, string_agg(name, ', ' ORDER BY attnum) AS names, string_agg(
      format(CASE WHEN is_bare THEN 'coalesce(%s::text, ''NULL'')' ELSE 'quote_nullable(%s)' END,
        name),
      ', ' ORDER BY attnum) AS literals
    FROM shop_columns GROUP BY id ORDER BY id
  LOOP
    EXECUTE format($query$
      SELECT string_agg($1 || rows || E';\n', '' ORDER BY batch) FROM (
        SELECT n / $2 AS batch, string_agg(row, E',\n\t' ORDER BY n) AS rows FROM (
          SELECT row_number() OVER () AS n, '(' || concat_ws(', ', %s) || ')' AS row FROM %s
        ) AS rows GROUP BY 1
      ) AS batches
      $query$, source.literals, source.id)
    INTO inserts
    USING format('INSERT INTO %s %sVALUES ', source.id,
      CASE WHEN lists_columns THEN '(' || source.names || ') ' END), rows_per_insert;

    dump = format(E'%s\n--\n-- Data for %s\n--\n\n%s', dump, source.id, inserts);
  END LOOP;
  RETURN dump;
END $$;
