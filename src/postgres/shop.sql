-- A shop with keys of several types, odd names and values, and forward references and cycles.
CREATE SCHEMA shop;

CREATE TABLE shop."Customers" (
  id bigint PRIMARY KEY,
  name text,
  email text UNIQUE,
  referrer bigint REFERENCES shop."Customers");

CREATE TABLE shop.coupons (
  code text PRIMARY KEY,
  owner text NOT NULL REFERENCES shop."Customers" (email));

CREATE TABLE shop.orders (
  tags text[],
  coupon text REFERENCES shop.coupons,
  id uuid PRIMARY KEY,
  serial numeric(8, 2) UNIQUE,
  customer integer NOT NULL REFERENCES shop."Customers",
  placed timestamptz,
  details jsonb);

CREATE TABLE shop."order notes" (
  id bytea PRIMARY KEY,
  "order" uuid NOT NULL REFERENCES shop.orders,
  follows numeric REFERENCES shop.orders (serial),
  thread bytea NOT NULL REFERENCES shop."order notes" DEFERRABLE INITIALLY DEFERRED,
  is_read boolean);

CREATE TABLE shop.countries (name text);

INSERT INTO shop.countries
VALUES ('O''Hara'), ('C:\'), (E'a);\n--b'), ('NULL'), (E'é\r\n'), (''), ('"'), ('$$'), ('007');

CREATE FUNCTION odd_text(n int) RETURNS text LANGUAGE sql
RETURN (SELECT name FROM shop.countries ORDER BY name OFFSET n % 9 LIMIT 1);

-- A referrer comes later, so the whole dump wouldn't load if its foreign keys came first.
INSERT INTO shop."Customers"
SELECT n - 20, odd_text(n), odd_text(n) || n, CASE WHEN n < 110 THEN n - 19 + n % 7 END
FROM generate_series(0, 119) n;

INSERT INTO shop.coupons
SELECT odd_text(n) || '#' || n, odd_text(n * 2) || n * 2 FROM generate_series(0, 59) n;

INSERT INTO shop.orders
SELECT
  ARRAY[odd_text(n), NULL],
  CASE WHEN n % 5 > 0 THEN odd_text(n % 60) || '#' || n % 60 END,
  md5(n::text)::uuid,
  (n - 50) / 4.0,
  n * 7 % 120 - 20,
  timestamptz '2020-01-01 00:00Z' + n * interval '1 hour',
  jsonb_build_object('text', odd_text(n))
FROM generate_series(0, 199) n;

-- Notes 0 and 1 require each other, as do 4 and 5. Notes 2 and 3 hang from the first pair.
INSERT INTO shop."order notes"
SELECT
  int4send(n),
  md5((n % 200)::text)::uuid,
  trim_scale((n * 3 % 200 - 50) / 4.0),
  int4send(n + (ARRAY[1, -1, 1, -3])[n % 4 + 1]),
  n % 2 = 0
FROM generate_series(0, 239) n;
