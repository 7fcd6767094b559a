-- Works out from the schema `whole` what the slimmed `shop` should hold, given which customers were
-- sampled, and lists the rows that differ.
CREATE VIEW differences AS
WITH customers AS (
  SELECT id, name, email, (SELECT id FROM shop."Customers" WHERE id = c.referrer) AS referrer
  FROM whole."Customers" c WHERE id IN (SELECT id FROM shop."Customers")
), coupons AS (
  SELECT * FROM whole.coupons WHERE owner IN (SELECT email FROM customers)
), orders AS (
  SELECT tags, (SELECT code FROM coupons WHERE code = coupon), id, serial, customer, placed, details
  FROM whole.orders WHERE customer IN (SELECT id FROM customers)
), lost_notes AS (
  WITH RECURSIVE lost AS (
    SELECT id FROM whole."order notes" WHERE "order" NOT IN (SELECT id FROM orders)
    UNION SELECT note.id FROM whole."order notes" note JOIN lost ON thread = lost.id)
  TABLE lost
), notes AS (
  SELECT id, "order", CASE WHEN follows IN (SELECT serial FROM orders) THEN follows END, thread,
    is_read
  FROM whole."order notes" WHERE id NOT IN (TABLE lost_notes)
), expected AS (
  SELECT r::text FROM customers r
  UNION ALL SELECT r::text FROM coupons r
  UNION ALL SELECT r::text FROM orders r
  UNION ALL SELECT r::text FROM notes r
  UNION ALL SELECT r::text FROM whole.countries r
), found AS (
  SELECT r::text FROM shop."Customers" r
  UNION ALL SELECT r::text FROM shop.coupons r
  UNION ALL SELECT r::text FROM shop.orders r
  UNION ALL SELECT r::text FROM shop."order notes" r
  UNION ALL SELECT r::text FROM shop.countries r
)
SELECT 'missing: ' || r AS difference FROM (TABLE expected EXCEPT ALL TABLE found) AS rows
UNION ALL SELECT 'extra: ' || r FROM (TABLE found EXCEPT ALL TABLE expected) AS rows;
