#!/bin/sh
# Runs the built program, $PROGRAM, in an empty folder.
set -eu

echo 'orders.customer_id -> customers.id' > links
printf '%s\n' 'INSERT INTO customers (id) VALUES (1), (2);' \
  'INSERT INTO orders (customer_id) VALUES (2), (1);' > dump
printf '%s\n' 'INSERT INTO customers (id) VALUES (1);' \
  'INSERT INTO orders (customer_id) VALUES (1);' > expected
"$PROGRAM" --links links --start customers.id --percent 50 < dump > out
diff expected out
