#!/usr/bin/env python3
"""Runs large dumps, in the shapes that could take quadratic time or overflow the stack."""
import os
import subprocess

with open("links", "w") as links:
    links.write("""
        orders.customer -> customers.id
        posts.parent -> posts.id
        customers (id, name)
        orders (id, customer)
        posts (id, parent)
    """)


def inserts(table, rows):
    return "".join(f"INSERT INTO {table} VALUES ({a}, {b});\n" for a, b in rows)


def slim(dump, percent):
    """Streams the dump, and checks that it gives the same as a file."""
    options = f"--links links --start customers.id --percent {percent} --allow-missing".split()
    command = [os.environ["PROGRAM"], *options]
    output = subprocess.check_output(command, input=dump.encode(), timeout=50)
    with open("dump", "w") as file:
        file.write(dump)
    assert subprocess.check_output([*command, "--as-dumped", "dump"], timeout=50) == output
    return output.decode()


# Many rows, of which few are kept.
customers = inserts("customers", ((n, "'name'") for n in range(200_000)))
orders = [(n, n * 7 % 200_000) for n in range(1_000_000)]
kept_customers = slim(customers, 1)
kept = {int(line.split("(")[1].split(",")[0]) for line in kept_customers.splitlines()}
assert 1800 <= len(kept) <= 2200
assert slim(customers + inserts("orders", orders), 1) == (
    kept_customers + inserts("orders", (order for order in orders if order[1] in kept)))

# One huge statement, and one huge value.
statement = "INSERT INTO customers VALUES " + ",".join(f"({n},'a')" for n in range(500_000)) + ";\n"
assert slim(statement, 100) == statement
value = inserts("customers", [(1, "'" + ";\n" * 20_000_000 + "'")])
assert slim(value, 100) == value

# A long chain of forward references, which ends in a root, in a missing row or in a cycle.
last = 200_000
chain = [(n, n + 1) for n in range(last)]
rooted = chain + [(last, "NULL")]
assert slim(inserts("posts", rooted), 1) == inserts("posts", reversed(rooted))
assert slim(inserts("posts", chain), 1) == ""
cycle = inserts("posts", chain + [(last, 0)])
assert slim(cycle, 1) == cycle

# A huge schema, and a very wide key. Every key and column that lacks a link is named.
columns = [f"column_with_a_long_name_{n}" for n in range(1000)]
schema = "".join(f"CREATE TABLE t{n} (id int PRIMARY KEY, owner int REFERENCES customers);\n"
                 for n in range(5000))
schema += f"ALTER TABLE wide ADD FOREIGN KEY ({', '.join(columns)}) REFERENCES orders;\n"
options = "--links links --start customers.id --percent 1 --allow-missing".split()
run = subprocess.run([os.environ["PROGRAM"], *options], input=schema, capture_output=True,
                     text=True, timeout=50)
assert (run.returncode, run.stdout) == (1, schema)
assert [line.split(" refers to ")[0] for line in run.stderr.splitlines()] == [
    *(f"slim-dump: t{n}.owner" for n in range(5000)),
    "slim-dump: " + ", ".join(f"wide.{column}" for column in columns)]
