#!/usr/bin/env python3
"""Has SQLite judge which keys are the same, for each pair of lookalikes in each type of column."""
import itertools
import os
import sqlite3
import subprocess

from sqlite_helpers import load, skip_without_sqlite3

skip_without_sqlite3()

KEYS = [7, "7", b"7", "07", 7.5, "7.5", 1e20, "7\n", "7\\n"]
OPTIONS = "--links links --start customers.id --percent 50 --dialect sqlite".split()

with open("links", "w") as links:
    links.write("orders.customer -> customers.id\nitems.order_id -> orders.id\n")


def dump_of(column_type, kept, dropped):
    """Customer 1 is in the sample, and 2 isn't. Returns None if the two keys are the same."""
    full = sqlite3.connect("full.db")
    full.executescript(f"""
        PRAGMA synchronous = OFF;
        CREATE TABLE customers (id INTEGER PRIMARY KEY);
        CREATE TABLE orders (id {column_type} UNIQUE, customer REFERENCES customers);
        CREATE TABLE items (order_id {column_type} REFERENCES orders (id), customer);
        INSERT INTO customers VALUES (1), (2);
    """)
    try:
        for table in ["orders", "items"]:
            full.execute(f"INSERT INTO {table} VALUES (?, 1), (?, 2)", (kept, dropped))
        full.commit()
        return subprocess.check_output(["sqlite3", "full.db", ".dump"])
    except sqlite3.IntegrityError:
        return None
    finally:
        full.close()
        os.remove("full.db")


for column_type in ["", "BLOB", "INT", "REAL", "TEXT"]:
    for pair in itertools.permutations(KEYS, 2):
        dump = dump_of(column_type, *pair)
        if dump is None:
            continue
        run = subprocess.run([os.environ["PROGRAM"], *OPTIONS], input=dump, capture_output=True)
        if run.returncode == 0:
            small = load(run.stdout.decode())
            assert small.execute("PRAGMA foreign_key_check").fetchall() == [], (column_type, pair)
            assert small.execute("SELECT customer FROM items").fetchall() == [(1,)], pair

        # Only a column that converts nothing can have a number both with and without quotes.
        is_mixed = (column_type in ["", "BLOB"] and any(key in [7, 7.5, 1e20] for key in pair)
                    and any(key in ["7", "07", "7.5"] for key in pair))
        assert run.returncode == (1 if is_mixed else 0), (column_type, pair)
