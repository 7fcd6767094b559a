#!/usr/bin/env python3
"""Slims a real SQLite dump, loads the result, and has SQLite check it."""
import os
import random
import sqlite3
import subprocess

from sqlite_helpers import skip_without_sqlite3

skip_without_sqlite3()

SCHEMA = """
CREATE TABLE "Customers" (
  id INTEGER PRIMARY KEY AUTOINCREMENT, name TEXT, name_size AS (length(name)),
  referrer REFERENCES "Customers");
CREATE TABLE coupons (code TEXT PRIMARY KEY, owner NOT NULL REFERENCES "Customers");
CREATE TABLE [order lines] (
  id BLOB PRIMARY KEY, price REAL, customer NOT NULL REFERENCES "Customers",
  coupon TEXT REFERENCES coupons);
CREATE TABLE countries (name TEXT);
CREATE TRIGGER greet AFTER INSERT ON countries BEGIN SELECT 1; SELECT ';'; END;
"""
LINKS = """
customers.referrer -> customers.id optional
coupons.owner -> customers.id
"order lines".customer -> customers.id
"order lines".coupon -> coupons.code optional
"""
TEXTS = ["O'Hara", "C:\\", "a);\n--b", "NULL", "é\r\n", "", '"', "007", "7"]

rng = random.Random(1)
full = sqlite3.connect("full.db")
full.executescript(SCHEMA)
ids = range(1, 1001)
codes = TEXTS + [f"{rng.choice(TEXTS)}#{n}" for n in range(300)]
full.executemany("INSERT INTO Customers VALUES (?, ?, ?)",
                 [(n, rng.choice(TEXTS), rng.choice([None, rng.choice(ids)])) for n in ids])
full.executemany("INSERT INTO coupons VALUES (?, ?)", [(code, rng.choice(ids)) for code in codes])
full.executemany("INSERT INTO [order lines] VALUES (?, ?, ?, ?)",
                 [(rng.randbytes(8), rng.random(), rng.choice(ids), rng.choice(codes))
                  for _ in range(3000)])
full.executemany("INSERT INTO countries VALUES (?)", [(text,) for text in TEXTS])
full.commit()

with open("links", "w") as links:
    links.write(LINKS)
dump = subprocess.check_output(["sqlite3", "full.db", ".dump"])
options = "--links links --start customers.id --percent 30 --dialect sqlite".split()
slimmed = subprocess.check_output([os.environ["PROGRAM"], *options], input=dump)

# The dump declares those same links.
with open("dump", "wb") as file:
    file.write(dump)
as_dumped = [os.environ["PROGRAM"], *options[2:], "--as-dumped", "dump"]
assert subprocess.check_output(as_dumped, stderr=subprocess.DEVNULL) == slimmed

subprocess.run(["sqlite3", "-bail", "small.db"], input=slimmed, check=True)
small = sqlite3.connect("small.db")


def rows(database, table):
    return set(database.execute(f"SELECT * FROM [{table}]"))


def if_in(key, kept):
    return key if key in kept else None


assert small.execute("PRAGMA foreign_key_check").fetchall() == []
customers = {row[0] for row in rows(small, "Customers")}
coupons = {row[0] for row in rows(small, "coupons")}
assert 250 <= len(customers) <= 350
assert rows(small, "Customers") == {
    (*row[:3], if_in(row[3], customers)) for row in rows(full, "Customers") if row[0] in customers}
assert rows(small, "coupons") == {row for row in rows(full, "coupons") if row[1] in customers}
assert rows(small, "order lines") == {
    (*row[:3], if_in(row[3], coupons)) for row in rows(full, "order lines") if row[2] in customers}
assert rows(small, "countries") == rows(full, "countries")
