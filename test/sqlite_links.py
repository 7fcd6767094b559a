#!/usr/bin/env python3
"""Draws schemas and faulty links. SQLite says which keys there are, and whether they hold."""
import os
import random
import subprocess

from sqlite_helpers import load

TABLES = ["countries", "customers", "orders", "items", "notes"]
OPTIONS = "--links links --start customers.id --percent 50 --dialect sqlite".split()


def draw_table(rng, table):
    """Its columns a and b may refer to it or to an earlier table."""
    columns, constraints = [], []
    for column in "ab":
        target = rng.choice(TABLES[:TABLES.index(table) + 1]) + rng.choice(["", "(id)", "(code)"])
        place = rng.choice(["column", "table", "nowhere"])
        columns.append(f"{column} INT REFERENCES {target}" if place == "column" else column)
        if place == "table":
            constraints.append(f"FOREIGN KEY ({column}) REFERENCES {target}")
    items = ["id INT PRIMARY KEY", "code INT UNIQUE", *columns, *constraints]
    return f"CREATE TABLE {table} ({', '.join(items)});\n" + "".join(
        f"INSERT INTO {table} VALUES ({n}, {9 - n}, {rng.randint(1, 8)}, {rng.randint(1, 8)});\n"
        for n in range(1, 9))


def keys_of(database):
    return [(table, column, target, to or "id") for table in TABLES for _, _, target, column, to, *_
            in database.execute(f"PRAGMA foreign_key_list({table})")]


exit_codes = []
for seed in range(400):
    rng = random.Random(seed)
    dump = "".join(draw_table(rng, table) for table in TABLES)
    keys = keys_of(load(dump))
    linked = [key if rng.random() < 0.9 else (*key[:3], rng.choice(["id", "code"]))
              for key in keys if rng.random() < 0.8]
    with open("links", "w") as links:
        for table, column, target, to in linked:
            links.write(f"{table}.{column} -> {target}.{to} {rng.choice(['', 'optional'])}\n")

    run = subprocess.run([os.environ["PROGRAM"], *OPTIONS], input=dump, capture_output=True,
                         text=True)
    if run.returncode == 0:
        assert load(run.stdout).execute("PRAGMA foreign_key_check").fetchall() == [], seed

    slimmed = {"customers"} | {key[0] for key in linked}
    unlinked = [key for key in keys if key[2] in slimmed and key not in linked]
    assert run.returncode == (1 if unlinked else 0), (seed, run.stderr)
    assert len(run.stderr.splitlines()) == len(unlinked), (seed, run.stderr)
    for table, column, target, _ in unlinked:
        assert f"{table}.{column} refers to {target}" in run.stderr, (seed, run.stderr)
    exit_codes.append(run.returncode)

assert exit_codes.count(0) >= 50 and exit_codes.count(1) >= 50
