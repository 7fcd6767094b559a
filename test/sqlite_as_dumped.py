#!/usr/bin/env python3
"""Draws schemas whose tables refer to any others, and slims each in several orders with no links
file. SQLite says what's declared and loads the result, which a plain model has to agree with.
Then it does the same with some tables marked empty."""
import os
import random
import subprocess

from sqlite_helpers import load

TABLES = ["countries", "customers", "items", "notes", "orders"]
COLUMNS = ["id", "code", "a", "b"]


def draw_table(rng, table):
    """Any column but id may refer to any table. Some references are to no row."""
    columns = ["id INT PRIMARY KEY"]
    for column in COLUMNS[1:]:
        rules = ["UNIQUE"] if column == "code" else []
        if rng.random() < 0.2:
            rules.append("NOT NULL")
        if rng.random() < (0.2 if column == "code" else 0.7):
            rules.append("REFERENCES " + rng.choice(TABLES) + rng.choice(["", "(id)", "(code)"]))
            rules.append(rng.choice(["", "", "", "ON UPDATE CASCADE", "ON DELETE CASCADE"]))
        columns.append(" ".join([column, "INT", *rules]))
    return f"CREATE TABLE {table} ({', '.join(columns)});\n" + "".join(
        f"INSERT INTO {table} VALUES ({n}, {code}, {rng.randint(1, 9)}, {rng.randint(1, 8)});\n"
        for n, code in enumerate(rng.sample(range(1, 9), 8), 1))


def rows_of(database):
    return {table: set(database.execute(f"SELECT * FROM {table}")) for table in TABLES}


def slim(dump, *options):
    with open("dump.sql", "w") as file:
        file.write(dump)
    common = "--start customers.id --percent 70 --dialect sqlite dump.sql".split()
    return subprocess.run([os.environ["PROGRAM"], *options, *common], capture_output=True,
                          text=True)


def links_of(database, emptied):
    """Returns each as (table, column, parent, key, is_required)."""
    keys = [(table, column, parent, key or "id", on_delete == "CASCADE")
            for table in TABLES if table not in emptied
            for _, _, parent, column, key, _, on_delete, _
            in database.execute(f"PRAGMA foreign_key_list({table})")]
    not_null = {(table, row[1]) for table in TABLES
                for row in database.execute(f"PRAGMA table_info({table})") if row[3]}
    needed = []
    for _ in TABLES * 2:
        slimmed = ["customers", *emptied] + [key[0] for key in needed]
        needed = [key for key in keys if key[2] in slimmed]
    targets = {key[2:4] for key in needed}
    return [(*key[:4], key[4] or key[:2] in not_null | targets) for key in needed]


def tables_in_circles(links):
    needs = {(link[0], link[2]) for link in links if link[4] and link[0] != link[2]}
    for _ in TABLES:
        needs |= {(a, d) for a, b in needs for c, d in needs if b == c}
    return {a for a, b in needs if a == b}


def model(rows, links, sample, emptied):
    def lost(table, row, is_required):
        return {column for child, column, parent, key, required in links
                if (child, required) == (table, is_required) and row[COLUMNS.index(column)]
                not in [other[COLUMNS.index(key)] for other in rows[parent]]}

    rows["customers"] = {row for row in rows["customers"] if row[0] in sample}
    rows.update({table: set() for table in emptied})
    while orphans := [(table, row) for table in TABLES for row in rows[table]
                      if lost(table, row, True)]:
        for table, row in orphans:
            rows[table].remove(row)
    return {table: {tuple(None if column in lost(table, row, False) else value
                          for column, value in zip(COLUMNS, row)) for row in rows[table]}
            for table in TABLES}


sampled = slim("CREATE TABLE customers (id);" + "".join(
    f"INSERT INTO customers VALUES ({n});" for n in range(1, 9)), "--as-dumped")
sample = {n for n, in load(sampled.stdout).execute("SELECT id FROM customers")}
assert 0 < len(sample) < 8

counts = {(outcome, has_marks): 0 for outcome in ["refused", "streamed", "only as dumped"]
          for has_marks in [False, True]}
for seed in range(1200):
    rng = random.Random(seed)
    parts = [draw_table(rng, table) for table in TABLES]
    whole = load("".join(parts))
    emptied = [] if seed < 400 else rng.sample([name for name in TABLES if name != "customers"],
                                               rng.randint(1, 2))
    links = links_of(whole, emptied)
    lines = sorted(f"{table}.{column} -> {parent}.{key}{'' if is_required else ' optional'}"
                   for table, column, parent, key, is_required in links)
    marks = [f"{table} empty" for table in emptied]
    for name, content in [("marks", marks), ("links", marks + lines)]:
        with open(name, "w") as file:
            file.write("\n".join(content))
    expected = model(rows_of(whole), links, sample, emptied)

    for _ in range(3):
        rng.shuffle(parts)
        run = slim("".join(parts), "--as-dumped", *(["--links", "marks"] if emptied else []))
        messages = run.stderr.splitlines()
        assert sorted(messages[:len(lines)]) == lines, (seed, run.stderr)
        named = {name for line in messages[len(lines):] for name in line.split(": ")[2].split(", ")}
        assert named == tables_in_circles(links), (seed, run.stderr)
        if named:
            assert (run.returncode, run.stdout) == (1, ""), seed
            counts["refused", bool(emptied)] += 1
            continue

        assert run.returncode == 0, seed
        small = load(run.stdout)
        assert rows_of(small) == expected, seed

        # A key to a table that loses nothing has no link, and may have been broken already.
        slimmed = {"customers", *emptied} | {link[0] for link in links}
        assert not slimmed & {row[2] for row in small.execute("PRAGMA foreign_key_check")}, seed

        streamed = slim("".join(parts), "--links", "links")
        if streamed.returncode == 0:
            assert streamed.stdout == run.stdout, seed
        else:
            assert "--as-dumped" in streamed.stderr, (seed, streamed.stderr)
        counts["only as dumped" if streamed.returncode else "streamed", bool(emptied)] += 1

assert min(counts.values()) >= 100, counts
