#!/usr/bin/env python3
"""Checks that memory follows the kept keys and the waiting rows, and not the size of the dump."""
import os
import subprocess
import sys

with open("links", "w") as links:
    links.write("""
        orders.customer -> customers.id
        orders.coupon -> coupons.id optional
        items.order_id -> orders.id
        items.gift_for -> customers.id optional
        posts.parent -> posts.id optional
        notes.parent -> notes.id
        customers (id, name)
        orders (id, customer, coupon)
        items (order_id, gift_for)
        posts (id, parent, text)
        notes (id, parent, text)
        audit empty
        audit.previous -> audit.id
        remarks.entry -> audit.id
    """)

MB = 1 << 20
TEXT = "'" + "x" * 4000 + "'"
ONE_ORDER = "INSERT INTO orders VALUES (1, NULL, NULL);\n"
ONE_WAITING = "INSERT INTO posts VALUES (1, 2, '');\n"


def peak_bytes(percent, opening, line, count, as_dumped):
    """Streams the dump, since a child's peak counts this script's memory too."""
    options = f"--links links --start customers.id --percent {percent} --allow-missing".split()
    if as_dumped:
        with open("dump", "w") as dump:
            dump.write(opening)
            dump.writelines(map(line, range(count)))
        options += ["--as-dumped", "dump"]
    child = subprocess.Popen([os.environ["PROGRAM"], *options], stdin=subprocess.PIPE,
                             stdout=subprocess.DEVNULL, text=True)
    if not as_dumped:
        child.stdin.write(opening)
        child.stdin.writelines(map(line, range(count)))
    child.stdin.close()
    _, status, usage = os.wait4(child.pid, 0)
    assert status == 0
    return usage.ru_maxrss * (1 if sys.platform == "darwin" else 1024)


def check(name, count, line, opening="", percent=100, bytes_each=0, modes=(False, True)):
    """Each line may cost `bytes_each`, and all of them 6 MB more than ten lines do."""
    growths = [peak_bytes(percent, opening, line, count, as_dumped)
               - peak_bytes(percent, opening, line, 10, as_dumped) for as_dumped in modes]
    print(f"{name}: {max(growths) / MB:.1f} MB")
    assert max(growths) <= 6 * MB + count * bytes_each, (name, growths)
    return min(growths)


check("customers outside the sample", 1_000_000,
      lambda n: f"INSERT INTO customers VALUES ({n}, 'Ann');\n", percent=0)
check("rows that lack a parent", 1_000_000,
      lambda n: f"INSERT INTO orders VALUES ({n}, {n}, {n});\n")
check("kept rows that have no key, with a blanked reference", 1_000_000,
      lambda n: f"INSERT INTO items VALUES (1, {n});\n", ONE_ORDER)
check("a table that's copied whole", 20_000,
      lambda n: f"-- {n}\nINSERT INTO log VALUES ({TEXT});\n", ONE_WAITING)
check("other statements", 20_000, lambda n: f"SELECT lowrite(0, {TEXT});\n", ONE_ORDER)
check("other statements while a row waits", 20_000,
      lambda n: f"SELECT lowrite(0, {TEXT});\n", ONE_WAITING)

check("an emptied table that's referred to, by itself too", 1_000_000,
      lambda n: f"-- {n}\nINSERT INTO audit (id, previous) VALUES ({n}, {n + 1});\n", ONE_WAITING)
check("an emptied table's long statements", 2000,
      lambda n: f"INSERT INTO audit VALUES {f'({n}, NULL), ' * 2000}(0, 0);\n")

# One huge statement costs no more than it does when it's copied whole.
copied, emptied = [
    peak_bytes(100, f"INSERT INTO {table} VALUES (0)",
               lambda n: ",(1)" if n < 3_000_000 else ";", 3_000_001, False)
    for table in ["log", "audit"]]
assert emptied <= copied + MB, (emptied, copied)

# A kept row costs only its key, even if it has waited.
check("kept rows", 20_000,
      lambda n: f"INSERT INTO customers VALUES ({n}, {TEXT});\n", bytes_each=200)
check("rows that wait for the next one", 20_000,
      lambda n: f"INSERT INTO notes VALUES ({n}, {n | 1}, {TEXT});\n", bytes_each=200)

# With --as-dumped, a row isn't held for a parent that comes later, nor is its place remembered.
check("rows before their parents, and among them", 300_000,
      lambda n: f"INSERT INTO orders VALUES ({n}, {n}, NULL);\n"
                f"INSERT INTO customers VALUES ({n}, 'Ann');\n", percent=0, modes=[True])
check("kept rows before their parents", 20_000,
      lambda n: f"INSERT INTO orders VALUES ({n}, {n}, NULL);\n"
                f"INSERT INTO customers VALUES ({n}, {TEXT});\n", bytes_each=400, modes=[True])

# A waiting row is held once, and once more as it's written. The measure has to notice that.
growth = check("rows that wait to the end", 10_000,
               lambda n: f"INSERT INTO posts VALUES ({n}, -1, {TEXT});\n", bytes_each=3 * len(TEXT))
assert growth >= 20 * MB
