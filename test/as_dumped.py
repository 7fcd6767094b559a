#!/usr/bin/env python3
"""Runs --as-dumped on real pipes, on files that change, and against the clock."""
import os
import subprocess

SLIM = [os.environ["PROGRAM"], "--start", "customers.id", "--percent", "50"]
AS_DUMPED = [*SLIM, "--as-dumped"]


def write(name, text):
    with open(name, "w") as file:
        file.write(text)


def table(name, parent, row_count):
    key = f" REFERENCES {parent} (id)" if parent else ""
    return f"CREATE TABLE {name} (id int PRIMARY KEY, parent int NOT NULL{key});\n" + "".join(
        f"INSERT INTO {name} VALUES ({n}, {n});\n" for n in range(row_count))


# A pipe is refused at once, even if nothing writes to it. So is a file on standard input.
os.mkfifo("pipe")
write("dump", table("customers", None, 1))
with open("dump") as dump:
    for operands, stdin in [(["pipe"], None), (["/dev/stdin"], subprocess.PIPE), ([], dump)]:
        run = subprocess.run(AS_DUMPED + operands, stdin=stdin, capture_output=True, timeout=50)
        assert (run.returncode, run.stdout) == (2, b""), (operands, run.stderr)


def overwrite_quietly():
    """Changes the dump's last byte, and leaves its size and its time as they were."""
    before = os.stat("dump")
    with open("dump", "r+") as file:
        file.seek(before.st_size - 1)
        file.write(" ")
    os.utime("dump", ns=(before.st_atime_ns, before.st_mtime_ns))


def append():
    with open("dump", "a") as file:
        file.write("COMMIT;\n")


def replace():
    write("other", "")
    os.rename("other", "dump")


# Once output has begun, the run can't finish until that's read.
for change in [overwrite_quietly, append, replace, lambda: os.truncate("dump", 1000)]:
    write("dump", table("orders", "customers", 100_000) + table("customers", None, 100_000))
    child = subprocess.Popen(AS_DUMPED + ["dump"], stdout=subprocess.PIPE, stderr=subprocess.PIPE)
    child.stdout.read(1)
    change()
    errors = child.communicate(timeout=50)[1].decode()
    assert child.returncode == 1 and errors.endswith("changed while it was being read\n"), errors


def timed(command):
    """Returns the least processor time of three runs, and leaves the output in out and errors."""
    times = []
    for _ in range(3):
        with open("out", "w") as out, open("errors", "w") as errors:
            _, status, usage = os.wait4(subprocess.Popen(command, stdout=out, stderr=errors).pid, 0)
        assert status == 0
        times.append(usage.ru_utime + usage.ru_stime)
    return min(times)


# Each table requires the one before it, and the dump has them backwards.
for pattern, table_count, row_count in [("t{}", 3, 200_000), ("t{}", 300, 2000), ("t{}", 4000, 10),
                                        ("tenant{}.orders", 2000, 10)]:
    names = ["customers"] + [pattern.format(n) for n in range(1, table_count)]
    tables = [table(name, parent, row_count) for name, parent in zip(names, [None] + names)]
    write("backwards", "".join(reversed(tables)))
    write("forwards", "".join(tables))
    as_dumped = timed(AS_DUMPED + ["backwards"])
    os.rename("out", "slimmed")
    os.rename("errors", "links")
    streaming = timed(SLIM + ["--links", "links", "forwards"])
    print(f"{table_count} tables: {as_dumped:.2f} s against {streaming:.2f} s")
    assert as_dumped <= 4 * streaming, (table_count, as_dumped, streaming)
    with open("slimmed") as slimmed, open("out") as streamed:
        assert slimmed.read().split("CREATE")[:0:-1] == streamed.read().split("CREATE")[1:]
