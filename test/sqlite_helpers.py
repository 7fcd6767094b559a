"""What the scripts that use SQLite share. It has no #! line, so it isn't run as a test."""
import os
import shutil
import sqlite3
import sys


def skip_without_sqlite3():
    """Ends the script as skipped if the sqlite3 command isn't installed."""
    if not shutil.which("sqlite3"):
        with open(os.environ["SKIP_FILE"], "w") as reason:
            reason.write("sqlite3 isn't installed")
        sys.exit()


def load(dump):
    """Returns a new database in memory, with the dump loaded into it."""
    database = sqlite3.connect(":memory:")
    database.executescript(dump)
    return database
