// A SQLite dump that's read by another dialect's rules is refused, where that shows.
import server/scenarios
import ./running { modes, slim }

fn expect_refused(options: Str, dump: Str) {
  outcome = slim(options, "", dump)
  expect (outcome.exit_code, outcome.stdout) == (1, "")
  expect outcome.stderr.ends_with(": this looks like a SQLite dump, which needs --dialect sqlite\n")
}

test "SQLite's own dump is refused without its --dialect" with scenarios {
  customers = """
    CREATE TABLE customers(id integer primary key);
    INSERT INTO customers VALUES(1);
    INSERT INTO customers VALUES(2);

    """

  reviews = """
    CREATE TABLE [reviews] ([id] integer primary key, [customer_id] integer not null references [customers]([id]));
    INSERT INTO reviews VALUES(10,1);
    INSERT INTO reviews VALUES(11,2);

    """

  whole = "PRAGMA foreign_keys=OFF;\nBEGIN TRANSACTION;\n{customers}{reviews}COMMIT;\n"
  expect_refused(each(modes), each(whole, reviews + customers))
  expect slim("--as-dumped --dialect sqlite", "", whole).stdout
    == whole
      .replace("INSERT INTO customers VALUES(2);\n", "")
      .replace("INSERT INTO reviews VALUES(11,2);\n", "")
}
