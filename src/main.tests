// These tests run the real main on a simulated machine.
import server/scenarios { CommandResult, run_command, start_command }

const dump = """
  INSERT INTO customers (id) VALUES (1), (2), (3), (4);
  INSERT INTO orders (id, customer_id) VALUES (10, 1), (11, 2);

  """

const half = """
  INSERT INTO customers (id) VALUES (1), (4);
  INSERT INTO orders (id, customer_id) VALUES (10, 1);

  """

const shop = "--links links --start customers.id"

fn with_tool(scene: fn()) {
  files = [("dump", dump), ("links", "orders.customer_id -> customers.id"), ("bad", "\norders")]
  scenarios.run(main, autostart: false, files: files.map(x => (x.0, x.1.bytes)), scene)
}

fn failure(exit_code: u8, message: Str) -> CommandResult {
  CommandResult { exit_code, stderr: "slim-dump: {message}\n" }
}

test "the dump comes from a file or from standard input" with scenarios {
  with_tool(() => {
    expect run_command("{shop} -p 50 dump") == CommandResult { stdout: half }
    expect run_command("{shop} -p 50", input: dump) == CommandResult { stdout: half }
    expect run_command("{shop} -p 100 -", input: dump) == CommandResult { stdout: dump }
    expect run_command("{shop} -p 0 dump") == CommandResult {}
    expect run_command("{shop} -p 50 --seed 1 dump").stdout.contains("(1), (2), (3);")
  })
}

test "a bad dump exits with 1, and a bad option or file with 2" with scenarios {
  with_tool(() => {
    expect run_command("{shop} -p 50", input: "INSERT")
      == failure(1, "line 1: the dump ends in this statement")

    expect run_command("{shop} -p 50 x") == failure(2, "\"x\": no such file or folder")
    expect run_command("{shop} -p 100.1")
      == failure(2, "--percent: has to be from 0 to 100 (see --help)")

    expect run_command("-l links -s customers -p 1")
      == failure(2, "--start: has to be like customers.id (see --help)")

    expect run_command("-l bad -s customers.id -p 1") == failure(
      2,
      "bad: line 2: expected `table.column -> table.column`, or `table (column, ...)`",
    )
  })
}

test "a described table has to be in the dump, since its name may be misspelled" with scenarios {
  with_tool(() => {
    expect run_command("{shop} -p 50", input: "")
      == failure(1, "not in the dump: customers, orders (if empty, pass --allow-missing)")

    expect run_command("{shop} -p 50 --allow-missing", input: "") == CommandResult {}
    schema = "CREATE TABLE customers (id int); CREATE TABLE orders (customer_id int);"
    expect run_command("{shop} -p 50", input: schema) == CommandResult { stdout: schema }
  })
}

test "a reader that goes away ends the tool with 141" with scenarios {
  with_tool(() => {
    process = start_command("{shop} -p 50 dump")
    process.close_output()
    expect process.wait_for_exit(1m) == 141
  })
}
