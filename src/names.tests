// Names that aren't UTF-8. These tests run the real main. Of the keys 1 to 4, 1 and 4 are in the
// sample.
import server/scenarios { start_command }
import ./main

data Outcome { exit_code: Int? = 0, stdout: List<u8>, stderr: Text = "" }

fn slim(options: Str, dump: [u8], links: Str = "") -> Outcome {
  var outcome = Outcome { stdout: [] }
  files = [("links", links.bytes), ("dump", dump)]
  scenarios.run(main.main, autostart: false, files: files, () => {
    process = start_command("--as-dumped --links links --start customers.id {options} dump")
    exit_code = process.wait_for_exit(1m)
    outcome = Outcome { exit_code, stdout: process.stdout_bytes(), stderr: process.stderr() }
  })

  outcome
}

// For ASCII and small Russian letters.
fn windows_1251(text: Str) -> List<u8> {
  text.char_list().map(char => u8(if Int(char) < 128 { Int(char) } else { Int(char) - 0x350 }))
}

test "a dump in Windows-1251 loses only the rows that depend on a dropped one" with scenarios {
  dump = """
    CREATE TABLE customers (id int PRIMARY KEY);
    CREATE TABLE заказы (код int PRIMARY KEY, клиент int NOT NULL REFERENCES customers);
    CREATE TABLE товары (код int PRIMARY KEY, размер int);
    INSERT INTO customers VALUES (1),(2);
    INSERT INTO заказы VALUES (10, 1),(11, 2);
    INSERT INTO товары VALUES (1, 2),(2, 42),(3, 44);

    """

  (percent, kept) = each((100, copy dump), (50, dump.replace(",(2)", "").replace(",(11, 2)", "")))
  expect slim("--percent {percent}", windows_1251(dump)) == Outcome {
    stdout: windows_1251(kept),
    stderr: `e'\xe7\xe0\xea\xe0\xe7\xfb'.e'\xea\xeb\xe8\xe5\xed\xf2' -> customers.id` + "\n",
  }
}
