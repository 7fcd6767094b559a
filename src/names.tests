import server/scenarios
import ./cursor { Cursor }
import ./in_memory
import ./running { ByteResult, slim_bytes }

test "a name covers those that only add to its front, and may be those that cover it" {
  (short, long) = (in_memory.name("Orders"), in_memory.name("shop.orders"))
  expect short.covers(short) and short.covers(long) and not long.covers(short)
  expect short.may_be(long) and long.may_be(short)

  other = in_memory.name(each("archive.orders", "orders.notes", "shop"))
  expect not (long.may_be(other) or long.covers(other) or other.covers(long))
}

// The rest are about names that aren't UTF-8. Of the keys 1 to 4, 1 and 4 are in the sample.

// For ASCII and small Russian letters.
fn windows_1251(text: Str) -> List<u8> {
  text.char_list().map(char => u8(if Int(char) < 128 { Int(char) } else { Int(char) - 0x350 }))
}

test "a dump in Windows-1251 loses only the rows that depend on a dropped one" with scenarios {
  dump = """
    CREATE TABLE customers (id int PRIMARY KEY);
    CREATE TABLE заказы (код int PRIMARY KEY, клиент int NOT NULL REFERENCES customers);
    CREATE TABLE товары (код int PRIMARY KEY, размер int);
    INSERT INTO customers VALUES (1),(2);
    INSERT INTO заказы VALUES (10, 1),(11, 2);
    INSERT INTO товары VALUES (1, 2),(2, 42),(3, 44);

    """

  (percent, kept) = each((100, copy dump), (50, dump.replace(",(2)", "").replace(",(11, 2)", "")))
  expect slim_bytes(windows_1251(dump), percent: percent) == ByteResult {
    stdout: windows_1251(kept),
    stderr: `e'\xe7\xe0\xea\xe0\xe7\xfb'.e'\xea\xeb\xe8\xe5\xed\xf2' -> customers.id` + "\n",
  }
}

// Bytes that aren't UTF-8, or are only together, and what a program might write in their place.
fn piece(number: u8) -> List<u8> {
  bytes: List<u8> = [0xe7, 0xe0, 0xd0, 0xb8]
  texts = ["\u{fffd}", "?", "ç", `\xe7`, `\x5c`, `\`, "x", "e7", "'"]
  (bytes.map(byte => List.filled(1, byte)) + texts.map(text => copy text.bytes))[number % 13]
}

fn quoted(pieces: [u8]) -> List<u8> { concat(["\"n", pieces.flat_map(piece), "\""]) }

test "two names are read as one just if they have the same bytes" {
  var names = Map<Text?, List<u8>>()
  for number in 0..13 * 13 * 13 {
    pieces: [u8; 3] = [u8(number / 169), u8(number / 13 % 13), u8(number % 13)]
    for size in 0..=3 {
      written = quoted(pieces[..size])
      var cursor = Cursor(written, :postgres)
      expect names.get_or_insert(cursor.eat_name(), written) == written
    }
  }
}

test "tables and columns stay apart, whatever bytes they differ in" (one: [u8], two: [u8])
    with scenarios {
  (a, b) = (quoted(one), quoted(two))
  if a == b { return }
  dump = concat([
    "CREATE TABLE customers (id int PRIMARY KEY);\nINSERT INTO customers VALUES (1),(2);\n",
    concat(["CREATE TABLE ", a, " (", b, " int NOT NULL, ", a, " int REFERENCES customers);\n"]),
    concat(["CREATE TABLE ", b, " (", b, " int REFERENCES customers, ", a, " int NOT NULL);\n"]),
    concat(["INSERT INTO ", a, " VALUES (3, 2);\nINSERT INTO ", b, " VALUES (2, 3);\n"]),
  ])

  outcome = slim_bytes(dump)
  kept = dump.replace(",(2)", "").replace("(3, 2)", "(3, NULL)").replace("(2, 3)", "(NULL, 3)")
  expect (outcome.exit_code, outcome.stdout) == (0, kept)
  expect Set.of(outcome.stderr.lines()).size == 2

  // The links file takes the printed links just if it can name their tables.
  again = slim_bytes(dump, outcome.stderr)
  if dump.utf8() is none {
    expect again.exit_code == 2
  } else {
    expect again == ByteResult { stdout: kept }
  }
}

test "code in a string is refused just if it names the described table" with scenarios {
  name = each("заказы", "товары")
  dump = """
    CREATE TABLE customers (id int PRIMARY KEY);
    CREATE TABLE заказы (клиент int REFERENCES customers);
    DO $$ BEGIN EXECUTE 'DELETE FROM {name}'; END $$;
    """

  expect slim_bytes(windows_1251(dump)).exit_code == Int(name == "заказы")
}
