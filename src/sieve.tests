import ./inserts { Span }
import ./rows { Frame, Key, Reference }

// Ids from 100 up are in the table that's being read, and the others are in earlier ones.
type Parent = must(Int) | may(Int)

fn key(id: Int) -> Key { Key { column: 0, value: :integer(id) } }

// Makes a row whose text is its id and then its parents' ids, as in "3 1 2".
fn row(id: Int, parents: [Parent] = []) -> Row {
  var text = "{id}", references = List<Reference>()
  for parent in parents {
    (:must(target) | :may(target)) = parent
    start = text.size + 1
    text.add(" {target}")
    span = Span { start, end: text.size }
    references.push(Reference(key(target), span, parent is :may(_), target >= 100))
  }

  frame = Frozen.of(Frame { number: 0, head: [], tail: [] })
  Row([key(id)], references, frame, [], text)
}

fn Sieve.written(edit self) -> List<Text> {
  @take_ready().map(ready => {
    var out = List<u8>()
    ready.write(edit out)
    out.utf8_lossy()
  })
}

fn sift(offered: [Row]) -> List<Text> {
  var sieve = Sieve()
  for next in offered { sieve.offer(next) }
  sieve.end_table()
  sieve.written()
}

test "a row is dropped with any required parent, and so are its children" {
  expect sift([row(1), row(3, [:must(1)]), row(4, [:must(1), :must(2)]), row(5, [:must(4)])])
    == ["1", "3 1"]
}

test "only an optional reference to a dropped row is blanked" {
  expect sift([row(1), row(3, [:may(2), :may(1), :may(22)]), row(4, [:must(3)])])
    == ["1", "3 NULL 1 NULL", "4 3"]
}

test "a row waits for a later parent, and comes out right after it" {
  var sieve = Sieve()
  sieve.offer(row(103, [:must(102)]))
  sieve.offer(row(102, [:may(101), :must(100)]))
  sieve.offer(row(101, [:must(101)]))
  expect sieve.written() == ["101 101"] and sieve.has_waiting_rows()
  sieve.offer(row(100))
  expect sieve.written() == ["100", "102 101 100", "103 102"] and not sieve.has_waiting_rows()
}

test "a parent that never comes was dropped" {
  expect sift([
    row(100, [:must(101)]),
    row(101, [:may(102)]),
    row(102, [:must(103)]),
    row(103, [:must(1)]),
    row(104, [:must(102)]),
  ]) == ["101 NULL", "100 101"]
}

test "a cycle is kept whole, unless it needs a dropped row" {
  expect sift([row(100, [:must(101)]), row(101, [:must(100), :may(199)]), row(102, [:must(101)])])
    == ["100 101", "101 100 NULL", "102 101"]

  expect sift([row(100, [:must(101)]), row(101, [:must(100), :must(199)])]) == []
  expect sift([row(100, [:may(101)]), row(101, [:must(100), :must(199)])]) == ["100 NULL"]
}

test "a key that two rows have is kept if either is" {
  expect sift([row(100, [:must(101)]), row(101, [:must(199)]), row(101, [:may(199)])])
    == ["101 NULL", "100 101"]
}

test "a promised parent in another table counts at once, and is owed until its row comes" {
  var sieve = Sieve(Set.of([key(1), key(2)]))
  sieve.offer(row(3, [:must(1), :may(2), :may(9)]))
  sieve.offer(row(4, [:must(9)]))
  expect sieve.written() == ["3 1 2 NULL"]
  for id in [1, 1, 2] {
    expect not sieve.gate.kept.keys.are_promises_kept()
    sieve.offer(row(id))
  }

  expect sieve.gate.kept.keys.are_promises_kept()
}

test "a row still waits for a promised parent in its own table" {
  var sieve = Sieve(Set.of([key(1), key(100), key(101), key(102)]))
  sieve.offer(row(100, [:must(101)]))
  sieve.offer(row(102, [:must(1), :may(199)]))
  expect sieve.written() == []
  sieve.offer(row(101))
  sieve.end_table()
  expect sieve.written() == ["101", "100 101", "102 1 NULL"]
}
