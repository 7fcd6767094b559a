import ./inserts { Span }
import ./rows { Frame, Key, Reference }

type Parent = must(Int) | may(Int)

fn key(id: Int) -> Key { Key { column: 0, value: :integer(id) } }

// Makes a row whose text is its id and then its parents' ids, as in "3 1 2".
fn row(id: Int, parents: [Parent] = []) -> Row {
  var text = "{id}", references = List<Reference>()
  for parent in parents {
    (:must(target) | :may(target)) = parent
    start = text.size + 1
    text.add(" {target}")
    references.push(Reference(key(target), Span { start, end: text.size }, parent is :may(_)))
  }

  frame = Frozen.of(Frame { number: 0, head: [], tail: [] })
  Row { keys: [key(id)], references, frame, separator: [], text: text.bytes }
}

fn Sieve.written(edit self) -> List<Text> {
  @take_ready().map(ready => {
    var out = List<u8>()
    ready.write(edit out)
    out.utf8_lossy()
  })
}

fn sift(offered: [Row]) -> List<Text> {
  var sieve = Sieve()
  for next in offered { sieve.offer(next) }
  sieve.written()
}

test "a row is dropped with any required parent, and so are its children" {
  expect sift([row(1), row(3, [:must(1)]), row(4, [:must(1), :must(2)]), row(5, [:must(4)])])
    == ["1", "3 1"]
}

test "only an optional reference to a dropped row is blanked" {
  expect sift([row(1), row(3, [:may(2), :may(1), :may(22)]), row(4, [:must(3)])])
    == ["1", "3 NULL 1 NULL", "4 3"]
}
