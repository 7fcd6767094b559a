// Puts kept rows back into statements. Rows that came from one statement share it again, and a
// statement with no rows left is left out.
import ./rows { Frame, Row }

pub type Output {
  bytes: List<u8> = [],
  open: Frozen<Frame>? = none,  // The statement whose tail hasn't been written yet.
}

pub fn Output.new() -> Output { Output {} }

pub fn Output.add_row(edit self, row: Row) {
  if @open?.number == row.frame.number {
    // A statement's first row has no separator, but may have waited for a later one.
    @bytes.extend(if row.separator.is_empty() { ",".bytes } else { row.separator })
  } else {
    @end_statement()
    @bytes.extend(row.frame.head)
    @open = row.frame
  }

  row.write(edit @bytes)
}

pub fn Output.end_statement(edit self) {
  if @open.take() is some(frame) { @bytes.extend(frame.tail) }
}

// Adds comments, or a statement that's copied whole.
pub fn Output.add_text(edit self, text: [u8]) {
  @end_statement()
  @bytes.extend(text)
}

// Returns what has been added since the last call.
pub fn Output.take_bytes(edit self) -> List<u8> { replace(edit @bytes, []) }
